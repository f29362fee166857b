import ./reader { read_bvh }
import ./samples { Plan, leg, stage }

test "Y-up becomes Z-up by a quarter turn about X" {
  nodes = change_space(read_bvh(leg), stage, Space { ..stage, up: :z }).nodes
  expect nodes.map(node => "{node.offset}") == ["[0, 0, 90]", "[1.5, -0.5, -40]", "[0, 0, -45]"]
  expect nodes[0].channels.map(channel => "{channel.name()} {channel.values[1]}")
    == ["Xposition 2.5", "Yrotation -10", "Xrotation 20", "Zrotation 30"]
}

fn hip_height(unit: Unit) -> F64 {
  change_space(read_bvh(leg), stage, Space { ..stage, unit }).nodes[0].offset[1]
}

expect Unit.all.map(hip_height) == [900.0, 90.0, 9.0, 0.9, 35.43307087, 2.952755906]

test "a length is rounded by no more than a nanometre, in any unit" {
  unit = each(Unit.all)
  fine = read_bvh(leg.replace("90", "0.7777777777777").replace("2.5", "0.7777777777777"))
  hips = change_space(fine, stage, Space { ..stage, unit }).nodes[0]
  for length in [hips.offset[1], hips.channels[0].values[1]] {
    expect (length * F64(unit.micrometres)).is_near(7777.777777777, 0.001)
  }
}

test "a unit changes positions, but not angles" {
  hips = change_space(read_bvh(leg), stage, Space { ..stage, unit: :metres }).nodes[0]
  expect hips.channels.map(channel => F64(channel.values[1])) == [0.025, 10.0, 20.0, 30.0]
}

test "changing the up axis and changing it back loses nothing" (
  plan: Plan,
  first: Axis,
  second: Axis,
) {
  (source, target) = (Space { ..stage, up: first }, Space { ..stage, up: second })
  expect change_space(change_space(plan.animation(), source, target), target, source)
    == plan.animation()
}

test "a length that outgrows its new unit is refused" {
  far = read_bvh(leg.replace("2.5 10", "2e8 10"))
  expect change_space(far, stage, Space { ..stage, unit: :millimetres }) fails Problem {
    cause: :too_large,
    frame: some(2),
    ..,
  }
}

test "fewer decimals round the offsets and the positions, in the new unit" {
  fine = read_bvh(leg.replace("10 20", "10.123456 20"))
  nodes = change_space(fine, stage, Space { ..stage, unit: :inches }, 4).nodes
  expect nodes.map(node => "{node.offset}")
    == ["[0, 35.4331, 0]", "[0.5906, -15.748, 0.1969]", "[0, -17.7165, 0]"]
  expect nodes[0].channels.map(it => F64(it.values[1])) == [0.9843, 10.123456, 20.0, 30.0]
}

test "it's the length that would have been written that's rounded, and not the exact one" {
  fine = read_bvh(leg.replace("90", "1.00499996"))
  expect change_space(fine, stage, stage).nodes[0].offset[1] == 1.005
  expect change_space(fine, stage, stage, 2).nodes[0].offset[1] == 1.01
}
