import ./src/samples { leg }

const to_z_up_metres = Options {
  source: Space { unit: :centimetres, up: :y },
  target: Space { unit: :metres, up: :z },
  rotation_order: :xyz,
}

test "a take is delivered as text" {
  converted = convert(leg, to_z_up_metres)
  expect converted.frame_count == 2 and converted.bvh.contains("OFFSET 0.015 -0.005 -0.4\n")
  expect check(leg).is_empty() and check(converted.bvh).is_empty()
}

test "a take with a malformed frame is refused, with what `check` finds" {
  damaged = leg.replace("20 30", "20")
  expect check(damaged).map(problem => problem.frame) == [2]
  expect convert(damaged, to_z_up_metres) fails Refusal { problems: check(damaged) }
}
