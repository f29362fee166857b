// An ordinary conversion, from text to text. tests/ has a file for each of the finer points.

import ./src/axes { Axis }
import ./src/samples { Plan, leg }
import ./tests/helpers { Delivered, delivered, to_order, to_z_up_metres }

test "a take is delivered as text" {
  converted = convert(leg, to_z_up_metres)
  expect converted.frame_count == 2 and converted.bvh.contains("OFFSET 0.015 -0.005 -0.4\n")
  expect check(leg).is_empty() and check(converted.bvh).is_empty()
}

test "a take that's converted and converted back has its own numbers again" {
  expect delivered(leg, to_z_up_metres).rows
    == "0 0 0 0 0 0 0; 0.025 20.283559 -9.391286 33.451178 -45 0 0"

  back = Options { ..to_order(:zxy), source: to_z_up_metres.target, decimals: 4 }
  expect delivered(convert(leg, to_z_up_metres).bvh.utf8_lossy(), back) is Delivered {
    offsets: "0 90 0; 1.5 -40 0.5; 0 -45 0",
    rows: "0 0 0 0 0 0 0; 2.5 10 20 30 0 -45 0",
    ..,
  }
}

test "every small skeleton is converted, with its frames and its joints" (
  plan: Plan,
  source_up: Axis,
  target: Space,
  rotation_order: OrderList,
) {
  original = plan.animation()
  source = Space { unit: :millimetres, up: source_up }
  converted = read_bvh(convert(write_bvh(original), Options { source, target, rotation_order }).bvh)

  expect converted.frame_count == 3 and converted.frame_time == original.frame_time
  expect converted.nodes.map(it => (it.name, it.depth))
    == original.nodes.map(it => (it.name, it.depth))
}

test "a name may have a brace in it" {
  bone_in_shift_jis: List<u8> = [0x83, 0x7b, 0x81, 0x5b, 0x83, 0x93]
  name = each(concat(["Left\{1}"]), bone_in_shift_jis)
  renamed = leg.bytes.replace("Left Knee", name)

  converted = convert(renamed, to_order(:xyz)).bvh
  expect converted == convert(leg, to_order(:xyz)).bvh.replace("Left Knee", name)
  expect convert(converted, to_order(:xyz)).bvh == converted
  expect not convert(renamed, Options { ..to_order(:xyz), remove_joints: [name] }).bvh
    .contains("JOINT")
}
