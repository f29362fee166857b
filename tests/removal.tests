// The End Sites that are delivered when joints are removed.

import ../mocap { Options, convert }
import ../src/reader { read_bvh }
import ../src/removal { remove_joints }
import ../src/samples { Plan, hips }
import ../src/spaces { Space }
import ../src/writer { write_bvh }
import ./helpers { to_order, to_z_up_metres }

test "End Sites are only left out on request, whatever else is removed" (
  plan: Plan,
  remove_end_sites: Bool,
) {
  original = plan.animation()
  space = Space { unit: :millimetres, up: :y }

  // The last few joints have nothing else below them, so they can go unless one is a root.
  joints = original.nodes.filter(node => node.name is not none)
  for count in 0..joints.size {
    if joints.last_items(count).any(node => node.depth == 0) { break }
    names = joints.last_items(count).filter_map(node => node.name)
    options = Options {
      source: space,
      target: space,
      rotation_order: [:order(:xyz)],
      remove_joints: names,
      remove_end_sites,
    }

    converted = read_bvh(convert(write_bvh(original), options).bvh)
    expected = remove_joints(original, names).nodes
      .filter(node => node.name is not none or not remove_end_sites)
    expect converted.nodes.map(it => (it.name, it.depth, it.offset))
      == expected.map(it => (it.name, it.depth, it.offset))
  }
}

// Returns the End Site that Hips gets when its toe is removed.
fn end_without_toe(offset: Str, rows: Str, options: Options) -> Text {
  toe = "JOINT Toe \{ OFFSET {offset} CHANNELS 3 Xposition Yposition Zposition }"
  converted = convert(hips(rows, toe), Options { ..options, remove_joints: [concat(["Toe"])] })
  [_, end] = read_bvh(converted.bvh).nodes else panic("only Hips and an End Site are left")
  "{end.label()} {end.offset}"
}

const toe_rows = "0 0 0 0 -6 14; 0 0 0 0 -7 15"

test end_without_toe {
  "0 0 0", toe_rows, to_order(:zxy)    => "End Site [0, -6, 14]"
  "0 -0 0.0", toe_rows, to_order(:zxy) => "End Site [0, -6, 14]"
  "0 0 0", toe_rows, to_z_up_metres    => "End Site [0, -0.14, -0.06]"
  "0 0 2", toe_rows, to_order(:zxy)    => "End Site [0, 0, 2]"
  "0 0 0", "", to_order(:zxy)          => "End Site [0, 0, 0]"
}
