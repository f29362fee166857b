import ./animation { Number }
import ./axes { Axis }
import ./reader { read_bvh }
import ./samples { Plan, leg }

// A hand with two fingers. Each node's X offset tells it from the others.
const hand = """
  HIERARCHY
  ROOT Wrist \{ OFFSET 1 0 0 CHANNELS 1 Xrotation
    JOINT Thumb \{ OFFSET 2 0 0 CHANNELS 1 Xrotation End Site \{ OFFSET 3 0 0 } }
    JOINT Index \{ OFFSET 4 0 0 CHANNELS 1 Xrotation
      JOINT Tip \{ OFFSET 5 0 0 CHANNELS 1 Xrotation End Site \{ OFFSET 6 0 0 } }
    }
  }
  MOTION Frames: 1 Frame Time: 1
  10 20 40 50
  """

fn without(names: Str) -> Text {
  kept = remove_joints(
    read_bvh(hand),
    names.words().map(name => concat([name])),
  ) catch Problem(problem) {
    return "{problem.cause.name}: {problem.message}"
  }

  kept.nodes.map(node => "{">".repeat(node.depth)}{node.label()} {node.offset[0]}").join(", ")
}

test without {
  "Tip"                   => "Wrist 1, >Thumb 2, >>End Site 3, >Index 4, >>End Site 5"
  "Thumb Thumb"           => "Wrist 1, >Index 4, >>Tip 5, >>>End Site 6"
  "Tip Index"             => "Wrist 1, >Thumb 2, >>End Site 3"
  "Tip Index Thumb"       => "Wrist 1, >End Site 2"
  "Index"                 => "not_removable: Index can't be removed, since Tip is below it, and would stay"
  "Wrist Tip Index Thumb" => "not_removable: Wrist can't be removed, since it's a root"
  "tip"                   => `unknown_joint: there's no joint named "tip"`
}

test "the other joints keep their own columns" {
  kept = remove_joints(read_bvh(hand), [concat(["Thumb"])])
  expect kept.nodes.flat_map(node => node.channels.map(it => F64(it.values[0])))
    == [10.0, 40.0, 50.0]
}

test "every joint that has the name is removed" {
  kept = remove_joints(read_bvh(hand.replace("Tip", "Thumb")), [concat(["Thumb"])])
  expect kept.nodes.map(node => node.label()) == ["Wrist", "Index", "End Site"]
}

test "the last channels can't be removed" {
  var animation = read_bvh(leg)
  animation.nodes[0].channels.clear()
  expect remove_joints(animation, [concat(["Left Knee"])]) fails Problem {
    cause: :not_removable,
    ..,
  }
}

test "the last channels are needed however many joints stay, but only if there are frames" {
  var animation = read_bvh(hand)
  for edit node in animation.nodes {
    if node.label() != "Tip" { node.channels.clear() }
  }

  expect remove_joints(animation, [concat(["Tip"])]) fails Problem { cause: :not_removable, .. }

  animation.frame_count = 0
  for edit channel in animation.nodes[4].channels { channel.values.clear() }
  expect remove_joints(animation, [concat(["Tip"])]).nodes.all(node => node.channels.is_empty())
}

test "End Sites can be left out" {
  var animation = read_bvh(hand)
  remove_end_sites(edit animation)
  expect animation.nodes.map(node => node.label()) == ["Wrist", "Thumb", "Index", "Tip"]
}

// The model works on each node's parent, which it finds by searching back.
fn parent_of(nodes: [Node], index: Int) -> Int? {
  nodes[..index].find_last_where(node => node.depth < nodes[index].depth)
}

// Where the bone above a removed joint ends, along one axis.
fn model_end(joint: Node, axis: Axis) -> Number {
  if joint.offset.any(length => length != 0.0) { return joint.offset[Int(axis)] }
  channel =
    joint.channels.first_where(it => it.motion is :position and it.axis == axis) else return 0.0
  channel.values.first() else 0.0
}

fn model(nodes: [Node], names: [List<u8>]) -> List<Node>? {
  parents = List.filled_by(nodes.size, index => parent_of(nodes, index))
  var is_gone = List<Bool>()
  for index, node in nodes {
    is_orphan = parents[index] is some(parent) and is_gone[parent]
    is_asked = names.any(name => node.name == name)
    if is_asked and parents[index] is none { return none }
    if is_orphan and node.name is not none and not is_asked { return none }
    is_gone.push(is_asked or is_orphan)
  }

  var kept = List<Node>()
  for index, node in nodes {
    if is_gone[index] { continue }
    kept.push(node)
    children = List.filled_by(nodes.size, i => i).filter(i => parents[i] == index)
    if children.first() is some(first) and children.all(child => is_gone[child]) {
      child = nodes[first]
      offset = [model_end(child, :x), model_end(child, :y), model_end(child, :z)]
      kept.push(Node { name: none, depth: node.depth + 1, offset })
    }
  }

  kept
}

test "every choice of joints is removed as a plain model would" (
  plan: Plan,
  is_at_parent: [Bool; 8],
) {
  var animation = plan.animation()
  for index, edit node in animation.nodes {
    if is_at_parent[index % 8] { node.offset = [0.0, 0.0, 0.0] }
  }

  all_names = animation.nodes.filter_map(node => node.name)
  for choice in 0..1 << all_names.size {
    var names = List<List<u8>>()
    for bit, name in all_names {
      if ((choice >> bit) & 1) == 1 { names.push(name) }
    }

    if model(animation.nodes, names) is some(nodes) {
      expect remove_joints(animation, names) == Animation { ..animation, nodes }
    } else {
      expect remove_joints(animation, names) fails Problem { cause: :not_removable, .. }
    }
  }
}
