// Removes unwanted joints from the ends of the tree.

import ./animation { Animation, Node, has_frames, joints, joints_except }
import ./problems { Problem, quoted }

// Removes each joint that has one of these names, with its channels and its End Sites. All the
// joints below it have to be named too, so none that remains loses its parent.
//
// A joint that's left with nothing below it gets an End Site where its first child was, so that its
// bone keeps its length and direction.
pub fn remove_joints(take animation: Animation, names: [List<u8>]) -> Animation {
  claim if succeeds {
    joints(result.nodes) == joints_except((old animation).nodes, names)
  }

  claim if succeeds { result.frame_count == (old animation).frame_count }
  claim if succeeds and has_frames((old animation).nodes, result.frame_count) {
    has_frames(result.nodes, result.frame_count)
  }

  check_removable(animation.nodes, names)

  Animation { nodes, frame_count, frame_time } = take animation
  kept = prune(nodes, names)

  // Its rows would all be blank, and no reader could count them.
  if frame_count > 0 and kept.all(node => node.channels.is_empty()) {
    fail Problem { cause: :not_removable, message: "no joint that has a channel would be left" }
  }

  Animation { nodes: kept, frame_count, frame_time }
}

pub fn remove_end_sites(edit animation: Animation) {
  claim joints(animation.nodes) == joints((old animation).nodes)

  proof joints_need_no_end_sites(animation.nodes)
  animation.nodes.retain(node => node.name is not none)
}

fn is_named(node: Node, names: [List<u8>]) -> Bool { node.name is some(name) and names.has(name) }

fn check_removable(nodes: [Node], names: [List<u8>]) {
  // A misspelled name would otherwise deliver a joint that the client didn't want.
  for name in names {
    if not nodes.any(node => node.name == name) {
      fail Problem { cause: :unknown_joint, message: "there's no joint named {quoted(name)}" }
    }
  }

  var ancestors = List<Size>()
  for index, node in nodes {
    ancestors.truncate(node.depth)
    parent = ancestors.last()
    ancestors.push(index)

    if is_named(node, names) {
      if parent is none { fail not_removable(node, "it's a root") }
    } else if node.name is not none and parent is some(at) and is_named(nodes[at], names) {
      fail not_removable(nodes[at], "{node.label()} is below it, and would stay")
    }
  }
}

fn not_removable(node: Node, reason: Str) -> Problem {
  Problem { cause: :not_removable, message: "{node.label()} can't be removed, since {reason}" }
}

fn prune(take nodes: List<Node>, names: [List<u8>]) -> List<Node> {
  claim joints(result) == joints_except(old nodes, names)
  claim every count: Size {
    if has_frames(old nodes, count) { has_frames(result, count) }
  }

  var kept = List<Node>()
  var removed_depth: Size? = none  // This is set from a removed joint until the next kept node.
  var new_end: Node? = none  // This is only added if its parent turns out to have no other child.

  for index, node in take nodes {
    invariant joints(kept) == joints_except((old nodes)[..index], names)
    invariant every count: Size {
      if has_frames(old nodes, count) { has_frames(kept, count) }
    }

    invariant if new_end is some(end) { end.name is none and end.channels.is_empty() }

    is_inside_removed = removed_depth is some(depth) and node.depth > depth
    if is_named(node, names) {
      if is_inside_removed { continue }
      removed_depth = node.depth
      if new_end is none and kept.last() is some(last) and last.depth < node.depth {
        new_end = Node { name: none, depth: node.depth, offset: node.offset }
      }
    } else if node.name is not none or not is_inside_removed {
      if new_end.take() is some(end) and node.depth < end.depth { kept.push(end) }
      removed_depth = none
      kept.push(node)
    }
  }

  if new_end is some(end) { kept.push(end) }
  kept
}

proof fn joints_need_no_end_sites(nodes: [Node]) {
  claim joints(nodes.filter(node => node.name is not none)) == joints(nodes)

  if nodes.size > 0 { joints_need_no_end_sites(nodes[..nodes.size - 1]) }
}
