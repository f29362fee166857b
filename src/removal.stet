// Removes unwanted joints from the ends of the tree.

part proofs/removal

import ./animation {
  Animation, Node, Number, has_frames, is_tree, joints, joints_except, next_depth_limit,
}
import ./lineages { ancestors, joint_lineages, lineage, one_more }
import ./problems { Problem, no_joint_named }

// Removes each joint that has one of these names, with its channels and its End Sites. All the
// joints below it have to be named too, so none that remains loses its parent.
//
// A joint that's left with nothing below it gets an End Site in its first child's place, so that
// its bone keeps its length and direction.
pub fn remove_joints(take animation: Animation, names: [List<u8>]) -> Animation {
  spec before = old animation

  proved require is_tree(before.nodes)

  // Each joint that stays has the same offset and values, and so do all those above it.
  claim if succeeds {
    identical(joint_lineages(result.nodes, []), joint_lineages(before.nodes, names))
  }

  // A removal is only refused for the reasons above, or if it would leave no channel.
  claim if succeeds { is_removable(before.nodes, names) }
  claim if is_removable(before.nodes, names) and keeps_a_channel(before.nodes, names) { succeeds }

  claim if succeeds {
    is_tree(result.nodes) and identical(result.frame_time, before.frame_time)
  }

  claim if succeeds { joints(result.nodes) == joints_except(before.nodes, names) }
  claim if succeeds { result.frame_count == before.frame_count }
  claim if succeeds and has_frames(before.nodes, result.frame_count) {
    has_frames(result.nodes, result.frame_count)
  }

  check_removable(animation.nodes, names)

  Animation { nodes, frame_count, frame_time } = take animation
  kept = prune(nodes, names)

  // Its rows would all be blank, and no reader could count them.
  if frame_count > 0 and kept.all(node => node.channels.is_empty()) {
    fail Problem { cause: :not_removable, message: "no joint that has a channel would be left" }
  }

  Animation { nodes: kept, frame_count, frame_time }
}

pub fn remove_end_sites(edit animation: Animation) {
  proved require is_tree(animation.nodes)
  claim joints(animation.nodes) == joints((old animation).nodes)
  claim identical(joint_lineages(animation.nodes, []), joint_lineages((old animation).nodes, []))
  claim is_tree(animation.nodes) and every node in animation.nodes { node.name is not none }
  claim every count: Size {
    if has_frames((old animation).nodes, count) { has_frames(animation.nodes, count) }
  }

  proof lineages_need_no_end_sites(animation.nodes)
  proof joints_need_no_end_sites(animation.nodes)
  animation.nodes.retain(node => node.name is not none)
}

fn is_named(node: Node, names: [List<u8>]) -> Bool { node.name is some(name) and names.has(name) }

fn check_removable(nodes: [Node], names: [List<u8>]) {
  proved require is_tree(nodes)
  claim succeeds == is_removable(nodes, names)

  // A misspelled name would otherwise deliver a joint that the client didn't want.
  for name in names {
    if not nodes.any(node => node.name == name) { fail no_joint_named(name) }
  }

  var chain = List<Size>()
  for index, node in nodes {
    // Only a joint's parent is looked at, since that has already passed the same test.
    invariant every i in 0..index { can_stay_or_go(nodes, i, names) }

    // `chain` has the index of each joint that this node could be below.
    invariant next_depth_limit(nodes[..index]) <= chain.size
    invariant every depth in 0..next_depth_limit(nodes[..index]) {
      nodes[chain[depth]].name is not none
    }

    invariant every depth, at in chain {
      at < index and identical(ancestors(nodes[..index], depth + 1), lineage(nodes, at))
    }

    chain.truncate(node.depth)
    parent = chain.last()
    chain.push(index)

    if is_named(node, names) {
      if parent is none { fail not_removable(node, "it's a root") }
    } else if node.name is not none and parent is some(at) and is_named(nodes[at], names) {
      fail not_removable(nodes[at], "{node.label()} is below it, and would stay")
    }
  }
}

fn not_removable(node: Node, reason: Str) -> Problem {
  Problem { cause: :not_removable, message: "{node.label()} can't be removed, since {reason}" }
}

fn prune(take nodes: List<Node>, names: [List<u8>]) -> List<Node> {
  proved require is_tree(nodes), is_removable(nodes, names)
  claim is_tree(result) and identical(joint_lineages(result, []), joint_lineages(old nodes, names))
  claim joints(result) == joints_except(old nodes, names)
  claim if keeps_a_channel(old nodes, names) {
    any node in result { not node.channels.is_empty() }
  }

  claim every count: Size {
    if has_frames(old nodes, count) { has_frames(result, count) }
  }

  var kept = List<Node>()
  var removed_depth: Size? = none  // This is set from a removed joint until the next kept node.
  var new_end: Node? = none  // This is only added if its parent turns out to have no other child.

  for index, node in take nodes {
    invariant if new_end is some(end) { end.name is none and end.channels.is_empty() }
    invariant is_pruned(kept, (old nodes)[..index], names)

    // A node's depth is enough to tell that it isn't below a removed joint.
    invariant is_clear_to(removed_depth, (old nodes)[..index], names)

    // There's a lemma for each thing that can become of the node.
    spec done = (old nodes)[..index]
    proof clearing(removed_depth, kept, done, node, names)
    proof skipping(kept, done, node, names)  // A node that's left out moves no other.
    proof keeping(kept, done, node, names)
    proof if new_end is some(end) { keeping_after_an_end(kept, done, end, node, names) }

    is_inside_removed = removed_depth is some(depth) and node.depth > depth
    if is_named(node, names) {
      if is_inside_removed { continue }
      removed_depth = node.depth
      if new_end is none and kept.last() is some(last) and last.depth < node.depth {
        new_end = Node { name: none, depth: node.depth, offset: end_site_offset(node) }
      }
    } else if node.name is not none or not is_inside_removed {
      if new_end.take() is some(end) and node.depth < end.depth { kept.push(end) }
      removed_depth = none
      kept.push(node)
    }
  }

  if new_end is some(end) { kept.push(end) }
  kept
}

// Returns the offset of the End Site that replaces a joint. Some rigs have offsets of zero, and
// keep their bone lengths in position channels.
fn end_site_offset(joint: Node) -> [Number; 3] {
  var offset = joint.offset
  if offset != [0.0, 0.0, 0.0] { return offset }

  for channel in joint.channels {
    if channel.motion is :position and channel.values.first() is some(length) {
      offset[Int(channel.axis)] = length
    }
  }

  offset
}

// The terms of the claims, which share nothing with the code above.

spec fn has_name_in(node: Node, names: [List<u8>]) -> Bool {
  any name in names { node.name == name }
}

spec fn has_none_of(nodes: [Node], names: [List<u8>]) -> Bool {
  every node in nodes { not has_name_in(node, names) }
}

// A joint that goes isn't a root, and one that stays loses none of those above it.
spec fn can_stay_or_go(nodes: [Node], index: Int, names: [List<u8>]) -> Bool {
  require 0 <= index < nodes.size

  node = nodes[index]
  if has_name_in(node, names) { return node.depth > 0 }
  node.name is none or has_none_of(ancestors(nodes[..index], node.depth), names)
}

spec fn is_removable(nodes: [Node], names: [List<u8>]) -> Bool {
  (every name in names {
    any node in nodes { node.name == name }
  }) and every index in 0..nodes.size { can_stay_or_go(nodes, index, names) }
}

spec fn keeps_a_channel(nodes: [Node], names: [List<u8>]) -> Bool {
  any node in nodes {
    node.name is not none and not has_name_in(node, names) and not node.channels.is_empty()
  }
}
