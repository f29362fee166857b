// Why the drift that's measured is the true one.

part of drift

// Whether these are the poses of the last node of a lineage, in the two kinds of player.
spec fn are_poses_of(poses: Poses, nodes: [Node], frame: Int) -> Bool {
  Poses { adding, replacing, rotation } = poses
  identical(Pose { position: adding, rotation }, pose_of(nodes, frame, :adding))
    and identical(Pose { position: replacing, rotation }, pose_of(nodes, frame, :replacing))
}

// Whether `chain` has the pose of each ancestor that the node after `done` could have.
spec fn is_chain(chain: [Poses], done: [Node], frame: Int) -> Bool {
  next_depth_limit(done) <= chain.size and every depth in 0..next_depth_limit(done) {
    are_poses_of(chain[depth], ancestors(done, depth + 1), frame)
  }
}

// What's true of each node is true of each joint, here among the first `count` nodes.
proof fn joints_are_within(
  mm: F64,
  before: Animation,
  source: Space,
  after: Animation,
  target: Space,
  count: Int,
) {
  require is_within(mm, before, source, after, target),
    outline(before.nodes) == outline(after.nodes)
  require 0 <= count <= before.nodes.size
  decreases count

  claim are_within(
    mm,
    joint_lineages(before.nodes[..count], []),
    source,
    joint_lineages(after.nodes[..count], []),
    target,
    before.frame_count,
  )

  if count > 0 {
    joints_are_within(mm, before, source, after, target, count - 1)
    prove outline(before.nodes)[count - 1] == outline(after.nodes)[count - 1]
    prove identical(before.nodes[..count][..count - 1], before.nodes[..count - 1])
    prove identical(after.nodes[..count][..count - 1], after.nodes[..count - 1])
    prove every frame in 0..pose_count(before.frame_count) {
      drift_at(before, source, after, target, count - 1, frame) <= mm
    }
  }
}
