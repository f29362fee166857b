// Why the drift that's measured is the true one.

part of drift

// Whether these are the poses of the last node of a lineage, in the two kinds of player.
spec fn are_poses_of(poses: PoseInBothPlayers, nodes: [Node], frame: Int) -> Bool {
  PoseInBothPlayers { adding, replacing, rotation } = poses
  identical(PoseInOnePlayer { position: adding, rotation }, pose_of(nodes, frame, :adding))
    and identical(
      PoseInOnePlayer { position: replacing, rotation },
      pose_of(nodes, frame, :replacing),
    )
}

// Whether `chain` has the pose of each ancestor that the node after `done` could have.
spec fn is_chain(chain: [PoseInBothPlayers], done: [Node], frame: Int) -> Bool {
  next_depth_limit(done) <= chain.size and every depth in 0..next_depth_limit(done) {
    are_poses_of(chain[depth], ancestors(done, depth + 1), frame)
  }
}

// What's true of each node is true of each joint, here among the first `count` nodes.
proof fn joints_move_no_further(takes: Comparison, mm: F64, count: Int) {
  spec before = takes.before.nodes
  spec after = takes.after.nodes

  require takes.no_node_moves_over(mm), outline(before) == outline(after)
  require 0 <= count <= before.size
  decreases count

  claim takes.spaces.no_lineage_moves_over(
    mm,
    joint_lineages(before[..count], []),
    joint_lineages(after[..count], []),
    takes.before.frame_count,
  )

  if count > 0 {
    joints_move_no_further(takes, mm, count - 1)
    prove outline(before)[count - 1] == outline(after)[count - 1]
    prove identical(before[..count][..count - 1], before[..count - 1])
    prove identical(after[..count][..count - 1], after[..count - 1])
    prove every frame in 0..pose_count(takes.before.frame_count) {
      takes.node_drift(count - 1, frame) <= mm
    }
  }
}
