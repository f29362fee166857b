// Measures how far a conversion moved the joints, by posing both takes in every frame. A take with
// no frames is posed once, at rest.

part proofs/drift

import ./animation { Animation, Channel, Node, has_frames, is_tree, next_depth_limit, outline }
import ./axes { Axis, Tilt }
import ./lineages { ancestors, joint_lineages, lineage }
import ./problems { Problem }
import ./rotations { Matrix }
import ./spaces { Space }

// No joint or End Site is delivered further than this from where it was, to within a millionth of a
// millimetre.
export const tolerance_mm = 0.1

// Places are worked out in floats, so a move of just the tolerance can come out as a little more.
const max_drift_mm = 0.100001

// A take before and after a conversion.
pub data Comparison { before: read Animation, after: read Animation, spaces: Spaces }

// The spaces that those two takes are in.
pub data Spaces { source: Space, target: Space }

// Returns the furthest that any joint or End Site moved, in millimetres, and fails if that's beyond
// the tolerance. Only rounding moves them, but a long enough bone magnifies it without limit.
pub fn measure_drift(takes: Comparison) -> F64 {
  require takes.before.nodes.size == takes.after.nodes.size,
    takes.before.frame_count == takes.after.frame_count
  proved require is_tree(takes.before.nodes),
    has_frames(takes.before.nodes, takes.before.frame_count)
  proved require is_tree(takes.after.nodes), has_frames(takes.after.nodes, takes.after.frame_count)

  // The result is the largest drift of any node in any pose.
  claim if succeeds { result <= 0.100001 and takes.has_largest_drift(result) }
  claim if succeeds and outline(takes.before.nodes) == outline(takes.after.nodes) {
    takes.no_joint_moves_over(result, [])
  }

  // A take is only refused if some node did move too far, and by more than a float's error.
  claim if fails problem {
    problem.cause is :beyond_tolerance and not takes.no_node_moves_over(0.100001)
  }

  claim if fails problem { (problem.frame is none) == (takes.before.frame_count == 0) }

  Comparison { before, after, spaces } = takes
  var largest = 0.0, old_chain = List<PoseInBothPlayers>(), new_chain = List<PoseInBothPlayers>()
  for frame in 0..max(before.frame_count, 1) {
    for index, node in before.nodes {
      invariant largest == 0.0 or takes.some_node_moves_exactly(largest)
      invariant every done in 0..frame {
        every i in 0..before.nodes.size { takes.node_drift(i, done) <= largest }
      }

      // `largest` covers the nodes so far in this frame too.
      invariant every i in 0..index { takes.node_drift(i, frame) <= largest }

      // Each chain has the poses above this node, so a pose is only worked out once.
      invariant is_chain(old_chain, before.nodes[..index], frame)
        and is_chain(new_chain, after.nodes[..index], frame)

      was = locate(before.nodes, index, frame, edit old_chain)
      now = locate(after.nodes, index, frame, edit new_chain)
      drift = max(
        spaces.millimetres_between(was.adding, now.adding),
        spaces.millimetres_between(was.replacing, now.replacing),
      )

      prove identical(drift, takes.node_drift(index, frame))
      if not (drift <= max_drift_mm) {
        fail Problem {
          cause: :beyond_tolerance,
          frame: if before.frame_count == 0 { none } else { frame + 1 },
          message: "{node.label()} would move {drift.to_fixed(3)} mm, which is over {tolerance_mm}",
        }
      }

      largest = max(largest, drift)
    }
  }

  proof if outline(before.nodes) == outline(after.nodes) {
    joints_move_no_further(takes, largest, before.nodes.size)
  }

  largest
}

// A player either adds a position channel to the joint's offset on that axis, or puts it in the
// offset's place. Nobody knows which kind a client has. A node is turned alike in both.
data PoseInBothPlayers { adding: [F64; 3], replacing: [F64; 3], rotation: Matrix }

// Returns where a node is in each kind of player. `chain` has the poses from a root down to the
// node before this one, and is brought up to date.
fn locate(
  nodes: [Node],
  index: Int,
  frame: Int,
  edit chain: List<PoseInBothPlayers>,
) -> PoseInBothPlayers {
  proved require 0 <= index < nodes.size, is_tree(nodes), is_chain(chain, nodes[..index], frame)
  claim are_poses_of(result, lineage(nodes, index), frame)
  claim is_chain(chain, nodes[..index + 1], frame)

  node = nodes[index]
  chain.truncate(node.depth)
  parent = chain.last()
    else PoseInBothPlayers { adding: [0.0; 3], replacing: [0.0; 3], rotation: Matrix.identity() }
  prove are_poses_of(parent, ancestors(nodes[..index], node.depth), frame)

  var rotation = parent.rotation, added = node.offset_vector(), replaced = node.offset_vector()
  for done, channel in node.channels {
    invariant identical(rotation, turned(parent.rotation, node.channels[..done], frame))
    invariant identical(added, shifted(node.offset_vector(), node.channels[..done], frame, :adding))
    invariant identical(
      replaced,
      shifted(node.offset_vector(), node.channels[..done], frame, :replacing),
    )

    value = channel.values.get(frame) else continue  // There's none in the rest pose.
    match channel.motion {
      :position => {
        added[Int(channel.axis)] += value
        replaced[Int(channel.axis)] = value
      }
      :rotation => rotation.turn(channel.axis, value)
    }
  }

  poses = PoseInBothPlayers {
    adding: moved_along(parent.adding, parent.rotation, added),
    replacing: moved_along(parent.replacing, parent.rotation, replaced),
    rotation,
  }

  chain.push(poses)
  poses
}

fn moved_along(start: [F64; 3], axes: Matrix, shift: [F64; 3]) -> [F64; 3] {
  var point = start
  for axis, row in axes.rows {
    point[axis] += row[0] * shift[0] + row[1] * shift[1] + row[2] * shift[2]
  }

  point
}

// Returns how many millimetres a point moved, apart from the turn to the new up axis.
fn Spaces.millimetres_between(self, was: [F64; 3], now: [F64; 3]) -> F64 {
  tilt = Tilt { old_up: @source.up, new_up: @target.up }
  distance(tilt.apply(in_millimetres(was, @source)), in_millimetres(now, @target))
}

fn in_millimetres(point: [F64; 3], space: Space) -> [F64; 3] {
  scale = F64(space.unit.micrometres) / 1000.0
  [point[0] * scale, point[1] * scale, point[2] * scale]
}

fn distance(a: [F64; 3], b: [F64; 3]) -> F64 {
  (x, y, z) = (a[0] - b[0], a[1] - b[1], a[2] - b[2])
  (x * x + y * y + z * z).sqrt()
}

// The terms of the claims. They share `Matrix.turn`, `Tilt.apply` and the units' sizes with the
// code above.

type Player = adding | replacing

// Where a node is in one player's scene, and how it's turned.
data PoseInOnePlayer { position: [F64; 3], rotation: Matrix }

// A take with no frames still has one pose, its rest pose. Its channels have no values, so in
// frame 0 the terms below place each node by the offsets alone.
spec fn pose_count(frame_count: Int) -> Int {
  if frame_count == 0 { 1 } else { frame_count }
}

spec fn shifted(offset: [F64; 3], channels: [Channel], frame: Int, player: Player) -> [F64; 3] {
  last = channels.last() else return offset
  var point = shifted(offset, channels[..channels.size - 1], frame, player)
  if last.motion is :position and last.values.get(frame) is some(length) {
    match player {
      :adding => point[Int(last.axis)] += length
      :replacing => point[Int(last.axis)] = length
    }
  }

  point
}

spec fn turned(rotation: Matrix, channels: [Channel], frame: Int) -> Matrix {
  last = channels.last() else return rotation
  var matrix = turned(rotation, channels[..channels.size - 1], frame)
  if last.motion is :rotation and last.values.get(frame) is some(degrees) {
    matrix.turn(last.axis, degrees)
  }

  matrix
}

spec fn dot(a: [F64; 3], b: [F64; 3]) -> F64 { a[0] * b[0] + a[1] * b[1] + a[2] * b[2] }

// A node is moved along its parent's axes, and then it's rotated.
spec fn pose_below(
  parent: PoseInOnePlayer,
  node: Node,
  frame: Int,
  player: Player,
) -> PoseInOnePlayer {
  shift = shifted(node.offset_vector(), node.channels, frame, player)
  (start, rows) = (parent.position, parent.rotation.rows)
  PoseInOnePlayer {
    position: [
      start[0] + dot(rows[0], shift),
      start[1] + dot(rows[1], shift),
      start[2] + dot(rows[2], shift),
    ],
    rotation: turned(parent.rotation, node.channels, frame),
  }
}

// The pose of the last node of a lineage.
spec fn pose_of(nodes: [Node], frame: Int, player: Player) -> PoseInOnePlayer {
  last = nodes.last()
    else return PoseInOnePlayer { position: [0.0; 3], rotation: Matrix.identity() }
  pose_below(pose_of(nodes[..nodes.size - 1], frame, player), last, frame, player)
}

spec fn position_mm(nodes: [Node], space: Space, frame: Int, player: Player) -> [F64; 3] {
  point = pose_of(nodes, frame, player).position
  mm = F64(space.unit.micrometres) / 1000.0
  [point[0] * mm, point[1] * mm, point[2] * mm]
}

// How many millimetres apart the ends of two lineages are, once the first has the second's up axis.
spec fn Spaces.drift_in_one_player(
  self,
  was: [Node],
  now: [Node],
  frame: Int,
  player: Player,
) -> F64 {
  tilt = Tilt { old_up: @source.up, new_up: @target.up }
  a = tilt.apply(position_mm(was, @source, frame, player))
  b = position_mm(now, @target, frame, player)
  gap = [a[0] - b[0], a[1] - b[1], a[2] - b[2]]
  dot(gap, gap).sqrt()
}

// The larger of the moves that the two kinds of player see, which is the one that counts.
spec fn Spaces.drift_in_worse_player(self, was: [Node], now: [Node], frame: Int) -> F64 {
  max(
    @drift_in_one_player(was, now, frame, :adding),
    @drift_in_one_player(was, now, frame, :replacing),
  )
}

// How far a joint or an End Site moved, if it's at the same index in both takes.
spec fn Comparison.node_drift(self, index: Int, frame: Int) -> F64 {
  require 0 <= index < @before.nodes.size == @after.nodes.size

  @spaces.drift_in_worse_player(lineage(@before.nodes, index), lineage(@after.nodes, index), frame)
}

spec fn Comparison.no_node_moves_over(self, mm: F64) -> Bool {
  @before.nodes.size == @after.nodes.size and every frame in 0..pose_count(@before.frame_count) {
    every index in 0..@before.nodes.size { @node_drift(index, frame) <= mm }
  }
}

spec fn Comparison.some_node_moves_exactly(self, mm: F64) -> Bool {
  @before.nodes.size == @after.nodes.size and any frame in 0..pose_count(@before.frame_count) {
    any index in 0..@before.nodes.size { @node_drift(index, frame) == mm }
  }
}

// Whether no node moved further than this in any pose, and one moved just this far unless it's 0.
pub spec fn Comparison.has_largest_drift(self, mm: F64) -> Bool {
  @no_node_moves_over(mm) and (mm == 0.0 or @some_node_moves_exactly(mm))
}

// This pairs up the joints in order, and leaves out the End Sites and the joints that were
// `removed`. So unlike `no_node_moves_over`, it can compare a take from before a removal.
pub spec fn Comparison.no_joint_moves_over(self, mm: F64, removed: [List<u8>]) -> Bool {
  (was, now) = (joint_lineages(@before.nodes, removed), joint_lineages(@after.nodes, []))
  @spaces.no_lineage_moves_over(mm, was, now, @before.frame_count)
}

spec fn Spaces.no_lineage_moves_over(
  self,
  mm: F64,
  was: [[Node]],
  now: [[Node]],
  frame_count: Int,
) -> Bool {
  was.size == now.size and every joint in 0..was.size {
    every frame in 0..pose_count(frame_count) {
      @drift_in_worse_player(was[joint], now[joint], frame) <= mm
    }
  }
}
