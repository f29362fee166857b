// Finds the joints whose angles leap while the joint barely turns, as they can near gimbal lock.

import ./angles { full_turn, per_degree }
import ./animation { Animation, Channel, Node, has_frame, has_frames }
import ./millionths { from_millionths, to_millionths }
import ./rotations { Matrix }

// A joint that swings. It does so in a frame when its step, the largest change of any of its
// written angles, is over 10 degrees, and over five times the angle that the joint really turned.
pub data Swing {
  // The joint's name, byte for byte.
  name: List<u8>,
  // The name as a refusal would show it, which is short and safe to print.
  label: Text,
  // The first frame in which it swings, counting from 1.
  first_frame: Int,
  // The number of frames in which it swings.
  frame_count: Size,
  // Its largest step in those frames, in degrees.
  largest_step: F64,
}

// Returns an entry for each joint that swings, in the tree's order.
pub fn find_swings(animation: Animation) -> List<Swing> {
  proved require has_frames(animation.nodes, animation.frame_count)
  claim lists_swings(result, animation.nodes, animation.frame_count)

  var swings = List<Swing>()
  for node in animation.nodes {
    if swing_of(node, animation.frame_count) is some(swing) { swings.push(swing) }
  }

  swings
}

// Returns the number of frames in which a joint swings.
pub fn count_swings(node: Node, frame_count: Size) -> Size {
  proved require has_frames([node], frame_count)
  claim result == swing_count(node, frame_count)

  swing_of(node, frame_count)?.frame_count else 0
}

fn swing_of(node: Node, frame_count: Size) -> Swing? {
  proved require has_frames([node], frame_count)
  claim (result is not none) == is_swinging_joint(node, frame_count)
  claim if result is some(swing) { describes(swing, node, frame_count) }

  name = try node.name
  var frames = List<Size>(), largest = 0
  for frame in 1..frame_count {
    invariant frames == swinging_frames(node, frame)
    invariant every at in frames { step_in(node, at) <= largest }
    invariant if frames.is_empty() {
      largest == 0
    } else {
      any at in frames { step_in(node, at) == largest }
    }

    step = step_at(node, frame)
    if step > 10 * per_degree and outruns(step, turn_at(node, frame)) {
      frames.push(frame)
      largest = max(largest, step)
    }
  }

  first = try frames.first()
  Swing {
    name,
    label: node.label(),
    first_frame: first + 1,
    frame_count: frames.size,
    largest_step: from_millionths(largest),
  }
}

// A joint that leaves gimbal lock can step exactly five times its turn. The billionth of a degree
// keeps the rounding in the trigonometry from making that a swing.
fn outruns(step: Int, turn: F64) -> Bool { from_millionths(step) > 5.0 * turn + 1e-9 }

// Returns the largest change of any angle since the previous frame. It's in millionths of a degree,
// since in floats 16.1 - 6.1 is over 10.
fn step_at(node: Node, frame: Size) -> Int {
  proved require has_frame(node, frame - 1), has_frame(node, frame)
  claim result == step_in(node, frame)

  var step = 0
  for channel in node.channels {
    if channel.motion is :rotation {
      change = to_millionths(channel.values[frame]) - to_millionths(channel.values[frame - 1])
      step = max(step, change.abs())
    }
  }

  step
}

// Returns how many degrees the joint has turned since the previous frame, relative to its parent.
fn turn_at(node: Node, frame: Size) -> F64 {
  proved require has_frame(node, frame - 1), has_frame(node, frame)

  written_rotation(node, frame - 1).degrees_to(written_rotation(node, frame))
}

// The whole turns come off in millionths, since a large angle's float isn't quite what's written.
fn written_rotation(node: Node, frame: Int) -> Matrix {
  proved require has_frame(node, frame)

  var matrix = Matrix.identity()
  for channel in node.channels {
    if channel.motion is :rotation {
      matrix.turn(channel.axis, from_millionths(to_millionths(channel.values[frame]) % full_turn))
    }
  }

  matrix
}

// The terms of the claims. They share `turn_at` and `to_millionths` with the code above.

spec fn largest_change(channels: [Channel], frame: Int) -> Int {
  claim 0 <= result <= 2_000_000_000_000_000

  last = channels.last() else return 0
  others = largest_change(channels[..channels.size - 1], frame)
  if last.motion is :position or not (1 <= frame < last.values.size) { return others }

  (was, now) = (to_millionths(last.values[frame - 1]), to_millionths(last.values[frame]))
  max(others, max(now - was, was - now))
}

spec fn step_in(node: Node, frame: Int) -> Int { largest_change(node.channels, frame) }

spec fn swings_in(node: Node, frame: Size) -> Bool {
  has_frame(node, frame - 1)
    and has_frame(node, frame)
    and step_in(node, frame) > 10_000_000
    and F64(step_in(node, frame)) / 1e6 > 5.0 * turn_at(node, frame) + 1e-9
}

// The index of each frame in which a node swings, among the first `count`.
spec fn swinging_frames(node: Node, count: Size) -> [Size] {
  if count <= 1 { return [] }
  earlier = swinging_frames(node, count - 1)
  if swings_in(node, count - 1) { earlier + [count - 1] } else { earlier }
}

spec fn is_swinging_joint(node: Node, frame_count: Size) -> Bool {
  node.name is not none and not swinging_frames(node, frame_count).is_empty()
}

pub spec fn swing_count(node: Node, frame_count: Size) -> Int {
  if node.name is none { 0 } else { swinging_frames(node, frame_count).size }
}

spec fn describes(swing: Swing, node: Node, frame_count: Size) -> Bool {
  frames = swinging_frames(node, frame_count)
  node.name == swing.name
    and frames.first() is some(first)
    and swing.first_frame == first + 1
    and swing.frame_count == frames.size
    and any worst in frames {
      identical(swing.largest_step, F64(step_in(node, worst)) / 1e6)
        and every frame in frames { step_in(node, frame) <= step_in(node, worst) }
    }
}

// Whether there's one entry for each joint that swings, in order, and nothing else.
pub spec fn lists_swings(swings: [Swing], nodes: [Node], frame_count: Size) -> Bool {
  joints = nodes.filter(node => is_swinging_joint(node, frame_count))
  swings.size == joints.size
    and every i, swing in swings { describes(swing, joints[i], frame_count) }
}
