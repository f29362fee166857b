// Rewrites each joint's rotation in another order.

import ./angles { Angles, is_solution, is_within_half_a_turn, nearest, none_is_nearer }
import ./animation { Animation, Channel, Node, Number, has_frames, outline }
import ./axes { Axis }
import ./problems { Problem }
import ./rotations { Matrix, RotationOrder, from_degrees, to_degrees }

// Each joint gets its position channels as X, Y and Z, and then, if it rotates at all, three
// rotation channels in `order`.
pub fn change_order(take animation: Animation, order: RotationOrder) -> Animation {
  claim if succeeds { outline(result.nodes) == outline((old animation).nodes) }
  claim if succeeds { result.frame_count == (old animation).frame_count }
  claim if succeeds and has_frames((old animation).nodes, result.frame_count) {
    has_frames(result.nodes, result.frame_count)
  }

  var changed = animation
  for edit node in changed.nodes { reorder(edit node, changed.frame_count, order) }
  changed
}

fn reorder(edit node: Node, frame_count: Size, order: RotationOrder) {
  rotations = rotation_channels(node, frame_count, order)
  node.channels.retain(channel => channel.motion is :position)
  node.channels.sort_by(channel => Int(channel.axis))
  node.channels.append(rotations)
}

fn rotation_channels(node: Node, frame_count: Size, order: RotationOrder) -> List<Channel> {
  if not node.channels.any(channel => channel.motion is :rotation) { return [] }

  track = angle_track(node, frame_count, order)
  [
    channel_of(node, order.first, track.map(angles => angles.first)),
    channel_of(node, order.middle, track.map(angles => angles.middle)),
    channel_of(node, order.last, track.map(angles => angles.last)),
  ]
}

// Returns the joint's angles in each frame.
fn angle_track(node: Node, frame_count: Size, order: RotationOrder) -> List<Angles> {
  claim result.size == frame_count
  claim every frame, angles in result {
    is_solution(angles, rotation_at(node, frame).solutions(order))
  }

  claim every frame in 1..frame_count { is_within_half_a_turn(result[frame], result[frame - 1]) }
  claim every frame in 1..frame_count {
    none_is_nearer(result[frame], rotation_at(node, frame).solutions(order), result[frame - 1])
  }

  var track = List<Angles>()
  for frame in 0..frame_count {
    invariant track.size == frame

    previous = track.last() else starting_angles(node, order)
    track.push(nearest(rotation_at(node, frame).solutions(order), previous))
  }

  track
}

// The first frame has no previous one, so it stays near its own angles about the same axes. A
// smooth take that's already in the right order then keeps its numbers.
fn starting_angles(node: Node, order: RotationOrder) -> Angles {
  Angles {
    first: starting_angle(node, order.first),
    middle: starting_angle(node, order.middle),
    last: starting_angle(node, order.last),
  }
}

fn starting_angle(node: Node, axis: Axis) -> Int {
  channel =
    node.channels.first_where(it => it.motion is :rotation and it.axis == axis) else return 0
  from_degrees(channel.values[0])
}

// Returns a joint's rotation, relative to its parent.
fn rotation_at(node: Node, frame: Int) -> Matrix {
  var matrix = Matrix.identity()
  for channel in node.channels {
    if channel.motion is :rotation { matrix.turn(channel.axis, channel.values[frame]) }
  }

  matrix
}

fn channel_of(node: Node, axis: Axis, angles: [Int]) -> Channel {
  values = List.filled_by(angles.size, index => {
    Number.of(to_degrees(angles[index])) else fail Problem {
      cause: :too_large,
      frame: index + 1,
      message: "an angle of {node.label()} would be over a billion degrees",
    }
  })

  Channel { motion: :rotation, axis, values }
}
