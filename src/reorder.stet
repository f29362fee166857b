// Rewrites a joint's rotation in another order.

import ./angles {
  Angles, all_fit, equivalence_is_transitive, is_equivalent, is_shortest_move, is_solution, nearest,
  nearest_is_shortest_move, none_is_nearer,
}
import ./animation { Channel, Node, Number, has_frame, has_frames }
import ./axes { Axis }
import ./decimals { Decimals, full_decimals, has_decimals, has_rounded_lengths, is_rounded }
import ./millionths { exact_millionths, from_millionths, max_millionths, to_millionths }
import ./problems { Problem }
import ./rotations { LockMargin, Matrix, RotationOrder, is_cyclic_order }
import ./rounding { Precision, is_rounded_from, keeps_rotation, round_together, steadied }

// Returns the joint with its position channels as X, Y and Z, and then, if it rotates at all, three
// rotation channels in `order`.
pub fn reordered(
  take node: Node,
  frame_count: Size,
  order: RotationOrder,
  precision: Precision,
) -> Node {
  proved require has_frames([node], frame_count)
  claim if succeeds {
    result.name == old node.name and result.depth == old node.depth
  }

  claim if succeeds { has_frames([result], frame_count) }

  // It doesn't spin, and each frame's angles are those of its own rotation.
  claim if succeeds {
    is_smooth(result, frame_count, order, precision.angle_decimals())
  }

  claim if succeeds and rotates(result) { written_order(result) == order }
  claim if succeeds {
    has_rotation_of(result, old node, frame_count, order, precision)
  }

  claim if succeeds and has_rounded_lengths(old node, precision.angle_decimals()) {
    is_rounded(result, precision.angle_decimals())
  }

  rotations = rotation_channels(node, frame_count, order, precision)
  var changed = node
  changed.channels.retain(channel => channel.motion is :position)
  changed.channels.sort_by(channel => Int(channel.axis))
  changed.channels.append(rotations)
  changed
}

fn rotation_channels(
  node: Node,
  frame_count: Size,
  order: RotationOrder,
  precision: Precision,
) -> List<Channel> {
  proved require has_frames([node], frame_count)
  claim if succeeds and not rotates(node) { result.is_empty() }
  claim if succeeds and rotates(node) {
    is_rotation(result, frame_count, order)
      and never_spins(result, frame_count, order, precision.angle_decimals())
      and holds_own_rotation(result, node, frame_count, order, precision)
  }

  claim if succeeds {
    every channel in result {
      every value in channel.values { has_decimals(value, precision.angle_decimals()) }
    }
  }

  if not node.has_rotation() { return [] }

  var track = angle_track(node, frame_count, order, precision.margin)
  decimals = precision.angle_decimals()
  if decimals < full_decimals { track = rounded_track(track, node, order, decimals) }

  [
    channel_of(order.first, track.map(angles => angles.first)),
    channel_of(order.middle, track.map(angles => angles.middle)),
    channel_of(order.last, track.map(angles => angles.last)),
  ]
}

// Returns the joint's angles in each frame.
fn angle_track(
  node: Node,
  frame_count: Size,
  order: RotationOrder,
  margin: LockMargin,
) -> List<Angles> {
  proved require has_frames([node], frame_count)
  claim if succeeds {
    result.size == frame_count and every angles in result { angles.is_in_range() }
  }

  claim if succeeds {
    every frame, angles in result {
      is_solution(angles, rotation_at(node, frame).solutions(order, margin))
    }
  }

  claim if succeeds {
    every frame in 1..frame_count {
      is_shortest_move(result[frame - 1], result[frame], is_cyclic_order(order), full_decimals)
        and none_is_nearer(
          result[frame],
          rotation_at(node, frame).solutions(order, margin),
          result[frame - 1],
          full_decimals,
        )
    }
  }

  var track = List<Angles>()
  for frame in 0..frame_count {
    invariant track.size == frame

    previous = track.last() else starting_angles(node, order)
    solutions = rotation_at(node, frame).solutions(order, margin)
    angles = nearest(solutions, previous)
    proof nearest_is_shortest_move(
      previous,
      angles,
      solutions,
      is_cyclic_order(order),
      full_decimals,
    )
    if not angles.is_in_range() { fail angle_too_large(node, frame) }
    track.push(angles)
  }

  track
}

// Returns a joint's angles with fewer decimals. `node` is only for the message.
fn rounded_track(
  full: [Angles],
  node: Node,
  order: RotationOrder,
  decimals: Decimals,
) -> List<Angles> {
  proved require every angles in full { angles.is_in_range() }
  claim if succeeds {
    result.size == full.size
      and every angles in result { angles.is_in_range() and all_fit(angles, decimals) }
  }

  claim if succeeds {
    every frame in 1..full.size {
      is_shortest_move(result[frame - 1], result[frame], is_cyclic_order(order), decimals)
    }
  }

  claim if succeeds {
    every frame, angles in result {
      is_rounded_from(angles, full[frame], result.get(frame - 1), order, decimals)
    }
  }

  // A pose that can be written with these decimals isn't changed at all.
  claim if succeeds {
    every frame, angles in result {
      keeps_rotation(angles, full[frame], is_cyclic_order(order), decimals)
    }
  }

  var track = List<Angles>()
  for frame, exact in full {
    invariant track.size == frame

    var angles = round_together(exact, order.is_cyclic(), decimals)
    if track.last() is some(previous) {
      spec rounded = angles
      angles = steadied(angles, previous, order.is_cyclic(), decimals)
      proof equivalence_is_transitive(angles, rounded, exact, order.is_cyclic())
    }

    if not angles.is_in_range() { fail angle_too_large(node, frame) }
    track.push(angles)
  }

  track
}

fn angle_too_large(node: Node, frame: Size) -> Problem {
  Problem {
    cause: :too_large,
    frame: frame + 1,
    message: "an angle of {node.label()} would be over a billion degrees",
  }
}

// The first frame has no previous one, so it stays near its own angles about the same axes. A
// smooth take that's already in the right order then keeps its numbers, away from gimbal lock.
fn starting_angles(node: Node, order: RotationOrder) -> Angles {
  proved require has_frame(node, 0)
  claim result.is_in_range()

  Angles {
    first: starting_angle(node, order.first),
    middle: starting_angle(node, order.middle),
    last: starting_angle(node, order.last),
  }
}

fn starting_angle(node: Node, axis: Axis) -> Int {
  proved require has_frame(node, 0)

  channel =
    node.channels.first_where(it => it.motion is :rotation and it.axis == axis) else return 0
  to_millionths(channel.values[0])
}

// Returns a joint's rotation, relative to its parent.
fn rotation_at(node: Node, frame: Int) -> Matrix {
  proved require has_frame(node, frame)

  var matrix = Matrix.identity()
  for channel in node.channels {
    if channel.motion is :rotation { matrix.turn(channel.axis, channel.values[frame]) }
  }

  matrix
}

fn channel_of(axis: Axis, angles: [Int]) -> Channel {
  proved require every angle in angles { angle.abs() <= max_millionths }
  claim result.motion is :rotation and result.axis == axis and result.values.size == angles.size
  claim every frame, angle in angles { exact_millionths(result.values[frame]) == angle }

  Channel { motion: :rotation, axis, values: angles.map(angle => Number(from_millionths(angle))) }
}

// The terms of the claims. They share `rotation_at` and `Matrix.solutions` with the code above, and
// `angle_track` and `Precision.angle_decimals`, which have their own claims.

// What three channels hold in a frame.
spec fn angles_in(channels: [Channel], frame: Int) -> Angles? {
  [first, middle, last] = channels else return none
  Angles {
    first: try exact_millionths(try first.values.get(frame)),
    middle: try exact_millionths(try middle.values.get(frame)),
    last: try exact_millionths(try last.values.get(frame)),
  }
}

pub spec fn rotates(node: Node) -> Bool {
  any channel in node.channels { channel.motion is :rotation }
}

spec fn is_rotation(channels: [Channel], frame_count: Int, order: RotationOrder) -> Bool {
  channels is [first, middle, last]
    and (first.axis, middle.axis, last.axis) == (order.first, order.middle, order.last)
    and every channel in channels {
      channel.motion is :rotation and channel.values.size == frame_count
    }
}

spec fn never_spins(
  channels: [Channel],
  frame_count: Int,
  order: RotationOrder,
  decimals: Decimals,
) -> Bool {
  every frame in 1..frame_count {
    angles_in(channels, frame - 1) is some(previous)
      and angles_in(channels, frame) is some(now)
      and is_shortest_move(previous, now, is_cyclic_order(order), decimals)
  }
}

// Whether three channels hold the node's own rotation in every frame. `exact` is that frame's
// angles in millionths, and has to be among those that the trigonometry finds for the node.
//
// With full decimals, nothing is rounded, so the channels hold just those angles. With fewer, they
// hold their rounding, which has the same pose wherever those decimals can hold it.
spec fn holds_own_rotation(
  channels: [Channel],
  node: Node,
  frame_count: Size,
  order: RotationOrder,
  precision: Precision,
) -> Bool {
  decimals = precision.angle_decimals()
  has_frames([node], frame_count)
    and angle_track(node, frame_count, order, precision.margin) returns full
    and full.size == frame_count
    and every frame, exact in full {
      is_solution(exact, rotation_at(node, frame).solutions(order, precision.margin))
        and angles_in(channels, frame) is some(angles)
        and if decimals == full_decimals {
          angles == exact
        } else {
          is_rounded_from(angles, exact, angles_in(channels, frame - 1), order, decimals)
            and keeps_rotation(angles, exact, is_cyclic_order(order), decimals)
        }
    }
}

spec fn last_three(channels: [Channel]) -> [Channel] { channels[max(channels.size - 3, 0)..] }

// The order that a node's last three channels are in.
pub spec fn written_order(node: Node) -> RotationOrder? {
  [a, b, c] = last_three(node.channels) else return none
  RotationOrder.all.first_where(it => (it.first, it.middle, it.last) == (a.axis, b.axis, c.axis))
}

// If a node rotates, that's by just its last three channels, which are in `order` and never spin.
pub spec fn is_smooth(
  node: Node,
  frame_count: Int,
  order: RotationOrder,
  decimals: Decimals,
) -> Bool {
  if not rotates(node) { return true }

  (every i in 0..node.channels.size - 3 { node.channels[i].motion is :position })
    and is_rotation(last_three(node.channels), frame_count, order)
    and never_spins(last_three(node.channels), frame_count, order, decimals)
}

// Whether a written node rotates just if its source did, and then by the same rotation.
pub spec fn has_rotation_of(
  node: Node,
  was: Node,
  frame_count: Size,
  order: RotationOrder,
  precision: Precision,
) -> Bool {
  rotates(node) == rotates(was)
    and (not rotates(was)
      or holds_own_rotation(last_three(node.channels), was, frame_count, order, precision))
}
