// Moves a take to other units and another up axis.

import ./animation { Animation, Channel, Node, Number, has_frames, outline }
import ./axes { Axis, Tilt }
import ./decimals { Decimals, has_decimals, has_rounded_lengths }
import ./problems { Problem }
import ./rounding { round_length }

// A unit of length. Lengths are written with `places` decimals, which is about a nanometre.
pub table Unit | micrometres: Int | places: Int {
  millimetres  | 1_000            | 6
  centimetres  | 10_000           | 7
  decimetres   | 100_000          | 8
  metres       | 1_000_000        | 9
  inches       | 25_400           | 8
  feet         | 304_800          | 9
}

// What a take's lengths and axes mean, which BVH itself doesn't record.
pub data Space { unit: Unit, up: Axis }

// The whole scene is turned, and each joint's own axes with it. So an angle about one axis becomes
// the same angle about that axis's new direction, and needs no trigonometry. Only lengths are
// rounded to `decimals`, since the angles have yet to be put in their new order.
pub fn change_space(
  animation: Animation,
  source: Space,
  target: Space,
  decimals: Decimals? = none,
) -> Animation {
  claim if succeeds { outline(result.nodes) == outline(animation.nodes) }
  claim if succeeds { result.frame_count == animation.frame_count }
  claim if succeeds { identical(result.frame_time, animation.frame_time) }
  claim if succeeds and has_frames(animation.nodes, animation.frame_count) {
    has_frames(result.nodes, result.frame_count)
  }

  claim if succeeds and decimals is some(most) {
    every node in result.nodes { has_rounded_lengths(node, most) }
  }

  change = Change {
    tilt: Tilt { old_up: source.up, new_up: target.up },
    scale: F64(source.unit.micrometres) / F64(target.unit.micrometres),
    unit: target.unit,
    decimals,
  }

  Animation { ..animation, nodes: animation.nodes.map(node => change.node(node)) }
}

type Change { tilt: Tilt, scale: F64, unit: Unit, decimals: Decimals? }

fn Change.node(self, node: Node) -> Node {
  claim if succeeds { result.name == node.name and result.depth == node.depth }
  claim if succeeds { result.channels.size == node.channels.size }
  claim if succeeds {
    every i, channel in result.channels { channel.values.size == node.channels[i].values.size }
  }

  claim if succeeds and @decimals is some(most) { has_rounded_lengths(result, most) }

  [x, y, z] = @tilt.apply(node.offset_vector())
  Node {
    name: node.name,
    depth: node.depth,
    offset: [@length(x, node, none), @length(y, node, none), @length(z, node, none)],
    channels: node.channels.map(channel => @channel(channel, node)),
  }
}

fn Change.channel(self, channel: Channel, node: Node) -> Channel {
  claim if succeeds { result.values.size == channel.values.size }
  claim if succeeds and result.motion is :position and @decimals is some(most) {
    every value in result.values { has_decimals(value, most) }
  }

  direction = @tilt.direction_of(channel.axis)
  values = List.filled_by(channel.values.size, index => {
    value = direction.signed(channel.values[index])
    if channel.motion is :position { @length(value, node, index + 1) } else { Number(value) }
  })

  Channel { motion: channel.motion, axis: direction.axis, values }
}

// `node` and `frame` are only for the message.
fn Change.length(self, value: F64, node: Node, frame: Int?) -> Number {
  claim if succeeds and @decimals is some(most) { has_decimals(result, most) }

  full = (value * @scale).round_to(@unit.places)
  length = if @decimals is some(decimals) { round_length(full, decimals) } else { Number.of(full) }
  length else fail Problem {
    cause: :too_large,
    frame,
    message: "a length of {node.label()} would be over a billion {@unit.name}",
  }
}
