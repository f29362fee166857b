// Takes for tests: fixed ones, and generated ones of any shape.

import ./animation { Animation, Channel, Motion, Node, Number }
import ./axes { Axis }
import ./rotations { RotationOrder }
import ./spaces { Space }

// The space that these takes are in, unless a test says otherwise.
pub const stage = Space { unit: :centimetres, up: :y }

pub const leg: Str = embed "../samples/leg.bvh"

// Returns a take whose root, Hips, has `below` below it. Its rows are written as "1 2 3; 4 5 6",
// and its channels as "Xp Zr", which is short for "Xposition Zrotation".
pub fn hips(
  rows: Str,
  below: Str = "End Site \{ OFFSET 10 0 0 }",
  offset: Str = "0 0 0",
  channels: Str = "Zr Xr Yr",
) -> Text {
  names = channels.replace("r", "rotation").replace("p", "position")
  frame_count = if rows.is_empty() { 0 } else { rows.count(";") + 1 }
  """
    HIERARCHY
    ROOT Hips \{ OFFSET {offset} CHANNELS {channels.words().count()} {names} {below} }
    MOTION Frames: {frame_count} Frame Time: 0.008333
    {rows.replace(";", "\n")}
    """
}

pub fn end_site(offset: Str) -> Text { "End Site \{ OFFSET {offset} }" }

// Returns an order's three channels, as `hips` takes them.
pub fn channels_in(order: RotationOrder) -> Text {
  [order.first, order.middle, order.last].map(axis => "{axis.name}r").join(" ")
}

// An angle in degrees, or a length. Right angles are common, since they cause gimbal lock.
pub type Value = quarter_turns(i8) | hundredths(i16)

pub fn Value.number(self) -> Number {
  match self {
    :quarter_turns(n) => F64(n) * 90.0
    :hundredths(n) => F64(n) / 100.0
  }
}

pub data JointPlan {
  levels_up: u8,
  offset: [Value; 3],
  channels: List<(Motion, Axis, [Value; 3])>,
  end_site: [Value; 3]?,
}

pub data Plan { root: JointPlan, others: List<JointPlan> } where others.size <= 8

// Builds a take of three frames, whose joints are named j0, j1 and so on.
pub fn Plan.animation(self) -> Animation {
  var nodes = List<Node>(), deepest = 0
  for index, joint in [@root] + @others {
    depth = deepest - Int(joint.levels_up) % (deepest + 1)
    deepest = depth + 1

    var channels = List<Channel>()
    for (motion, axis, values) in joint.channels {
      if channels.any(other => other.motion == motion and other.axis == axis) { continue }
      channels.push(Channel { motion, axis, values: values.map(value => value.number()) })
    }

    nodes.push(Node { name: concat(["j{index}"]), depth, offset: point(joint.offset), channels })
    if joint.end_site is some(offset) {
      nodes.push(Node { name: none, depth: depth + 1, offset: point(offset) })
    }
  }

  // A blank line isn't a row, so a take with frames needs a channel.
  if nodes[0].channels.is_empty() {
    nodes[0].channels.push(Channel { motion: :position, axis: :x, values: [0.0, 1.0, 2.0] })
  }

  Animation { nodes, frame_count: 3, frame_time: 0.008333 }
}

fn point(values: [Value; 3]) -> [Number; 3] {
  [values[0].number(), values[1].number(), values[2].number()]
}

// Rounds a written number as a person would, by looking at the first digit that's dropped.
pub fn rounded_text(number: Str, decimals: Int) -> Text {
  (whole, fraction) = number.trim_prefix("-").cut('.')
  padded = (fraction else "").pad_end(decimals + 1, '0')
  kept = "{whole}{padded[..decimals]}".to_int() else panic("those are digits")
  count = kept + Int(padded[decimals] >= '5')
  if count == 0 { return "0" }

  sign = if number.starts_with("-") { "-" } else { "" }
  digits = count.zero_pad(decimals + 1)
  var text = "{sign}{digits[..digits.size - decimals]}.{digits.last_bytes(decimals)}"
  while text.ends_with("0") { _ = text.pop() }
  text.trim_suffix(".")
}
