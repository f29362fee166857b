// A take, as the reader makes it, the conversions change it and the writer prints it.

import ./axes { Axis }
import ./problems { printable }

// A float holds about 15 digits, so beyond a billion it has too few decimals left to keep a joint
// in place. This also catches the 3.4e38 that some trackers write for a marker that they lost.
pub const max_magnitude = 1e9

// A length in the take's unit, an angle in degrees or a time in seconds.
pub type Number = F64 where it.abs() <= max_magnitude

pub fn number_in(word: [u8]) -> Number? { Number.of(try word.to_float()) }

// Whether a word is a decimal number of any size. `to_float` gives none for one beyond 1e308.
pub fn is_decimal(word: [u8]) -> Bool {
  text = word.utf8() else return false
  _ = text.parse_float() catch error { return error is :too_large }
  true
}

pub type Motion = position | rotation

// One column of the rows, with a value for each frame.
pub data Channel { motion: Motion, axis: Axis, values: List<Number> = [] }

// Returns the channel's name in BVH, such as "Xposition".
pub fn Channel.name(self) -> Text { "{@axis.name.upper_ascii()}{@motion.name}" }

// A joint or an End Site.
pub data Node {
  name: List<u8>?,  // An End Site has none. It's bytes, since BVH has no fixed encoding.
  depth: Size,      // A root's is 0.
  offset: [Number; 3],
  channels: List<Channel> = [],
}

pub fn Node.offset_vector(self) -> [F64; 3] { [@offset[0], @offset[1], @offset[2]] }

pub fn Node.has_rotation(self) -> Bool { @channels.any(channel => channel.motion is :rotation) }

// Returns what to call the node in a message. A rig's names often share a long prefix, so it has
// room for any real one.
pub fn Node.label(self) -> Text {
  if @name is some(name) { printable(name, 120) } else { "End Site" }
}

// The nodes are in the file's order, so a node's parent is the last one before it that's less deep.
// Being flat, the tree needs no recursion, and a deep one can't exhaust the caller's stack.
pub data Animation { nodes: List<Node>, frame_count: Size, frame_time: Number }

// Each node's name and depth, in order, which is all that makes up the tree's shape.
pub spec fn outline(nodes: [Node]) -> [(List<u8>?, Size)] {
  nodes.map(node => (node.name, node.depth))
}

// The same for just the joints, apart from those that have one of these names.
pub spec fn joints_except(nodes: [Node], names: [List<u8>]) -> [(List<u8>?, Size)] {
  outline(nodes).filter(entry => entry.0 is some(name) and not names.has(name))
}

pub spec fn joints(nodes: [Node]) -> [(List<u8>?, Size)] {
  outline(nodes).filter(entry => entry.0 is not none)
}

pub spec fn has_frame(node: Node, frame: Int) -> Bool {
  every channel in node.channels { 0 <= frame < channel.values.size }
}

// Whether every channel has a value for each frame, and no more.
pub spec fn has_frames(nodes: [Node], frame_count: Int) -> Bool {
  every node in nodes {
    every channel in node.channels { channel.values.size == frame_count }
  }
}

// The deepest that a node can be if it follows these. Nothing is below an End Site.
pub spec fn next_depth_limit(nodes: [Node]) -> Int {
  last = nodes.last() else return 0
  if last.name is none { last.depth } else { last.depth + 1 }
}

// Whether each node is a root, or is one level below a joint.
pub spec fn is_tree(nodes: [Node]) -> Bool {
  every index, node in nodes { node.depth <= next_depth_limit(nodes[..index]) }
}
