// Writes a take as BVH text.

import ./animation { Animation, Channel, Node, Number, has_frame, has_frames }

// Indenting further would make a deep tree's text grow with the square of its depth.
const max_indent = 64

// Every number is written exactly, so reading the text gives the same take back.
pub fn write_bvh(animation: Animation) -> List<u8> {
  proved require has_frames(animation.nodes, animation.frame_count)

  // After the tree, the text has the frame count, the frame time and one row for each frame.
  claim result.ends_with(motion_text(animation))

  var out = List<u8>()
  out.extend("HIERARCHY\n")
  write_tree(edit out, animation.nodes)

  out.extend("MOTION\nFrames: {animation.frame_count}\n")
  out.extend("Frame Time: {decimal(animation.frame_time)}\n")
  spec header = out
  for frame in 0..animation.frame_count {
    invariant out == header + rows_text(animation.nodes, frame)

    write_row(edit out, animation.nodes, frame)
  }

  out
}

fn write_tree(edit out: List<u8>, nodes: [Node]) {
  for index, node in nodes {
    open_node(edit out, node)

    next_depth = nodes.get(index + 1)?.depth else 0
    for depth in reverse next_depth..=node.depth { write_line(edit out, depth, "}") }
  }
}

fn open_node(edit out: List<u8>, node: Node) {
  title = match node.name {
    some(name) => concat([if node.depth == 0 { "ROOT " } else { "JOINT " }, name])
    none => concat(["End Site"])
  }

  write_line(edit out, node.depth, title)
  write_line(edit out, node.depth, "\{")
  write_line(edit out, node.depth + 1, "OFFSET {node.offset.map(decimal).join(" ")}")
  if node.name is not none {
    names = node.channels.map(channel => " {channel.name()}").join("")
    write_line(edit out, node.depth + 1, "CHANNELS {node.channels.size}{names}")
  }
}

fn write_line(edit out: List<u8>, depth: Int, line: [u8]) {
  out.grow_by(min(depth, max_indent), '\t')
  out.extend(line)
  out.push('\n')
}

fn write_row(edit out: List<u8>, nodes: [Node], frame: Int) {
  proved require every node in nodes { has_frame(node, frame) }
  claim out == old out + row_text(nodes, frame) + "\n"

  row_start = out.size
  for index, node in nodes {
    for done, channel in node.channels {
      invariant out
        == old out + with_channels(row_text(nodes[..index], frame), node.channels[..done], frame)

      if out.size > row_start { out.push(' ') }
      out.extend(decimal(channel.values[frame]))
    }
  }

  out.push('\n')
}

// Some BVH readers can't read an exponent.
pub fn decimal(number: Number) -> Text { number.without_exponent() }

// The terms of the claims. They share `decimal` with the code above.

// A row so far, followed by each of these channels' values, with a space between any two.
spec fn with_channels(row: [u8], channels: [Channel], frame: Int) -> [u8] {
  last = channels.last() else return row
  earlier = with_channels(row, channels[..channels.size - 1], frame)
  value = last.values.get(frame) else return earlier
  if earlier.is_empty() { decimal(value).bytes } else { earlier + " " + decimal(value).bytes }
}

spec fn row_text(nodes: [Node], frame: Int) -> [u8] {
  last = nodes.last() else return []
  with_channels(row_text(nodes[..nodes.size - 1], frame), last.channels, frame)
}

spec fn rows_text(nodes: [Node], count: Int) -> [u8] {
  if count <= 0 {
    []
  } else {
    rows_text(nodes, count - 1) + row_text(nodes, count - 1) + "\n"
  }
}

spec fn motion_text(animation: Animation) -> [u8] {
  "MOTION\nFrames: {animation.frame_count}\n".bytes
    + "Frame Time: {decimal(animation.frame_time)}\n".bytes
    + rows_text(animation.nodes, animation.frame_count)
}
