// Writes a take as BVH text.

import ./animation { Animation, Node, Number, has_frame, has_frames }

// Indenting further would make a deep tree's text grow with the square of its depth.
const max_indent = 64

// Every number is written exactly, so reading the text gives the same take back.
pub fn write_bvh(animation: Animation) -> List<u8> {
  proved require has_frames(animation.nodes, animation.frame_count)

  var out = List<u8>()
  out.extend("HIERARCHY\n")
  write_tree(edit out, animation.nodes)

  out.extend("MOTION\nFrames: {animation.frame_count}\n")
  out.extend("Frame Time: {decimal(animation.frame_time)}\n")
  for frame in 0..animation.frame_count { write_row(edit out, animation.nodes, frame) }
  out
}

fn write_tree(edit out: List<u8>, nodes: [Node]) {
  for index, node in nodes {
    open_node(edit out, node)

    next_depth = nodes.get(index + 1)?.depth else 0
    for depth in reverse next_depth..=node.depth { write_line(edit out, depth, "}") }
  }
}

fn open_node(edit out: List<u8>, node: Node) {
  title = match node.name {
    some(name) => concat([if node.depth == 0 { "ROOT " } else { "JOINT " }, name])
    none => concat(["End Site"])
  }

  write_line(edit out, node.depth, title)
  write_line(edit out, node.depth, "\{")
  write_line(edit out, node.depth + 1, "OFFSET {node.offset.map(decimal).join(" ")}")
  if node.name is not none {
    names = node.channels.map(channel => " {channel.name()}").join("")
    write_line(edit out, node.depth + 1, "CHANNELS {node.channels.size}{names}")
  }
}

fn write_line(edit out: List<u8>, depth: Int, line: [u8]) {
  out.grow_by(min(depth, max_indent), '\t')
  out.extend(line)
  out.push('\n')
}

fn write_row(edit out: List<u8>, nodes: [Node], frame: Int) {
  proved require every node in nodes { has_frame(node, frame) }

  row_start = out.size
  for node in nodes {
    for channel in node.channels {
      if out.size > row_start { out.push(' ') }
      out.extend(decimal(channel.values[frame]))
    }
  }

  out.push('\n')
}

// Some BVH readers can't read an exponent.
fn decimal(number: Number) -> Text { number.without_exponent() }
