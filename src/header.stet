// Reads all that comes before the rows: the tree of joints, the frame count and the frame time.

import ./animation {
  Channel, Motion, Node, Number, has_frames, is_decimal, is_tree, next_depth_limit, number_in,
}
import ./axes { Axis }
import ./problems { Place, Problem, quoted }
import ./scanner { Scanner, is_past_last_word }

pub data Header {
  nodes: List<Node>,
  frame_count: Int,
  frame_count_place: Place,
  frame_time: Number,
  // How many of the text's bytes it takes up.
  size: ProofOnly<Size>,
}

pub fn read_header(edit input: Scanner) -> Header {
  claim input.text == old input.text
  claim if succeeds { result.size == input.at and are_header_nodes(result.nodes) }
  claim if succeeds { is_past_last_word(input.text, input.at) }
  claim if fails problem { is_header_fault(problem) }

  read_keywords(edit input, ["HIERARCHY"])
  nodes = read_tree(edit input)

  read_keywords(edit input, ["Frames", ":"])
  frame_count = input.peek().parse_digits(10) else fail unexpected(edit input, "a count of frames")
  frame_count_place = input.place()
  input.advance()

  frame_time = read_frame_time(edit input)
  Header { nodes, frame_count, frame_count_place, frame_time, size: proof_only(input.at) }
}

// The time has to be on the line of its keywords, and to end it, since no keyword follows it.
// Otherwise a row's value could be taken for the time, or a stray word for a row.
fn read_frame_time(edit input: Scanner) -> Number {
  read_keywords(edit input, ["Frame", "Time", ":"])
  if input.is_at_line_end() {
    fail bad_header(input, "a frame time", "the end of the line")
  }

  if input.peek().to_float() is some(seconds) and seconds < 0.0 {
    fail unexpected(edit input, "a time that isn't negative")
  }

  frame_time = read_number(edit input)
  if not input.is_at_line_end() { fail unexpected(edit input, "the end of the line") }
  frame_time
}

// Reads one or more roots, and the word MOTION that follows them.
fn read_tree(edit input: Scanner) -> List<Node> {
  claim input.text == old input.text
  claim if succeeds { are_header_nodes(result) }
  claim if fails problem { is_header_fault(problem) }

  read_keywords(edit input, ["ROOT"])
  var nodes: List<Node> = [read_joint(edit input, 0)]
  var depth: Size = 1

  loop {
    invariant input.text == old input.text and are_header_nodes(nodes)
    invariant depth <= next_depth_limit(nodes)
    decreases input.text.size - input.at

    if depth == 0 {
      if input.eat("MOTION") { return nodes }
      if not input.eat("ROOT") { fail unexpected(edit input, "ROOT or MOTION") }
      nodes.push(read_joint(edit input, 0))
      depth = 1
    } else if input.eat("JOINT") {
      nodes.push(read_joint(edit input, depth))
      depth += 1
    } else if input.eat("End") {
      read_keywords(edit input, ["Site", "\{"])
      nodes.push(Node { name: none, depth, offset: read_offset(edit input) })
      read_keywords(edit input, ["}"])
    } else if input.eat("}") {
      depth -= 1
    } else {
      fail unexpected(edit input, "JOINT, End Site or }")
    }
  }
}

// Reads a joint as far as its first child, so its brace is left open.
fn read_joint(edit input: Scanner, depth: Size) -> Node {
  name = input.read_name()
  if name.is_empty() { fail unexpected(edit input, "a joint's name") }

  read_keywords(edit input, ["\{"])
  offset = read_offset(edit input)
  Node { name, depth, offset, channels: read_channels(edit input) }
}

fn read_offset(edit input: Scanner) -> [Number; 3] {
  read_keywords(edit input, ["OFFSET"])
  [read_number(edit input), read_number(edit input), read_number(edit input)]
}

fn read_channels(edit input: Scanner) -> List<Channel> {
  claim input.text == old input.text and input.at >= old input.at
  claim if succeeds {
    result.size <= 6 and every channel in result { channel.values.is_empty() }
  }

  claim if fails problem { is_header_fault(problem) }

  var channels = List<Channel>()
  if not input.eat("CHANNELS") { return channels }

  count = input.peek().parse_digits_max(10, 6)
    else fail unexpected(edit input, "a count of channels from 0 to 6")
  input.advance()

  for _ in 0..count {
    channel = channel_named(input.peek())
      else fail unexpected(edit input, "a channel such as Xposition or Zrotation")

    // Some programs apply both of a repeated channel's values and some only the last, so there's no
    // telling where the joint is.
    if channels.has(channel) { fail unexpected(edit input, "a channel that isn't a repeat") }
    channels.push(channel)
    input.advance()
  }

  channels
}

fn channel_named(word: [u8]) -> Channel? {
  for motion in Motion.all {
    for axis in Axis.all {
      channel = Channel { motion, axis }
      if word.equals_no_case_ascii(channel.name()) { return channel }
    }
  }

  none
}

fn read_number(edit input: Scanner) -> Number {
  if not is_decimal(input.peek()) { fail unexpected(edit input, "a number") }
  number =
    number_in(input.peek()) else fail unexpected(edit input, "a number no larger than a billion")
  input.advance()
  number
}

fn read_keywords(edit input: Scanner, keywords: [Str]) {
  for keyword in keywords {
    if not input.eat(keyword) { fail unexpected(edit input, "\"{keyword}\"") }
  }
}

// Describes the next token, which isn't what the header needs there.
fn unexpected(edit input: Scanner, wanted: Str) -> Problem {
  token = input.peek()
  found = if token.is_empty() { "the end of the text" } else { quoted(token) }
  bad_header(input, wanted, found)
}

fn bad_header(input: Scanner, wanted: Str, found: Str) -> Problem {
  Problem {
    cause: :bad_header,
    place: input.place(),
    message: "expected {wanted}, but found {found}",
  }
}

// The nodes are a tree, each has at most six channels, and those have no values yet.
pub spec fn are_header_nodes(nodes: [Node]) -> Bool {
  is_tree(nodes) and has_frames(nodes, 0) and every node in nodes { node.channels.size <= 6 }
}

pub spec fn is_header_fault(problem: Problem) -> Bool {
  problem.cause is :bad_header and problem.place is not none and problem.frame is none
}
