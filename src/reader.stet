// Reads BVH text, and checks its rows against its tree.

import ./animation { Animation, Node, Number, has_frames, is_decimal, is_tree, number_in }
import ./header { Header, are_header_nodes, is_header_fault, read_header }
import ./problems { Cause, Problem, Refusal, quoted }
import ./scanner { Line, Scanner, are_lines_from, is_past_last_word, is_place_of_word, without_bom }

// A text's header, and its rows before they're checked.
pub data Layout { header: Header, rows: List<Line> }

pub fn read_layout(text: [u8]) -> Layout fails Problem {
  // The rows are all the lines after the header, apart from blank ones.
  claim if succeeds {
    are_lines_from(result.rows, without_bom(text), result.header.size)
  }

  // No row shares a line with the header, so each is a whole line.
  claim if succeeds { is_past_last_word(without_bom(text), result.header.size) }

  claim if succeeds { are_header_nodes(result.header.nodes) }

  claim if fails problem { is_header_fault(problem) }

  var input = Scanner.new(text)
  header = read_header(edit input)
  Layout { header, rows: input.read_lines() }
}

// Fails with the first fault in the header, or else with every fault in the rows.
pub fn read_bvh(text: [u8]) -> Animation fails Refusal {
  claim if read_layout(text) fails problem { fails refusal and refusal.problems == [problem] }
  claim if read_layout(text) returns layout {
    succeeds == is_sound_take(layout)
      and (if fails refusal { reports_take(refusal.problems, layout) })
  }

  // The take has the header's tree, count and time, and each channel has its column of the rows.
  claim if succeeds {
    read_layout(text) returns layout
      and holds_rows(result.nodes, layout.header.nodes, layout.rows)
      and result.frame_count == layout.header.frame_count
      and identical(result.frame_time, layout.header.frame_time)
  }

  claim if succeeds {
    has_frames(result.nodes, result.frame_count) and is_tree(result.nodes)
  }

  claim if fails refusal { not refusal.problems.is_empty() }

  layout = read_layout(text) catch problem { fail Refusal { problems: [problem] } }
  var header = layout.header
  rows = layout.rows

  var problems = List<Problem>()
  if rows.size != header.frame_count {
    problems.push(Problem {
      cause: :wrong_frame_count,
      place: header.frame_count_place,
      message: "expected {header.frame_count.with_noun("row", "rows")}, but found {rows.size}",
    })
  }

  problems.append(read_rows(rows, edit header.nodes))
  if not problems.is_empty() { fail Refusal { problems } }

  Animation { nodes: header.nodes, frame_count: rows.size, frame_time: header.frame_time }
}

// Adds each sound row to the channels, and returns one problem for each of the others.
fn read_rows(rows: [Line], edit nodes: [Node]) -> List<Problem> {
  proved require are_header_nodes(nodes)

  // Every malformed row is reported once, at its first fault, and no sound one is.
  claim reports_rows(result, rows, width_of(old nodes))
  claim if result.is_empty() { holds_rows(nodes, old nodes, rows) }

  width = nodes.sum(node => node.channels.size)
  var problems = List<Problem>(), values = List<Number>()
  for index, row in rows {
    invariant reports_rows(problems, rows[..index], width)
    invariant every i, node in nodes { is_alike(node, (old nodes)[i]) }
    invariant if problems.is_empty() { holds_rows(nodes, old nodes, rows[..index]) }

    if read_row(row.text, width, edit values) is some(cause) {
      problems.push(describe(cause, row, index + 1, values.size, width))
    } else {
      add_frame(values, edit nodes)
    }
  }

  problems
}

// Returns the row's first fault, if it has one. `values` gets all the numbers before that.
fn read_row(row: [u8], width: Size, edit values: List<Number>) -> Cause? {
  claim (result is none) == is_sound(row, width)
  claim if result is none { values.size == width }
  claim every column, value in values { has_number(row, column, value) }
  claim if result is some(cause) { is_first_fault(cause, row, values.size, width) }

  values.clear()
  for word in row.words() {
    invariant values.size <= width and row.words().remaining()[values.size..] == _rest.remaining()

    if values.size == width { return :extra_values }
    value = number_in(word) else return if is_decimal(word) { :too_large } else { :not_a_number }
    values.push(value)
  }

  if values.size < width { :missing_values } else { none }
}

fn add_frame(values: [Number], edit nodes: [Node]) {
  spec before = old nodes

  proved require values.size == width_of(nodes)
  claim every index, node in nodes {
    has_frame_added(node, before[index], values, width_of(before[..index]))
  }

  var column = 0
  for index in 0..nodes.size {
    invariant column == width_of(before[..index]) and identical(nodes[index..], before[index..])

    // Each node's values begin where those of the nodes before it end.
    invariant every i in 0..index {
      has_frame_added(nodes[i], before[i], values, width_of(before[..i]))
    }

    add_values(values, column, edit nodes[index])
    column += nodes[index].channels.size
  }
}

// Gives each of the node's channels its value, from those that begin at `column`.
fn add_values(values: [Number], column: Int, edit node: Node) {
  proved require 0 <= column and column + node.channels.size <= values.size
  claim has_frame_added(node, old node, values, column)

  for index, edit channel in node.channels { channel.values.push(values[column + index]) }
}

// `column` is the index of the word that's at fault, or of the first one that's missing.
fn describe(cause: Cause, row: Line, frame: Int, column: Int, width: Int) -> Problem {
  proved require is_first_fault(cause, row.text, column, width)
  claim result.cause == cause and result.frame == frame
  claim result.place is some(place) and is_place_of_word(place, row, column)

  message = if cause is :not_a_number | :too_large {
    word = row.text.words().get(column) else never
    fault = if cause is :too_large { "is larger than a billion" } else { "isn't a number" }
    "value {column + 1}, {quoted(word)}, {fault}"
  } else {
    "expected {width.with_noun("value", "values")}, but found {row.text.words().count()}"
  }

  Problem { cause, place: row.place_of_word(column), frame, message }
}

spec fn width_of(nodes: [Node]) -> Int { nodes.sum(node => node.channels.size) }

// Whether two nodes are the same apart from their channels' values.
spec fn is_alike(a: Node, b: Node) -> Bool {
  a.name == b.name
    and a.depth == b.depth
    and identical(a.offset, b.offset)
    and a.channels.size == b.channels.size
    and every i, channel in a.channels {
      channel.motion == b.channels[i].motion and channel.axis == b.channels[i].axis
    }
}

spec fn has_frame_added(node: Node, before: Node, values: [Number], column: Int) -> Bool {
  is_alike(node, before)
    and 0 <= column <= values.size - node.channels.size
    and every i, channel in node.channels {
      identical(channel.values, before.channels[i].values + [values[column + i]])
    }
}

// Whether the word at this index is this number.
spec fn has_number(row: [u8], column: Int, number: F64) -> Bool {
  row.words().remaining().get(column) is some(word)
    and word.to_float() is some(value)
    and identical(value, number)
}

// Whether these are the header's nodes, with each row's numbers given to the channels in order.
pub spec fn holds_rows(nodes: [Node], header: [Node], rows: [Line]) -> Bool {
  nodes.size == header.size and every index, node in nodes {
    is_alike(node, header[index]) and every i, channel in node.channels {
      channel.values.size == rows.size and every frame, row in rows {
        has_number(row.text, width_of(header[..index]) + i, channel.values[frame])
      }
    }
  }
}

// A sound take has as many rows as its "Frames:" says, and they're all sound.
pub spec fn is_sound_take(layout: Layout) -> Bool {
  layout.rows.size == layout.header.frame_count
    and every row in layout.rows { is_sound(row.text, width_of(layout.header.nodes)) }
}

// Whether the problems are a wrong count of rows, if it is wrong, and then the malformed rows.
pub spec fn reports_take(problems: [Problem], layout: Layout) -> Bool {
  Layout { header, rows } = layout
  if rows.size == header.frame_count { return reports_rows(problems, rows, width_of(header.nodes)) }

  problems.first() is some(first)
    and first.cause is :wrong_frame_count
    and first.place == header.frame_count_place
    and first.frame is none
    and reports_rows(problems[1..], rows, width_of(header.nodes))
}

// A sound row has one number for each channel, and nothing else.
spec fn is_sound(row: [u8], width: Int) -> Bool {
  words = row.words().remaining()
  words.size == width and words.all(word => is_number(word))
}

spec fn is_number(word: [u8]) -> Bool { word.to_float() is some(value) and value.abs() <= 1e9 }

// Whether a word is spelled as a decimal number, whatever its size.
spec fn is_numeral(word: [u8]) -> Bool {
  word.utf8() is some(text) and not (text.parse_float() fails :malformed)
}

// Whether a row's first fault is at the word with this index, and has this cause.
spec fn is_first_fault(cause: Cause, row: [u8], index: Int, width: Int) -> Bool {
  words = row.words().remaining()
  0 <= index <= min(words.size, width)
    and words[..index].all(word => is_number(word))
    and match cause {
      :missing_values => index == words.size < width
      :extra_values => index == width < words.size
      :not_a_number => index < min(words.size, width) and not is_numeral(words[index])
      :too_large => {
        index < min(words.size, width) and is_numeral(words[index]) and not is_number(words[index])
      }
      else => false
    }
}

// Whether a problem has the frame, the place and the cause of this row's first fault.
spec fn reports_row(problem: Problem, rows: [Line], index: Int, width: Int) -> Bool {
  0 <= index < rows.size
    and problem.frame == index + 1
    and problem.place is some(place)
    and any word in 0..=width {
      is_first_fault(problem.cause, rows[index].text, word, width)
        and is_place_of_word(place, rows[index], word)
    }
}

// The indexes of the rows that aren't sound, in order.
spec fn malformed(rows: [Line], width: Int) -> [Int] {
  claim every index, row in rows { result.has(index) == not is_sound(row.text, width) }
  claim result.is_empty() == every row in rows { is_sound(row.text, width) }

  last = rows.last() else return []
  earlier = malformed(rows[..rows.size - 1], width)
  if is_sound(last.text, width) { earlier } else { earlier + [rows.size - 1] }
}

// Whether there's one problem for each malformed row, in order, and nothing else.
spec fn reports_rows(problems: [Problem], rows: [Line], width: Int) -> Bool {
  indexes = malformed(rows, width)
  problems.size == indexes.size
    and every i, problem in problems { reports_row(problem, rows, indexes[i], width) }
}
