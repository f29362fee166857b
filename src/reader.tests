import ./samples { leg }

// The rows begin on line 19, and need five values each.
fn with_rows(frame_count: Int, rows: Str) -> Text {
  "{leg.cut_text("Frames:").0}Frames: {frame_count}\nFrame Time: 0.04\n{rows}"
}

fn problems_in(text: [u8]) -> List<Problem> {
  _ = read_bvh(text) catch refusal { return refusal.problems }
  []
}

fn report(frame_count: Int, rows: Str) -> Text {
  lines = problems_in(with_rows(frame_count, rows)).map(problem => {
    place = problem.place else panic("a problem in the text has a place")
    frame = problem.frame.map(n => " frame {n}") else ""
    "{place.line}:{place.column}{frame} {problem.cause.name}: {problem.message}"
  })

  lines.join("; ")
}

test "each column goes to its channel" {
  animation = read_bvh(leg)
  expect animation.frame_count == 2 and animation.frame_time == 0.04
  expect animation.nodes.flat_map(node => node.channels.map(channel => "{channel.values}"))
    == ["[0, 2.5]", "[0, 10]", "[0, 20]", "[0, 30]", "[0, -45]"]
}

test report {
  0, ""                                     => ""
  2, "\n \t1 2\t3  4 5e0 \r\n\r\n1 2 3 4 5" => ""
  1, "1e9 -1e9 0 0 0"                       => ""
  1, "1 2 3 4\n"                            => "19:8 frame 1 missing_values: expected 5 values, but found 4"
  1, "1 2 3 4 5 6 7"                        => "19:11 frame 1 extra_values: expected 5 values, but found 7"
  1, "\n  1 2  nan 4 5"                     => `20:8 frame 1 not_a_number: value 3, "nan", isn't a number`
  1, "1 2 3 4 5,5"                          => `19:9 frame 1 not_a_number: value 5, "5,5", isn't a number`
  1, "-3.4e38 2 3 4 5"                      => `19:1 frame 1 too_large: value 1, "-3.4e38", is larger than a billion`
  0, "1 2 3 4 5"                            => "17:9 wrong_frame_count: expected 0 rows, but found 1"
  2, "1 2 3 4 5"                            => "17:9 wrong_frame_count: expected 2 rows, but found 1"
}

test "a frame count is never trusted with memory" {
  expect problems_in(with_rows(Int.max_value(), "")).map(it => it.cause) == [:wrong_frame_count]
}

test "a short row isn't made up for by a long one" {
  expect problems_in(with_rows(2, "1 2 3 4\n5 1 2 3 4 5")).map(it => it.frame) == [1, 2]
}

test "a file that was cut off has both its count and its last row reported" {
  problems = problems_in(with_rows(3, "1 2 3 4 5\n1 2"))
  expect problems.map(it => it.cause) == [:wrong_frame_count, :missing_values]
}

test "bytes that aren't text are a malformed frame like any other" {
  text = concat([with_rows(1, "1 2 3 4 "), [u8(0xff), 0]])
  expect problems_in(text).map(it => it.cause) == [:not_a_number]
}

table Damage | row: Str          | cause: Cause? {
  sound      | "1 2 3 4 5"       | none
  short      | "1 2 3 4"         | :missing_values
  long       | "1 2 3 4 5 6"     | :extra_values
  garbled    | "1 2 -1.#IND 4 5" | :not_a_number
  huge       | "1 2 3 4 1e10"    | :too_large
}

test "every malformed frame is located, and no other" (rows: List<(Damage, Bool)>) {
  var text = "", line = 19, expected = List<(Cause, Int?, Int?)>()
  for index, (damage, has_gap) in rows {
    text.add("{damage.row}\n{if has_gap { " \n" } else { "" }}")
    if damage.cause is some(cause) { expected.push((cause, index + 1, line)) }
    line += if has_gap { 2 } else { 1 }
  }

  problems = problems_in(with_rows(rows.size, text))
  expect problems.map(it => (it.cause, it.frame, it.place?.line)) == expected
}

fn faults_in(text: [u8]) -> List<(Cause, Int?)> {
  problems_in(text).map(problem => (problem.cause, problem.place?.line))
}

test "a word after the frame time isn't a frame" {
  expect faults_in(leg.replace("0.04", "0.04 s")) == [(:bad_header, 18)]
}

test "a missing frame time isn't taken from the first row" {
  first_row = each("7 1 2 3 4 5", "0 0 0 0 0")
  expect faults_in(leg.replace(" 0.04\n0 0 0 0 0", "\n{first_row}")) == [(:bad_header, 18)]
}

// Returns the line with each of its words left out, and with `extra` in each of its gaps.
fn slips_of(line: Str, extra: Str) -> List<Text> {
  words = line.words().list()
  var slips = List<Text>()
  for at in 0..=words.size {
    before = words[..at].join(" ")
    slips.push("{before} {extra} {words[at..].join(" ")}")
    if at < words.size { slips.push("{before} {words[at + 1..].join(" ")}") }
  }

  slips
}

fn motion_of(animation: Animation) -> (Number, List<List<Number>>) {
  (animation.frame_time, animation.nodes.flat_map(node => node.channels.map(it => it.values)))
}

// A row of one value is the likeliest to pass for a part of the header.
const door = """
  HIERARCHY
  ROOT Door \{ OFFSET 0 0 0 CHANNELS 1 Yrotation }
  MOTION
  Frames: 2
  Frame Time: 0.04
  10
  20
  """

test "a header with a word too many or too few is blamed itself, or else changes no motion" {
  text = each(leg, door)
  extra = each("7", "s", "1 2 3 4 5", ":", "}")
  lines = text.lines()
  for at in 0..lines.size - 2 {
    for slip in slips_of(lines[at], extra) {
      damaged = "{lines[..at].join("\n")}\n{slip}\n{lines[at + 1..].join("\n")}"
      if problems_in(damaged).is_empty() {
        expect motion_of(read_bvh(damaged)) == motion_of(read_bvh(text))
      } else {
        expect problems_in(damaged).map(it => it.cause) == [:bad_header]
      }
    }
  }
}

// This is the largest double to 15 digits, which rounds up past it. Trackers write it for a marker
// that they lost.
test "a number that's beyond a float is too large, and is still a number" {
  expect report(1, "1.79769313486232E+308 2 3 4 5")
    == `19:1 frame 1 too_large: value 1, "1.79769313486232E+308", is larger than a billion`
}

test "a number is only ever refused for its size" (digit: u8, exponent: i16, is_negative: Bool) {
  // This is from 1.5 to 9.5 times a power of ten, so it's over a billion from the ninth power on.
  word = "{if is_negative { "-" } else { "" }}{1 + digit % 9}.5e{exponent}"
  in_row = problems_in(with_rows(1, "{word} 2 3 4 5"))
  in_header = problems_in(leg.replace("90", word))

  if exponent < 9 {
    expect in_row.is_empty() and in_header.is_empty()
  } else {
    expect in_row.map(it => it.cause) == [:too_large]
    expect in_header.map(it => it.message)
      == [`expected a number no larger than a billion, but found ` + quoted(word)]
  }
}
