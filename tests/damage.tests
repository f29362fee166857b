// Damaged takes, and the messages about them.

import ../mocap { Options, check, convert }
import ../src/problems { Refusal }
import ../src/samples { leg }
import ../src/spaces { Space }
import ./helpers { to_z_up_metres }

test "a take with a malformed frame is refused, with what `check` finds" {
  damaged = leg.replace("20 30", "20")
  expect check(damaged).map(problem => problem.frame) == [2]
  expect convert(damaged, to_z_up_metres) fails Refusal { problems: check(damaged) }
}

type Piece =
  | open
  | close
  | joint
  | end_site
  | line_end
  | minus
  | digit
  | exponent
  | colon
  | byte(u8)

fn Piece.bytes(self) -> List<u8> {
  match self {
    :open => concat(["\{"])
    :close => concat(["}"])
    :joint => concat([" JOINT a \{ OFFSET 1 2 3 } "])
    :end_site => concat([" End Site \{ OFFSET 1 2 3 } "])
    :line_end => concat(["\r"])
    :minus => concat(["-"])
    :digit => concat(["9"])
    :exponent => concat(["e8"])
    :colon => concat([":"])
    :byte(byte) => [byte]
  }
}

// A damaged take is either refused for a reason, or delivered as a sound one.
fn expect_sound_or_refused(text: [u8]) {
  converted = convert(text, to_z_up_metres) catch refusal {
    expect not refusal.problems.is_empty()
    return
  }

  expect check(text).is_empty() and check(converted.bvh).is_empty()
}

test "a take may be cut off anywhere" {
  for size in 0..=leg.size { expect_sound_or_refused(leg.bytes[..size]) }
}

test "a take may be damaged anywhere" (piece: Piece, replaces_a_byte: Bool) {
  for at in 0..leg.size {
    rest = leg.bytes[at + Int(replaces_a_byte)..]
    expect_sound_or_refused(concat([leg.bytes[..at], piece.bytes(), rest]))
  }
}

test "a joint's name doesn't put control codes in a message" {
  long = leg.replace("Left Knee", "Left\u{0}\u{1b}[2JKnee").replace("-4e1", "-4e7")
  expect convert(long, to_z_up_metres) fails refusal
    and refusal.problems[0].message.starts_with("Left??[2JKnee would move")
}

// Returns the message of each refusal that can name a joint or repeat a word, with `word` as that.
fn messages_about(word: [u8]) -> List<Text> {
  knee = leg.bytes.replace("Left Knee", word)
  with_toe = leg.replace("End Site", "JOINT Toe")
  cases: List<(List<u8>, List<u8>?)> = [
    (leg.bytes.replace("MOTION", word), none),
    (leg.bytes.replace("2.5", word), none),
    (knee.replace("-4e1", "-4e8"), none),
    (knee.replace("-4e1", "-4e7"), none),
    (knee.replace("0 0 0 0 0", "0 0 0 0 1e9"), none),
    (copy leg.bytes, copy word),
    (leg.bytes.replace("Hips", word), copy word),
    (with_toe.bytes.replace("Left Knee", word), copy word),
    (with_toe.bytes.replace("Toe", word), concat(["Left Knee"])),
  ]

  cases.map(((text, removed)) => {
    options = Options {
      ..to_z_up_metres,
      target: Space { unit: :millimetres, up: :z },
      remove_joints: if removed is some(name) { [name] } else { [] },
    }

    _ = convert(text, options) catch refusal { return refusal.problems[0].message }
    panic("each of these is refused")
  })
}

test "each of those refusals does repeat the word" {
  for message in messages_about("Wrist") { expect message.contains("Wrist") }
}

test "whatever a take holds, a message is short and safe to print" (bytes: List<u8>, char: Char) {
  // The word is kept to one line, and has letters at its ends, so that it's a whole name.
  middle = concat([bytes, "{char}"]).filter(byte => byte is not '\r' | '\n')
  word = concat(["w", middle, "w".repeat(each(1, 1000))])
  for message in messages_about(word) {
    expect message.size < 1000 and not message.char_list().any(c => c.is_unsafe_to_print())
  }
}
