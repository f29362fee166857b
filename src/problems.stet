// Why a take was refused, and where.

pub type Cause =
  // Something is wrong before the first row. Nothing after it was read.
  | bad_header
  // The number of rows isn't what "Frames:" says.
  | wrong_frame_count
  // A row has fewer values than the tree has channels.
  | missing_values
  // A row has more values than the tree has channels.
  | extra_values
  // A row has a word that isn't a decimal number, such as "nan".
  | not_a_number
  // A number is more than a billion from zero, or would be after the conversion.
  | too_large
  // The take has no joint with a name that the caller asked to remove, or gave a list of orders.
  | unknown_joint
  // A joint can't be removed, because it's a root, has a joint below it that would stay, or has the
  // take's last channels.
  | not_removable
  // Rounding would move a joint further than the tolerance. Either too few decimals were asked for,
  // or it's a kilometre or so from the joints above it, and the source's unit may be wrong.
  | beyond_tolerance

// A place in the text. Both count from 1, and a column counts bytes.
pub data Place { line: Int, column: Int }

pub data Problem {
  cause: Cause,
  // Where it is in the text. This is none if the text isn't at fault.
  place: Place? = none,
  // The frame that it's in, counting from 1. This is none if it isn't in one frame.
  frame: Int? = none,
  // A sentence for a person, which doesn't repeat the place or the frame.
  message: Text,
}

// There's at least one problem, and those in the text are in its order.
pub data Refusal { problems: List<Problem> }

pub fn no_joint_named(name: [u8]) -> Problem {
  Problem { cause: :unknown_joint, message: "there's no joint named {quoted(name)}" }
}

// Returns a part of the input for a message. A damaged file's words and names can be of any length,
// and can hold a terminal's control codes.
pub fn printable(bytes: [u8], max_size: Size) -> Text {
  shown = bytes.first_items(max_size)
  chars = shown.utf8_lossy().char_list().map(c => if c.is_unsafe_to_print() { '?' } else { c })
  ending = if shown.size < bytes.size { "..." } else { "" }
  "{Text.from_chars(chars)}{ending}"
}

pub fn quoted(word: [u8]) -> Text { "\"{printable(word, 40)}\"" }
