// What the tests of whole conversions share: the usual options, and one way to spell a result.

import ../mocap { Options, convert }
import ../src/animation { Node }
import ../src/choice { ChosenOrder }
import ../src/decimals { Decimals }
import ../src/orders { OrderList }
import ../src/problems { Problem }
import ../src/reader { read_bvh }
import ../src/rotations { RotationOrder }
import ../src/samples { stage }
import ../src/spaces { Space }

pub const to_z_up_metres = Options {
  source: stage,
  target: Space { unit: :metres, up: :z },
  rotation_order: [:order(:xyz)],
}

pub fn to_list(list: OrderList) -> Options {
  Options { source: stage, target: stage, rotation_order: list }
}

pub fn to_order(order: RotationOrder) -> Options { to_list([:order(order)]) }

// Returns the options for `keep`, with this many decimals.
pub fn to_decimals(decimals: Decimals, target: Space = stage) -> Options {
  Options { ..to_list([:keep]), target, decimals }
}

// A converted take, spelled so that a test can compare the parts that it's about.
pub data Delivered {
  // The text's offsets, as "0 90 0; 10 0 0".
  offsets: Text,
  // The axes of each joint's rotation channels in the text, as "zxy xyz".
  orders: Text,
  frame_time: Text,
  // The text's rows, as "0 0 0; 10 20 30".
  rows: Text,
  // The drift, as "0.100000 mm".
  drift: Text,
  // The result's list, as "Hips zxy, Toe xyz*". A star marks an order that wasn't a joint's first.
  listed_orders: Text,
  // Each swing's label, first frame, count of frames and largest step.
  swings: List<(Text, Int, Int, F64)>,
}

pub fn delivered(text: Str, options: Options) -> Delivered {
  converted = convert(text, options)
  lines = converted.bvh.utf8_lossy().lines().map(line => copy line.trim())
  Delivered {
    offsets: lines.filter_map(line => line.strip_prefix("OFFSET ")).join("; "),
    orders: read_bvh(converted.bvh).nodes.filter(it => it.has_rotation()).map(axes_of).join(" "),
    frame_time: lines.filter_map(line => line.strip_prefix("Frame Time: ")).join("; "),
    rows: lines.last_items(converted.frame_count).join("; "),
    drift: "{converted.drift_mm.to_fixed(6)} mm",
    listed_orders: converted.orders.map(order_text).join(", "),
    swings: converted.swings.map(it => (it.label, it.first_frame, it.frame_count, it.largest_step)),
  }
}

// Returns each offset and each row's values, as they're written.
pub fn Delivered.numbers(self) -> List<Text> {
  "{@offsets} {@rows}".replace(";", "").words().map(word => copy word)
}

// Returns why a take is refused. Each problem is its cause, followed by what C++ would print.
pub fn refused(text: Str, options: Options) -> Text {
  _ = convert(text, options) catch refusal { return refusal.problems.map(problem_text).join("; ") }
  "not refused"
}

fn axes_of(joint: Node) -> Text {
  joint.channels.filter(it => it.motion is :rotation).map(it => it.axis.name).join("")
}

fn order_text(chosen: ChosenOrder) -> Text {
  "{chosen.label} {chosen.order.name}{if chosen.is_first { "" } else { "*" }}"
}

fn problem_text(problem: Problem) -> Text {
  place = problem.place.map(it => "line {it.line}, column {it.column}: ") else ""
  frame = problem.frame.map(number => "frame {number}: ") else ""
  "{problem.cause.name}: {place}{frame}{problem.message}"
}
