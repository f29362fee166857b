// The margin of 0.0002 degrees, within which a middle angle is written as a right angle.

import ../mocap { Options, convert }
import ../src/decimals { Decimals }
import ../src/problems { Problem, Refusal }
import ../src/rotations { RotationOrder }
import ../src/samples { Value, end_site, hips }
import ../src/spaces { Space }
import ./helpers { Delivered, delivered, to_list, to_order }

test "a nearly right angle is only written as a right angle if that's within the tolerance" {
  expect delivered(hips("0 0 89.99981"), to_order(:xyz)).rows == "0 90 0"

  long = hips("0 0 89.99981", end_site("{each(3100, 100_000)} 0 0"))
  expect convert(long, to_order(:xyz)).drift_mm <= 0.1
  expect delivered(long, to_order(:xyz)).rows == "0 89.99981 0"
}

test "the margin is dropped if only one kind of player would see a joint move too far" {
  prop = "JOINT Prop \{ OFFSET 0 -5000 0 CHANNELS 1 Yposition }"
  row = "0 89.99981 0 5000"
  expect delivered(hips(row, prop), to_list([:keep])).rows == row
}

test "a nearly right angle isn't why another angle passes a billion degrees" {
  rows = "1000000000 89.9999 0; 1000000000 89.9999 10"
  expect delivered(hips(rows), to_order(:zxy)).rows == rows
}

test "a take that has to be refused isn't blamed on its nearly right angle" {
  long = hips("0 0 89.99981; 0 0 10.0000004", end_site("1e8 0 0"))
  expect convert(long, to_order(:xyz)) fails Refusal {
    problems: [Problem { cause: :beyond_tolerance, frame: some(2), .. }],
  }
}

// How many ten-millionths of a degree an angle is from a right angle. It may be outside the margin.
type Miss = Int where -2500 <= it <= 2500

// Six decimals are enough to keep the end of a bone a kilometre long in place.
test "a joint that's nearly in gimbal lock is converted, with a bone of up to a kilometre" (
  miss: Miss,
  quarter_turns: i8,
  angles: [Value; 2],
  target: Space,
) {
  steep = 90.0 * F64(2 * Int(quarter_turns) + 1) + F64(miss) / 1e7
  (a, b) = (angles[0].number(), angles[1].number())

  // Whatever the order, one of these rows is nearly in gimbal lock.
  rows = "{a} {steep} {b}; {a} 0 {steep}; 0 {a} {steep}; {steep} {a} 0; {steep} 0 {b}; 0 {steep} 0"
  for size in [1, 3100, 57_000] {
    text = hips(rows, end_site("{size} {size} {size}"))
    for order in RotationOrder.all {
      expect convert(text, Options { ..to_order(order), target }).drift_mm <= 0.1
    }
  }
}

test "the swings of a take that's converted with no margin are those of its written angles" {
  rows = "0 0 89.99981; 0.0001 0 90"
  expect convert(hips(rows), to_order(:xyz)).swings.is_empty()

  out = delivered(hips(rows, end_site("3100 0 0")), to_order(:xyz))
  expect out.rows == "0 89.99981 0; -90 89.9999 90"
  expect out.swings == [("Hips", 2, 1, 90.0)]
}

test "a joint chooses again when the take is converted with no margin" {
  rows = "0 0 89.99981; 0.00019 0 90"
  xyz_or_zxy = to_list([:order(:xyz), :order(:zxy)])
  expect delivered(hips(rows), xyz_or_zxy)
    is Delivered { orders: "xyz", rows: "0 90 0; 0 90 0", .. }

  long = hips(rows, end_site("100000 0 0"))
  out = delivered(long, xyz_or_zxy)
  expect out.orders == "zxy" and out.rows == rows and out.swings.is_empty()
}

// Returns a row whose middle angle is within the margin, for a bone of some metres.
fn near_right_angle(root_x: Str, bone: Int, decimals: Decimals?) -> Text {
  text = hips("0 0 89.99981", end_site("{bone} 0 0"), offset: "{root_x} 0 0")
  metres = Space { unit: :metres, up: :y }
  delivered(text, Options { ..to_order(:xyz), source: metres, target: metres, decimals }).rows
}

test near_right_angle {
  "0", 20, 4           => "0 90 0"

  // The margin and the rounded offset would be too much together.
  "0.00004", 20, none  => "0 90 0"
  "0.00004", 20, 4     => "0 89.9998 0"

  // The rounded offset would make up for the margin, but it's 89.99981 that has to be rounded.
  "-0.00004", 31, none => "0 89.99981 0"
  "-0.00004", 31, 4    => "0 89.9998 0"
}
