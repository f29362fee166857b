// Asking for fewer decimals.

import ../mocap { Options, convert }
import ../src/axes { Axis }
import ../src/decimals { Decimals }
import ../src/orders { OrderList }
import ../src/problems { Problem }
import ../src/rotations { RotationOrder }
import ../src/samples { Plan, channels_in, end_site, hips, leg, rounded_text }
import ../src/spaces { Space }
import ../src/writer { write_bvh }
import ./helpers { Delivered, delivered, refused, to_decimals, to_list, to_order }

test "angles are rounded to the decimals that are asked for" {
  xyz = to_order(:xyz)
  expect delivered(leg, Options { ..xyz, decimals: 4 }).rows
    == "0 0 0 0 0 0 0; 2.5 14.1306 32.9453 11.2123 -45 0 0"
  expect delivered(leg, Options { ..xyz, decimals: 3 }).rows
    == "0 0 0 0 0 0 0; 2.5 14.131 32.945 11.212 -45 0 0"
  expect convert(leg, Options { ..xyz, decimals: 6 }) == convert(leg, xyz)
}

const inches = Space { unit: :inches, up: :y }

test "lengths are rounded in the target's unit" {
  out = delivered(leg, to_decimals(4, inches))
  expect out.offsets == "0 35.4331 0; 0.5906 -15.748 0.1969; 0 -17.7165 0"
  expect out.rows == "0 0 0 0 0 0 0; 0.9843 10 20 30 -45 0 0"
  expect delivered(leg, to_decimals(6, inches)).offsets.contains("; 0.590551 -15.748032 0.19685;")
}

test "a length has more than six decimals, unless six are asked for" {
  text = hips("0 0 0", end_site("10.0004 0 0"))
  options = Options {
    ..to_list([:keep]),
    source: Space { unit: :millimetres, up: :y },
    target: Space { unit: :metres, up: :y },
  }

  expect delivered(text, options).offsets == "0 0 0; 0.0100004 0 0"
  expect delivered(text, Options { ..options, decimals: 6 })
    is Delivered { offsets: "0 0 0; 0.01 0 0", drift: "0.000400 mm", .. }
}

test "an End Site that a removal adds is rounded too" {
  z_up = to_decimals(3, Space { ..inches, up: :z })
  out = delivered(leg, Options { ..z_up, remove_joints: [concat(["Left Knee"])] })
  expect out.offsets == "0 0 35.433; 0.591 -0.197 -15.748"
  expect out.rows == "0 0 0 0; 0.984 -10 20 30"
}

test "a half is rounded away from zero, and the frame time isn't rounded" {
  expect delivered(hips("1.005 -1.005 0.004; -0.004 9.996 2.5"), to_decimals(2))
    is Delivered { frame_time: "0.008333", rows: "1.01 -1.01 0; 0 10 2.5", .. }
  expect delivered(hips("10.02 -19.98 100"), to_decimals(0))
    is Delivered { frame_time: "0.008333", rows: "10 -20 100", .. }
}

test "swings are those of the rounded angles, and so is the choice of order" {
  text = hips("0 89 0; 10.04 89 -10.04")
  expect delivered(text, to_decimals(2)).swings == [("Hips", 2, 1, 10.04)]
  expect convert(text, to_decimals(1)).swings.is_empty()

  either = to_list([:keep, :order(:yzx)])
  expect delivered(text, Options { ..either, decimals: 2 }).listed_orders == "Hips yzx*"
  expect delivered(text, Options { ..either, decimals: 1 })
    is Delivered { orders: "zxy", rows: "0 89 0; 10 89 -10", .. }
}

test "the calmest order wins even if its rounding gets the take refused" {
  rows = "0 89 0; 40 89 -40"
  out = delivered(hips(rows), to_decimals(0))
  expect out.rows == rows and out.swings == [("Hips", 2, 1, 40.0)]
  expect refused(hips(rows), Options { ..to_list([:keep, :any]), decimals: 0 })
    == "beyond_tolerance: frame 2: End Site would move 0.624 mm, which is over 0.1"
}

test "a joint that's rounded into gimbal lock doesn't spin" {
  out = delivered(hips("0 89.996 0; 40 89.996 -40"), to_decimals(2))
  expect out.rows == "0 90 0; 0 90 0" and out.swings.is_empty()
}

// This skeleton is so small that even whole degrees and millimetres keep its joints in place.
test "away from gimbal lock, each number is the unrounded take's, rounded" (
  angles: [i16; 3],
  lengths: [i8; 3],
  order: RotationOrder,
  up: Axis,
  decimals: Decimals,
) {
  [a, b, c] = angles.map(it => F64(it) / 2000.0) else panic("there are three")
  [x, y, z] = lengths.map(it => F64(it) / 4000.0) else panic("there are three")
  toe = "JOINT Toe \{ OFFSET {x} {y} {z} CHANNELS 1 Xposition }"
  text = hips("{a} {b} {c} {y / 2.0}; {c} {a} {b} {z / 2.0}", toe)

  source = Space { unit: :millimetres, up: :y }
  options = Options { ..to_order(order), source, target: Space { ..source, up } }
  expect delivered(text, Options { ..options, decimals }).numbers()
    == delivered(text, options).numbers().map(number => rounded_text(number, decimals))
}

test "any skeleton is delivered with no more decimals, or is refused for its drift" (
  plan: Plan,
  target: Space,
  rotation_order: OrderList,
) {
  source = Space { unit: :millimetres, up: :y }
  for decimals in 0..=6 {
    options = Options { source, target, rotation_order, decimals }
    out = delivered(write_bvh(plan.animation()).utf8_lossy(), options) catch refusal {
      expect decimals < 6 and refusal.problems is [Problem { cause: :beyond_tolerance, .. }]
      continue
    }

    expect out.numbers().all(number => number == rounded_text(number, decimals))
  }
}

test "rounding into gimbal lock can leave a later frame with other angles for its pose" {
  rows = "0 89.996 0; 60 89.996 -60; 120 89.996 -120; 120 45 -120"
  expect delivered(hips(rows), to_list([:keep])).rows == rows

  out = delivered(hips(rows), to_decimals(2))
  expect out.rows == "0 90 0; 0 90 0; 0 90 0; -60 135 60" and out.swings.is_empty()
}

test "a joint doesn't spin, even if that takes a rounded angle past a billion degrees" {
  text = hips("999999950 90 0; 999999951 90 0; 999999860 89 90")
  expect delivered(text, to_decimals(1)).rows
    == "999999950 90 0; 999999950.5 90 0.5; 999999860 89 90"
  expect refused(text, to_decimals(0))
    == "too_large: frame 3: an angle of Hips would be over a billion degrees"
}

test "two halves in gimbal lock are rounded together, after a change of up axis too" {
  text = hips("0 90 0; 5 90 0")
  z_up = Options { ..to_list([:keep]), target: Space { unit: :centimetres, up: :z } }
  expect delivered(text, z_up) is Delivered { orders: "yxz", rows: "0 90 0; -2.5 90 2.5", .. }
  expect delivered(text, Options { ..z_up, decimals: 0 })
    is Delivered { rows: "0 90 0; -3 90 2", drift: "0.000000 mm", .. }
}

test "a take in gimbal lock isn't refused at the decimals that it already has" {
  long = hips("0 90 0; 0.01 90 0", end_site("100 0 0"))
  expect delivered(long, to_decimals(2))
    is Delivered { offsets: "0 0 0; 100 0 0", rows: "0 90 0; 0.01 90 0", drift: "0.000000 mm", .. }
  expect delivered(long, to_list([:keep])).rows == "0 90 0; 0.005 90 0.005"

  expect delivered(hips("0 -90 0; 5 -90 0"), to_decimals(0))
    is Delivered { offsets: "0 0 0; 10 0 0", rows: "0 -90 0; 3 -90 -2", drift: "0.000000 mm", .. }
}

// An angle, as some quarter turns and then some of its last decimal place.
data Digits { quarter_turns: i8, places: i16 }

fn Digits.text(self, decimals: Decimals) -> Text {
  (90.0 * F64(@quarter_turns) + F64(@places) / 10.0.powi(decimals)).to_fixed(decimals)
}

// With a bone this long, an error in an angle's fifth decimal is beyond the tolerance.
test "a joint that's in and out of gimbal lock is never refused at the decimals that it has" (
  frames: List<([Digits; 3], Bool)>,
  order: RotationOrder,
  source: Space,
  up: Axis,
) {
  for decimals in 0..=6 {
    rows = frames.map(((angles, is_locked)) => {
      middle = if is_locked { Digits { ..angles[1], places: 0 } } else { angles[1] }
      [angles[0], middle, angles[2]].map(angle => angle.text(decimals)).join(" ")
    })

    text = hips(rows.join(";"), end_site("1e6 1e6 1e6"), channels: channels_in(order))
    options = Options { ..to_decimals(decimals, Space { ..source, up }), source }
    expect convert(text, options).frame_count == frames.size
  }
}

// A plan's numbers have two decimals.
test "no skeleton is moved by the decimals that it has" (plan: Plan, source: Space, up: Axis) {
  for decimals in 2..=6 {
    options = Options { ..to_decimals(decimals, Space { ..source, up }), source }
    expect convert(write_bvh(plan.animation()), options).drift_mm < 1e-6
  }
}
