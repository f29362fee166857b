// The tolerance of 0.1 mm: what counts as a move, and how large a move is refused.

import ../mocap { Options, convert }
import ../src/axes { Axis }
import ../src/problems { Problem, Refusal }
import ../src/samples { end_site, hips, leg }
import ../src/spaces { Space, Unit }
import ./helpers { Delivered, delivered, refused, to_decimals, to_z_up_metres }

test "a bone so long that rounding would move its end is refused" {
  long = leg.replace("0 -45 0", "0 -45000000 0")
  expect convert(long, to_z_up_metres) fails Refusal {
    problems: [Problem { cause: :beyond_tolerance, .. }],
  }
}

test "the drift includes the rounding, and too few decimals get a take refused" {
  longer = hips("0 0 0", end_site("10.009 0 0"))
  expect convert(longer, to_decimals(0)).drift_mm.is_near(0.09, 1e-9)
  expect convert(hips("0.05 0 0"), to_decimals(0)).drift_mm.is_near(0.0873, 1e-4)

  expect convert(hips("0 0 0; 0.06 0 0"), to_decimals(0)) fails Refusal {
    problems: [Problem { cause: :beyond_tolerance, frame: some(2), .. }],
  }

  expect convert(leg, to_decimals(0)) fails refusal
    and refusal.problems[0].message == "Left Knee would move 7.071 mm, which is over 0.1"
}

test "a refusal names the first node that moves too far, and not the one that moves furthest" {
  text = hips("0 0 0", end_site("10 0.04 0"), offset: "0 90.02 0")
  expect refused(text, to_decimals(1))
    == "beyond_tolerance: frame 1: Hips would move 0.200 mm, which is over 0.1"
}

test "a move of exactly 0.1 mm is delivered, and a little more isn't" {
  rows = each("0 0 0", "")
  for whole in 1..=200 {
    out = delivered(hips(rows, offset: "0 {whole}.01 0"), to_decimals(1))
    expect out.offsets == "0 {whole} 0; 10 0 0" and out.rows == rows and out.drift == "0.100000 mm"
  }

  metres = to_decimals(3, Space { unit: :metres, up: :y })
  out = delivered(hips(rows, offset: "0 90.01 0"), metres)
  expect out.offsets == "0 0.9 0; 0.1 0 0" and out.rows == rows and out.drift == "0.100000 mm"

  frame = if rows.is_empty() { "" } else { "frame 1: " }
  expect refused(hips(rows, offset: "0 90.010001 0"), to_decimals(1))
    == "beyond_tolerance: {frame}Hips would move 0.100 mm, which is over 0.1"
}

// A whole number of millimetres, up to 100 kilometres.
type Distance = Int where 0 <= it <= 100_000_000

test "wherever a joint is, it may move by the tolerance and nearly a millionth of a millimetre" (
  x: Distance,
  y: Distance,
  up: Axis,
) {
  source = Space { unit: :millimetres, up: :y }
  for decimals, unit in [Unit.millimetres, Unit.centimetres, Unit.decimetres, Unit.metres] {
    options = Options { ..to_decimals(decimals, Space { unit, up }), source }
    for offset in ["{x}.1 {y} 0", "{x}.06 -{y}.08 0", "{x} {y}.9 0", "{x} {y}.1000009 0"] {
      text = hips("0 0 0", end_site(offset))
      expect convert(text, options).drift_mm.is_near(0.1, 1e-6)
    }

    expect convert(hips("0 0 0", end_site("{x} {y}.1000011 0")), options) fails Refusal {
      problems: [Problem { cause: :beyond_tolerance, .. }],
    }
  }
}

// Returns Hips with position channels in place of its rotations.
fn sliding_hips(offset: Str, rows: Str) -> Text { hips(rows, offset: offset, channels: "Xp Yp Zp") }

test "a move counts if only a player that puts a position in the offset's place sees it" {
  expect refused(sliding_hips("0 90.04 0", "0 90.06 0"), to_decimals(1))
    == "beyond_tolerance: frame 1: Hips would move 0.400 mm, which is over 0.1"
  expect delivered(sliding_hips("0 90.004 0", "0 90.096 0"), to_decimals(1))
    is Delivered { offsets: "0 90 0; 10 0 0", rows: "0 90.1 0", drift: "0.040000 mm", .. }
}

test "a move counts if only a player that adds a position to the offset sees it go too far" {
  expect refused(sliding_hips("0 90.006 0", "0 90.006 0"), to_decimals(1))
    == "beyond_tolerance: frame 1: Hips would move 0.120 mm, which is over 0.1"
}

test "if both kinds of player see a joint move too far, the larger move is given" {
  expect refused(sliding_hips("0 90.02 0", each("0 90.06 0", "0 90.02 0")), to_decimals(1))
    == "beyond_tolerance: frame 1: Hips would move 0.400 mm, which is over 0.1"
}

test "a take with no frames is rounded, unless that moves its rest pose too far" {
  text = hips("", end_site("10.123456 0 -0.00001"))
  expect delivered(text, to_decimals(4)).offsets == "0 0 0; 10.1235 0 0"
  expect refused(text, to_decimals(0))
    == "beyond_tolerance: End Site would move 1.235 mm, which is over 0.1"
}

// Returns the sample leg with no frames.
fn bare_leg() -> Text { "{leg.cut_text("Frames:").0}Frames: 0\nFrame Time: 0.04\n" }

test "a bare skeleton is held to the tolerance in its rest pose" {
  metres = Space { unit: :metres, up: :y }
  expect refused(bare_leg(), to_decimals(0, metres))
    == "beyond_tolerance: Hips would move 100.000 mm, which is over 0.1"
  expect refused(bare_leg(), to_decimals(2, metres))
    == "beyond_tolerance: Left Knee would move 7.071 mm, which is over 0.1"

  without_knee = Options { ..to_decimals(2, metres), remove_joints: [concat(["Left Knee"])] }
  expect refused(bare_leg(), without_knee)
    == "beyond_tolerance: End Site would move 7.071 mm, which is over 0.1"

  expect delivered(bare_leg(), to_decimals(3, metres)) is Delivered {
    offsets: "0 0.9 0; 0.015 -0.4 0.005; 0 -0.45 0",
    rows: "",
    drift: "0.000000 mm",
    ..,
  }

  expect delivered(bare_leg(), to_decimals(3, Space { unit: :inches, up: :y })) is Delivered {
    offsets: "0 35.433 0; 0.591 -15.748 0.197; 0 -17.717 0",
    rows: "",
    drift: "0.017557 mm",
    ..,
  }
}

test "only a take with no frames is measured in its rest pose" {
  expect delivered(sliding_hips("0 90.015 0", "0 0.092 0"), to_decimals(1))
    is Delivered { offsets: "0 90 0; 10 0 0", rows: "0 0.1 0", drift: "0.080000 mm", .. }
  expect refused(sliding_hips("0 90.015 0", ""), to_decimals(1))
    == "beyond_tolerance: Hips would move 0.150 mm, which is over 0.1"
}
