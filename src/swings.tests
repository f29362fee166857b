import ./reader { read_bvh }
import ./samples { hips }

// Returns the first frame, the count of frames and the largest step, for these written angles.
fn swing_in(rows: Str) -> Text {
  swings = find_swings(read_bvh(hips(rows)))
  swings.map(it => "{it.first_frame} {it.frame_count} {it.largest_step}").join("; ")
}

test swing_in {
  // The first frame never swings.
  ""                                => ""
  "90 89 -90"                       => ""

  // The step has to be over 10 degrees, up or down, in any one angle.
  "0 89 0; 10 89 -10"               => ""
  "6.1 89 -6.1; 16.1 89 -16.1"      => ""
  "0 89 0; 10.000001 89 -10"        => "2 1 10.000001"
  "0 89 0; 10 89 -10.000001"        => "2 1 10.000001"

  // It has to be over five times the turn, which here is exactly 4 degrees.
  "0 90 0; 20 86 -20"               => ""
  "0 90 0; 20.000001 86 -20.000001" => "2 1 20.000001"

  // The turn can be nothing, or a half turn.
  "0 90 0; 45 90 -45"               => "2 1 45"
  "0 0 0; 180 0 0"                  => ""

  // The real turn of 170 degrees isn't counted, and isn't the largest step.
  "0 89 0; 170 89 0; 200 89 -30; 200 89 -30; 160 89 10; 180 89 -10" => "3 3 40"
}

type Hundredths = Int where 201 <= it <= 3599

// Leaving gimbal lock with the same total turns a joint by just its middle angle's change.
test "a step of exactly five times the turn isn't a swing, however far the angles have wound" (
  turn: Hundredths,
  start: i32,
) {
  (first, step) = (Int(start) * 100_001, 5 * turn * 10_000)
  middle = from_millionths(90 * per_degree - turn * 10_000)
  extra = each(0, 1)
  after = "{from_millionths(first + step + extra)} {middle} {from_millionths(-step - extra)}"
  expect swing_in("{from_millionths(first)} 90 0; {after}").is_empty() == (extra == 0)
}

test "a position is neither a step nor a turn" {
  slider = "JOINT a \{ OFFSET 0 0 0 CHANNELS 4 Xposition Zrotation Xrotation Yrotation }"
  rows = "0 0 0 0 0 89 0; 0 0 0 100 0 89 0; 0 0 0 200 30 89 -30"
  expect find_swings(read_bvh(hips(rows, slider)))
    == [Swing { name: ['a'], label: "a", first_frame: 3, frame_count: 1, largest_step: 30.0 }]
}

test "a joint's turn is relative to its parent" {
  child = "JOINT a \{ OFFSET 0 0 0 CHANNELS 3 Zrotation Xrotation Yrotation }"
  swings = find_swings(read_bvh(hips("0 0 0 0 89 0; 0 0 120 30 89 -30", child)))
  expect swings.map(swing => swing.label) == ["a"]
}
