// Which joints are listed as swinging.

import ../mocap { Options, convert }
import ../src/samples { hips }
import ./helpers { delivered, to_order }

test "a take that swings is delivered, and another order may not swing" {
  text = hips("0 0 89; 0 0 89; 1 0 90; 0 0 89")
  out = delivered(text, to_order(:xyz))
  expect out.rows == "0 89 0; 0 89 0; -90 89 90; 0 89 0"
  expect out.swings == [("Hips", 3, 2, 90.0)]
  expect convert(text, to_order(:zxy)).swings.is_empty()
}

test "leaving gimbal lock can be a swing that the source didn't have" {
  out = delivered(hips("0 90 0; 60 90 0; 120 90 0; 120 89 0"), to_order(:zxy))
  expect out.rows == "0 90 0; 30 90 30; 60 90 60; 120 89 0"
  expect out.swings == [("Hips", 4, 1, 60.0)]
}

fn is_listed(rows: Str) -> Bool { not convert(hips(rows), to_order(:zxy)).swings.is_empty() }

test is_listed {
  "0 89 0; 10 89 -10"       => false
  "0 89 0; 10.1 89 -10.1"   => true
  "0 78 0; 20 78 -20"       => false
  "0 79 0; 20 79 -20"       => true
  "0 0 0; 0 0 170; 0 0 -20" => false

  // This leap is only in the source.
  "0 0 179; 0 0 -179"       => false
}

test "joints that share a name are listed apart, in the tree's order, unless they're removed" {
  finger = "JOINT Finger \{ OFFSET 1 0 0 CHANNELS 3 Zrotation Xrotation Yrotation } "
  rows = "0 0 0 0 0 89 0 0 89; 0 0 0 0 0 89 1 0 90; 0 0 0 1 0 90 1 0 90; 0 0 0 0 0 89 1 0 90"
  text = hips(rows, finger.repeat(2))
  expect delivered(text, to_order(:xyz)).swings == [("Finger", 3, 2, 90.0), ("Finger", 2, 1, 90.0)]

  options = Options { ..to_order(:xyz), remove_joints: [concat(["Finger"])] }
  expect convert(text, options).swings.is_empty()
}
