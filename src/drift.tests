import ./reader { read_bvh }
import ./samples { leg, stage }

// Returns the drift from the sample leg to another take.
fn drift_to(text: Str, target: Space) -> F64 {
  (before, after) = (read_bvh(leg), read_bvh(text))
  measure_drift(Comparison { before, after, spaces: Spaces { source: stage, target } })
}

fn drift_after(before: Str, after: Str) -> F64 { drift_to(leg.replace(before, after), stage) }

test "a move within the tolerance is measured" {
  expect drift_after("2.5", "2.5") == 0.0
  expect drift_after("2.5", "2.509").is_near(0.09, 1e-9)

  // The shin is 450 mm long, and a hundredth of a degree is 1/5730 of a radian.
  expect drift_after("30 -45", "30 -45.01").is_near(450.0 / 5729.578, 1e-6)
}

test "a move beyond the tolerance is refused, with its frame and its joint" {
  expect drift_after("2.5", "2.511") fails Problem {
    cause: :beyond_tolerance,
    frame: some(2),
    message: "Hips would move 0.110 mm, which is over 0.1",
    ..,
  }
}

test "the wrong order, unit or up axis is noticed" {
  expect drift_after("Zrotation Xrotation", "Xrotation Zrotation") fails Problem { .. }
  wrong = each(Space { ..stage, unit: :inches }, Space { ..stage, up: :z })
  expect drift_to(leg, wrong) fails Problem { .. }
}
