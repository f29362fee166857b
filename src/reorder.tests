import ./animation { Animation }
import ./reader { read_bvh }
import ./samples { Plan, hips }
import ./writer { write_bvh }

fn one_joint(channels: Str, rows: Str) -> Animation { read_bvh(hips(rows, "", channels: channels)) }

fn change_order(
  animation: Animation,
  order: RotationOrder,
  margin: LockMargin,
  decimals: Decimals? = none,
) -> Animation {
  precision = Precision { margin, decimals }
  nodes = animation.nodes.map(node => reordered(node, animation.frame_count, order, precision))
  Animation { ..animation, nodes }
}

fn rows_in(order: RotationOrder, channels: Str, rows: Str, decimals: Decimals? = none) -> Text {
  text = write_bvh(change_order(one_joint(channels, rows), order, :wide, decimals)).utf8_lossy()
  text.lines().last_items(rows.count(";") + 1).join("; ")
}

test rows_in {
  // A quarter turn about Z and then about the new X takes X to Y, Y to Z and Z to X.
  :yzx, "Zr Xr Yr", "90 90 0"                             => "0 90 90"
  // In XYZ that is gimbal lock, where X and Z only have to add up to 90. Both start at 90.
  :xyz, "Zr Xr Yr", "90 90 0"                             => "45 90 45"

  // A take that's smooth, and already in order, keeps its numbers.
  :zxy, "Zr Xr Yr", "170 120.5 725; 171 121 726.000001"   => "170 120.5 725; 171 121 726.000001"

  // A jump that was only in the numbers is taken out.
  :zxy, "Zr Xr Yr", "0 0 170; 0 0 -170; 0 0 -10; 0 0 10"  => "0 0 170; 0 0 190; 0 0 350; 0 0 370"
  :zxy, "Zr Xr Yr", "10 80 20; -170 80 -160"              => "10 80 20; 10 100 20"

  // A performer turns right round, about what becomes the middle axis.
  :zyx, "Yr", "0; 45; 90; 135; 180; -90; 0"               => "0 0 0; 0 45 0; 0 90 0; 0 135 0; 0 180 0; 0 270 0; 0 360 0"

  // A joint that rests in gimbal lock holds still.
  :zxy, "Zr Xr Yr", "10 90 20; 30 90 0; -100 89.9999 130" => "10 90 20; 10 90 20; 10 90 20"

  // Positions come first, and a joint that doesn't rotate gets no rotation.
  :xyz, "Yr Zp Xp", "5 3 1"                               => "1 3 0 5 0"
  :xyz, "Yp", "400"                                       => "400"
}

test "the channels are named in the new order" {
  channels = change_order(one_joint("Xr Zp Yr Xp", "1 2 3 4"), :zxy, :wide).nodes[0].channels
  expect channels.map(channel => channel.name()).join(" ")
    == "Xposition Zposition Zrotation Xrotation Yrotation"
}

test "position channels are all kept, with their values" (plan: Plan, order: RotationOrder) {
  original = plan.animation()
  for index, node in change_order(original, order, :wide).nodes {
    positions = original.nodes[index].channels.filter(it => it.motion is :position)
    expect node.channels.filter(it => it.motion is :position)
      == positions.sorted_by(it => Int(it.axis))
  }
}

// Some programs put a position channel in the offset's place, so even one that's 0 moves the joint.
expect rows_in(:xyz, "Yp", "0; 0") == "0; 0"

// The first frame stays near its own angle, and not near a position along the same axis.
expect rows_in(:xyz, "Xp Xr", "720 10") == "720 10 0 0"

test "an angle that winds past a billion degrees is refused" {
  expect change_order(one_joint("Xr", "1e9; -70"), :xyz, :wide) fails Problem {
    cause: :too_large,
    frame: some(2),
    ..,
  }
}

test "an angle may reach a billion degrees, either way and about any axis" {
  (channel, sign) = (each("Xr", "Yr", "Zr"), each("", "-"))
  expect rows_in(:xyz, channel, "{sign}999999999; {sign}1e9").contains("{sign}1000000000")
  expect change_order(
    one_joint(channel, "{sign}1e9; {sign}280.000001"),
    :xyz,
    :wide,
  ) fails Problem { cause: :too_large, .. }
}

test "the first frame in which an angle is too large is the one reported" {
  rows = "1e9 1e9; 1e9 -70; -70 -70"
  expect change_order(one_joint("Xr Zr", rows), :xyz, :wide) fails Problem { frame: some(2), .. }
}

test "no angle changes by more than half a turn" (plan: Plan, order: RotationOrder) {
  changed = change_order(plan.animation(), order, each(LockMargin.all))
  for channel in changed.nodes.flat_map(node => node.channels) {
    if channel.motion is :position { continue }
    for frame in 1..3 {
      expect (channel.values[frame] - channel.values[frame - 1]).abs() < 180.0000001
    }
  }
}

fn rounded_rows(rows: Str, decimals: Decimals) -> Text { rows_in(:zxy, "Zr Xr Yr", rows, decimals) }

test rounded_rows {
  "1.005 -1.005 0.004; -0.004 9.996 2.5", 2     => "1.01 -1.01 0; 0 10 2.5"
  "1.0049996 0 0", 2                            => "1.01 0 0"
  "999999999.5 0 -999999999.5", 0               => "1000000000 0 -1000000000"

  // Rounding puts this joint in gimbal lock, where it's at rest, and then turns by 20 degrees.
  "0 89.996 0; 40 89.996 -40; 60 89.996 -40", 3 => "0 89.996 0; 40 89.996 -40; 60 89.996 -40"
  "0 89.996 0; 40 89.996 -40; 60 89.996 -40", 2 => "0 90 0; 0 90 0; 10 90 10"
  "0 -89.996 0; 40 -89.996 40", 2               => "0 -90 0; 0 -90 0"

  // It doesn't have to unwind the turn that it never made.
  "0 89.6 0; 80 89.6 -80; 160 89.6 -160; 240 89.6 -240; 320 89.6 -320; 360 80 -360", 0 => "0 90 0; 0 90 0; 0 90 0; 0 90 0; 0 90 0; 0 80 0"

  // An odd degree can't be shared, and then the rounded angles are as near as any.
  "0 90 0.4; 0.2 90 0.6", 0                     => "0 90 0; 0 90 1"
  "0.4 90 0; 0.6 90 0.2", 0                     => "0 90 0; 1 90 0"
  "0 89.6 0; 40 89.6 -37", 0                    => "0 90 0; 1 90 2"

  // A total that fits is kept, even in the first frame, and one that doesn't is rounded in its
  // parts.
  "0.5 90 0.5; 1.5 90 1.5; 2 90 2", 0           => "1 90 0; 2 90 1; 2 90 2"
  "-0.5 -90 0.5; 0.5 270 -0.5", 0               => "-1 -90 0; 0 -90 -1"
  "0.6 90 0.6", 0                               => "1 90 1"

  // Half a turn is as near either way, but 181 degrees isn't.
  "0 0 0; 179.6 0 0", 0                         => "0 0 0; 180 0 0"
  "0.5 0 0; -179.5 0 0", 0                      => "1 0 0; 180 0 0"
}

test "an angle that passes a billion degrees once it's steadied is refused" {
  near_lock = one_joint("Zr Xr Yr", "1e9 89.6 0; 1e9 89.6 10")
  expect change_order(near_lock, :zxy, :wide, 0) fails Problem {
    cause: :too_large,
    frame: some(2),
    ..,
  }
}
