import ./src/axes { Axis }
import ./src/orders { OrderEntry }
import ./src/rotations { RotationOrder }
import ./src/samples { Plan, Value, channels_in, end_site, hips, leg, rounded_text, stage }
import ./src/spaces { Unit }
import ./tests/helpers {
  Delivered, delivered, refused, to_decimals, to_list, to_order, to_z_up_metres,
}

test "a take is delivered as text" {
  converted = convert(leg, to_z_up_metres)
  expect converted.frame_count == 2 and converted.bvh.contains("OFFSET 0.015 -0.005 -0.4\n")
  expect check(leg).is_empty() and check(converted.bvh).is_empty()
}

test "a take with a malformed frame is refused, with what `check` finds" {
  damaged = leg.replace("20 30", "20")
  expect check(damaged).map(problem => problem.frame) == [2]
  expect convert(damaged, to_z_up_metres) fails Refusal { problems: check(damaged) }
}

test "a bone so long that rounding would move its end is refused" {
  long = leg.replace("0 -45 0", "0 -45000000 0")
  expect convert(long, to_z_up_metres) fails Refusal {
    problems: [Problem { cause: :beyond_tolerance, .. }],
  }
}

test "a nearly right angle is only written as a right angle if that's within the tolerance" {
  expect delivered(hips("0 0 89.99981"), to_order(:xyz)).rows == "0 90 0"

  long = hips("0 0 89.99981", end_site("{each(3100, 100_000)} 0 0"))
  expect convert(long, to_order(:xyz)).drift_mm <= 0.1
  expect delivered(long, to_order(:xyz)).rows == "0 89.99981 0"
}

// How many ten-millionths of a degree an angle is from a right angle. It may be outside the margin.
type Miss = Int where -2500 <= it <= 2500

// Six decimals are enough to keep the end of a bone a kilometre long in place.
test "a joint that's nearly in gimbal lock is converted, with a bone of up to a kilometre" (
  miss: Miss,
  quarter_turns: i8,
  angles: [Value; 2],
  target: Space,
) {
  steep = 90.0 * F64(2 * Int(quarter_turns) + 1) + F64(miss) / 1e7
  (a, b) = (angles[0].number(), angles[1].number())

  // Whatever the order, one of these rows is nearly in gimbal lock.
  rows = "{a} {steep} {b}; {a} 0 {steep}; 0 {a} {steep}; {steep} {a} 0; {steep} 0 {b}; 0 {steep} 0"
  for size in [1, 3100, 57_000] {
    text = hips(rows, end_site("{size} {size} {size}"))
    for order in RotationOrder.all {
      expect convert(text, Options { ..to_order(order), target }).drift_mm <= 0.1
    }
  }
}

test "a nearly right angle isn't why another angle passes a billion degrees" {
  rows = "1000000000 89.9999 0; 1000000000 89.9999 10"
  expect delivered(hips(rows), to_order(:zxy)).rows == rows
}

test "a take that has to be refused isn't blamed on its nearly right angle" {
  long = hips("0 0 89.99981; 0 0 10.0000004", end_site("1e8 0 0"))
  expect convert(long, to_order(:xyz)) fails Refusal {
    problems: [Problem { cause: :beyond_tolerance, frame: some(2), .. }],
  }
}

test "every small skeleton is converted, with its frames and its joints" (
  plan: Plan,
  source_up: Axis,
  target: Space,
  rotation_order: OrderList,
) {
  original = plan.animation()
  source = Space { unit: :millimetres, up: source_up }
  converted = read_bvh(convert(write_bvh(original), Options { source, target, rotation_order }).bvh)

  expect converted.frame_count == 3 and converted.frame_time == original.frame_time
  expect converted.nodes.map(it => (it.name, it.depth))
    == original.nodes.map(it => (it.name, it.depth))
}

test "End Sites are only left out on request, whatever else is removed" (
  plan: Plan,
  remove_end_sites: Bool,
) {
  original = plan.animation()
  space = Space { unit: :millimetres, up: :y }

  // The last few joints have nothing else below them, so they can go unless one is a root.
  joints = original.nodes.filter(node => node.name is not none)
  for count in 0..joints.size {
    if joints.last_items(count).any(node => node.depth == 0) { break }
    names = joints.last_items(count).filter_map(node => node.name)
    options = Options {
      source: space,
      target: space,
      rotation_order: [:order(:xyz)],
      remove_joints: names,
      remove_end_sites,
    }

    converted = read_bvh(convert(write_bvh(original), options).bvh)
    expected = remove_joints(original, names).nodes
      .filter(node => node.name is not none or not remove_end_sites)
    expect converted.nodes.map(it => (it.name, it.depth, it.offset))
      == expected.map(it => (it.name, it.depth, it.offset))
  }
}

type Piece =
  | open
  | close
  | joint
  | end_site
  | line_end
  | minus
  | digit
  | exponent
  | colon
  | byte(u8)

fn Piece.bytes(self) -> List<u8> {
  match self {
    :open => concat(["\{"])
    :close => concat(["}"])
    :joint => concat([" JOINT a \{ OFFSET 1 2 3 } "])
    :end_site => concat([" End Site \{ OFFSET 1 2 3 } "])
    :line_end => concat(["\r"])
    :minus => concat(["-"])
    :digit => concat(["9"])
    :exponent => concat(["e8"])
    :colon => concat([":"])
    :byte(byte) => [byte]
  }
}

// A damaged take is either refused for a reason, or delivered as a sound one.
fn expect_sound_or_refused(text: [u8]) {
  converted = convert(text, to_z_up_metres) catch refusal {
    expect not refusal.problems.is_empty()
    return
  }

  expect check(text).is_empty() and check(converted.bvh).is_empty()
}

test "a take may be cut off anywhere" {
  for size in 0..=leg.size { expect_sound_or_refused(leg.bytes[..size]) }
}

test "a take may be damaged anywhere" (piece: Piece, replaces_a_byte: Bool) {
  for at in 0..leg.size {
    rest = leg.bytes[at + Int(replaces_a_byte)..]
    expect_sound_or_refused(concat([leg.bytes[..at], piece.bytes(), rest]))
  }
}

test "a joint's name doesn't put control codes in a message" {
  long = leg.replace("Left Knee", "Left\u{0}\u{1b}[2JKnee").replace("-4e1", "-4e7")
  expect convert(long, to_z_up_metres) fails refusal
    and refusal.problems[0].message.starts_with("Left??[2JKnee would move")
}

// Returns the message of each refusal that can name a joint or repeat a word, with `word` as that.
fn messages_about(word: [u8]) -> List<Text> {
  knee = leg.bytes.replace("Left Knee", word)
  with_toe = leg.replace("End Site", "JOINT Toe")
  cases: List<(List<u8>, List<u8>?)> = [
    (leg.bytes.replace("MOTION", word), none),
    (leg.bytes.replace("2.5", word), none),
    (knee.replace("-4e1", "-4e8"), none),
    (knee.replace("-4e1", "-4e7"), none),
    (knee.replace("0 0 0 0 0", "0 0 0 0 1e9"), none),
    (copy leg.bytes, copy word),
    (leg.bytes.replace("Hips", word), copy word),
    (with_toe.bytes.replace("Left Knee", word), copy word),
    (with_toe.bytes.replace("Toe", word), concat(["Left Knee"])),
  ]

  cases.map(((text, removed)) => {
    options = Options {
      ..to_z_up_metres,
      target: Space { unit: :millimetres, up: :z },
      remove_joints: if removed is some(name) { [name] } else { [] },
    }

    _ = convert(text, options) catch refusal { return refusal.problems[0].message }
    panic("each of these is refused")
  })
}

test "each of those refusals does repeat the word" {
  for message in messages_about("Wrist") { expect message.contains("Wrist") }
}

test "whatever a take holds, a message is short and safe to print" (bytes: List<u8>, char: Char) {
  // The word is kept to one line, and has letters at its ends, so that it's a whole name.
  middle = concat([bytes, "{char}"]).filter(byte => byte is not '\r' | '\n')
  word = concat(["w", middle, "w".repeat(each(1, 1000))])
  for message in messages_about(word) {
    expect message.size < 1000 and not message.char_list().any(c => c.is_unsafe_to_print())
  }
}

test "a name may have a brace in it" {
  bone_in_shift_jis: List<u8> = [0x83, 0x7b, 0x81, 0x5b, 0x83, 0x93]
  name = each(concat(["Left\{1}"]), bone_in_shift_jis)
  renamed = leg.bytes.replace("Left Knee", name)

  converted = convert(renamed, to_order(:xyz)).bvh
  expect converted == convert(leg, to_order(:xyz)).bvh.replace("Left Knee", name)
  expect convert(converted, to_order(:xyz)).bvh == converted
  expect not convert(renamed, Options { ..to_order(:xyz), remove_joints: [name] }).bvh
    .contains("JOINT")
}

// Returns the End Site that Hips gets when its toe is removed.
fn end_without_toe(offset: Str, rows: Str, options: Options) -> Text {
  toe = "JOINT Toe \{ OFFSET {offset} CHANNELS 3 Xposition Yposition Zposition }"
  converted = convert(hips(rows, toe), Options { ..options, remove_joints: [concat(["Toe"])] })
  [_, end] = read_bvh(converted.bvh).nodes else panic("only Hips and an End Site are left")
  "{end.label()} {end.offset}"
}

const toe_rows = "0 0 0 0 -6 14; 0 0 0 0 -7 15"

test end_without_toe {
  "0 0 0", toe_rows, to_order(:zxy)    => "End Site [0, -6, 14]"
  "0 -0 0.0", toe_rows, to_order(:zxy) => "End Site [0, -6, 14]"
  "0 0 0", toe_rows, to_z_up_metres    => "End Site [0, -0.14, -0.06]"
  "0 0 2", toe_rows, to_order(:zxy)    => "End Site [0, 0, 2]"
  "0 0 0", "", to_order(:zxy)          => "End Site [0, 0, 0]"
}

test "a take that swings is delivered, and another order may not swing" {
  text = hips("0 0 89; 0 0 89; 1 0 90; 0 0 89")
  out = delivered(text, to_order(:xyz))
  expect out.rows == "0 89 0; 0 89 0; -90 89 90; 0 89 0"
  expect out.swings == [("Hips", 3, 2, 90.0)]
  expect convert(text, to_order(:zxy)).swings.is_empty()
}

test "leaving gimbal lock can be a swing that the source didn't have" {
  out = delivered(hips("0 90 0; 60 90 0; 120 90 0; 120 89 0"), to_order(:zxy))
  expect out.rows == "0 90 0; 30 90 30; 60 90 60; 120 89 0"
  expect out.swings == [("Hips", 4, 1, 60.0)]
}

fn is_listed(rows: Str) -> Bool { not convert(hips(rows), to_order(:zxy)).swings.is_empty() }

test is_listed {
  "0 89 0; 10 89 -10"       => false
  "0 89 0; 10.1 89 -10.1"   => true
  "0 78 0; 20 78 -20"       => false
  "0 79 0; 20 79 -20"       => true
  "0 0 0; 0 0 170; 0 0 -20" => false

  // This leap is only in the source.
  "0 0 179; 0 0 -179"       => false
}

test "joints that share a name are listed apart, in the tree's order, unless they're removed" {
  finger = "JOINT Finger \{ OFFSET 1 0 0 CHANNELS 3 Zrotation Xrotation Yrotation } "
  rows = "0 0 0 0 0 89 0 0 89; 0 0 0 0 0 89 1 0 90; 0 0 0 1 0 90 1 0 90; 0 0 0 0 0 89 1 0 90"
  text = hips(rows, finger.repeat(2))
  expect delivered(text, to_order(:xyz)).swings == [("Finger", 3, 2, 90.0), ("Finger", 2, 1, 90.0)]

  options = Options { ..to_order(:xyz), remove_joints: [concat(["Finger"])] }
  expect convert(text, options).swings.is_empty()
}

test "the swings of a take that's converted with no margin are those of its written angles" {
  rows = "0 0 89.99981; 0.0001 0 90"
  expect convert(hips(rows), to_order(:xyz)).swings.is_empty()

  out = delivered(hips(rows, end_site("3100 0 0")), to_order(:xyz))
  expect out.rows == "0 89.99981 0; -90 89.9999 90"
  expect out.swings == [("Hips", 2, 1, 90.0)]
}

const xyz_or_zxy: OrderList = [:order(:xyz), :order(:zxy)]

test "`keep` carries each joint's own order to the new up axis" {
  expect delivered(leg, to_list([:keep]))
    is Delivered { orders: "zxy xyz", rows: "0 0 0 0 0 0 0; 2.5 10 20 30 -45 0 0", .. }

  z_up = Options { ..to_list([:keep]), target: Space { ..stage, up: :z } }
  expect delivered(leg, z_up)
    is Delivered { orders: "yxz xyz", rows: "0 0 0 0 0 0 0; 2.5 -10 20 30 -45 0 0", .. }

  // A lone Y becomes Z, and it's the target's other axes that follow alphabetically.
  expect delivered(leg.replace("1 Xrotation", "1 Yrotation"), z_up).orders == "yxz zxy"
}

test "a joint gets the first order on its list in which it doesn't swing" {
  rows = "0 0 89; 0 0 89; 1 0 90; 0 0 89"
  second = delivered(hips(rows), to_list(xyz_or_zxy))
  expect second.orders == "zxy" and second.rows == rows and second.swings.is_empty()

  kept = delivered(hips(rows), to_list([:keep, :any]))
  expect kept.orders == "zxy" and kept.rows == rows

  expect delivered(hips(rows), to_list([:any]))
    is Delivered { orders: "xzy", rows: "0 0 89; 0 0 89; 0 1 90; 0 0 89", .. }
  expect delivered(hips(each("0 0 89", "")), to_list([:any])).orders == "xyz"
}

test "a joint that swings in every order gets the earliest with the fewest frames" {
  fewer = delivered(hips("0 0 89; 1 0 90; 0 0 89; 0 0 0; 0 89 0; 20 89 -20"), to_list(xyz_or_zxy))
  expect fewer.orders == "zxy" and fewer.swings == [("Hips", 6, 1, 20.0)]

  tied = delivered(hips("0 0 89; 1 0 90; 0 0 0; 0 89 0; 20 89 -20"), to_list(xyz_or_zxy))
  expect tied.orders == "xyz" and tied.swings == [("Hips", 2, 1, 90.0)]
}

test "a joint chooses again when the take is converted with no margin" {
  rows = "0 0 89.99981; 0.00019 0 90"
  expect delivered(hips(rows), to_list(xyz_or_zxy))
    is Delivered { orders: "xyz", rows: "0 90 0; 0 90 0", .. }

  long = hips(rows, end_site("100000 0 0"))
  out = delivered(long, to_list(xyz_or_zxy))
  expect out.orders == "zxy" and out.rows == rows and out.swings.is_empty()
}

test "an order that would pass a billion degrees is passed over, unless they all would" {
  rows = "1000000000 0 0; 1000000000 10 10"
  out = delivered(hips(rows), to_list([:any]))
  expect out.orders == "zxy" and out.rows == rows

  expect convert(hips(rows), to_order(:xyz)) fails refusal
    and refusal.problems is [Problem { cause: :too_large, frame: some(2), .. }]
    and convert(hips(rows), to_list([:order(:xyz), :order(:zyx)])) fails same
    and same == refusal
}

// Returns the options for one general order, and for joints that have their own lists.
fn with_own(order: RotationOrder, lists: [(Str, OrderList)]) -> Options {
  joint_orders = lists.map(((name, orders)) => JointOrders { name: concat([name]), orders })
  Options { ..to_order(order), joint_orders }
}

test "a joint's own list is for it alone, and the last one wins" {
  (zyx, yxz) = (OrderEntry.order(:zyx), OrderEntry.order(:yxz))
  hips_rows = "0 0 0 0 0 0 0; 2.5 14.130611 32.945302 11.212275"

  once = delivered(leg, with_own(:xyz, [("Left Knee", [zyx])]))
  expect once.orders == "xyz zyx" and once.rows == "{hips_rows} 0 0 -45"

  twice = delivered(leg, with_own(:xyz, [("Left Knee", [zyx]), ("Left Knee", [yxz])]))
  expect twice.orders == "xyz yxz" and twice.rows == "{hips_rows} 0 -45 0"

  parent = delivered(leg, with_own(:xyz, [("Hips", [:order(:zxy)])]))
  expect parent.orders == "zxy xyz" and parent.rows == "0 0 0 0 0 0 0; 2.5 10 20 30 -45 0 0"
}

fn two_fingers() -> Text {
  finger = "JOINT Finger \{ OFFSET 1 0 0 CHANNELS 3 Zrotation Xrotation Yrotation } "
  hips("0 0 0 0 0 89 0 89 0; 0 0 0 1 0 90 20 89 -20", finger.repeat(2))
}

test "joints that share a name share a list, and choose separately" {
  out = delivered(two_fingers(), with_own(:zyx, [("Finger", xyz_or_zxy)]))
  expect out.orders == "zyx zxy xyz" and out.swings.is_empty()
}

test "a list for a joint that's removed, or doesn't rotate, does nothing" {
  options = Options {
    ..with_own(:zyx, [("Finger", xyz_or_zxy)]),
    remove_joints: [concat(["Finger"])],
  }

  expect delivered(two_fingers(), options) is Delivered { orders: "zyx", rows: "0 0 0; 0 0 0", .. }

  sliding = leg.replace("1 Xrotation", "1 Xposition")
  expect convert(sliding, with_own(:xyz, [("Left Knee", [:order(:zyx)])]))
    == convert(sliding, to_order(:xyz))
}

// Returns why a take is refused, when it's given lists for a joint that it has and two that it
// lacks.
fn misspelled(text: Str, removed: [Str]) -> Text {
  lists = with_own(:xyz, [("Hips", [:any]), ("Left knee", [:order(:zxy)]), ("Tail", [:keep])])
  options = Options { ..lists, remove_joints: removed.map(name => concat([name])) }
  refused(text, options)
}

test misspelled {
  leg, []                          => `unknown_joint: there's no joint named "Left knee"`
  leg.replace("-4e1", "-4e7"), []  => `unknown_joint: there's no joint named "Left knee"`
  leg.replace(" 30 ", " nan "), [] => `not_a_number: line 20, column 11: frame 2: value 4, "nan", isn't a number`
  leg, ["Hips"]                    => "not_removable: Hips can't be removed, since it's a root"
  leg, ["Toe"]                     => `unknown_joint: there's no joint named "Toe"`
}

test "an End Site can't be given a list" {
  expect convert(leg, with_own(:xyz, [(each("", "End Site"), [:any])])) fails Refusal {
    problems: [Problem { cause: :unknown_joint, .. }],
  }
}

test "each joint that rotates is listed with its order, and whether that was its first" {
  expect delivered(leg, with_own(:xyz, [("Left Knee", [:order(:zyx)])])).listed_orders
    == "Hips xyz, Left Knee zyx"
  expect delivered(leg.replace("1 Xrotation", "1 Xposition"), to_order(:yzx)).listed_orders
    == "Hips yzx"

  swinging = hips("0 0 89; 0 0 89; 1 0 90; 0 0 89")
  expect delivered(swinging, to_list([:any])).listed_orders == "Hips xzy*"
  expect delivered(swinging, to_list([:keep, :any])).listed_orders == "Hips zxy"
  expect delivered(hips(""), to_list([:any])).listed_orders == "Hips xyz"

  fingers = with_own(:zyx, [("Finger", xyz_or_zxy)])
  expect delivered(two_fingers(), fingers).listed_orders == "Hips zyx, Finger zxy*, Finger xyz"

  no_fingers = Options { ..fingers, remove_joints: [concat(["Finger"])] }
  expect delivered(two_fingers(), no_fingers).listed_orders == "Hips zyx"
}

test "asking for the orders that were listed gives the same take" (
  plan: Plan,
  target: Space,
  list: OrderList,
) {
  text = write_bvh(plan.animation()).utf8_lossy()
  options = Options { ..to_list(list), target }
  converted = convert(text, options)
  expect converted.orders.map(it => it.order.name).join(" ") == delivered(text, options).orders

  joint_orders =
    converted.orders.map(it => JointOrders { name: it.name, orders: [:order(it.order)] })
  again = convert(text, Options { ..options, joint_orders })
  expect again.bvh == converted.bvh and again.orders.all(it => it.is_first)
}

test "`keep` changes only the axes' names and the angles' signs, whatever the up axes" {
  (order, source_up, target_up) = (each(RotationOrder.all), each(Axis.all), each(Axis.all))
  text = hips("10 20 30", channels: channels_in(order))
  options = Options {
    ..to_list([:keep]),
    source: Space { ..stage, up: source_up },
    target: Space { ..stage, up: target_up },
  }

  expect delivered(text, options).rows.replace("-", "") == "10 20 30"
}

test "angles are rounded to the decimals that are asked for" {
  xyz = to_order(:xyz)
  expect delivered(leg, Options { ..xyz, decimals: 4 }).rows
    == "0 0 0 0 0 0 0; 2.5 14.1306 32.9453 11.2123 -45 0 0"
  expect delivered(leg, Options { ..xyz, decimals: 3 }).rows
    == "0 0 0 0 0 0 0; 2.5 14.131 32.945 11.212 -45 0 0"
  expect convert(leg, Options { ..xyz, decimals: 6 }) == convert(leg, xyz)
}

const inches = Space { unit: :inches, up: :y }

test "lengths are rounded in the target's unit" {
  out = delivered(leg, to_decimals(4, inches))
  expect out.offsets == "0 35.4331 0; 0.5906 -15.748 0.1969; 0 -17.7165 0"
  expect out.rows == "0 0 0 0 0 0 0; 0.9843 10 20 30 -45 0 0"
  expect delivered(leg, to_decimals(6, inches)).offsets.contains("; 0.590551 -15.748032 0.19685;")
}

test "an End Site that a removal adds is rounded too" {
  z_up = to_decimals(3, Space { ..inches, up: :z })
  out = delivered(leg, Options { ..z_up, remove_joints: [concat(["Left Knee"])] })
  expect out.offsets == "0 0 35.433; 0.591 -0.197 -15.748"
  expect out.rows == "0 0 0 0; 0.984 -10 20 30"
}

test "a half is rounded away from zero, and the frame time isn't rounded" {
  expect delivered(hips("1.005 -1.005 0.004; -0.004 9.996 2.5"), to_decimals(2))
    is Delivered { frame_time: "0.008333", rows: "1.01 -1.01 0; 0 10 2.5", .. }
  expect delivered(hips("10.02 -19.98 100"), to_decimals(0))
    is Delivered { frame_time: "0.008333", rows: "10 -20 100", .. }
}

test "a take with no frames is rounded, unless that moves its rest pose too far" {
  text = hips("", end_site("10.123456 0 -0.00001"))
  expect delivered(text, to_decimals(4)).offsets == "0 0 0; 10.1235 0 0"
  expect refused(text, to_decimals(0))
    == "beyond_tolerance: End Site would move 1.235 mm, which is over 0.1"
}

test "the drift includes the rounding, and too few decimals get a take refused" {
  longer = hips("0 0 0", end_site("10.009 0 0"))
  expect convert(longer, to_decimals(0)).drift_mm.is_near(0.09, 1e-9)
  expect convert(hips("0.05 0 0"), to_decimals(0)).drift_mm.is_near(0.0873, 1e-4)

  expect convert(hips("0 0 0; 0.06 0 0"), to_decimals(0)) fails Refusal {
    problems: [Problem { cause: :beyond_tolerance, frame: some(2), .. }],
  }

  expect convert(leg, to_decimals(0)) fails refusal
    and refusal.problems[0].message == "Left Knee would move 7.071 mm, which is over 0.1"
}

test "swings are those of the rounded angles, and so is the choice of order" {
  text = hips("0 89 0; 10.04 89 -10.04")
  expect delivered(text, to_decimals(2)).swings == [("Hips", 2, 1, 10.04)]
  expect convert(text, to_decimals(1)).swings.is_empty()

  either = to_list([:keep, :order(:yzx)])
  expect delivered(text, Options { ..either, decimals: 2 }).listed_orders == "Hips yzx*"
  expect delivered(text, Options { ..either, decimals: 1 })
    is Delivered { orders: "zxy", rows: "0 89 0; 10 89 -10", .. }
}

test "a joint that's rounded into gimbal lock doesn't spin" {
  out = delivered(hips("0 89.996 0; 40 89.996 -40"), to_decimals(2))
  expect out.rows == "0 90 0; 0 90 0" and out.swings.is_empty()
}

// Returns a row whose middle angle is within the margin, for a bone of some metres.
fn near_right_angle(root_x: Str, bone: Int, decimals: Decimals?) -> Text {
  text = hips("0 0 89.99981", end_site("{bone} 0 0"), offset: "{root_x} 0 0")
  metres = Space { unit: :metres, up: :y }
  delivered(text, Options { ..to_order(:xyz), source: metres, target: metres, decimals }).rows
}

test near_right_angle {
  "0", 20, 4           => "0 90 0"

  // The margin and the rounded offset would be too much together.
  "0.00004", 20, none  => "0 90 0"
  "0.00004", 20, 4     => "0 89.9998 0"

  // The rounded offset would make up for the margin, but it's 89.99981 that has to be rounded.
  "-0.00004", 31, none => "0 89.99981 0"
  "-0.00004", 31, 4    => "0 89.9998 0"
}

// This skeleton is so small that even whole degrees and millimetres keep its joints in place.
test "away from gimbal lock, each number is the unrounded take's, rounded" (
  angles: [i16; 3],
  lengths: [i8; 3],
  order: RotationOrder,
  up: Axis,
  decimals: Decimals,
) {
  [a, b, c] = angles.map(it => F64(it) / 2000.0) else panic("there are three")
  [x, y, z] = lengths.map(it => F64(it) / 4000.0) else panic("there are three")
  toe = "JOINT Toe \{ OFFSET {x} {y} {z} CHANNELS 1 Xposition }"
  text = hips("{a} {b} {c} {y / 2.0}; {c} {a} {b} {z / 2.0}", toe)

  source = Space { unit: :millimetres, up: :y }
  options = Options { ..to_order(order), source, target: Space { ..source, up } }
  expect delivered(text, Options { ..options, decimals }).numbers()
    == delivered(text, options).numbers().map(number => rounded_text(number, decimals))
}

test "any skeleton is delivered with no more decimals, or is refused for its drift" (
  plan: Plan,
  target: Space,
  rotation_order: OrderList,
) {
  source = Space { unit: :millimetres, up: :y }
  for decimals in 0..=6 {
    options = Options { source, target, rotation_order, decimals }
    out = delivered(write_bvh(plan.animation()).utf8_lossy(), options) catch refusal {
      expect decimals < 6 and refusal.problems is [Problem { cause: :beyond_tolerance, .. }]
      continue
    }

    expect out.numbers().all(number => number == rounded_text(number, decimals))
  }
}

// Returns the sample leg with no frames.
fn bare_leg() -> Text { "{leg.cut_text("Frames:").0}Frames: 0\nFrame Time: 0.04\n" }

test "a bare skeleton is held to the tolerance in its rest pose" {
  metres = Space { unit: :metres, up: :y }
  expect refused(bare_leg(), to_decimals(0, metres))
    == "beyond_tolerance: Hips would move 100.000 mm, which is over 0.1"
  expect refused(bare_leg(), to_decimals(2, metres))
    == "beyond_tolerance: Left Knee would move 7.071 mm, which is over 0.1"

  without_knee = Options { ..to_decimals(2, metres), remove_joints: [concat(["Left Knee"])] }
  expect refused(bare_leg(), without_knee)
    == "beyond_tolerance: End Site would move 7.071 mm, which is over 0.1"

  expect delivered(bare_leg(), to_decimals(3, metres)) is Delivered {
    offsets: "0 0.9 0; 0.015 -0.4 0.005; 0 -0.45 0",
    rows: "",
    drift: "0.000000 mm",
    ..,
  }

  expect delivered(bare_leg(), to_decimals(3, Space { unit: :inches, up: :y })) is Delivered {
    offsets: "0 35.433 0; 0.591 -15.748 0.197; 0 -17.717 0",
    rows: "",
    drift: "0.017557 mm",
    ..,
  }
}

// Returns Hips with position channels in place of its rotations.
fn sliding_hips(offset: Str, rows: Str) -> Text { hips(rows, offset: offset, channels: "Xp Yp Zp") }

test "a move counts if only a player that puts a position in the offset's place sees it" {
  expect refused(sliding_hips("0 90.04 0", "0 90.06 0"), to_decimals(1))
    == "beyond_tolerance: frame 1: Hips would move 0.400 mm, which is over 0.1"
  expect delivered(sliding_hips("0 90.004 0", "0 90.096 0"), to_decimals(1))
    is Delivered { offsets: "0 90 0; 10 0 0", rows: "0 90.1 0", drift: "0.040000 mm", .. }
}

test "a move counts if only a player that adds a position to the offset sees it go too far" {
  expect refused(sliding_hips("0 90.006 0", "0 90.006 0"), to_decimals(1))
    == "beyond_tolerance: frame 1: Hips would move 0.120 mm, which is over 0.1"
}

test "if both kinds of player see a joint move too far, the larger move is given" {
  expect refused(sliding_hips("0 90.02 0", each("0 90.06 0", "0 90.02 0")), to_decimals(1))
    == "beyond_tolerance: frame 1: Hips would move 0.400 mm, which is over 0.1"
}

test "the margin is dropped if only one kind of player would see a joint move too far" {
  prop = "JOINT Prop \{ OFFSET 0 -5000 0 CHANNELS 1 Yposition }"
  row = "0 89.99981 0 5000"
  expect delivered(hips(row, prop), to_list([:keep])).rows == row
}

test "a take in gimbal lock isn't refused at the decimals that it already has" {
  long = hips("0 90 0; 0.01 90 0", end_site("100 0 0"))
  expect delivered(long, to_decimals(2))
    is Delivered { offsets: "0 0 0; 100 0 0", rows: "0 90 0; 0.01 90 0", drift: "0.000000 mm", .. }
  expect delivered(long, to_list([:keep])).rows == "0 90 0; 0.005 90 0.005"

  expect delivered(hips("0 -90 0; 5 -90 0"), to_decimals(0))
    is Delivered { offsets: "0 0 0; 10 0 0", rows: "0 -90 0; 3 -90 -2", drift: "0.000000 mm", .. }
}

// An angle, as some quarter turns and then some of its last decimal place.
data Digits { quarter_turns: i8, places: i16 }

fn Digits.text(self, decimals: Decimals) -> Text {
  (90.0 * F64(@quarter_turns) + F64(@places) / 10.0.powi(decimals)).to_fixed(decimals)
}

// With a bone this long, an error in an angle's fifth decimal is beyond the tolerance.
test "a joint that's in and out of gimbal lock is never refused at the decimals that it has" (
  frames: List<([Digits; 3], Bool)>,
  order: RotationOrder,
  source: Space,
  up: Axis,
) {
  for decimals in 0..=6 {
    rows = frames.map(((angles, is_locked)) => {
      middle = if is_locked { Digits { ..angles[1], places: 0 } } else { angles[1] }
      [angles[0], middle, angles[2]].map(angle => angle.text(decimals)).join(" ")
    })

    text = hips(rows.join(";"), end_site("1e6 1e6 1e6"), channels: channels_in(order))
    options = Options { ..to_decimals(decimals, Space { ..source, up }), source }
    expect convert(text, options).frame_count == frames.size
  }
}

// A plan's numbers have two decimals.
test "no skeleton is moved by the decimals that it has" (plan: Plan, source: Space, up: Axis) {
  for decimals in 2..=6 {
    options = Options { ..to_decimals(decimals, Space { ..source, up }), source }
    expect convert(write_bvh(plan.animation()), options).drift_mm < 1e-6
  }
}

test "a move of exactly 0.1 mm is delivered, and a little more isn't" {
  rows = each("0 0 0", "")
  for whole in 1..=200 {
    out = delivered(hips(rows, offset: "0 {whole}.01 0"), to_decimals(1))
    expect out.offsets == "0 {whole} 0; 10 0 0" and out.rows == rows and out.drift == "0.100000 mm"
  }

  metres = to_decimals(3, Space { unit: :metres, up: :y })
  out = delivered(hips(rows, offset: "0 90.01 0"), metres)
  expect out.offsets == "0 0.9 0; 0.1 0 0" and out.rows == rows and out.drift == "0.100000 mm"

  frame = if rows.is_empty() { "" } else { "frame 1: " }
  expect refused(hips(rows, offset: "0 90.010001 0"), to_decimals(1))
    == "beyond_tolerance: {frame}Hips would move 0.100 mm, which is over 0.1"
}

// A whole number of millimetres, up to 100 kilometres.
type Distance = Int where 0 <= it <= 100_000_000

test "wherever a joint is, it may move by the tolerance and nearly a millionth of a millimetre" (
  x: Distance,
  y: Distance,
  up: Axis,
) {
  source = Space { unit: :millimetres, up: :y }
  for decimals, unit in [Unit.millimetres, Unit.centimetres, Unit.decimetres, Unit.metres] {
    options = Options { ..to_decimals(decimals, Space { unit, up }), source }
    for offset in ["{x}.1 {y} 0", "{x}.06 -{y}.08 0", "{x} {y}.9 0", "{x} {y}.1000009 0"] {
      text = hips("0 0 0", end_site(offset))
      expect convert(text, options).drift_mm.is_near(0.1, 1e-6)
    }

    expect convert(hips("0 0 0", end_site("{x} {y}.1000011 0")), options) fails Refusal {
      problems: [Problem { cause: :beyond_tolerance, .. }],
    }
  }
}
