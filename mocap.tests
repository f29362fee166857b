import ./src/axes { Axis }
import ./src/orders { OrderEntry }
import ./src/rotations { RotationOrder }
import ./src/samples { Plan, Value, channels_in, end_site, hips, leg, rounded_text, stage }
import ./src/spaces { Unit }

const to_z_up_metres = Options {
  source: stage,
  target: Space { unit: :metres, up: :z },
  rotation_order: [:order(:xyz)],
}

fn to_list(list: OrderList) -> Options {
  Options { source: stage, target: stage, rotation_order: list }
}

fn to_order(order: RotationOrder) -> Options { to_list([:order(order)]) }

fn rows_of(converted: Converted) -> Text {
  converted.bvh.utf8_lossy().lines().last_items(converted.frame_count).join("; ")
}

fn swings_of(converted: Converted) -> List<(Text, Int, Int, F64)> {
  converted.swings.map(it => (it.label, it.first_frame, it.frame_count, it.largest_step))
}

test "a take is delivered as text" {
  converted = convert(leg, to_z_up_metres)
  expect converted.frame_count == 2 and converted.bvh.contains("OFFSET 0.015 -0.005 -0.4\n")
  expect check(leg).is_empty() and check(converted.bvh).is_empty()
}

test "a take with a malformed frame is refused, with what `check` finds" {
  damaged = leg.replace("20 30", "20")
  expect check(damaged).map(problem => problem.frame) == [2]
  expect convert(damaged, to_z_up_metres) fails Refusal { problems: check(damaged) }
}

test "a bone so long that rounding would move its end is refused" {
  long = leg.replace("0 -45 0", "0 -45000000 0")
  expect convert(long, to_z_up_metres) fails Refusal {
    problems: [Problem { cause: :beyond_tolerance, .. }],
  }
}

test "a nearly right angle is only written as a right angle if that's within the tolerance" {
  expect rows_of(convert(hips("0 0 89.99981"), to_order(:xyz))) == "0 90 0"

  long = hips("0 0 89.99981", end_site("{each(3100, 100_000)} 0 0"))
  converted = convert(long, to_order(:xyz))
  expect converted.drift_mm <= 0.1 and rows_of(converted) == "0 89.99981 0"
}

// How many ten-millionths of a degree an angle is from a right angle. It may be outside the margin.
type Miss = Int where -2500 <= it <= 2500

// Six decimals are enough to keep the end of a bone a kilometre long in place.
test "a joint that's nearly in gimbal lock is converted, with a bone of up to a kilometre" (
  miss: Miss,
  quarter_turns: i8,
  angles: [Value; 2],
  target: Space,
) {
  steep = 90.0 * F64(2 * Int(quarter_turns) + 1) + F64(miss) / 1e7
  (a, b) = (angles[0].number(), angles[1].number())

  // Whatever the order, one of these rows is nearly in gimbal lock.
  rows = "{a} {steep} {b}; {a} 0 {steep}; 0 {a} {steep}; {steep} {a} 0; {steep} 0 {b}; 0 {steep} 0"
  for size in [1, 3100, 57_000] {
    text = hips(rows, end_site("{size} {size} {size}"))
    for order in RotationOrder.all {
      expect convert(text, Options { ..to_order(order), target }).drift_mm <= 0.1
    }
  }
}

test "a nearly right angle isn't why another angle passes a billion degrees" {
  rows = "1000000000 89.9999 0; 1000000000 89.9999 10"
  expect rows_of(convert(hips(rows), to_order(:zxy))) == rows
}

test "a take that has to be refused isn't blamed on its nearly right angle" {
  long = hips("0 0 89.99981; 0 0 10.0000004", end_site("1e8 0 0"))
  expect convert(long, to_order(:xyz)) fails Refusal {
    problems: [Problem { cause: :beyond_tolerance, frame: some(2), .. }],
  }
}

test "every small skeleton is converted, with its frames and its joints" (
  plan: Plan,
  source_up: Axis,
  target: Space,
  rotation_order: OrderList,
) {
  original = plan.animation()
  source = Space { unit: :millimetres, up: source_up }
  converted = read_bvh(convert(write_bvh(original), Options { source, target, rotation_order }).bvh)

  expect converted.frame_count == 3 and converted.frame_time == original.frame_time
  expect converted.nodes.map(it => (it.name, it.depth))
    == original.nodes.map(it => (it.name, it.depth))
}

test "End Sites are only left out on request, whatever else is removed" (
  plan: Plan,
  remove_end_sites: Bool,
) {
  original = plan.animation()
  space = Space { unit: :millimetres, up: :y }

  // The last few joints have nothing else below them, so they can go unless one is a root.
  joints = original.nodes.filter(node => node.name is not none)
  for count in 0..joints.size {
    if joints.last_items(count).any(node => node.depth == 0) { break }
    names = joints.last_items(count).filter_map(node => node.name)
    options = Options {
      source: space,
      target: space,
      rotation_order: [:order(:xyz)],
      remove_joints: names,
      remove_end_sites,
    }

    converted = read_bvh(convert(write_bvh(original), options).bvh)
    expected = remove_joints(original, names).nodes
      .filter(node => node.name is not none or not remove_end_sites)
    expect converted.nodes.map(it => (it.name, it.depth, it.offset))
      == expected.map(it => (it.name, it.depth, it.offset))
  }
}

type Piece =
  | open
  | close
  | joint
  | end_site
  | line_end
  | minus
  | digit
  | exponent
  | colon
  | byte(u8)

fn Piece.bytes(self) -> List<u8> {
  match self {
    :open => concat(["\{"])
    :close => concat(["}"])
    :joint => concat([" JOINT a \{ OFFSET 1 2 3 } "])
    :end_site => concat([" End Site \{ OFFSET 1 2 3 } "])
    :line_end => concat(["\r"])
    :minus => concat(["-"])
    :digit => concat(["9"])
    :exponent => concat(["e8"])
    :colon => concat([":"])
    :byte(byte) => [byte]
  }
}

// A damaged take is either refused for a reason, or delivered as a sound one.
fn expect_sound_or_refused(text: [u8]) {
  converted = convert(text, to_z_up_metres) catch refusal {
    expect not refusal.problems.is_empty()
    return
  }

  expect check(text).is_empty() and check(converted.bvh).is_empty()
}

test "a take may be cut off anywhere" {
  for size in 0..=leg.size { expect_sound_or_refused(leg.bytes[..size]) }
}

test "a take may be damaged anywhere" (piece: Piece, replaces_a_byte: Bool) {
  for at in 0..leg.size {
    rest = leg.bytes[at + Int(replaces_a_byte)..]
    expect_sound_or_refused(concat([leg.bytes[..at], piece.bytes(), rest]))
  }
}

test "a joint's name doesn't put control codes in a message" {
  long = leg.replace("Left Knee", "Left\u{0}\u{1b}[2JKnee").replace("-4e1", "-4e7")
  expect convert(long, to_z_up_metres) fails refusal
    and refusal.problems[0].message.starts_with("Left??[2JKnee would move")
}

// Returns the message of each refusal that can name a joint or repeat a word, with `word` as that.
fn messages_about(word: [u8]) -> List<Text> {
  knee = leg.bytes.replace("Left Knee", word)
  with_toe = leg.replace("End Site", "JOINT Toe")
  cases: List<(List<u8>, List<u8>?)> = [
    (leg.bytes.replace("MOTION", word), none),
    (leg.bytes.replace("2.5", word), none),
    (knee.replace("-4e1", "-4e8"), none),
    (knee.replace("-4e1", "-4e7"), none),
    (knee.replace("0 0 0 0 0", "0 0 0 0 1e9"), none),
    (copy leg.bytes, copy word),
    (leg.bytes.replace("Hips", word), copy word),
    (with_toe.bytes.replace("Left Knee", word), copy word),
    (with_toe.bytes.replace("Toe", word), concat(["Left Knee"])),
  ]

  cases.map(((text, removed)) => {
    options = Options {
      ..to_z_up_metres,
      target: Space { unit: :millimetres, up: :z },
      remove_joints: if removed is some(name) { [name] } else { [] },
    }

    _ = convert(text, options) catch refusal { return refusal.problems[0].message }
    panic("each of these is refused")
  })
}

test "each of those refusals does repeat the word" {
  for message in messages_about("Wrist") { expect message.contains("Wrist") }
}

test "whatever a take holds, a message is short and safe to print" (bytes: List<u8>, char: Char) {
  // The word is kept to one line, and has letters at its ends, so that it's a whole name.
  middle = concat([bytes, "{char}"]).filter(byte => byte is not '\r' | '\n')
  word = concat(["w", middle, "w".repeat(each(1, 1000))])
  for message in messages_about(word) {
    expect message.size < 1000 and not message.char_list().any(c => c.is_unsafe_to_print())
  }
}

test "a name may have a brace in it" {
  bone_in_shift_jis: List<u8> = [0x83, 0x7b, 0x81, 0x5b, 0x83, 0x93]
  name = each(concat(["Left\{1}"]), bone_in_shift_jis)
  renamed = leg.bytes.replace("Left Knee", name)

  converted = convert(renamed, to_order(:xyz)).bvh
  expect converted == convert(leg, to_order(:xyz)).bvh.replace("Left Knee", name)
  expect convert(converted, to_order(:xyz)).bvh == converted
  expect not convert(renamed, Options { ..to_order(:xyz), remove_joints: [name] }).bvh
    .contains("JOINT")
}

// Returns the End Site that Hips gets when its toe is removed.
fn end_without_toe(offset: Str, rows: Str, options: Options) -> Text {
  toe = "JOINT Toe \{ OFFSET {offset} CHANNELS 3 Xposition Yposition Zposition }"
  converted = convert(hips(rows, toe), Options { ..options, remove_joints: [concat(["Toe"])] })
  [_, end] = read_bvh(converted.bvh).nodes else panic("only Hips and an End Site are left")
  "{end.label()} {end.offset}"
}

const toe_rows = "0 0 0 0 -6 14; 0 0 0 0 -7 15"

test end_without_toe {
  "0 0 0", toe_rows, to_order(:zxy)    => "End Site [0, -6, 14]"
  "0 -0 0.0", toe_rows, to_order(:zxy) => "End Site [0, -6, 14]"
  "0 0 0", toe_rows, to_z_up_metres    => "End Site [0, -0.14, -0.06]"
  "0 0 2", toe_rows, to_order(:zxy)    => "End Site [0, 0, 2]"
  "0 0 0", "", to_order(:zxy)          => "End Site [0, 0, 0]"
}

test "a take that swings is delivered, and another order may not swing" {
  text = hips("0 0 89; 0 0 89; 1 0 90; 0 0 89")
  converted = convert(text, to_order(:xyz))
  expect rows_of(converted) == "0 89 0; 0 89 0; -90 89 90; 0 89 0"
  expect swings_of(converted) == [("Hips", 3, 2, 90.0)]
  expect convert(text, to_order(:zxy)).swings.is_empty()
}

test "leaving gimbal lock can be a swing that the source didn't have" {
  converted = convert(hips("0 90 0; 60 90 0; 120 90 0; 120 89 0"), to_order(:zxy))
  expect rows_of(converted) == "0 90 0; 30 90 30; 60 90 60; 120 89 0"
  expect swings_of(converted) == [("Hips", 4, 1, 60.0)]
}

fn is_listed(rows: Str) -> Bool { not convert(hips(rows), to_order(:zxy)).swings.is_empty() }

test is_listed {
  "0 89 0; 10 89 -10"       => false
  "0 89 0; 10.1 89 -10.1"   => true
  "0 78 0; 20 78 -20"       => false
  "0 79 0; 20 79 -20"       => true
  "0 0 0; 0 0 170; 0 0 -20" => false

  // This leap is only in the source.
  "0 0 179; 0 0 -179"       => false
}

test "joints that share a name are listed apart, in the tree's order, unless they're removed" {
  finger = "JOINT Finger \{ OFFSET 1 0 0 CHANNELS 3 Zrotation Xrotation Yrotation } "
  rows = "0 0 0 0 0 89 0 0 89; 0 0 0 0 0 89 1 0 90; 0 0 0 1 0 90 1 0 90; 0 0 0 0 0 89 1 0 90"
  text = hips(rows, finger.repeat(2))
  expect swings_of(convert(text, to_order(:xyz)))
    == [("Finger", 3, 2, 90.0), ("Finger", 2, 1, 90.0)]

  options = Options { ..to_order(:xyz), remove_joints: [concat(["Finger"])] }
  expect convert(text, options).swings.is_empty()
}

test "the swings of a take that's converted with no margin are those of its written angles" {
  rows = "0 0 89.99981; 0.0001 0 90"
  expect convert(hips(rows), to_order(:xyz)).swings.is_empty()

  converted = convert(hips(rows, end_site("3100 0 0")), to_order(:xyz))
  expect rows_of(converted) == "0 89.99981 0; -90 89.9999 90"
  expect swings_of(converted) == [("Hips", 2, 1, 90.0)]
}

// Returns the axes of each joint's rotation channels, as the text has them.
fn orders_of(converted: Converted) -> Text {
  read_bvh(converted.bvh).nodes
    .map(
      node => node.channels.filter(it => it.motion is :rotation).map(it => it.axis.name).join("")
    )
    .filter(axes => not axes.is_empty())
    .join(" ")
}

// Returns the orders and the rows that are delivered.
fn outcome(text: Str, options: Options) -> Text {
  converted = convert(text, options)
  "{orders_of(converted)}: {rows_of(converted)}"
}

const xyz_or_zxy: OrderList = [:order(:xyz), :order(:zxy)]

test "`keep` carries each joint's own order to the new up axis" {
  expect outcome(leg, to_list([:keep])) == "zxy xyz: 0 0 0 0 0 0 0; 2.5 10 20 30 -45 0 0"

  z_up = Options { ..to_list([:keep]), target: Space { ..stage, up: :z } }
  expect outcome(leg, z_up) == "yxz xyz: 0 0 0 0 0 0 0; 2.5 -10 20 30 -45 0 0"

  // A lone Y becomes Z, and it's the target's other axes that follow alphabetically.
  expect orders_of(convert(leg.replace("1 Xrotation", "1 Yrotation"), z_up)) == "yxz zxy"
}

test "a joint gets the first order on its list in which it doesn't swing" {
  rows = "0 0 89; 0 0 89; 1 0 90; 0 0 89"
  expect outcome(hips(rows), to_list(xyz_or_zxy)) == "zxy: {rows}"
  expect convert(hips(rows), to_list(xyz_or_zxy)).swings.is_empty()
  expect outcome(hips(rows), to_list([:any])) == "xzy: 0 0 89; 0 0 89; 0 1 90; 0 0 89"
  expect outcome(hips(rows), to_list([:keep, :any])) == "zxy: {rows}"
  expect orders_of(convert(hips(each("0 0 89", "")), to_list([:any]))) == "xyz"
}

test "a joint that swings in every order gets the earliest with the fewest frames" {
  fewer = convert(hips("0 0 89; 1 0 90; 0 0 89; 0 0 0; 0 89 0; 20 89 -20"), to_list(xyz_or_zxy))
  expect orders_of(fewer) == "zxy" and swings_of(fewer) == [("Hips", 6, 1, 20.0)]

  tied = convert(hips("0 0 89; 1 0 90; 0 0 0; 0 89 0; 20 89 -20"), to_list(xyz_or_zxy))
  expect orders_of(tied) == "xyz" and swings_of(tied) == [("Hips", 2, 1, 90.0)]
}

test "a joint chooses again when the take is converted with no margin" {
  rows = "0 0 89.99981; 0.00019 0 90"
  expect outcome(hips(rows), to_list(xyz_or_zxy)) == "xyz: 0 90 0; 0 90 0"

  long = hips(rows, end_site("100000 0 0"))
  expect outcome(long, to_list(xyz_or_zxy)) == "zxy: {rows}"
  expect convert(long, to_list(xyz_or_zxy)).swings.is_empty()
}

test "an order that would pass a billion degrees is passed over, unless they all would" {
  rows = "1000000000 0 0; 1000000000 10 10"
  expect outcome(hips(rows), to_list([:any])) == "zxy: {rows}"

  expect convert(hips(rows), to_order(:xyz)) fails refusal
    and refusal.problems is [Problem { cause: :too_large, frame: some(2), .. }]
    and convert(hips(rows), to_list([:order(:xyz), :order(:zyx)])) fails same
    and same == refusal
}

// Returns the options for one general order, and for joints that have their own lists.
fn with_own(order: RotationOrder, lists: [(Str, OrderList)]) -> Options {
  joint_orders = lists.map(((name, orders)) => JointOrders { name: concat([name]), orders })
  Options { ..to_order(order), joint_orders }
}

fn leg_with(lists: [(Str, OrderList)]) -> Text { outcome(leg, with_own(:xyz, lists)) }

test "a joint's own list is for it alone, and the last one wins" {
  (zyx, yxz) = (OrderEntry.order(:zyx), OrderEntry.order(:yxz))
  hips_rows = "0 0 0 0 0 0 0; 2.5 14.130611 32.945302 11.212275"
  expect leg_with([("Left Knee", [zyx])]) == "xyz zyx: {hips_rows} 0 0 -45"
  expect leg_with([("Left Knee", [zyx]), ("Left Knee", [yxz])]) == "xyz yxz: {hips_rows} 0 -45 0"
  expect leg_with([("Hips", [:order(:zxy)])]) == "zxy xyz: 0 0 0 0 0 0 0; 2.5 10 20 30 -45 0 0"
}

fn two_fingers() -> Text {
  finger = "JOINT Finger \{ OFFSET 1 0 0 CHANNELS 3 Zrotation Xrotation Yrotation } "
  hips("0 0 0 0 0 89 0 89 0; 0 0 0 1 0 90 20 89 -20", finger.repeat(2))
}

test "joints that share a name share a list, and choose separately" {
  converted = convert(two_fingers(), with_own(:zyx, [("Finger", xyz_or_zxy)]))
  expect orders_of(converted) == "zyx zxy xyz" and converted.swings.is_empty()
}

test "a list for a joint that's removed, or doesn't rotate, does nothing" {
  options = Options {
    ..with_own(:zyx, [("Finger", xyz_or_zxy)]),
    remove_joints: [concat(["Finger"])],
  }

  expect outcome(two_fingers(), options) == "zyx: 0 0 0; 0 0 0"

  sliding = leg.replace("1 Xrotation", "1 Xposition")
  expect convert(sliding, with_own(:xyz, [("Left Knee", [:order(:zyx)])]))
    == convert(sliding, to_order(:xyz))
}

// Returns why a take is refused, when it's given lists for a joint that it has and two that it
// lacks.
fn misspelled(text: Str, removed: [Str]) -> Text {
  lists = with_own(:xyz, [("Hips", [:any]), ("Left knee", [:order(:zxy)]), ("Tail", [:keep])])
  options = Options { ..lists, remove_joints: removed.map(name => concat([name])) }
  _ = convert(text, options) catch refusal {
    return refusal.problems.map(it => it.message).join("; ")
  }

  "delivered"
}

test misspelled {
  leg, []                          => `there's no joint named "Left knee"`
  leg.replace("-4e1", "-4e7"), []  => `there's no joint named "Left knee"`
  leg.replace(" 30 ", " nan "), [] => `value 4, "nan", isn't a number`
  leg, ["Hips"]                    => "Hips can't be removed, since it's a root"
  leg, ["Toe"]                     => `there's no joint named "Toe"`
}

test "an End Site can't be given a list" {
  expect convert(leg, with_own(:xyz, [(each("", "End Site"), [:any])])) fails Refusal {
    problems: [Problem { cause: :unknown_joint, .. }],
  }
}

// Returns each joint's listed order, with a star if it wasn't the first on its list.
fn listed(text: Str, options: Options) -> Text {
  convert(text, options).orders
    .map(it => "{it.label} {it.order.name}{if it.is_first { "" } else { "*" }}")
    .join(", ")
}

test "each joint that rotates is listed with its order, and whether that was its first" {
  expect listed(leg, with_own(:xyz, [("Left Knee", [:order(:zyx)])])) == "Hips xyz, Left Knee zyx"
  expect listed(leg.replace("1 Xrotation", "1 Xposition"), to_order(:yzx)) == "Hips yzx"

  swinging = hips("0 0 89; 0 0 89; 1 0 90; 0 0 89")
  expect listed(swinging, to_list([:any])) == "Hips xzy*"
  expect listed(swinging, to_list([:keep, :any])) == "Hips zxy"
  expect listed(hips(""), to_list([:any])) == "Hips xyz"

  fingers = with_own(:zyx, [("Finger", xyz_or_zxy)])
  expect listed(two_fingers(), fingers) == "Hips zyx, Finger zxy*, Finger xyz"
  expect listed(two_fingers(), Options { ..fingers, remove_joints: [concat(["Finger"])] })
    == "Hips zyx"
}

test "asking for the orders that were listed gives the same take" (
  plan: Plan,
  target: Space,
  list: OrderList,
) {
  text = write_bvh(plan.animation())
  options = Options { ..to_list(list), target }
  converted = convert(text, options)
  expect converted.orders.map(it => it.order.name).join(" ") == orders_of(converted)

  joint_orders =
    converted.orders.map(it => JointOrders { name: it.name, orders: [:order(it.order)] })
  again = convert(text, Options { ..options, joint_orders })
  expect again.bvh == converted.bvh and again.orders.all(it => it.is_first)
}

test "`keep` changes only the axes' names and the angles' signs, whatever the up axes" {
  (order, source_up, target_up) = (each(RotationOrder.all), each(Axis.all), each(Axis.all))
  text = hips("10 20 30", channels: channels_in(order))
  options = Options {
    ..to_list([:keep]),
    source: Space { ..stage, up: source_up },
    target: Space { ..stage, up: target_up },
  }

  expect rows_of(convert(text, options)).replace("-", "") == "10 20 30"
}

// Returns the options for `keep`, with this many decimals.
fn to_decimals(decimals: Decimals, target: Space = stage) -> Options {
  Options { ..to_list([:keep]), target, decimals }
}

fn offsets_of(converted: Converted) -> Text {
  converted.bvh.utf8_lossy().lines().filter_map(it => it.trim().strip_prefix("OFFSET ")).join("; ")
}

test "angles are rounded to the decimals that are asked for" {
  xyz = to_order(:xyz)
  expect rows_of(convert(leg, Options { ..xyz, decimals: 4 }))
    == "0 0 0 0 0 0 0; 2.5 14.1306 32.9453 11.2123 -45 0 0"
  expect rows_of(convert(leg, Options { ..xyz, decimals: 3 }))
    == "0 0 0 0 0 0 0; 2.5 14.131 32.945 11.212 -45 0 0"
  expect convert(leg, Options { ..xyz, decimals: 6 }) == convert(leg, xyz)
}

const inches = Space { unit: :inches, up: :y }

test "lengths are rounded in the target's unit" {
  converted = convert(leg, to_decimals(4, inches))
  expect offsets_of(converted) == "0 35.4331 0; 0.5906 -15.748 0.1969; 0 -17.7165 0"
  expect rows_of(converted) == "0 0 0 0 0 0 0; 0.9843 10 20 30 -45 0 0"
  expect offsets_of(convert(leg, to_decimals(6, inches))).contains("; 0.590551 -15.748032 0.19685;")
}

test "an End Site that a removal adds is rounded too" {
  z_up = to_decimals(3, Space { ..inches, up: :z })
  converted = convert(leg, Options { ..z_up, remove_joints: [concat(["Left Knee"])] })
  expect offsets_of(converted) == "0 0 35.433; 0.591 -0.197 -15.748"
  expect rows_of(converted) == "0 0 0 0; 0.984 -10 20 30"
}

// Returns the frame time and the rows that are delivered.
fn rounded_motion(rows: Str, decimals: Decimals) -> Text {
  converted = convert(hips(rows).replace("Time: 1", "Time: 0.008333"), to_decimals(decimals))
  converted.bvh.utf8_lossy().lines().last_items(converted.frame_count + 1).join("; ")
}

test rounded_motion {
  "1.005 -1.005 0.004; -0.004 9.996 2.5", 2 => "Frame Time: 0.008333; 1.01 -1.01 0; 0 10 2.5"
  "10.02 -19.98 100", 0                     => "Frame Time: 0.008333; 10 -20 100"
}

test "a take with no frames is rounded, unless that moves its rest pose too far" {
  text = hips("", end_site("10.123456 0 -0.00001"))
  expect offsets_of(convert(text, to_decimals(4))) == "0 0 0; 10.1235 0 0"
  expect verdict(text, to_decimals(0)) == "End Site would move 1.235 mm, which is over 0.1"
}

test "the drift includes the rounding, and too few decimals get a take refused" {
  longer = hips("0 0 0", end_site("10.009 0 0"))
  expect convert(longer, to_decimals(0)).drift_mm.is_near(0.09, 1e-9)
  expect convert(hips("0.05 0 0"), to_decimals(0)).drift_mm.is_near(0.0873, 1e-4)

  expect convert(hips("0 0 0; 0.06 0 0"), to_decimals(0)) fails Refusal {
    problems: [Problem { cause: :beyond_tolerance, frame: some(2), .. }],
  }

  expect convert(leg, to_decimals(0)) fails refusal
    and refusal.problems[0].message == "Left Knee would move 7.071 mm, which is over 0.1"
}

test "swings are those of the rounded angles, and so is the choice of order" {
  text = hips("0 89 0; 10.04 89 -10.04")
  expect swings_of(convert(text, to_decimals(2))) == [("Hips", 2, 1, 10.04)]
  expect convert(text, to_decimals(1)).swings.is_empty()

  either = to_list([:keep, :order(:yzx)])
  expect listed(text, Options { ..either, decimals: 2 }) == "Hips yzx*"
  expect outcome(text, Options { ..either, decimals: 1 }) == "zxy: 0 89 0; 10 89 -10"
}

test "a joint that's rounded into gimbal lock doesn't spin" {
  converted = convert(hips("0 89.996 0; 40 89.996 -40"), to_decimals(2))
  expect rows_of(converted) == "0 90 0; 0 90 0" and converted.swings.is_empty()
}

// Returns a row whose middle angle is within the margin, for a bone of some metres.
fn near_right_angle(root_x: Str, bone: Int, decimals: Decimals?) -> Text {
  text = hips("0 0 89.99981", end_site("{bone} 0 0"), offset: "{root_x} 0 0")
  metres = Space { unit: :metres, up: :y }
  rows_of(convert(text, Options { ..to_order(:xyz), source: metres, target: metres, decimals }))
}

test near_right_angle {
  "0", 20, 4           => "0 90 0"

  // The margin and the rounded offset would be too much together.
  "0.00004", 20, none  => "0 90 0"
  "0.00004", 20, 4     => "0 89.9998 0"

  // The rounded offset would make up for the margin, but it's 89.99981 that has to be rounded.
  "-0.00004", 31, none => "0 89.99981 0"
  "-0.00004", 31, 4    => "0 89.9998 0"
}

// Returns each offset and each row's values, as they're written.
fn numbers_of(converted: Converted) -> List<Text> {
  "{offsets_of(converted)} {rows_of(converted)}".replace(";", "").words().map(word => copy word)
}

// This skeleton is so small that even whole degrees and millimetres keep its joints in place.
test "away from gimbal lock, each number is the unrounded take's, rounded" (
  angles: [i16; 3],
  lengths: [i8; 3],
  order: RotationOrder,
  up: Axis,
  decimals: Decimals,
) {
  [a, b, c] = angles.map(it => F64(it) / 2000.0) else panic("there are three")
  [x, y, z] = lengths.map(it => F64(it) / 4000.0) else panic("there are three")
  toe = "JOINT Toe \{ OFFSET {x} {y} {z} CHANNELS 1 Xposition }"
  text = hips("{a} {b} {c} {y / 2.0}; {c} {a} {b} {z / 2.0}", toe)

  source = Space { unit: :millimetres, up: :y }
  options = Options { ..to_order(order), source, target: Space { ..source, up } }
  expect numbers_of(convert(text, Options { ..options, decimals }))
    == numbers_of(convert(text, options)).map(number => rounded_text(number, decimals))
}

test "any skeleton is delivered with no more decimals, or is refused for its drift" (
  plan: Plan,
  target: Space,
  rotation_order: OrderList,
) {
  source = Space { unit: :millimetres, up: :y }
  for decimals in 0..=6 {
    options = Options { source, target, rotation_order, decimals }
    converted = convert(write_bvh(plan.animation()), options) catch refusal {
      expect decimals < 6 and refusal.problems is [Problem { cause: :beyond_tolerance, .. }]
      continue
    }

    expect numbers_of(converted).all(number => number == rounded_text(number, decimals))
  }
}

// Returns the offsets, the rows and the drift of a take that's delivered, or else why it's beyond
// the tolerance.
fn verdict(text: Str, options: Options) -> Text {
  converted = convert(text, options) catch refusal {
    [problem] = refusal.problems else panic("drift is reported alone")
    expect problem.cause is :beyond_tolerance and problem.place is none
    return if problem.frame is some(n) { "frame {n}: {problem.message}" } else { problem.message }
  }

  "{offsets_of(converted)} ({rows_of(converted)}) {converted.drift_mm.to_fixed(6)} mm"
}

fn bare_leg(unit: Unit, decimals: Decimals, removed: [Str]) -> Text {
  text = "{leg.cut_text("Frames:").0}Frames: 0\nFrame Time: 0.04\n"
  remove_joints = removed.map(name => concat([name]))
  verdict(text, Options { ..to_decimals(decimals, Space { unit, up: :y }), remove_joints })
}

test bare_leg {
  :metres, 0, []            => "Hips would move 100.000 mm, which is over 0.1"
  :metres, 2, []            => "Left Knee would move 7.071 mm, which is over 0.1"
  :metres, 2, ["Left Knee"] => "End Site would move 7.071 mm, which is over 0.1"
  :metres, 3, []            => "0 0.9 0; 0.015 -0.4 0.005; 0 -0.45 0 () 0.000000 mm"
  :inches, 3, []            => "0 35.433 0; 0.591 -15.748 0.197; 0 -17.717 0 () 0.017557 mm"
}

// Returns the verdict, with one decimal, on Hips with position channels in place of its rotations.
fn sliding_hips(offset: Str, row: Str) -> Text {
  verdict(hips(row, offset: offset, channels: "Xp Yp Zp"), to_decimals(1))
}

test sliding_hips {
  // Only a player that puts a position in the offset's place sees this move.
  "0 90.04 0", "0 90.06 0"   => "frame 1: Hips would move 0.400 mm, which is over 0.1"
  "0 90.004 0", "0 90.096 0" => "0 90 0; 10 0 0 (0 90.1 0) 0.040000 mm"

  // Only one that adds them sees this move too far.
  "0 90.006 0", "0 90.006 0" => "frame 1: Hips would move 0.120 mm, which is over 0.1"

  // Both do, and the larger move is the one that's given.
  "0 90.02 0", "0 90.06 0"   => "frame 1: Hips would move 0.400 mm, which is over 0.1"
  "0 90.02 0", "0 90.02 0"   => "frame 1: Hips would move 0.400 mm, which is over 0.1"
}

test "the margin is dropped if only one kind of player would see a joint move too far" {
  prop = "JOINT Prop \{ OFFSET 0 -5000 0 CHANNELS 1 Yposition }"
  row = "0 89.99981 0 5000"
  expect rows_of(convert(hips(row, prop), to_list([:keep]))) == row
}

test "a take in gimbal lock isn't refused at the decimals that it already has" {
  long = hips("0 90 0; 0.01 90 0", end_site("100 0 0"))
  expect verdict(long, to_decimals(2)) == "0 0 0; 100 0 0 (0 90 0; 0.01 90 0) 0.000000 mm"
  expect rows_of(convert(long, to_list([:keep]))) == "0 90 0; 0.005 90 0.005"

  expect verdict(hips("0 -90 0; 5 -90 0"), to_decimals(0))
    == "0 0 0; 10 0 0 (0 -90 0; 3 -90 -2) 0.000000 mm"
}

// An angle, as some quarter turns and then some of its last decimal place.
data Digits { quarter_turns: i8, places: i16 }

fn Digits.text(self, decimals: Decimals) -> Text {
  (90.0 * F64(@quarter_turns) + F64(@places) / 10.0.powi(decimals)).to_fixed(decimals)
}

// With a bone this long, an error in an angle's fifth decimal is beyond the tolerance.
test "a joint that's in and out of gimbal lock is never refused at the decimals that it has" (
  frames: List<([Digits; 3], Bool)>,
  order: RotationOrder,
  source: Space,
  up: Axis,
) {
  for decimals in 0..=6 {
    rows = frames.map(((angles, is_locked)) => {
      middle = if is_locked { Digits { ..angles[1], places: 0 } } else { angles[1] }
      [angles[0], middle, angles[2]].map(angle => angle.text(decimals)).join(" ")
    })

    text = hips(rows.join(";"), end_site("1e6 1e6 1e6"), channels: channels_in(order))
    options = Options { ..to_decimals(decimals, Space { ..source, up }), source }
    expect convert(text, options).frame_count == frames.size
  }
}

// A plan's numbers have two decimals.
test "no skeleton is moved by the decimals that it has" (plan: Plan, source: Space, up: Axis) {
  for decimals in 2..=6 {
    options = Options { ..to_decimals(decimals, Space { ..source, up }), source }
    expect convert(write_bvh(plan.animation()), options).drift_mm < 1e-6
  }
}

// Returns the verdict on Hips at a height, with its rows or with none.
fn raised_hips(height: Str, rows: Str, options: Options) -> Text {
  verdict(hips(rows, offset: "0 {height} 0"), options)
}

test "a move of exactly 0.1 mm is delivered, and a little more isn't" {
  rows = each("0 0 0", "")
  for whole in 1..=200 {
    expect raised_hips("{whole}.01", rows, to_decimals(1))
      == "0 {whole} 0; 10 0 0 ({rows}) 0.100000 mm"
  }

  metres = to_decimals(3, Space { unit: :metres, up: :y })
  expect raised_hips("90.01", rows, metres) == "0 0.9 0; 0.1 0 0 ({rows}) 0.100000 mm"
  expect raised_hips("90.010001", rows, to_decimals(1))
    .ends_with("Hips would move 0.100 mm, which is over 0.1")
}

// A whole number of millimetres, up to 100 kilometres.
type Distance = Int where 0 <= it <= 100_000_000

test "wherever a joint is, it may move by the tolerance and nearly a millionth of a millimetre" (
  x: Distance,
  y: Distance,
  up: Axis,
) {
  source = Space { unit: :millimetres, up: :y }
  for decimals, unit in [Unit.millimetres, Unit.centimetres, Unit.decimetres, Unit.metres] {
    options = Options { ..to_decimals(decimals, Space { unit, up }), source }
    for offset in ["{x}.1 {y} 0", "{x}.06 -{y}.08 0", "{x} {y}.9 0", "{x} {y}.1000009 0"] {
      text = hips("0 0 0", end_site("{offset}"))
      expect convert(text, options).drift_mm.is_near(0.1, 1e-6)
    }

    expect convert(hips("0 0 0", end_site("{x} {y}.1000011 0")), options) fails Refusal {
      problems: [Problem { cause: :beyond_tolerance, .. }],
    }
  }
}
