// Lists of rotation orders, and the order that each joint gets.

import ../mocap { Options, convert }
import ../src/axes { Axis }
import ../src/orders { JointOrders, OrderEntry, OrderList }
import ../src/problems { Problem, Refusal }
import ../src/rotations { RotationOrder }
import ../src/samples { Plan, channels_in, hips, leg, stage }
import ../src/spaces { Space }
import ../src/writer { write_bvh }
import ./helpers { Delivered, delivered, refused, to_list, to_order }

const xyz_or_zxy: OrderList = [:order(:xyz), :order(:zxy)]

test "`keep` carries each joint's own order to the new up axis" {
  expect delivered(leg, to_list([:keep]))
    is Delivered { orders: "zxy xyz", rows: "0 0 0 0 0 0 0; 2.5 10 20 30 -45 0 0", .. }

  z_up = Options { ..to_list([:keep]), target: Space { ..stage, up: :z } }
  expect delivered(leg, z_up)
    is Delivered { orders: "yxz xyz", rows: "0 0 0 0 0 0 0; 2.5 -10 20 30 -45 0 0", .. }

  // A lone Y becomes Z, and it's the target's other axes that follow alphabetically.
  expect delivered(leg.replace("1 Xrotation", "1 Yrotation"), z_up).orders == "yxz zxy"
}

test "a joint gets the first order on its list in which it doesn't swing" {
  rows = "0 0 89; 0 0 89; 1 0 90; 0 0 89"
  second = delivered(hips(rows), to_list(xyz_or_zxy))
  expect second.orders == "zxy" and second.rows == rows and second.swings.is_empty()

  kept = delivered(hips(rows), to_list([:keep, :any]))
  expect kept.orders == "zxy" and kept.rows == rows

  expect delivered(hips(rows), to_list([:any]))
    is Delivered { orders: "xzy", rows: "0 0 89; 0 0 89; 0 1 90; 0 0 89", .. }
  expect delivered(hips(each("0 0 89", "")), to_list([:any])).orders == "xyz"
}

test "a joint that swings in every order gets the earliest with the fewest frames" {
  fewer = delivered(hips("0 0 89; 1 0 90; 0 0 89; 0 0 0; 0 89 0; 20 89 -20"), to_list(xyz_or_zxy))
  expect fewer.orders == "zxy" and fewer.swings == [("Hips", 6, 1, 20.0)]

  tied = delivered(hips("0 0 89; 1 0 90; 0 0 0; 0 89 0; 20 89 -20"), to_list(xyz_or_zxy))
  expect tied.orders == "xyz" and tied.swings == [("Hips", 2, 1, 90.0)]
}

test "an order that would pass a billion degrees is passed over, unless they all would" {
  rows = "1000000000 0 0; 1000000000 10 10"
  out = delivered(hips(rows), to_list([:any]))
  expect out.orders == "zxy" and out.rows == rows

  expect convert(hips(rows), to_order(:xyz)) fails refusal
    and refusal.problems is [Problem { cause: :too_large, frame: some(2), .. }]
    and convert(hips(rows), to_list([:order(:xyz), :order(:zyx)])) fails same
    and same == refusal
}

// Returns the options for one general order, and for joints that have their own lists.
fn with_own(order: RotationOrder, lists: [(Str, OrderList)]) -> Options {
  joint_orders = lists.map(((name, orders)) => JointOrders { name: concat([name]), orders })
  Options { ..to_order(order), joint_orders }
}

test "a joint's own list is for it alone, and the last one wins" {
  (zyx, yxz) = (OrderEntry.order(:zyx), OrderEntry.order(:yxz))
  hips_rows = "0 0 0 0 0 0 0; 2.5 14.130611 32.945302 11.212275"

  once = delivered(leg, with_own(:xyz, [("Left Knee", [zyx])]))
  expect once.orders == "xyz zyx" and once.rows == "{hips_rows} 0 0 -45"

  twice = delivered(leg, with_own(:xyz, [("Left Knee", [zyx]), ("Left Knee", [yxz])]))
  expect twice.orders == "xyz yxz" and twice.rows == "{hips_rows} 0 -45 0"

  parent = delivered(leg, with_own(:xyz, [("Hips", [:order(:zxy)])]))
  expect parent.orders == "zxy xyz" and parent.rows == "0 0 0 0 0 0 0; 2.5 10 20 30 -45 0 0"
}

fn two_fingers() -> Text {
  finger = "JOINT Finger \{ OFFSET 1 0 0 CHANNELS 3 Zrotation Xrotation Yrotation } "
  hips("0 0 0 0 0 89 0 89 0; 0 0 0 1 0 90 20 89 -20", finger.repeat(2))
}

test "joints that share a name share a list, and choose separately" {
  out = delivered(two_fingers(), with_own(:zyx, [("Finger", xyz_or_zxy)]))
  expect out.orders == "zyx zxy xyz" and out.swings.is_empty()
}

test "a list for a joint that's removed, or doesn't rotate, does nothing" {
  options = Options {
    ..with_own(:zyx, [("Finger", xyz_or_zxy)]),
    remove_joints: [concat(["Finger"])],
  }

  expect delivered(two_fingers(), options) is Delivered { orders: "zyx", rows: "0 0 0; 0 0 0", .. }

  sliding = leg.replace("1 Xrotation", "1 Xposition")
  expect convert(sliding, with_own(:xyz, [("Left Knee", [:order(:zyx)])]))
    == convert(sliding, to_order(:xyz))
}

// Returns why a take is refused, when it's given lists for a joint that it has and two that it
// lacks.
fn misspelled(text: Str, removed: [Str]) -> Text {
  lists = with_own(:xyz, [("Hips", [:any]), ("Left knee", [:order(:zxy)]), ("Tail", [:keep])])
  options = Options { ..lists, remove_joints: removed.map(name => concat([name])) }
  refused(text, options)
}

test misspelled {
  leg, []                          => `unknown_joint: there's no joint named "Left knee"`
  leg.replace("-4e1", "-4e7"), []  => `unknown_joint: there's no joint named "Left knee"`
  leg.replace(" 30 ", " nan "), [] => `not_a_number: line 20, column 11: frame 2: value 4, "nan", isn't a number`
  leg, ["Hips"]                    => "not_removable: Hips can't be removed, since it's a root"
  leg, ["Toe"]                     => `unknown_joint: there's no joint named "Toe"`
}

test "an End Site can't be given a list" {
  expect convert(leg, with_own(:xyz, [(each("", "End Site"), [:any])])) fails Refusal {
    problems: [Problem { cause: :unknown_joint, .. }],
  }
}

test "each joint that rotates is listed with its order, and whether that was its first" {
  expect delivered(leg, with_own(:xyz, [("Left Knee", [:order(:zyx)])])).listed_orders
    == "Hips xyz, Left Knee zyx"
  expect delivered(leg.replace("1 Xrotation", "1 Xposition"), to_order(:yzx)).listed_orders
    == "Hips yzx"

  swinging = hips("0 0 89; 0 0 89; 1 0 90; 0 0 89")
  expect delivered(swinging, to_list([:any])).listed_orders == "Hips xzy*"
  expect delivered(swinging, to_list([:keep, :any])).listed_orders == "Hips zxy"
  expect delivered(hips(""), to_list([:any])).listed_orders == "Hips xyz"

  fingers = with_own(:zyx, [("Finger", xyz_or_zxy)])
  expect delivered(two_fingers(), fingers).listed_orders == "Hips zyx, Finger zxy*, Finger xyz"

  no_fingers = Options { ..fingers, remove_joints: [concat(["Finger"])] }
  expect delivered(two_fingers(), no_fingers).listed_orders == "Hips zyx"
}

test "asking for the orders that were listed gives the same take" (
  plan: Plan,
  target: Space,
  list: OrderList,
) {
  text = write_bvh(plan.animation()).utf8_lossy()
  options = Options { ..to_list(list), target }
  converted = convert(text, options)
  expect converted.orders.map(it => it.order.name).join(" ") == delivered(text, options).orders

  joint_orders =
    converted.orders.map(it => JointOrders { name: it.name, orders: [:order(it.order)] })
  again = convert(text, Options { ..options, joint_orders })
  expect again.bvh == converted.bvh and again.orders.all(it => it.is_first)
}

test "`keep` changes only the axes' names and the angles' signs, whatever the up axes" {
  (order, source_up, target_up) = (each(RotationOrder.all), each(Axis.all), each(Axis.all))
  text = hips("10 20 30", channels: channels_in(order))
  options = Options {
    ..to_list([:keep]),
    source: Space { ..stage, up: source_up },
    target: Space { ..stage, up: target_up },
  }

  expect delivered(text, options).rows.replace("-", "") == "10 20 30"
}
