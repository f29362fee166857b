// Gives each joint the rotation order, of those on its list, in which it swings least.

import ./animation { Animation, Node, has_frames, outline }
import ./decimals { Decimals, has_rounded_lengths, is_rounded }
import ./orders { OrderLists, orders_for, spelled_out }
import ./problems { Problem }
import ./reorder { has_rotation_of, is_smooth, reordered, rotates, written_order }
import ./rotations { RotationOrder }
import ./rounding { Precision }
import ./swings { count_swings, swing_count }

// The order that a joint got.
pub data ChosenOrder {
  // The joint's name, byte for byte.
  name: List<u8>,
  // The name as a refusal would show it, which is short and safe to print.
  label: Text,
  order: RotationOrder,
  // Whether that was the first on its list, once `keep` and `any` are spelled out.
  is_first: Bool,
}

// A take, and the order of each of its joints that rotates.
pub data Reordered { animation: Animation, orders: List<ChosenOrder> }

// Rewrites every joint in its calmest order. The take has to be in the target's axes already.
pub fn change_orders(
  take animation: Animation,
  lists: OrderLists,
  precision: Precision,
) -> Reordered {
  spec before = old animation
  spec decimals = precision.angle_decimals()

  proved require has_frames(before.nodes, before.frame_count)
  claim if succeeds { outline(result.animation.nodes) == outline(before.nodes) }
  claim if succeeds { result.animation.frame_count == before.frame_count }
  claim if succeeds { identical(result.animation.frame_time, before.frame_time) }
  claim if succeeds { has_frames(result.animation.nodes, before.frame_count) }
  claim if succeeds {
    every_joint_got_best_order(result.animation.nodes, before, lists, precision)
  }

  claim if succeeds {
    lists_orders(result.orders, result.animation.nodes, before, lists, decimals)
  }

  claim if succeeds and lists.own.is_empty() and lists.general is [:order(only)] {
    every node in result.animation.nodes { is_smooth(node, before.frame_count, only, decimals) }
  }

  claim if succeeds {
    every i, node in result.animation.nodes { stays_rounded(node, before.nodes[i], decimals) }
  }

  // A take is only refused for a joint that can't be written in any order on its list.
  claim if fails problem {
    any was in before.nodes {
      is_refused(problem, accepted(was, lists), was, before.frame_count, precision)
    }
  }

  Animation { nodes, frame_count, frame_time } = take animation
  var changed = List<Node>(), chosen = List<ChosenOrder>()
  for index, was in take nodes {
    invariant changed.size == index and has_frames(changed, frame_count)
    invariant outline(changed) == outline(before.nodes[..index])
    invariant every i, node in changed {
      source = before.nodes[i]
      joint_got_best_order(node, accepted(source, lists), source, frame_count, precision)
    }

    invariant if lists.own.is_empty() and lists.general is [:order(only)] {
      every node in changed { is_smooth(node, frame_count, only, decimals) }
    }

    invariant every i, node in changed { stays_rounded(node, before.nodes[i], decimals) }
    invariant lists_orders(chosen, changed, before, lists, decimals)

    orders = orders_for(was, lists.for_joint(was))
    Candidate { node, order } = choose_order(was, frame_count, orders, precision)
    if node.name is some(name) and node.has_rotation() {
      chosen.push(ChosenOrder { name, label: node.label(), order, is_first: order == orders[0] })
    }

    changed.push(node)
  }

  Reordered { animation: Animation { nodes: changed, frame_count, frame_time }, orders: chosen }
}

// A joint, as it would be written in one order.
data Candidate { node: Node, order: RotationOrder }

// Returns the joint in its calmest order. If its angles would be too large in all of them, it fails
// with the first one's problem.
fn choose_order(
  take node: Node,
  frame_count: Size,
  orders: [RotationOrder],
  precision: Precision,
) -> Candidate {
  proved require has_frames([node], frame_count), not orders.is_empty()
  claim if succeeds {
    is_written(result.node, result.order, old node, frame_count, precision)
  }

  claim if succeeds {
    order_swings_least(result.order, orders, old node, frame_count, precision)
  }

  claim if succeeds {
    joint_got_best_order(result.node, orders, old node, frame_count, precision)
  }

  claim if fails problem {
    is_refused(problem, orders, old node, frame_count, precision)
  }

  if orders.size > 1 and try_each_order(node, frame_count, orders, precision) is some(best) {
    return best
  }

  // Either there's nothing to choose between, or no order works and this fails.
  Candidate { node: reordered(node, frame_count, orders[0], precision), order: orders[0] }
}

// Returns the earliest candidate that swings in the fewest frames. An order in which the angles
// would be too large is passed over.
fn try_each_order(
  node: Node,
  frame_count: Size,
  orders: [RotationOrder],
  precision: Precision,
) -> Candidate? {
  proved require has_frames([node], frame_count)
  claim if result is some(it) { is_written(it.node, it.order, node, frame_count, precision) }
  claim if result is some(it) {
    order_swings_least(it.order, orders, node, frame_count, precision)
  }

  claim if result is none {
    every order in orders { swings_with(node, frame_count, order, precision) is none }
  }

  var best: Candidate? = none
  var fewest = 0, tried = List<RotationOrder>()
  spec var best_at = 0
  for index, order in orders {
    invariant every done in tried { orders[..index].has(done) }
    invariant if best is some(it) {
      is_written(it.node, it.order, node, frame_count, precision)
        and fewest == swing_count(it.node, frame_count)
        and 0 <= best_at < index
        and orders.find(it.order) == best_at
    }

    invariant every i in 0..index {
      if swings_with(node, frame_count, orders[i], precision) is some(count) {
        best is not none and if i < best_at { count > fewest } else { count >= fewest }
      }
    }

    if tried.has(order) { continue }
    tried.push(order)

    written = reordered(node, frame_count, order, precision) catch _ { continue }
    count = count_swings(written, frame_count)
    if best is none or count < fewest {
      best = Candidate { node: written, order }
      fewest = count
      spec best_at = index
    }

    if fewest == 0 { break }
  }

  best
}

// The terms of the claims. They share `reordered` and `for_joint` with the code above, and those
// have their own claims.

// The orders on a joint's list.
spec fn accepted(was: Node, lists: OrderLists) -> [RotationOrder] {
  spelled_out(lists.for_joint(was), was)
}

// The number of frames in which a joint would swing in an order, or none if it can't be written.
spec fn swings_with(
  was: Node,
  frame_count: Size,
  order: RotationOrder,
  precision: Precision,
) -> Int? {
  opaque

  claim if result is some(count) { count >= 0 }

  if has_frames([was], frame_count) and reordered(was, frame_count, order, precision) returns node {
    swing_count(node, frame_count)
  } else {
    none
  }
}

// Whether an order is on the list, no other there swings in fewer frames, and no earlier in as few.
spec fn order_swings_least(
  order: RotationOrder,
  orders: [RotationOrder],
  was: Node,
  frame_count: Size,
  precision: Precision,
) -> Bool {
  at = orders.find(order) else return false
  swings_with(was, frame_count, order, precision) is some(fewest) and every index, other in orders {
    if swings_with(was, frame_count, other, precision) is some(count) {
      if index < at { count > fewest } else { count >= fewest }
    }
  }
}

// If a joint's lengths had been rounded, then all of its numbers now are.
spec fn stays_rounded(node: Node, was: Node, decimals: Decimals) -> Bool {
  opaque

  not has_rounded_lengths(was, decimals) or is_rounded(node, decimals)
}

// Whether a joint is written in this order, with its own rotation's angles and without spinning.
spec fn is_written(
  node: Node,
  order: RotationOrder,
  was: Node,
  frame_count: Size,
  precision: Precision,
) -> Bool {
  node.name == was.name
    and node.depth == was.depth
    and has_frames([node], frame_count)
    and is_smooth(node, frame_count, order, precision.angle_decimals())
    and (not rotates(node) or written_order(node) == order)
    and has_rotation_of(node, was, frame_count, order, precision)
    and stays_rounded(node, was, precision.angle_decimals())
    and swings_with(was, frame_count, order, precision) == swing_count(node, frame_count)
}

// Whether a joint is written in the order that swings least. One that didn't rotate still doesn't.
spec fn joint_got_best_order(
  node: Node,
  orders: [RotationOrder],
  was: Node,
  frame_count: Size,
  precision: Precision,
) -> Bool {
  opaque

  if not rotates(was) { return not rotates(node) }

  written_order(node) is some(order)
    and is_written(node, order, was, frame_count, precision)
    and order_swings_least(order, orders, was, frame_count, precision)
}

// The same for a whole take, in which each joint has its own list.
pub spec fn every_joint_got_best_order(
  nodes: [Node],
  before: Animation,
  lists: OrderLists,
  precision: Precision,
) -> Bool {
  opaque

  nodes.size == before.nodes.size and every index, node in nodes {
    was = before.nodes[index]
    joint_got_best_order(node, accepted(was, lists), was, before.frame_count, precision)
  }
}

// Whether no order on the list can be written, and this is the first one's problem.
spec fn is_refused(
  problem: Problem,
  orders: [RotationOrder],
  was: Node,
  frame_count: Size,
  precision: Precision,
) -> Bool {
  (every order in orders { swings_with(was, frame_count, order, precision) is none })
    and has_frames([was], frame_count)
    and orders.first() is some(first)
    and reordered(was, frame_count, first, precision) fails reason
    and problem == reason
}

// The index of each joint that rotates.
spec fn rotating_joints(nodes: [Node]) -> [Int] {
  claim every index in result { 0 <= index < nodes.size }

  last = nodes.last() else return []
  earlier = rotating_joints(nodes[..nodes.size - 1])
  if last.name is not none and rotates(last) { earlier + [nodes.size - 1] } else { earlier }
}

spec fn describes(
  entry: ChosenOrder,
  node: Node,
  orders: [RotationOrder],
  frame_count: Size,
  decimals: Decimals,
) -> Bool {
  opaque

  node.name == entry.name
    and rotates(node)
    and is_smooth(node, frame_count, entry.order, decimals)
    and entry.is_first == (orders.first() == entry.order)
}

// Whether there's one entry for each joint that rotates, in order, and nothing else.
pub spec fn lists_orders(
  entries: [ChosenOrder],
  nodes: [Node],
  before: Animation,
  lists: OrderLists,
  decimals: Decimals,
) -> Bool {
  joints = rotating_joints(nodes)
  nodes.size <= before.nodes.size and entries.size == joints.size and every i, entry in entries {
    was = before.nodes[joints[i]]
    describes(entry, nodes[joints[i]], accepted(was, lists), before.frame_count, decimals)
  }
}
