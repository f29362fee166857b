// Gives each joint the rotation order, of those on its list, in which it swings least.

import ./animation { Animation, Node, has_frames, outline }
import ./orders { JointOrders, OrderList, list_for, orders_for, spelled_out }
import ./reorder { has_rotation_of, is_smooth, reordered }
import ./rotations { LockMargin, RotationOrder }
import ./swings { count_swings }

// The order that a joint got.
pub data ChosenOrder {
  // The joint's name, byte for byte.
  name: List<u8>,
  // The name as a refusal would show it, which is short and safe to print.
  label: Text,
  order: RotationOrder,
  // Whether that was the first on its list, once `keep` and `any` are spelled out.
  is_first: Bool,
}

// A take, and the order of each of its joints that rotates.
pub data Reordered { animation: Animation, orders: List<ChosenOrder> }

// Rewrites every joint in its calmest order. The take has to be in the target's axes already.
pub fn change_orders(
  take animation: Animation,
  general: OrderList,
  own: [JointOrders],
  margin: LockMargin,
) -> Reordered {
  spec before = old animation

  proved require has_frames(before.nodes, before.frame_count)
  claim if succeeds { outline(result.animation.nodes) == outline(before.nodes) }
  claim if succeeds { result.animation.frame_count == before.frame_count }
  claim if succeeds { identical(result.animation.frame_time, before.frame_time) }
  claim if succeeds { has_frames(result.animation.nodes, before.frame_count) }
  claim if succeeds {
    are_reordered(result.animation.nodes, before, general, own, margin)
  }

  Animation { nodes, frame_count, frame_time } = take animation
  var changed = List<Node>(), chosen = List<ChosenOrder>()
  for was in take nodes {
    orders = orders_for(was, list_for(was, general, own))
    Candidate { node, order } = choose(was, frame_count, orders, margin)
    if node.name is some(name) and node.has_rotation() {
      chosen.push(ChosenOrder { name, label: node.label(), order, is_first: order == orders[0] })
    }

    changed.push(node)
  }

  Reordered { animation: Animation { nodes: changed, frame_count, frame_time }, orders: chosen }
}

// A joint, as it would be written in one order.
data Candidate { node: Node, order: RotationOrder }

// Returns the joint in its calmest order. If its angles would be too large in all of them, it fails
// with the first one's problem.
fn choose(
  take node: Node,
  frame_count: Size,
  orders: [RotationOrder],
  margin: LockMargin,
) -> Candidate {
  proved require has_frames([node], frame_count), not orders.is_empty()

  if orders.size > 1 and calmest(node, frame_count, orders, margin) is some(best) { return best }

  // Either there's nothing to choose between, or no order works and this fails.
  Candidate { node: reordered(node, frame_count, orders[0], margin), order: orders[0] }
}

// Returns the earliest candidate that swings in the fewest frames. An order in which the angles
// would be too large is passed over.
fn calmest(
  node: Node,
  frame_count: Size,
  orders: [RotationOrder],
  margin: LockMargin,
) -> Candidate? {
  proved require has_frames([node], frame_count)

  var best: Candidate? = none
  var fewest = 0, tried = List<RotationOrder>()
  for order in orders {
    if tried.has(order) { continue }
    tried.push(order)

    written = reordered(node, frame_count, order, margin) catch _ { continue }
    count = count_swings(written, frame_count)
    if best is none or count < fewest {
      best = Candidate { node: written, order }
      fewest = count
    }

    if fewest == 0 { break }
  }

  best
}

// The terms of the claims.

// Whether each joint is in an order from its list, doesn't spin, and has its own rotation's angles.
pub spec fn are_reordered(
  nodes: [Node],
  before: Animation,
  general: OrderList,
  own: [JointOrders],
  margin: LockMargin,
) -> Bool {
  nodes.size == before.nodes.size and every index, node in nodes {
    was = before.nodes[index]
    any order in spelled_out(list_for(was, general, own), was) {
      is_smooth(node, before.frame_count, order)
        and has_rotation_of(node, was, before.frame_count, order, margin)
    }
  }
}
