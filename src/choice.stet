// Gives each joint the rotation order, of those on its list, in which it swings least.

import ./animation { Node, has_frames }
import ./reorder { reordered }
import ./rotations { LockMargin, RotationOrder }
import ./swings { count_swings }

// A joint, as it would be written in one order.
data Candidate { node: Node, order: RotationOrder }

// Returns the joint in its calmest order. If its angles would be too large in all of them, it fails
// with the first one's problem.
fn choose(
  take node: Node,
  frame_count: Size,
  orders: [RotationOrder],
  margin: LockMargin,
) -> Candidate {
  proved require has_frames([node], frame_count), not orders.is_empty()

  if orders.size > 1 and calmest(node, frame_count, orders, margin) is some(best) { return best }

  // Either there's nothing to choose between, or no order works and this fails.
  Candidate { node: reordered(node, frame_count, orders[0], margin), order: orders[0] }
}

// Returns the earliest candidate that swings in the fewest frames. An order in which the angles
// would be too large is passed over.
fn calmest(
  node: Node,
  frame_count: Size,
  orders: [RotationOrder],
  margin: LockMargin,
) -> Candidate? {
  proved require has_frames([node], frame_count)

  var best: Candidate? = none
  var fewest = 0, tried = List<RotationOrder>()
  for order in orders {
    if tried.has(order) { continue }
    tried.push(order)

    written = reordered(node, frame_count, order, margin) catch _ { continue }
    count = count_swings(written, frame_count)
    if best is none or count < fewest {
      best = Candidate { node: written, order }
      fewest = count
    }

    if fewest == 0 { break }
  }

  best
}
