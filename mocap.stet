// Converts BVH motion capture takes from one set of conventions to another.
//
// `convert` reads the text, has `deliver` change the take, and writes it again. `deliver` removes
// any joints, and passes the rest to `rewrite_with_best_margin`. That calls `rewrite`, which makes
// the changes, up to three times. Each of these has the claims about its own part.

// No file may crash the exporter, so every index, sum and conversion has to be proved safe.
must only panic explicitly

import ./src/animation { Animation, has_frames, is_tree, joints, joints_except, outline }
import ./src/choice {
  ChosenOrder, Reordered, change_orders, every_joint_got_best_order, lists_orders,
}
import ./src/decimals { Decimals, full_decimals, is_rounded }
import ./src/drift { Comparison, Spaces, measure_drift }
import ./src/orders { JointOrders, OrderList, OrderLists, names_only_joints, unknown_joint }
import ./src/problems { Problem, Refusal }
import ./src/reader { is_sound_take, read_bvh, read_layout, reports_take }
import ./src/removal { remove_end_sites, remove_joints }
import ./src/reorder { is_smooth }
import ./src/rotations { LockMargin, angle_of }
import ./src/rounding { Precision }
import ./src/spaces { Space, change_space }
import ./src/swings { Swing, find_swings, lists_swings }
import ./src/writer { write_bvh }

pub data Options {
  // The unit and the up axis that the text is in.
  source: Space,
  // The unit and the up axis to deliver.
  target: Space,
  // The orders that a joint's rotation channels may have, best first. Each joint gets the earliest
  // of those in which it swings in the fewest frames.
  rotation_order: OrderList,
  // Lists for joints by name, which don't apply to those below. The last one for a name wins.
  joint_orders: List<JointOrders> = [],
  // The names of end joints to remove. To remove a whole finger, name each of its joints.
  remove_joints: List<List<u8>> = [],
  // Whether to leave out every End Site. Many programs need them, to draw the last bones.
  remove_end_sites: Bool = false,
  // The most decimals that an offset, a position or an angle is written with. The tolerance still
  // holds, so a take is refused if these are too few to keep its joints in place.
  decimals: Decimals? = none,
}

pub data Converted {
  // The new BVH text.
  bvh: List<u8>,
  frame_count: Size,
  // The furthest that any joint or End Site moved, in either kind of player. It's at most
  // `tolerance_mm` and a millionth of a millimetre.
  drift_mm: F64,
  // The joints whose angles leap while they barely turn, in the tree's order. Their poses are
  // right, but another rotation order may give smoother curves.
  swings: List<Swing>,
  // The order of each delivered joint that rotates, in the tree's order.
  orders: List<ChosenOrder>,
}

// Returns the take in the conventions that `options` asks for. It fails with all that `check` would
// report, or else with the reason that the take can't be converted.
export fn convert(bvh: [u8], options: Options) -> Converted fails Refusal {
  // The one panic that's left is for an arctangent that isn't an angle.
  claim never panics except [angle_of]
  claim terminates

  // A take that `check` finds fault with is never delivered.
  claim if not check(bvh).is_empty() { fails refusal and refusal.problems == check(bvh) }

  // A delivered take was sound, and has as many frames as its "Frames:" says.
  claim if succeeds {
    read_layout(bvh) returns layout
      and is_sound_take(layout)
      and result.frame_count == layout.header.frame_count
  }

  // The text is written from what `deliver` makes of the take, and nothing else refuses it.
  claim if read_bvh(bvh) returns original {
    if deliver(original, options) returns delivery {
      succeeds
        and result.bvh == write_bvh(delivery.animation)
        and identical(result.drift_mm, delivery.drift_mm)
        and result.orders == delivery.orders
    }
  }

  claim if read_bvh(bvh) returns original {
    if deliver(original, options) fails problem { fails refusal and refusal.problems == [problem] }
  }

  // Every delivered joint that swings is listed, and no other.
  claim if read_bvh(bvh) returns original {
    if deliver(original, options) returns delivery {
      succeeds and lists_swings(result.swings, delivery.animation.nodes, original.frame_count)
    }
  }

  // The C++ wrapper relies on there being a first problem.
  claim if fails refusal { not refusal.problems.is_empty() }

  original = read_bvh(bvh)
  Delivery { animation, drift_mm, orders } = deliver(original, options) catch problem {
    fail Refusal { problems: [problem] }
  }

  Converted {
    bvh: write_bvh(animation),
    frame_count: animation.frame_count,
    drift_mm,
    swings: find_swings(animation),
    orders,
  }
}

// Returns what's wrong with a take's text, which is nothing if it's sound. A fault in the header
// is reported alone. Otherwise each malformed frame is reported once, at its first fault.
export fn check(bvh: [u8]) -> List<Problem> {
  claim never panics
  claim terminates

  claim if read_layout(bvh) fails problem { result == [problem] }
  claim if read_layout(bvh) returns layout {
    result.is_empty() == is_sound_take(layout) and reports_take(result, layout)
  }

  _ = read_bvh(bvh) catch refusal { return refusal.problems }
  []
}

data Delivery { animation: Animation, drift_mm: F64, orders: List<ChosenOrder> }

// Removes what the client doesn't want, and rewrites the rest.
fn deliver(take original: Animation, options: Options) -> Delivery {
  spec before = old original
  spec knows_names = names_only_joints(options.joint_orders, before.nodes)

  proved require is_tree(before.nodes), has_frames(before.nodes, before.frame_count)
  claim if succeeds { keeps_the_frames(result.animation, before) }
  claim if succeeds { keeps_the_wanted_joints(result.animation, before, options) }
  claim if succeeds { keeps_the_joints_in_place(result, before, options) }

  // A list for a joint that the source doesn't have is refused, but a bad removal comes first.
  claim if without_unwanted(before, options) fails reason { fails problem and problem == reason }
  claim if not knows_names and without_unwanted(before, options) returns _ {
    fails problem and problem.cause is :unknown_joint
  }

  // Any other answer is just that of the next step, so its claims hold here too.
  claim if knows_names and without_unwanted(before, options) returns wanted {
    if succeeds {
      rewrite_with_best_margin(wanted, options) returns delivery and identical(result, delivery)
    } else {
      fails problem and rewrite_with_best_margin(wanted, options) fails reason and problem == reason
    }
  }

  // A joint that's about to be removed may have a list, so the names are looked up first.
  unknown = unknown_joint(original.nodes, options.joint_orders)
  kept = without_unwanted(original, options)
  if unknown is some(problem) { fail problem }
  rewrite_with_best_margin(kept, options)
}

fn without_unwanted(take animation: Animation, options: Options) -> Animation {
  proved require is_tree(animation.nodes)

  var kept = remove_joints(animation, options.remove_joints)
  if options.remove_end_sites { remove_end_sites(edit kept) }
  kept
}

// The wide margin steadies the angles near gimbal lock. But it can push a distant joint beyond the
// tolerance, or an angle past a billion degrees, and then the whole take goes without it.
fn rewrite_with_best_margin(kept: Animation, options: Options) -> Delivery {
  proved require is_tree(kept.nodes), has_frames(kept.nodes, kept.frame_count)

  // The margin is used whenever it works, and is never why a take is refused.
  claim if margin_works(kept, options) {
    succeeds and rewrite(kept, options, :wide) returns wide and identical(result, wide)
  }

  claim if succeeds and not margin_works(kept, options) {
    rewrite(kept, options, :zero) returns exact and identical(result, exact)
  }

  claim if fails problem {
    rewrite(kept, options, :zero) fails reason and problem == reason
  }

  if options.decimals is not none and not unrounded_take_has_margin(kept, options) {
    return rewrite(kept, options, :zero)
  }

  rewrite(kept, options, :wide) catch _ { rewrite(kept, options, :zero) }
}

// Whether the take would get the wide margin if no decimals were asked for. The only way to find
// out is to convert it that way, and measure its drift.
//
// A client who asks for decimals is promised the unrounded take's numbers, rounded. If that take
// has 89.99981, since 90 would move a joint too far, then four decimals have to give 89.9998. They
// do even if a rounded offset would happen to bring the joint back within the tolerance at 90.
fn unrounded_take_has_margin(kept: Animation, options: Options) -> Bool {
  proved require is_tree(kept.nodes), has_frames(kept.nodes, kept.frame_count)

  _ = rewrite(kept, Options { ..options, decimals: none }, :wide) catch _ { return false }
  true
}

// Changes the unit, the up axis, the rotation order and the decimals, and checks that the joints
// stay in place.
fn rewrite(kept: Animation, options: Options, margin: LockMargin) -> Delivery {
  // The claims read the options for themselves, so that a slip in the code below can't change them.
  spec asked_spaces = Spaces { source: options.source, target: options.target }
  spec asked_lists = OrderLists { general: options.rotation_order, own: options.joint_orders }
  spec asked_precision = Precision { margin, decimals: options.decimals }
  spec decimals = options.decimals else full_decimals

  proved require is_tree(kept.nodes), has_frames(kept.nodes, kept.frame_count)

  // Each joint is in the calmest order on its list, none spins, and each that rotates is listed.
  claim if succeeds {
    moved = change_space(kept, options.source, options.target, options.decimals)
    every_joint_got_best_order(result.animation.nodes, moved, asked_lists, asked_precision)
      and lists_orders(result.orders, result.animation.nodes, moved, asked_lists, decimals)
  }

  // A client who accepts one order never gets another.
  claim if succeeds
      and options.joint_orders.is_empty()
      and options.rotation_order is [:order(only)] {
    every node in result.animation.nodes { is_smooth(node, kept.frame_count, only, decimals) }
  }

  // No offset, position or angle has more decimals than were asked for.
  claim if succeeds and options.decimals is some(most) {
    every node in result.animation.nodes { is_rounded(node, most) }
  }

  // The drift that's reported is the true largest, and covers the End Sites that are delivered too.
  claim if succeeds {
    takes = Comparison { before: kept, after: result.animation, spaces: asked_spaces }
    takes.has_largest_drift(result.drift_mm)
  }

  Options { source, target, .. } = options
  lists = OrderLists { general: options.rotation_order, own: options.joint_orders }
  precision = Precision { margin, decimals: options.decimals }

  moved = change_space(kept, source, target, options.decimals)
  Reordered { animation, orders } = change_orders(moved, lists, precision)
  drift_mm =
    measure_drift(Comparison { before: kept, after: animation, spaces: Spaces { source, target } })
  Delivery { animation, drift_mm, orders }
}

// The terms of the claims. They share `rewrite` with the code above, and it has its own claims.

// The frame count and the frame time never change, and no channel gains or loses a value.
spec fn keeps_the_frames(after: Animation, before: Animation) -> Bool {
  after.frame_count == before.frame_count
    and identical(after.frame_time, before.frame_time)
    and has_frames(after.nodes, before.frame_count)
}

// Exactly the named joints are gone, and the others keep their order, names and depths. They're
// still a tree, which the writer's braces rely on.
spec fn keeps_the_wanted_joints(after: Animation, before: Animation, options: Options) -> Bool {
  joints(after.nodes) == joints_except(before.nodes, options.remove_joints)
    and is_tree(after.nodes)
    and (not options.remove_end_sites
      or every entry in outline(after.nodes) { entry.0 is not none })
}

// In every frame, or at rest if there are none, each remaining joint is within 0.1 mm of where it
// was before anything was removed, in both kinds of player.
spec fn keeps_the_joints_in_place(delivery: Delivery, before: Animation, options: Options) -> Bool {
  spaces = Spaces { source: options.source, target: options.target }
  takes = Comparison { before, after: delivery.animation, spaces }
  delivery.drift_mm <= 0.100001
    and takes.no_joint_moves_over(delivery.drift_mm, options.remove_joints)
}

// Whether a take can be delivered with the wide margin, both as it was asked for and unrounded.
spec fn margin_works(kept: Animation, options: Options) -> Bool {
  require is_tree(kept.nodes), has_frames(kept.nodes, kept.frame_count)

  unrounded = Options { ..options, decimals: none }
  rewrite(kept, options, :wide) returns _
    and (options.decimals is none or rewrite(kept, unrounded, :wide) returns _)
}
