// Converts BVH motion capture takes from one set of conventions to another.

import ./src/animation { Animation }
import ./src/problems { Problem, Refusal }
import ./src/reader { read_bvh }
import ./src/removal { remove_end_sites, remove_joints }
import ./src/reorder { change_order }
import ./src/rotations { RotationOrder }
import ./src/spaces { Space, change_space }
import ./src/writer { write_bvh }

pub data Options {
  // The unit and the up axis that the text is in.
  source: Space,
  // The unit and the up axis to deliver.
  target: Space,
  // The order of each joint's rotation channels, in the target's axes.
  rotation_order: RotationOrder,
  // The names of end joints to remove. To remove a whole finger, name each of its joints.
  remove_joints: List<List<u8>> = [],
  // Whether to leave out every End Site. Many programs need them, to draw the last bones.
  remove_end_sites: Bool = false,
}

pub data Converted {
  // The new BVH text.
  bvh: List<u8>,
  frame_count: Size,
}

// Returns the take in the conventions that `options` asks for. It fails with all that `check` would
// report, or else with the reason that the take can't be converted.
export fn convert(bvh: [u8], options: Options) -> Converted fails Refusal {
  original = read_bvh(bvh)
  converted = deliver(original, options) catch problem { fail Refusal { problems: [problem] } }
  Converted { bvh: write_bvh(converted), frame_count: converted.frame_count }
}

// Returns what's wrong with a take's text, which is nothing if it's sound. A fault in the header
// is reported alone. Otherwise each malformed frame is reported once, at its first fault.
export fn check(bvh: [u8]) -> List<Problem> {
  _ = read_bvh(bvh) catch refusal { return refusal.problems }
  []
}

fn deliver(take original: Animation, options: Options) -> Animation {
  var kept = remove_joints(original, options.remove_joints)
  if options.remove_end_sites { remove_end_sites(edit kept) }

  change_order(change_space(kept, options.source, options.target), options.rotation_order)
}
