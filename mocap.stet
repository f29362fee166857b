// Converts BVH motion capture takes from one set of conventions to another.

import ./src/problems { Problem }
import ./src/reader { read_bvh }

// Returns what's wrong with a take's text, which is nothing if it's sound. A fault in the header
// is reported alone. Otherwise each malformed frame is reported once, at its first fault.
export fn check(bvh: [u8]) -> List<Problem> {
  _ = read_bvh(bvh) catch refusal { return refusal.problems }
  []
}
