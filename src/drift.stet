// Measures how far a conversion moved the joints, by posing both takes in every frame.

import ./animation { Animation, Node }
import ./axes { Tilt }
import ./problems { Problem }
import ./rotations { Matrix }
import ./spaces { Space }

// No joint or End Site is delivered further than this from where it was.
export const tolerance_mm = 0.1

// Returns the furthest that any joint or End Site moved, in millimetres, and fails if that's beyond
// the tolerance. Only rounding moves them, but a long enough bone magnifies it without limit.
pub fn measure_drift(before: Animation, source: Space, after: Animation, target: Space) -> F64 {
  require before.nodes.size == after.nodes.size, before.frame_count == after.frame_count

  claim if succeeds { result <= 0.1 }

  tilt = Tilt { old_up: source.up, new_up: target.up }
  var largest = 0.0, old_chain = List<Pose>(), new_chain = List<Pose>()
  for frame in 0..before.frame_count {
    for index, node in before.nodes {
      was = in_millimetres(locate(node, frame, edit old_chain), source)
      now = in_millimetres(locate(after.nodes[index], frame, edit new_chain), target)
      drift = distance(tilt.apply(was), now)
      if not (drift <= tolerance_mm) {
        fail Problem {
          cause: :beyond_tolerance,
          frame: frame + 1,
          message: "{node.label()} would move {drift.to_fixed(3)} mm, which is over {tolerance_mm}",
        }
      }

      largest = max(largest, drift)
    }
  }

  largest
}

// Where a node is in the scene, and how it's turned.
data Pose { position: [F64; 3], rotation: Matrix }

// Returns a node's position. `chain` has the poses from a root down to the node before this one,
// and is brought up to date.
fn locate(node: Node, frame: Int, edit chain: List<Pose>) -> [F64; 3] {
  chain.truncate(node.depth)
  parent = chain.last() else Pose { position: [0.0; 3], rotation: Matrix.identity() }

  var pose = parent, shift = node.offset_vector()
  for channel in node.channels {
    match channel.motion {
      :position => shift[Int(channel.axis)] += channel.values[frame]
      :rotation => pose.rotation.turn(channel.axis, channel.values[frame])
    }
  }

  for axis, row in parent.rotation.rows {
    pose.position[axis] += row[0] * shift[0] + row[1] * shift[1] + row[2] * shift[2]
  }

  chain.push(pose)
  pose.position
}

fn in_millimetres(point: [F64; 3], space: Space) -> [F64; 3] {
  scale = F64(space.unit.micrometres) / 1000.0
  [point[0] * scale, point[1] * scale, point[2] * scale]
}

fn distance(a: [F64; 3], b: [F64; 3]) -> F64 {
  (x, y, z) = (a[0] - b[0], a[1] - b[1], a[2] - b[2])
  (x * x + y * y + z * z).sqrt()
}
