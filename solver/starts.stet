// The poses that a grasp's searches start from.
import math { pi }
import random
import ./arm { Arm }

// The first start is the arm's present pose, and the rest are scattered within the limits. A longer
// list begins with a shorter one's starts, so asking for more never loses a pose.
pub fn starting_poses(arm: Arm, from: [F64], count: Int, seed: Int) -> List<List<F64>> {
  require from.size == arm.links.size, count >= 1

  claim result.size == count and every start in result { start.size == from.size }

  present = List.filled_by(from.size, i => from[i].clamp(arm.links[i].low, arm.links[i].high))
  var rng = random.new(seed), starts: List<List<F64>> = [present]
  for _ in 1..count {
    starts.push(List.filled_by(from.size, i => {
      link = arm.links[i]
      if link.turns_fully() {
        present[i] + pi * (2.0 * rng.float() - 1.0)
      } else {
        link.low + (link.high - link.low) * rng.float()
      }
    }))
  }

  starts
}
