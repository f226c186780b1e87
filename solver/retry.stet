// The lanes head for the exact grasp. Where the arm can't meet that, they stall with some of the
// miss in the position and some in the turn, though the tolerance may allow it all in one. So a
// search that stalls nearby is tried again in F64, heading for anywhere within the tolerance.
import ./arm { Arm }
import ./descent { Attempt, descend }
import ./geometry { Pose }
import ./goal { Tolerance }

// Returns an attempt that arrived in place of one that stalled, if it finds any.
//
// It begins again at the start, since chasing a turn that isn't needed may have led the lane far
// from the nearest pose that will do. Failing that, it carries on from where the lane stalled.
pub fn retry(
  arm: Arm,
  target: Pose,
  tolerance: Tolerance,
  start: [F64],
  stalled_at: [F64],
  max_steps: Int,
) -> Attempt? {
  require start.size == arm.links.size, stalled_at.size == arm.links.size

  claim if result is some(attempt) { attempt.angles.size == arm.links.size }

  for angles in [start, stalled_at] {
    attempt = descend(arm, target, tolerance, angles, max_steps, heading: :within_tolerance)
    if attempt.has_arrived { return attempt }
  }

  none
}
