// The lanes head for the exact grasp. Where the arm can't meet that, they stall with some of the
// miss in the position and some in the turn, though the tolerance may allow it all in one. So a
// search that stalls nearby is tried again in F64, heading for anywhere within the tolerance.
import ./arm { Arm }
import ./descent { Attempt, descend }
import ./geometry { Pose }
import ./goal { Tolerance }

// A lane that stalls with more error than this may have been led far from the nearest pose that
// will do, by chasing a turn that isn't needed. It's 0.003 arm lengths, or 0.013 radians.
pub fn is_astray(stalled: Attempt) -> Bool { stalled.error > 1e-5 }

// Returns an attempt that arrived in place of one that stalled, if it finds any.
pub fn retry(
  arm: Arm,
  target: Pose,
  tolerance: Tolerance,
  start: [F64],
  stalled: Attempt,
  max_adjustments: Int,
) -> Attempt? {
  require start.size == arm.links.size, stalled.angles.size == arm.links.size

  claim if result is some(attempt) { attempt.angles.size == arm.links.size }

  if is_astray(stalled) {
    afresh = descend(arm, target, tolerance, start, max_adjustments, heading: :within_tolerance)
    if afresh.has_arrived { return afresh }
  }

  onward =
    descend(arm, target, tolerance, stalled.angles, max_adjustments, heading: :within_tolerance)
  if onward.has_arrived { onward } else { none }
}
