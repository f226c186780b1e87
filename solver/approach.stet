// Proposes the poses of an approach, by backing the hand out from a pose that meets the grasp.
// Nothing here looks at the shelf.
import ./arm { Arm }
import ./corridor { Corridor }
import ./descent { Limits, descend }
import ./geometry { Point, Pose }
import ./goal { Tolerance, miss }
import ./path { Path }
import ./rounding/pose { steps_meeting }

// An approach is cut into this many steps, and each leg takes a whole number of them. An ordinary
// leg takes a great many, but a fine sway or a nearly singular pose needs short ones.
pub const steps = 1 << 20

// If the search can't even move the hand this little further, it has stalled.
pub const short_stride = steps / 64

// How many times the joints may be adjusted for one pose. It's usually three or four.
const max_adjustments = 30

// Returns a path that leads to `end`, or none if the search stalls. With a resolution, each pose
// that it adds is on whole steps.
pub fn follow(
  arm: Arm,
  corridor: Corridor,
  end: [F64],
  limits: Limits,
  resolution: F64? = none,
) -> Path? {
  require end.size == arm.links.size

  claim if result is some(path) { path.fits(arm) }

  var poses: List<List<F64>> = [copy end]
  if corridor.approach == Point.zero() { return Path { poses } }

  // The hand keeps the miss that it has at the grasp, so that it travels by just the approach. It
  // only uses the tolerance once that has failed, and from then on.
  var kept: Pose? = arm.posture(end).hand
  var done = 0, stride = steps
  while done < steps {
    decreases (steps - done, stride)

    stride = min(stride, steps - done)
    last = poses[poses.size - 1]
    back = F64(done + stride) / F64(steps)
    var next = step_back(arm, corridor, last, back, kept, limits)
    if next is some(found) and resolution is some(size) {
      next = found.rounded(arm, corridor, back, size)
    }

    if next is some(step) and corridor.holds(arm, step.angles, last) {
      if not step.is_exact { kept = none }
      poses.push(step.angles)
      (done, stride) = (done + stride, 2 * stride)
    } else if stride == 1 or (next is none and stride <= short_stride) {
      return none
    } else {
      stride /= 2
    }
  }

  poses.reverse()
  Path { poses }
}

pub data Step { angles: List<F64>, is_exact: Bool }

// Searches from `last` for a pose that's a share of the approach back from the grasp. If `hand` is
// given, it first aims for exactly that pose, moved back as far.
pub fn step_back(
  arm: Arm,
  corridor: Corridor,
  last: [F64],
  back: F64,
  hand: Pose?,
  limits: Limits,
) -> Step? {
  require last.size == arm.links.size

  claim if result is some(step) { step.angles.size == arm.links.size }

  (waypoint, allowed) = (corridor.waypoint(back), allowed_at(corridor, back))
  if hand is some(at_grasp) {
    aim = Pose { ..at_grasp, at: at_grasp.at + (waypoint.at - corridor.grasp.at) }
    exact = descend(arm, aim, precision(corridor), last, max_adjustments, limits)
    if allowed.allows(miss(arm.posture(exact.angles).hand, waypoint)) {
      return Step { angles: exact.angles, is_exact: true }
    }
  }

  Step { angles: try brought_on_course(arm, corridor, last, back, limits), is_exact: false }
}

// Moves the hand no further than it takes to be near enough to a waypoint.
pub fn brought_on_course(
  arm: Arm,
  corridor: Corridor,
  angles: [F64],
  back: F64,
  limits: Limits,
) -> List<F64>? {
  require angles.size == arm.links.size

  claim if result is some(pose) { pose.size == arm.links.size }

  (waypoint, allowed) = (corridor.waypoint(back), allowed_at(corridor, back))
  rough = descend(arm, waypoint, allowed, angles, max_adjustments, limits, :within_tolerance)
  if rough.has_arrived { rough.angles } else { none }
}

// Returns none if the rounded pose is too far from its waypoint.
pub fn Step.rounded(self, arm: Arm, corridor: Corridor, back: F64, resolution: F64) -> Step? {
  require @angles.size == arm.links.size

  claim if result is some(step) { step.angles.size == arm.links.size }

  (waypoint, allowed) = (corridor.waypoint(back), allowed_at(corridor, back))
  Step { ..self, angles: try steps_meeting(arm, waypoint, allowed, @angles, resolution) }
}

// A pose on the way leaves half of the sway for the legs on either side of it.
fn allowed_at(corridor: Corridor, back: F64) -> Tolerance {
  corridor.widened(if 0.0 < back < 1.0 { 0.5 } else { 0.0 })
}

// How near an exact step comes to its aim before it stops.
fn precision(corridor: Corridor) -> Tolerance {
  Tolerance {
    distance: 0.01 * min(corridor.tolerance.distance, corridor.sway.distance),
    angle: 0.01 * min(corridor.tolerance.angle, corridor.sway.angle),
  }
}
