// Searches for one pose of an approach. Where it is on the way is given as `back`: the share of the
// approach that the hand is back from the grasp.
import ./arm { Arm }
import ./corridor { Corridor }
import ./descent { Limits, descend }
import ./geometry { Pose }
import ./goal { Tolerance, miss }
import ./rounding/pose { steps_meeting }

// How many times the joints may be adjusted for one pose. It's usually three or four.
const max_adjustments = 30

// A pose on the way. The hand keeps the miss that it set out with, so that it travels by just the
// approach, and `kept` is where that puts it at the grasp. Once the arm has failed to do that,
// `kept` is none, and the rest of the way uses the tolerance.
pub data Station { angles: List<F64>, kept: Pose? }

// Searches from this station for another, and returns none if it stalls.
pub fn Station.moved_to(self, arm: Arm, corridor: Corridor, back: F64, limits: Limits) -> Station? {
  require @angles.size == arm.links.size

  claim if result is some(next) { next.angles.size == arm.links.size }

  if @kept is some(at_grasp) {
    waypoint = corridor.waypoint(back)
    aim = Pose { ..at_grasp, at: at_grasp.at + (waypoint.at - corridor.grasp.at) }
    exact = descend(arm, aim, precision(corridor), @angles, max_adjustments, limits)
    if allowed_at(corridor, back).allows(miss(arm.posture(exact.angles).hand, waypoint)) {
      return Station { angles: exact.angles, kept: at_grasp }
    }
  }

  Station { angles: try brought_on_course(arm, corridor, @angles, back, limits), kept: none }
}

// Returns the angles on whole steps if there's a resolution, or none if those would be off course.
pub fn Station.as_driven(
  self,
  arm: Arm,
  corridor: Corridor,
  back: F64,
  resolution: F64?,
) -> List<F64>? {
  require @angles.size == arm.links.size

  claim if result is some(pose) { pose.size == arm.links.size }

  step = resolution else return @angles
  steps_meeting(arm, corridor.waypoint(back), allowed_at(corridor, back), @angles, step)
}

// Moves the hand no further than it takes to be near enough to a waypoint.
pub fn brought_on_course(
  arm: Arm,
  corridor: Corridor,
  angles: [F64],
  back: F64,
  limits: Limits,
) -> List<F64>? {
  require angles.size == arm.links.size

  claim if result is some(pose) { pose.size == arm.links.size }

  (waypoint, allowed) = (corridor.waypoint(back), allowed_at(corridor, back))
  rough = descend(arm, waypoint, allowed, angles, max_adjustments, limits, :within_tolerance)
  if rough.has_arrived { rough.angles } else { none }
}

// A pose on the way leaves half of the sway for the legs on either side of it.
fn allowed_at(corridor: Corridor, back: F64) -> Tolerance {
  corridor.widened(if 0.0 < back < 1.0 { 0.5 } else { 0.0 })
}

// How near a search that keeps the hand's miss comes to its aim before it stops.
fn precision(corridor: Corridor) -> Tolerance {
  Tolerance {
    distance: 0.01 * min(corridor.tolerance.distance, corridor.sway.distance),
    angle: 0.01 * min(corridor.tolerance.angle, corridor.sway.angle),
  }
}
