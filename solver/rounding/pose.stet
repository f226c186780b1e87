// A controller may only take angles that are whole steps from zero. This folder puts angles on such
// steps: one pose's here, a grasp's move in move.stet, and an approach in path.stet. Rounding moves
// the arm, so a rounded pose has to be checked again.
import ../arm { Arm, Link, keeps_limits }
import ../descent { descend }
import ../geometry { Pose }
import ../goal { Tolerance, miss }

// How far an angle may be from a whole number of steps, as a share of itself. A limit of 0.7 is 70
// steps of 0.01, though in F64 their product is a little more.
const last_digit = 2.0 * F64.epsilon()

// How many times the joints may be adjusted to bring a pose nearer, before or after it's rounded.
const max_adjustments = 8

// An angle is a whole number times the step, to within 5e-16 of itself. Any angle is, if the step
// is finer than that.
spec fn is_on_a_step(angle: F64, step: F64) -> Bool {
  step <= 5e-16 * angle.abs() or any count: F64 {
    count == count.floor() and (angle - count * step).abs() <= 5e-16 * angle.abs()
  }
}

pub spec fn is_on_steps(angles: [F64], resolution: F64?) -> Bool {
  if resolution is some(step) {
    every angle in angles { is_on_a_step(angle, step) }
  }
}

// Returns the nearest step that a joint's limits allow, to an angle that's within them.
fn nearest_step(link: Link, angle: F64, step: F64) -> F64? {
  claim if result is some(rounded) { is_on_a_step(rounded, step) }

  // The steps are finer than the last digit, and counting them could overflow.
  if step <= last_digit * link.limited(angle).abs() { return link.limited(angle) }

  steps = angle / step
  for count in [steps.round(), steps.floor(), steps.ceil()] {
    allowed = link.limited(count * step)
    if (allowed - count * step).abs() <= last_digit * allowed.abs() {
      prove count == count.floor()
      prove (allowed - count * step).abs() <= 5e-16 * allowed.abs()
      return allowed
    }
  }

  none
}

// If a joint's limits allow any step, they allow one that's next to a limit.
pub fn allows_a_step(link: Link, step: F64) -> Bool {
  nearest_step(link, link.low, step) is not none or nearest_step(link, link.high, step) is not none
}

// `pose` has the nearest allowed step to each of these angles, or with no resolution, the angles.
pub spec fn is_rounded_from(arm: Arm, pose: [F64], angles: [F64], resolution: F64?) -> Bool {
  step = resolution else return identical(pose, angles)
  pose.size == arm.links.size and angles.size == arm.links.size and every i, link in arm.links {
    identical(nearest_step(link, angles[i], step), some(pose[i]))
  }
}

// Returns none if no step is found for some joint. A request is refused if a joint's limits allow
// none, but that doesn't rule this out: with extreme numbers, the count of steps can underflow.
pub fn nearest_steps(arm: Arm, angles: [F64], step: F64) -> List<F64>? {
  require angles.size == arm.links.size

  claim if result is some(rounded) {
    keeps_limits(arm, rounded)
      and is_on_steps(rounded, step)
      and is_rounded_from(arm, rounded, angles, step)
  }

  var rounded = List<F64>()
  for i, link in arm.links { rounded.push(try nearest_step(link, angles[i], step)) }
  rounded
}

// Rounds a pose that meets a target. That's to the nearest steps, unless the hand would then miss.
// It may still miss with the steps that are returned, if none nearby were found to do.
pub fn steps_toward(
  arm: Arm,
  target: Pose,
  tolerance: Tolerance,
  angles: [F64],
  step: F64,
) -> List<F64>? {
  require angles.size == arm.links.size

  claim if result is some(rounded) { keeps_limits(arm, rounded) and is_on_steps(rounded, step) }

  var best = try nearest_steps(arm, angles, step)
  var used = share_used(arm, target, tolerance, best)
  if used <= 1.0 { return best }

  // A search stops once it's within the tolerance, which may leave no room for rounding. So the
  // hand is brought further in, by about as much as a step can move it.
  inner = Tolerance {
    distance: max(tolerance.distance - step * arm.scale(), 0.01 * tolerance.distance),
    angle: max(tolerance.angle - step, 0.01 * tolerance.angle),
  }

  var around =
    descend(arm, target, inner, angles, max_adjustments, :every_joint, :within_tolerance).angles
  for _ in 0..max_adjustments {
    for nearby in within_a_step(around, step) {
      rounded = nearest_steps(arm, nearby, step) else continue
      share = share_used(arm, target, tolerance, rounded)
      if share < used { (best, used) = (rounded, share) }
    }

    if used <= 1.0 or around == best { break }
    around = best
  }

  best
}

// Returns steps near a pose that meet its target, if it finds any.
pub fn steps_meeting(
  arm: Arm,
  target: Pose,
  tolerance: Tolerance,
  angles: [F64],
  step: F64,
) -> List<F64>? {
  require angles.size == arm.links.size

  claim if result is some(rounded) { keeps_limits(arm, rounded) and is_on_steps(rounded, step) }

  rounded = try steps_toward(arm, target, tolerance, angles, step)
  if tolerance.allows(miss(arm.posture(rounded).hand, target)) { rounded } else { none }
}

// Returns how much of the tolerance a pose uses, in distance or in angle, whichever is more.
fn share_used(arm: Arm, target: Pose, tolerance: Tolerance, angles: [F64]) -> F64 {
  require angles.size == arm.links.size

  off_by = miss(arm.posture(angles).hand, target)
  max(off_by.distance / tolerance.distance, off_by.angle / tolerance.angle)
}

// Returns a pose, and each that has one of its joints turned by a step.
fn within_a_step(angles: [F64], step: F64) -> List<List<F64>> {
  claim every pose in result { pose.size == angles.size }

  var poses: List<List<F64>> = [copy angles]
  for joint in 0..angles.size {
    for turn in [-step, step] {
      var pose = copy angles
      pose[joint] += turn
      poses.push(pose)
    }
  }

  poses
}
