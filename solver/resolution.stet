// A controller may only take angles that are whole steps from zero. This module proposes such
// angles for a pose. Rounding moves the arm, so its callers have to check the pose again.
import ./arm { Arm, Link, keeps_limits }

// How far an angle may be from a whole number of steps, as a share of itself. A limit of 0.7 is 70
// steps of 0.01, though in F64 their product is a little more.
const last_digit = 2.0 * F64.epsilon()

// Returns the nearest step that a joint's limits allow, to an angle that's within them.
fn nearest_step(link: Link, angle: F64, step: F64) -> F64? {
  // The steps are finer than the last digit, and counting them could overflow.
  if step <= last_digit * angle.abs() { return link.limited(angle) }

  steps = angle / step
  for count in [steps.round(), steps.floor(), steps.ceil()] {
    allowed = link.limited(count * step)
    if (allowed - count * step).abs() <= last_digit * allowed.abs() { return allowed }
  }

  none
}

// Returns none if there's a joint whose limits allow no step.
pub fn nearest_steps(arm: Arm, angles: [F64], step: F64) -> List<F64>? {
  require angles.size == arm.links.size

  claim if result is some(rounded) { keeps_limits(arm, rounded) }

  var rounded = List<F64>()
  for i, link in arm.links { rounded.push(try nearest_step(link, angles[i], step)) }
  rounded
}
