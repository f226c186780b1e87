// The searches only propose poses. This module checks them by the plain forward calculation, and
// chooses the quickest that passes. batch.stet makes the same choice faster, and comes here for a
// grasp whose pose has to be finished in F64.
import ./arm { Arm, keeps_limits }
import ./descent { Attempt, descend }
import ./geometry { Pose }
import ./goal { Miss, Tolerance, miss }
import ./shelf { Contact, Shelf }

// How near a search came, and the indexes of the joints that it left at a limit.
pub data Stall { miss: Miss, joints_at_limit: List<Int> }

// There's no case for a grasp that can't be reached, since no search can show that.
pub type Choice = found(List<F64>) | blocked(Contact) | stalled(Stall)

// How many steps the plain search may take to finish one that the lanes began. It needs two or
// three, unless the arm is near a pose in which it can't move the hand in every direction.
const finishing_steps = 30

// What every returned pose has to meet, by the plain forward calculation.
pub spec fn is_valid(
  arm: Arm,
  shelf: Shelf,
  target: Pose,
  tolerance: Tolerance,
  angles: [F64],
) -> Bool {
  keeps_limits(arm, angles)
    and miss(arm.posture(angles).hand, target).distance <= tolerance.distance
    and miss(arm.posture(angles).hand, target).angle <= tolerance.angle
    and shelf.contact(arm, arm.posture(angles)) is none
}

pub fn choose(
  arm: Arm,
  shelf: Shelf,
  from: [F64],
  target: Pose,
  tolerance: Tolerance,
  attempts: [Attempt],
) -> Choice {
  require from.size == arm.links.size, attempts.size > 0
  proved require every attempt in attempts { attempt.angles.size == arm.links.size }

  claim if result is :found(angles) { is_valid(arm, shelf, target, tolerance, angles) }

  var first_contact: Contact? = none
  for (_, angles) in arrivals(arm, from, attempts) {
    var choice = examine(arm, shelf, target, tolerance, angles)

    // The lanes stop at what F32 can tell apart, so a finer tolerance is finished in F64.
    if choice is :stalled(_) {
      finished = descend(arm, target, tolerance, angles, finishing_steps)
      choice = examine(arm, shelf, target, tolerance, nearest_turns(arm, finished.angles, from))
    }

    match choice {
      :found(_) => return choice
      :blocked(contact) => first_contact = first_contact else contact
      :stalled(_) => {}
    }
  }

  // A pose that arrives and is blocked says more than one that misses.
  if first_contact is some(contact) { return :blocked(contact) }

  nearest = attempts.min_by(attempt => attempt.error) else never
  examine(arm, shelf, target, tolerance, nearest_turns(arm, nearest.angles, from))
}

// Returns the travel time and the angles of each attempt that arrived, quickest first.
fn arrivals(arm: Arm, from: [F64], attempts: [Attempt]) -> List<(F64, List<F64>)> {
  require from.size == arm.links.size
  proved require every attempt in attempts { attempt.angles.size == arm.links.size }

  claim every pose in result { keeps_limits(arm, pose.1) }

  var poses = List<(F64, List<F64>)>()
  for attempt in attempts {
    if not attempt.has_arrived { continue }
    angles = nearest_turns(arm, attempt.angles, from)
    poses.push((arm.travel_time(from, angles), angles))
  }

  poses.sort_by(((seconds, _)) => seconds)
  poses
}

fn nearest_turns(arm: Arm, angles: [F64], from: [F64]) -> List<F64> {
  require angles.size == arm.links.size, from.size == arm.links.size

  claim keeps_limits(arm, result)

  List.filled_by(arm.links.size, i => arm.links[i].nearest_turn(angles[i], from[i]))
}

fn examine(arm: Arm, shelf: Shelf, target: Pose, tolerance: Tolerance, angles: [F64]) -> Choice {
  proved require keeps_limits(arm, angles)

  claim if result is :found(found) { is_valid(arm, shelf, target, tolerance, found) }

  posture = arm.posture(angles)
  off_by = miss(posture.hand, target)
  if not tolerance.allows(off_by) {
    return :stalled(Stall { miss: off_by, joints_at_limit: joints_at_limit(arm, angles) })
  }

  if shelf.contact(arm, posture) is some(contact) { :blocked(contact) } else { :found(angles) }
}

pub fn joints_at_limit(arm: Arm, angles: [F64]) -> List<Int> {
  require angles.size == arm.links.size

  var joints = List<Int>()
  for i, link in arm.links {
    if not link.turns_fully() and (angles[i] <= link.low or angles[i] >= link.high) {
      joints.push(i)
    }
  }

  joints
}
