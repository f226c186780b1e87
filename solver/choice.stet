// The searches only propose poses. This module checks them by the plain forward calculation, and
// chooses the quickest that passes.
import ./arm { Arm }
import ./descent { Attempt }
import ./geometry { Pose }
import ./goal { Miss, Tolerance, miss }
import ./shelf { Contact, Shelf }

// How near a search came, and the indexes of the joints that it left at a limit.
pub data Stall { miss: Miss, joints_at_limit: List<Int> }

// There's no case for a grasp that can't be reached, since no search can show that.
pub type Choice = found(List<F64>) | blocked(Contact) | stalled(Stall)

pub fn choose(
  arm: Arm,
  shelf: Shelf,
  from: [F64],
  target: Pose,
  tolerance: Tolerance,
  attempts: [Attempt],
) -> Choice {
  require from.size == arm.links.size

  var setback: Choice? = none
  for angles in candidates(arm, from, attempts) {
    choice = examine(arm, shelf, target, tolerance, angles)
    if choice is :found(_) { return choice }

    // A pose that arrives and is blocked says more than one that misses.
    if setback is none or (choice is :blocked(_) and setback is some(:stalled(_))) {
      setback = choice
    }
  }

  setback else panic("every grasp has at least one attempt")
}

// Returns the poses that arrived, quickest first, or else the one that came nearest.
fn candidates(arm: Arm, from: [F64], attempts: [Attempt]) -> List<List<F64>> {
  require from.size == arm.links.size

  var poses = List<List<F64>>()
  for attempt in attempts {
    if attempt.has_arrived { poses.push(nearest_turns(arm, attempt.angles, from)) }
  }

  if poses.is_empty() and attempts.min_by(attempt => attempt.error) is some(nearest) {
    poses.push(nearest_turns(arm, nearest.angles, from))
  }

  poses.sort_by(angles => arm.travel_time(from, angles))
  poses
}

fn nearest_turns(arm: Arm, angles: [F64], from: [F64]) -> List<F64> {
  List.filled_by(arm.links.size, i => arm.links[i].nearest_turn(angles[i], from[i]))
}

fn examine(arm: Arm, shelf: Shelf, target: Pose, tolerance: Tolerance, angles: [F64]) -> Choice {
  if not arm.is_within_limits(angles) { panic("`nearest_turn` keeps a joint within its limits") }

  posture = arm.posture(angles)
  off_by = miss(posture.hand, target)
  if not tolerance.allows(off_by) {
    return :stalled(Stall { miss: off_by, joints_at_limit: joints_at_limit(arm, angles) })
  }

  if shelf.contact(arm, posture) is some(contact) { :blocked(contact) } else { :found(angles) }
}

fn joints_at_limit(arm: Arm, angles: [F64]) -> List<Int> {
  var joints = List<Int>()
  for i, link in arm.links {
    if not link.turns_fully() and (angles[i] <= link.low or angles[i] >= link.high) {
      joints.push(i)
    }
  }

  joints
}
