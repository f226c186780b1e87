// The searches only propose poses. This module checks them by the plain forward calculation, and
// chooses the quickest that passes. batch.stet makes the same choice faster, and comes here for a
// grasp whose pose has to be finished in F64, or has a joint past a limit.
import ./arm { Arm, keeps_limits }
import ./descent { Attempt, Limits, descend, near_error }
import ./geometry { Pose }
import ./goal { Miss, Tolerance, miss }
import ./shelf { Contact, Shelf }
import ./turns { has_gone_round, is_near_a_limit, limit_slack, nearest_turns, slack_for }

// How near a search came, and the indexes of the joints that it left at a limit.
pub data Stall { miss: Miss, joints_at_limit: List<Int> }

// There's no case for a grasp that can't be reached, since no search can show that.
pub type Choice = found(List<F64>) | blocked(Contact) | stalled(Stall)

// How many adjustments the plain search may make to finish one that the lanes began. It needs two
// or three, unless the arm is near a pose in which it can't move the hand in every direction.
const finishing_adjustments = 30

// What every returned pose has to meet, by the plain forward calculation.
pub spec fn is_valid(
  arm: Arm,
  shelf: Shelf,
  target: Pose,
  tolerance: Tolerance,
  angles: [F64],
) -> Bool {
  keeps_limits(arm, angles)
    and miss(arm.posture(angles).hand, target).distance <= tolerance.distance
    and miss(arm.posture(angles).hand, target).angle <= tolerance.angle
    and shelf.contact(arm, arm.posture(angles)) is none
}

pub fn choose(
  arm: Arm,
  shelf: Shelf,
  from: [F64],
  target: Pose,
  tolerance: Tolerance,
  attempts: [Attempt],
) -> Choice {
  require from.size == arm.links.size, attempts.size > 0
  proved require every attempt in attempts { attempt.angles.size == arm.links.size }

  claim if result is :found(angles) { is_valid(arm, shelf, target, tolerance, angles) }

  var valid = List<List<F64>>(), first_contact: Contact? = none
  for candidate in candidates(arm, from, limit_slack(arm, tolerance), attempts) {
    invariant every angles in valid { is_valid(arm, shelf, target, tolerance, angles) }

    match settle(arm, shelf, from, target, tolerance, candidate) {
      :found(angles) => {
        valid.push(angles)

        // If finishing it held a joint back or sent one round, a later candidate may be quicker.
        if candidate.limits is :unless_full_turn and not has_gone_round(candidate.angles, angles) {
          break
        }
      }

      :blocked(contact) => first_contact = first_contact else contact
      :stalled(_) => {}
    }
  }

  if valid.min_by(angles => arm.travel_time(from, angles)) is some(quickest) {
    return :found(quickest)
  }

  // A pose that arrives and is blocked says more than one that misses.
  if first_contact is some(contact) { return :blocked(contact) }

  nearest = attempts.min_by(attempt => attempt.error) else never
  examine(arm, shelf, target, tolerance, nearest_turns(arm, nearest.angles, from))
}

// Returns every pose that `choose` could pick from, and not just the quickest.
pub fn clear_poses(
  arm: Arm,
  shelf: Shelf,
  from: [F64],
  target: Pose,
  tolerance: Tolerance,
  attempts: [Attempt],
) -> List<List<F64>> {
  require from.size == arm.links.size
  proved require every attempt in attempts { attempt.angles.size == arm.links.size }

  claim every angles in result { angles.size == arm.links.size }

  var poses = List<List<F64>>()
  for candidate in candidates(arm, from, limit_slack(arm, tolerance), attempts) {
    if settle(arm, shelf, from, target, tolerance, candidate) is :found(angles) {
      poses.push_unique(angles)
    }
  }

  poses
}

// A pose to check, its travel time, and the limits to keep if it has to be finished in F64.
type Candidate { angles: List<F64>, seconds: F64, limits: Limits }

// Checks a candidate, and finishes it in F64 if it misses. That may be because the tolerance is too
// fine for F32, or a joint stopped at its limit.
fn settle(
  arm: Arm,
  shelf: Shelf,
  from: [F64],
  target: Pose,
  tolerance: Tolerance,
  candidate: Candidate,
) -> Choice {
  proved require from.size == arm.links.size, keeps_limits(arm, candidate.angles)

  claim if result is :found(angles) { is_valid(arm, shelf, target, tolerance, angles) }

  choice = examine(arm, shelf, target, tolerance, candidate.angles)
  if choice is not :stalled(_) { return choice }
  finished = finish(arm, target, tolerance, candidate.angles, candidate.limits)
  examine(arm, shelf, target, tolerance, nearest_turns(arm, finished.angles, from))
}

// Heads for the exact grasp, and only uses the tolerance if that isn't enough.
pub fn finish(
  arm: Arm,
  target: Pose,
  tolerance: Tolerance,
  angles: [F64],
  limits: Limits,
) -> Attempt {
  require angles.size == arm.links.size

  claim result.angles.size == arm.links.size

  exact = descend(arm, target, tolerance, angles, finishing_adjustments, limits)
  if exact.has_arrived or exact.error > near_error(arm, tolerance) { return exact }
  descend(arm, target, tolerance, exact.angles, finishing_adjustments, limits, :within_tolerance)
}

// Returns a pose for each attempt that arrived, quickest first. The lanes ignore the limits of a
// joint that turns fully, and being a hair past one costs a whole turn. So an attempt that ended
// near such a limit is also tried with the joint kept on the near side.
fn candidates(arm: Arm, from: [F64], slack: F64, attempts: [Attempt]) -> List<Candidate> {
  require from.size == arm.links.size
  proved require every attempt in attempts { attempt.angles.size == arm.links.size }

  claim every pose in result { keeps_limits(arm, pose.angles) }

  var poses = List<Candidate>()
  for start, attempt in attempts {
    if not attempt.has_arrived { continue }
    if is_near_a_limit(arm, attempt.angles, from, slack_for(start, slack)) {
      angles = nearest_turns(arm, attempt.angles, from, slack_for(start, slack))
      poses.push(Candidate { seconds: hoped_time(arm, from, angles), angles, limits: :every_joint })
    }

    angles = nearest_turns(arm, attempt.angles, from)
    poses.push(Candidate {
      seconds: arm.travel_time(from, angles),
      angles,
      limits: :unless_full_turn,
    })
  }

  poses.sort_by(pose => pose.seconds)
  poses
}

// The time that a pose is ranked by while it still needs work in F64. That work is slow, and many
// such poses only tie with one that needs none, so they have to win by a thousandth.
pub fn hoped_time(arm: Arm, from: [F64], angles: [F64]) -> F64 {
  require angles.size == arm.links.size, from.size == arm.links.size

  1.001 * arm.travel_time(from, angles)
}

pub fn examine(
  arm: Arm,
  shelf: Shelf,
  target: Pose,
  tolerance: Tolerance,
  angles: [F64],
) -> Choice {
  proved require keeps_limits(arm, angles)

  claim if result is :found(found) { is_valid(arm, shelf, target, tolerance, found) }

  posture = arm.posture(angles)
  off_by = miss(posture.hand, target)
  if not tolerance.allows(off_by) {
    return :stalled(Stall { miss: off_by, joints_at_limit: joints_at_limit(arm, angles) })
  }

  if shelf.contact(arm, posture) is some(contact) { :blocked(contact) } else { :found(angles) }
}

pub fn joints_at_limit(arm: Arm, angles: [F64]) -> List<Int> {
  require angles.size == arm.links.size

  var joints = List<Int>()
  for i, link in arm.links {
    if not link.turns_fully() and (angles[i] <= link.low or angles[i] >= link.high) {
      joints.push(i)
    }
  }

  joints
}
