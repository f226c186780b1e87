// Finds a robot arm's joint angles for many candidate grasps at once, and ranks the valid ones by
// how long the arm takes to get there.
//
// Describe the arm with `Arm.new` and the shelf with `Shelf.new`, and call `solve`. Lengths are in
// any one unit, angles in radians and times in seconds.

pub module

import ./solver/arm as arms
import ./solver/choice { choose }
import ./solver/envelope { Envelope }
import ./solver/geometry { normalized }
import ./solver/goal
import ./solver/lanes { search }
import ./solver/shelf as shelves
import ./solver/starts { starting_poses }

pub type Point = geometry.Point
pub type Rotation = geometry.Rotation
pub type Pose = geometry.Pose
pub type Capsule = geometry.Capsule
pub type Link = arms.Link
pub type Arm = arms.Arm
pub type ArmError = arms.ArmError
pub type Posture = arms.Posture
pub type Bounds = shelves.Bounds
pub type Shelf = shelves.Shelf
pub type ShelfError = shelves.ShelfError
pub type Contact = shelves.Contact
pub type Tolerance = goal.Tolerance
pub type Miss = goal.Miss
pub type Stall = choice.Stall

pub type Count = Int where it >= 1

pub data Options {
  tolerance: Tolerance = Tolerance {},
  // How many poses each grasp's search starts from. The first is the one that the arm is in.
  starts: Count = 16,
  // How many times the joints are adjusted from each start, at most.
  max_steps: Count = 60,
  // Picks the other starts, so a grasp that stalled can be tried again with another.
  seed: Int = 0,
}

// `grasp` is an index into the grasps that were asked about, and `seconds` is the travel time.
pub data Move { grasp: Int, angles: List<F64>, seconds: F64 }

pub data Failure { grasp: Int, reason: Reason }

pub type Reason =
  // The grasp has a number that isn't finite, or a quaternion that's zero.
  | bad_pose
  // No angles can reach the grasp. It's at least this much too far away for the arm's length.
  | out_of_reach(F64)
  // The hand arrived, but only in poses that touch the shelf. Another pose may still clear it.
  | blocked(Contact)
  // No search arrived. The grasp may still be reachable.
  | stalled(Stall)

// Each grasp is in one of the lists, once. The moves are quickest first, and the failures are in
// the order of their grasps.
pub data Plan { moves: List<Move>, failures: List<Failure> }

pub type SolveError = bad_from | bad_tolerance

SolveError is Shown {
  fn text(self) -> Text {
    match self {
      :bad_from => "`from` needs one finite angle for each link"
      :bad_tolerance => "both tolerances have to be finite and above zero"
    }
  }
}

// Returns the pose at a point, facing as the frame that it's given in does.
pub fn offset(x: F64, y: F64, z: F64) -> Pose { geometry.offset(x, y, z) }

// Finds the quickest valid move that it can for each grasp. `from` has the joints' present angles,
// and a grasp is a pose for the hand, in the shelf's frame.
pub fn solve(
  arm: Arm,
  shelf: Shelf,
  from: [F64],
  grasps: [Pose],
  options: Options = Options {},
) -> Plan fails SolveError {
  tolerance = options.tolerance
  if from.size != arm.links.size or not from.all(angle => angle.is_finite()) { fail :bad_from }
  if not tolerance.is_well_formed() { fail :bad_tolerance }

  envelope = Envelope.new(arm, tolerance)
  var moves = List<Move>(), failures = List<Failure>(), to_search = List<(Int, Pose)>()
  for grasp, pose in grasps {
    target = normalized(pose) else {
      failures.push(Failure { grasp, reason: :bad_pose })
      continue
    }

    if envelope.shortfall(target) is some(distance) {
      failures.push(Failure { grasp, reason: :out_of_reach(distance) })
    } else {
      to_search.push((grasp, target))
    }
  }

  starts = starting_poses(arm, from, options.starts, options.seed)
  attempts =
    search(arm, to_search.map(((_, target)) => target), tolerance, starts, options.max_steps)
  for i, (grasp, target) in to_search {
    own = attempts[i * starts.size..(i + 1) * starts.size]
    match choose(arm, shelf, from, target, tolerance, own) {
      :found(angles) => moves.push(Move { grasp, seconds: arm.travel_time(from, angles), angles })
      :blocked(contact) => failures.push(Failure { grasp, reason: :blocked(contact) })
      :stalled(stall) => failures.push(Failure { grasp, reason: :stalled(stall) })
    }
  }

  moves.sort_by(move => move.seconds)
  failures.sort_by(failure => failure.grasp)
  Plan { moves, failures }
}
