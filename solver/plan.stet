// What the caller is told: a move or a reason for each grasp.
import ./choice { Stall }
import ./shelf { Contact }

// `grasp` is an index into the grasps that were asked about, and `seconds` is the travel time.
pub data Move { grasp: Int, angles: List<F64>, seconds: F64 }

pub data Failure { grasp: Int, reason: Reason }

pub type Reason =
  // The grasp has a number that isn't finite, or a quaternion that's zero.
  | bad_pose
  // No angles can reach the grasp. It's at least this much too far away for the arm's length.
  | out_of_reach(F64)
  // The hand arrived, but only in poses that touch the shelf. Another pose may still clear it.
  | blocked(Contact)
  // No search arrived, or none that could be rounded to the resolution. The grasp may still be
  // reachable.
  | stalled(Stall)

Reason is Shown {
  fn text(self) -> Text {
    match self {
      :bad_pose => "a pose needs finite numbers and a quaternion that isn't zero"
      :out_of_reach(distance) => "out of reach by {amount(distance)}"
      :blocked(contact) => "blocked, as link {contact.link} is too close to box {contact.box}"
      :stalled(stall) => {
        (distance, angle) = (amount(stall.miss.distance), amount(stall.miss.angle))
        "stalled {distance} away and {angle} radians off, but may be reachable"
      }
    }
  }
}

// Four places would show a small miss as none.
fn amount(size: F64) -> Text {
  if 0.0 < size < 0.001 { "{size}" } else { size.to_fixed(4) }
}

// Each grasp is in one of the lists, once. The moves are quickest first, and the failures are in
// the order of their grasps.
pub data Plan { moves: List<Move>, failures: List<Failure> }

// The angles that were found for a grasp and their travel time, or why there are none.
pub type Outcome = found(List<F64>, F64) | failed(Reason)

// How many times a plan answers for a grasp.
pub spec fn mentions(moves: [Move], failures: [Failure], grasp: Int) -> Int {
  moves.count(move => move.grasp == grasp) + failures.count(failure => failure.grasp == grasp)
}
