// Walks an approach from one end to the other, a leg at a time. A stride that's too long is halved,
// and one that works may be doubled. approach.stet and straight.stet each say how to try a stride.
import ./arm { Arm }
import ./path { Path }
import ./station { Station }

// An approach is cut into this many slices, and a stride takes a whole number of them. An ordinary
// one takes a great many, but a fine sway or a nearly singular pose needs short ones.
pub const slices = 1 << 20

// If the search can't even move the hand this little further, it has stalled.
const short_stride = slices / 64

// An end of an approach, and the share of the approach that it's back from the grasp.
pub table End | back: F64 {
  grasp       | 0.0
  stand_off   | 1.0
}

// What came of trying a stride.
pub type Trial =
  | taken(Leg)
  // The search found a pose, but the leg to it won't do.
  | too_long
  | no_pose
  // No shorter stride would help.
  | blocked

// A leg ends at `pose`, and the next search starts from `station`. They may differ by a rounding.
pub data Leg { pose: List<F64>, station: Station, can_lengthen: Bool }

// The poses are in the order that they were reached. `done` and `stride` count slices.
//
// `stet add` has to see that a walk ends without proving any claims. That's why the bounds are in a
// `where`, and why `go_on` and `advance` are inline.
pub type Walk {
  pub readonly start: End,
  pub readonly poses: List<List<F64>>,
  pub readonly station: Station,
  pub readonly done: Int,
  pub readonly stride: Int,
} where 0 <= done <= slices and 0 <= stride <= slices - done and (stride > 0 or done == slices)
  claim @poses.size > 0

pub spec fn Walk.fits(self, arm: Arm) -> Bool {
  @station.angles.size == arm.links.size and every pose in @poses { pose.size == arm.links.size }
}

pub fn Walk.new(start: End, take pose: List<F64>, take station: Station, stride: Int) -> Walk {
  proved require 0 < stride <= slices

  Walk { start, poses: [pose], station, done: 0, stride }
}

pub fn Walk.last_pose(self) -> [F64] { @poses[@poses.size - 1] }

// Returns the share of the approach that the hand is back from the grasp, now and after the stride.
pub fn Walk.back(self) -> F64 { @back_after(@done) }
pub fn Walk.next_back(self) -> F64 { @back_after(@done + @stride) }

fn Walk.back_after(self, done: Int) -> F64 { (@start.back - F64(done) / F64(slices)).abs() }

pub fn Walk.has_arrived(self) -> Bool { @done == slices }

// Takes a trial's leg, if it has one, and chooses the next stride. Returns false if the walk has
// stalled or is blocked.
pub inline fn Walk.go_on(edit self, take trial: Trial) -> Bool {
  match take trial {
    :taken(leg) => @advance(leg)
    :too_long if @stride > 1 => @stride /= 2
    :no_pose if @stride > short_stride => @stride /= 2
    :too_long | :no_pose | :blocked => return false
  }

  true
}

inline fn Walk.advance(edit self, take leg: Leg) {
  Leg { pose, station, can_lengthen } = take leg
  @poses.push(pose)
  @station = station
  (done, wanted) = (@done + @stride, if can_lengthen { 2 * @stride } else { @stride })
  (@done, @stride) = (done, min(wanted, slices - done))
}

pub fn Walk.path(take self) -> Path {
  if @start is :grasp { @poses.reverse() }
  Path { poses: @poses }
}
