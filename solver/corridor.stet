// Checks that the hand stays on course at every moment of an approach's leg.
//
// The joints turn evenly, so the hand's path bends by a limited amount. Between two poses, it can
// then be off course by only a little more than it is at the worse of them.
import math { pi }
import ./arm { Arm }
import ./geometry { Point, Pose }
import ./goal { Miss, Tolerance, gap_length, miss }
import ./leg { part_way }
import ./path { Path }

// How much further than the tolerance the hand may stray during an approach. The defaults suit an
// arm that's measured in meters.
pub data Sway { distance: F64 = 0.001, angle: F64 = 0.01 }

pub fn Sway.is_well_formed(self) -> Bool {
  @distance.is_finite() and @distance > 0.0 and @angle.is_finite() and @angle > 0.0
}

// A leg is checked in at most this many pieces. One that needs more has to be made shorter.
const most_pieces = 64

// Where the hand may be as it approaches a grasp. The `approach` is in the grasp's own frame.
pub data Corridor { grasp: Pose, approach: Point, tolerance: Tolerance, sway: Sway }

// Returns the grasp, moved back by a share of the approach.
pub fn Corridor.waypoint(self, back: F64) -> Pose {
  Pose { ..@grasp, at: @grasp.at - @grasp.turn.rotate(@approach) * back }
}

pub fn Corridor.stand_off(self) -> Pose { @waypoint(1.0) }

// Returns the tolerance plus a share of the sway.
pub fn Corridor.widened(self, share: F64) -> Tolerance {
  Tolerance {
    distance: @tolerance.distance + share * @sway.distance,
    angle: @tolerance.angle + share * @sway.angle,
  }
}

// Returns how far the hand is from the segment, and from the grasp's turn.
fn Corridor.stray(self, hand: Pose) -> Miss {
  travel = @grasp.turn.rotate(@approach)
  back = (@grasp.at - hand.at).dot(travel) / travel.length_squared()
  miss(hand, @waypoint(if back > 0.0 { min(back, 1.0) } else { 0.0 }))
}

// True only if the hand stays inside for the whole of a leg.
pub fn Corridor.holds(self, arm: Arm, from: [F64], to: [F64]) -> Bool {
  require from.size == arm.links.size, to.size == arm.links.size

  // With enough pieces, the doubt between their ends takes no more than a quarter of the sway.
  whole = bend(arm, from, to)
  needed = (4.0 * max(whole.distance / @sway.distance, whole.angle / @sway.angle)).sqrt()
  pieces = needed.ceil().to_int_clamped(1, most_pieces)
  (count, allowed) = (F64(pieces), @widened(1.0))
  for end in 0..=pieces {
    stray = @stray(arm.posture(part_way(from, to, F64(end) / count)).hand)
    if not (stray.distance + whole.distance / (count * count) <= allowed.distance) { return false }

    // A hand that can face any way can't stray. Any other mustn't pass the opposite way, where even
    // a steady turn goes from taking it further off to bringing it back.
    if allowed.angle >= pi { continue }
    if not (stray.angle + whole.angle / (count * count) <= allowed.angle) { return false }
    if not (stray.angle + whole.turn / (2.0 * count) < pi) { return false }
  }

  true
}

// True only if a path leads from the stand-off to the grasp, and stays inside all the way.
pub fn Corridor.is_on_course(self, arm: Arm, path: Path) -> Bool {
  proved require path.fits(arm)

  claim if result { @is_followed(arm, path.poses, 0) }

  poses = path.poses
  for i in 1..poses.size {
    if not @holds(arm, poses[i - 1], poses[i]) { return false }
  }

  first = miss(arm.posture(poses[0]).hand, @stand_off())
  last = miss(arm.posture(poses[poses.size - 1]).hand, @grasp)
  @tolerance.allows(first) and @tolerance.allows(last)
}

// The pose at `first` meets the stand-off, the last meets the grasp, and each leg between is
// inside.
pub spec fn Corridor.is_followed(self, arm: Arm, poses: [List<F64>], first: Int) -> Bool {
  0 <= first < poses.size
    and every pose in poses { pose.size == arm.links.size }
    and meets(arm, poses[first], @stand_off(), @tolerance)
    and meets(arm, poses[poses.size - 1], @grasp, @tolerance)
    and every i in first + 1..poses.size { @holds(arm, poses[i - 1], poses[i]) }
}

spec fn meets(arm: Arm, angles: [F64], target: Pose, tolerance: Tolerance) -> Bool {
  angles.size == arm.links.size
    and miss(arm.posture(angles).hand, target).distance <= tolerance.distance
    and miss(arm.posture(angles).hand, target).angle <= tolerance.angle
}

// Limits on what the hand does in a leg. It strays by at most `distance` and `angle` more than at
// the worse end, and turns by at most `turn`. In half of the leg, the first two are a quarter.
pub data Bend { distance: F64, angle: F64, turn: F64 }

// In a leg that takes one unit of time, a path leaves its chord by at most an eighth of its
// greatest acceleration. Each pair of joints adds the product of their turns to that, and for the
// hand's position, that's times its distance from the later joint's axis.
pub fn bend(arm: Arm, from: [F64], to: [F64]) -> Bend {
  require from.size == arm.links.size, to.size == arm.links.size

  // `tilt` adds up the turns of the joints so far, and `per_length` is what they add to the
  // acceleration for each unit of arm that's beyond them.
  var acceleration = 0.0, per_length = 0.0, angular = 0.0, tilt = 0.0
  for i, link in arm.links {
    next = if i + 1 < arm.links.size { arm.links[i + 1].mount.at } else { arm.hand.at }
    turn = (to[i] - from[i]).abs()
    own = turn * (turn + 2.0 * tilt)
    acceleration += per_length * gap_length(next) + own * gap_length(link.axis.cross(next))
    per_length += own
    angular += turn * tilt
    tilt += turn
  }

  Bend { distance: acceleration / 8.0, angle: angular / 8.0, turn: tilt }
}
