// What it means for the hand to arrive.
import ./geometry { Point, Pose }

// How far the hand may be from a grasp. The defaults suit an arm that's measured in meters.
pub data Tolerance { distance: F64 = 1e-4, angle: F64 = 1e-3 }

pub fn Tolerance.is_well_formed(self) -> Bool {
  @distance.is_finite() and @distance > 0.0 and @angle.is_finite() and @angle > 0.0
}

// How far the hand is from a grasp.
pub data Miss { distance: F64, angle: F64 }

pub fn miss(hand: Pose, target: Pose) -> Miss {
  Miss { distance: gap_length(target.at - hand.at), angle: gap_length(turn_between(hand, target)) }
}

// `Point.length` squares its numbers, which would round a very small gap to nothing.
pub inline fn gap_length(gap: Point) -> F64 {
  length = gap.length()
  if length < 1e-150 { max(length, (gap * 1e200).length() / 1e200) } else { length }
}

pub fn Tolerance.allows(self, miss: Miss) -> Bool {
  miss.distance <= @distance and miss.angle <= @angle
}

// Returns the axis that turns the hand to face as the target does, scaled by the angle.
pub fn turn_between(hand: Pose, target: Pose) -> Point {
  target.turn.times(hand.turn.inverse()).to_rotation_vector()
}
