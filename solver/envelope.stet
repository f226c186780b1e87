// The only grounds for saying that a grasp is out of reach. No search has a part in it.
import ./arm { Arm }
import ./geometry { Point, Pose }
import ./goal { Tolerance }

// A share of the lengths involved, and millions of times what one step of a calculation rounds by.
const rounding = 1e-9

// A ball around the first joint. If the hand is within its tolerance of a grasp, then the place
// where that grasp puts the last joint is inside the ball, by the triangle inequality.
pub type Envelope { center: Point, radius: F64, last_joint: Point }

pub fn Envelope.new(arm: Arm, tolerance: Tolerance) -> Envelope {
  center = arm.links[0].mount.at
  in_line = arm.links[1..].sum(link => length(link.mount.at))

  // Tilting the hand swings the last joint around it, by less than the arc.
  hand = length(arm.hand.at)
  radius = in_line + tolerance.distance + hand * tolerance.angle
  Envelope {
    center,
    radius: radius + rounding * (radius + hand + length(center)),
    last_joint: arm.hand.inverse().at,
  }
}

// Returns how much too far away a target is. None doesn't mean that the arm can reach it.
pub fn Envelope.shortfall(self, target: Pose) -> F64? {
  wanted = target.transform_point(@last_joint) - @center

  // Most targets are so plainly inside the ball that their exact distance isn't needed.
  if (wanted / @radius).length_squared() < 0.99 { return none }
  distance = length(wanted)
  if distance > @radius { distance - @radius } else { none }
}

// Unlike `Point.length`, this doesn't square its numbers, which could round a length to infinity.
fn length(point: Point) -> F64 { point.x.hypot(point.y).hypot(point.z) }
