// The only grounds for saying that a grasp is out of reach. No search has a part in it.
import ./arm { Arm, frame_after }
import ./geometry { Point, Pose, Rotation, is_rigid, rotation_about, squared_size }
import ./goal { Tolerance, miss }
import ./proofs/rounding as facts { fits, is_ordinary, is_short, is_turn }

part proofs/envelope

// A share of the lengths involved, and millions of times what one step of a calculation rounds by.
const rounding = 1e-9

// Numbers far below this have fewer digits, so they round by more than any such share.
const least_margin = 1e-300

// A ball around the first joint. If the hand is within its tolerance of a grasp, then the place
// where that grasp puts the last joint is inside the ball, by the triangle inequality. That's
// proved of a slightly smaller ball, since the prover can't follow the `hypot` that `radius` is
// made with.
pub type Envelope { center: Point, radius: F64, inner_radius: F64, last_joint: Point }

pub fn Envelope.new(arm: Arm, tolerance: Tolerance) -> Envelope {
  center = arm.links[0].mount.at
  in_line = arm.links[1..].sum(link => length(link.mount.at))

  // Tilting the hand swings the last joint around it, by less than the arc.
  hand = length(arm.hand.at)
  radius = in_line + tolerance.distance + hand * tolerance.angle
  Envelope {
    center,
    radius: radius + max(rounding * (radius + hand + length(center)), least_margin),
    inner_radius: inner_radius(arm, tolerance),
    last_joint: arm.hand.inverse().at,
  }
}

// Returns 0 for an arm that's so large or small that its squared lengths may not be trusted.
fn inner_radius(arm: Arm, tolerance: Tolerance) -> F64 {
  claim if is_ordinary(size_of(arm, tolerance)) {
    identical(result, reach_of(arm, tolerance) + 9e-10 * size_of(arm, tolerance))
  }

  var in_line = 0.0
  for i in 1..arm.links.size {
    invariant identical(in_line, length_in_line(arm, i))

    in_line += arm.links[i].mount.at.length()
  }

  hand = arm.hand.at.length()
  radius = in_line + tolerance.distance + hand * tolerance.angle
  size = radius + hand + arm.links[0].mount.at.length()
  if 1e-6 <= size <= 1e12 { radius + 9e-10 * size } else { 0.0 }
}

// Returns how much too far away a target is. None doesn't mean that the arm can reach it.
pub fn Envelope.shortfall(self, target: Pose) -> F64? {
  wanted = target.transform_point(@last_joint) - @center
  if wanted.length() < @inner_radius { return none }

  // An overflow on the way says nothing about where the target is.
  if not wanted.is_finite() { return none }
  distance = length(wanted)
  if distance > @radius { distance - @radius } else { none }
}

// Unlike `Point.length`, this doesn't square its numbers, which could round a length to infinity.
fn length(point: Point) -> F64 { point.x.hypot(point.y).hypot(point.z) }

// The distance from the first joint to the last of `count`, if the links between are in line.
spec fn length_in_line(arm: Arm, count: Int) -> F64 {
  if not (1 < count <= arm.links.size) { return 0.0 }
  length_in_line(arm, count - 1) + arm.links[count - 1].mount.at.length()
}

spec fn reach_of(arm: Arm, tolerance: Tolerance) -> F64 {
  length_in_line(arm, arm.links.size) + tolerance.distance + arm.hand.at.length() * tolerance.angle
}

// The arm's length with its tolerances, plus its distance from the origin.
spec fn size_of(arm: Arm, tolerance: Tolerance) -> F64 {
  reach_of(arm, tolerance) + arm.hand.at.length() + arm.links[0].mount.at.length()
}

// The arms that the proof covers.
pub spec fn is_ordinary_arm(arm: Arm, tolerance: Tolerance) -> Bool {
  arm.links.size <= 20 and is_ordinary(size_of(arm, tolerance))
}

// The prover can't follow a sine, a cosine or an arctangent, so this is what it's told of them.
// tests/envelope.tests tries both facts.
pub spec fn trigonometry_holds(arm: Arm, angles: [F64], target: Pose) -> Bool {
  angles.size == arm.links.size
    and every i, link in arm.links { is_rigid(rotation_about(link.axis, angles[i]), 1e-14) }
    and chord_fits_arc(arm.posture(angles).hand, target, arm.hand)
}

// Turning a hand from `reached` to `target` moves the last joint by no more than the arc.
spec fn chord_fits_arc(reached: Pose, target: Pose, hand: Pose) -> Bool {
  (lever, length) = (hand.inverse().at, hand.at.length())
  chord = (target.turn.rotate(lever) - reached.turn.rotate(lever)).length()
  chord <= length * miss(reached, target).angle + 1e-10 * length
}

// The plain forward calculation never puts the hand within the tolerance of a target.
pub spec fn no_angles_reach(arm: Arm, tolerance: Tolerance, target: Pose) -> Bool {
  opaque

  every angles: List<F64> {
    if trigonometry_holds(arm, angles, target) {
      not tolerance.allows(miss(arm.posture(angles).hand, target))
    }
  }
}

pub proof fn too_far_is_unreachable(arm: Arm, tolerance: Tolerance) {
  require tolerance.is_well_formed()

  claim every target: Pose {
    if is_ordinary_arm(arm, tolerance)
        and is_rigid(target.turn, 1e-14)
        and Envelope.new(arm, tolerance).shortfall(target) is not none {
      no_angles_reach(arm, tolerance, target)
    }
  } by {
    outside_is_unreached(arm, tolerance, target)
  }
}
