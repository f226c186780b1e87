// Arms, poses and boxes for the tests.
import math { pi }
import random { Rng }
import vectors { vec3 }
import ../../solver/arm { Arm, Link }
import ../../solver/corridor { Sway }
import ../../solver/geometry { Capsule, Point, Pose, Rotation, offset }
import ../../solver/goal { Tolerance }
import ../../solver/shelf { Bounds }

// A link that turns about z, `after` along x from the joint before it. Its body is 1 long.
pub fn flat_link(after: F64, low: F64 = -3.0, high: F64 = 3.0, speed: F64 = 1.0) -> Link {
  body = Capsule { from: vec3(0.0, 0.0, 0.0), to: vec3(1.0, 0.0, 0.0), radius: 0.05 }
  Link { mount: offset(after, 0.0, 0.0), axis: vec3(0.0, 0.0, 1.0), low, high, speed, body: [body] }
}

// Three links of length 1 that lie along x at angle 0. It has two ways to reach most poses in its
// plane, with the elbow on one side or the other.
pub fn flat_arm() -> Arm {
  Arm.new([flat_link(0.0), flat_link(1.0), flat_link(1.0)], offset(1.0, 0.0, 0.0))
}

pub fn between(edit rng: Rng, low: F64, high: F64) -> F64 { low + (high - low) * rng.float() }

pub fn any_point(edit rng: Rng, size: F64) -> Point {
  vec3(rng.float(), rng.float(), rng.float()) * (2.0 * size) - vec3(size, size, size)
}

// Its quaternion isn't of length 1.
pub fn any_pose(edit rng: Rng, size: F64) -> Pose {
  turn = Rotation { parts: [rng.normal(), rng.normal(), rng.normal(), rng.normal()] }
  Pose { turn, at: any_point(edit rng, size) }
}

// Returns a pose that's just this far from `hand`, in drawn directions.
pub fn displaced(edit rng: Rng, hand: Pose, distance: F64, angle: F64) -> Pose {
  tilt = Rotation.from_rotation_vector(any_direction(edit rng) * angle)
  Pose { turn: tilt.times(hand.turn), at: hand.at + any_direction(edit rng) * distance }
}

pub fn any_direction(edit rng: Rng) -> Point {
  vec3(rng.normal(), rng.normal(), rng.normal()).normalize_or_zero()
}

// Returns a crooked link. Its joint may be locked, have less or more than a turn, or have no end.
pub fn any_link(edit rng: Rng) -> Link {
  middle = between(edit rng, -4.0, 4.0)
  (below, above) = match rng.below(12) {
    0 => (0.0, 0.0)
    1 => (F64.infinity(), F64.infinity())
    2 => (0.0, F64.infinity())
    3 => (pi, pi)
    else => (between(edit rng, 0.5, 4.0), between(edit rng, 0.5, 4.0))
  }

  Link {
    mount: any_pose(edit rng, 0.3),
    axis: any_point(edit rng, 2.0),
    low: middle - below,
    high: middle + above,
    speed: between(edit rng, 0.5, 3.0),
    body: List.filled_by(rng.below(3), _ => Capsule {
      from: any_point(edit rng, 0.1),
      to: any_point(edit rng, 0.3),
      radius: between(edit rng, 0.0, 0.05),
    }),
  }
}

// Returns from one to nine links.
pub fn any_links(edit rng: Rng) -> List<Link> {
  List.filled_by(1 + rng.below(9), _ => any_link(edit rng))
}

// Returns angles that are within the limits.
pub fn any_angles(edit rng: Rng, links: [Link]) -> List<F64> {
  links.map(link => between(edit rng, max(link.low, -9.0), min(link.high, 9.0)))
}

// Returns angles that are up to a drawn size from these, which may be small or over a turn.
pub fn nearby(edit rng: Rng, angles: [F64]) -> List<F64> {
  size = 10.0.pow(between(edit rng, -3.0, 1.0))
  angles.map(angle => if rng.chance(0.3) { angle } else { angle + between(edit rng, -size, size) })
}

// Returns a box that stands across the flat arm's plane.
pub fn post(x: F64, y: F64, half_width: F64 = 0.1) -> Bounds {
  Bounds {
    low: vec3(x - half_width, y - half_width, -1.0),
    high: vec3(x + half_width, y + half_width, 1.0),
  }
}

// Returns up to four boxes, near enough to the origin that a crooked arm often hits one.
pub fn any_boxes(edit rng: Rng) -> List<Bounds> {
  List.filled_by(rng.below(5), _ => {
    low = any_point(edit rng, 0.7)
    Bounds { low, high: low + any_point(edit rng, 0.5).abs() }
  })
}

// Its numbers are multiples of a quarter, and most of them are zero.
fn grid_point(edit rng: Rng) -> Point {
  steps = [0.0, 0.0, 0.0, -0.0, 0.25, 0.5, -0.25]
  vec3(steps[rng.below(7)], steps[rng.below(7)], steps[rng.below(7)])
}

pub fn grid_pose(edit rng: Rng) -> Pose {
  var parts = [0.0; 4]
  parts[if rng.chance(0.5) { 3 } else { rng.below(4) }] = 1.0
  if rng.chance(0.3) { parts[rng.below(4)] = -1.0 }
  Pose { turn: Rotation { parts }, at: grid_point(edit rng) }
}

fn grid_link(edit rng: Rng) -> Link {
  limit = [0.0, 1.0, 3.0, 3.0, pi, F64.infinity()][rng.below(6)]
  Link {
    mount: grid_pose(edit rng),
    axis: [vec3(1.0, 0.0, 0.0), vec3(0.0, -1.0, 0.0), vec3(0.0, 0.0, 1.0)][rng.below(3)],
    low: -limit,
    high: limit,
    speed: 1.0,
    body: List.filled_by(rng.below(3), _ => Capsule {
      from: grid_point(edit rng),
      to: grid_point(edit rng),
      radius: 0.125 * F64(rng.below(3)),
    }),
  }
}

pub fn grid_arm(edit rng: Rng) -> Arm {
  Arm.new(List.filled_by(1 + rng.below(7), _ => grid_link(edit rng)), grid_pose(edit rng))
}

pub fn grid_boxes(edit rng: Rng) -> List<Bounds> {
  List.filled_by(rng.below(4), _ => {
    low = grid_point(edit rng) * 2.0 + 0.25
    Bounds { low, high: low + grid_point(edit rng).abs() }
  })
}

pub fn any_sway(edit rng: Rng) -> Sway {
  sizes = [1e-5, 1e-3, 0.02, 0.3, 10.0]
  Sway { distance: sizes[rng.below(5)], angle: sizes[rng.below(5)] }
}

pub fn any_tolerance(edit rng: Rng) -> Tolerance {
  sizes = [1e-4, 1e-3, 0.02, 0.3, 3.2]
  Tolerance { distance: sizes[rng.below(5)], angle: sizes[rng.below(5)] }
}
