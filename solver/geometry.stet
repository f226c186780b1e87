// The shapes that describe an arm and its surroundings. Lengths are in any one unit, and angles are
// in radians.
import vectors { Vec3, vec3 }
import extra/space

part proofs/geometry

pub type Point = Vec3<F64>
pub type Rotation = space.Quat<F64>

// Where a frame is (`at`), and which way it faces (`turn`).
pub type Pose = space.Pose<F64>

// All the points that are within `radius` of a line segment. It's a ball if the ends are the same.
pub data Capsule { from: Point, to: Point, radius: F64 }

pub fn Capsule.is_well_formed(self) -> Bool {
  @from.is_finite() and @to.is_finite() and @radius.is_finite() and @radius >= 0.0
}

// Returns where a capsule is, if the frame that it's given in is at `frame`.
pub fn Capsule.placed(self, frame: Pose) -> Capsule {
  Capsule { ..self, from: frame.transform_point(@from), to: frame.transform_point(@to) }
}

// Returns the pose that moves a frame without turning it.
pub fn offset(x: F64, y: F64, z: F64) -> Pose {
  Pose { turn: Rotation.identity(), at: Point { x, y, z } }
}

pub spec fn squared_size(turn: Rotation) -> F64 {
  [x, y, z, w] = turn.parts
  x * x + y * y + z * z + w * w
}

// A quaternion's squared length is within `error` of 1, so it turns things without stretching them.
pub spec fn is_rigid(turn: Rotation, error: F64) -> Bool {
  (squared_size(turn) - 1.0).abs() <= error
}

// A point's length is 1, apart from rounding.
pub spec fn is_direction(point: Point) -> Bool { (point.length_squared() - 1.0).abs() <= 1e-14 }

// Returns the pose with its quaternion scaled to length 1, since any other length would stretch the
// arm. Returns none if a number isn't finite or the quaternion is zero.
pub fn normalized(pose: Pose) -> Pose? {
  claim if result is some(unit) { is_rigid(unit.turn, 1e-14) and identical(unit.at, pose.at) }
  claim (result is not none)
    == (pose.at.is_finite()
      and pose.turn.parts.all(part => part.is_finite())
      and pose.turn.parts.any(part => part != 0.0))

  if not pose.at.is_finite() { return none }

  // `normalize` squares the parts, so very large or small ones are brought near 1 first.
  [x, y, z, w] = pose.turn.parts
  largest = max(max(x.abs(), y.abs()), max(z.abs(), w.abs()))
  if not (largest.is_finite() and largest > 0.0) { return none }
  turn = Rotation { parts: [x / largest, y / largest, z / largest, w / largest] }
  proof {
    scales_to_one(x, largest)
    scales_to_one(y, largest)
    scales_to_one(z, largest)
    scales_to_one(w, largest)
    turn_is_normalized(turn)
  }

  Pose { turn: try turn.normalize(), at: pose.at }
}

// Returns an axis scaled to length 1, or none if it's zero or isn't finite.
pub fn direction_of(axis: Point) -> Point? {
  claim if result is some(unit) { is_direction(unit) }
  claim (result is not none)
    == (axis.is_finite() and (axis.x != 0.0 or axis.y != 0.0 or axis.z != 0.0))

  largest = axis.max_abs_component()
  if not (axis.is_finite() and largest > 0.0) { return none }
  proof {
    scales_to_one(axis.x, largest)
    scales_to_one(axis.y, largest)
    scales_to_one(axis.z, largest)
    point_is_normalized(axis / largest)
  }

  (axis / largest).normalize()
}

// Returns the shortest rotation that turns the z axis onto a direction.
pub fn turn_from_z(direction: Point) -> Rotation {
  proved require is_direction(direction)

  prove direction.x.abs() <= 2.0 and direction.y.abs() <= 2.0 and direction.z.abs() <= 2.0
  Rotation.rotation_between(vec3(0.0, 0.0, 1.0), direction) else never
}

// Returns the rotation by `angle` about an axis of length 1.
pub fn rotation_about(axis: Point, angle: F64) -> Rotation {
  part = axis * (angle / 2.0).sin()
  Rotation { parts: [part.x, part.y, part.z, (angle / 2.0).cos()] }
}
