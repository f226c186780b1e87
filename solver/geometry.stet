// The shapes that describe an arm and its surroundings. Lengths are in any one unit, and angles are
// in radians.
import vectors { Vec3 }
import extra/space

pub type Point = Vec3<F64>
pub type Rotation = space.Quat<F64>

// Where a frame is (`at`), and which way it faces (`turn`).
pub type Pose = space.Pose<F64>

// All the points that are within `radius` of a line segment. It's a ball if the ends are the same.
pub data Capsule { from: Point, to: Point, radius: F64 }

pub fn Capsule.is_well_formed(self) -> Bool {
  @from.is_finite() and @to.is_finite() and @radius.is_finite() and @radius >= 0.0
}

// Returns where a capsule is, if the frame that it's given in is at `frame`.
pub fn Capsule.placed(self, frame: Pose) -> Capsule {
  Capsule { ..self, from: frame.transform_point(@from), to: frame.transform_point(@to) }
}

// Returns the pose that moves a frame without turning it.
pub fn offset(x: F64, y: F64, z: F64) -> Pose {
  Pose { turn: Rotation.identity(), at: Point { x, y, z } }
}

// Returns the pose with its quaternion scaled to length 1, since any other length would stretch the
// arm. Returns none if a number isn't finite or the quaternion is zero.
pub fn normalized(pose: Pose) -> Pose? {
  if not pose.at.is_finite() { return none }

  // `normalize` squares the parts, so very large or small ones are brought near 1 first.
  [x, y, z, w] = pose.turn.parts
  largest = max(max(x.abs(), y.abs()), max(z.abs(), w.abs()))
  turn = Rotation { parts: [x / largest, y / largest, z / largest, w / largest] }
  Pose { turn: try turn.normalize(), at: pose.at }
}

// Returns an axis scaled to length 1, or none if it's zero or isn't finite.
pub fn direction_of(axis: Point) -> Point? { (axis / axis.max_abs_component()).normalize() }

// Returns the rotation by `angle` about an axis of length 1.
pub fn rotation_about(axis: Point, angle: F64) -> Rotation {
  part = axis * (angle / 2.0).sin()
  Rotation { parts: [part.x, part.y, part.z, (angle / 2.0).cos()] }
}
