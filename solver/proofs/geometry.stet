part of geometry

// A number that's divided by the largest of its kind is at most 1 in size, and the largest is 1.
proof fn scales_to_one(part: F64, largest: F64) {
  require part.abs() <= largest, largest.is_finite(), largest > 0.0

  claim (part / largest).abs() <= 1.0
  claim if part.abs() == largest { (part / largest).abs() >= 0.9 }

  prove if part == largest { part / largest >= 0.9 }
}

proof fn point_is_normalized(point: Point) {
  require point.x.abs() <= 1.0, point.y.abs() <= 1.0, point.z.abs() <= 1.0
  require point.x.abs() >= 0.9 or point.y.abs() >= 0.9 or point.z.abs() >= 0.9

  claim point.normalize() is some(unit) and is_direction(unit)

  prove point.length_squared() >= 0.5
}

proof fn turn_is_normalized(turn: Rotation) {
  require has_small_parts(turn), squared_size(turn) >= 0.5

  claim turn.normalize() is some(unit) and is_rigid(unit, 1e-14)
}

// The prover only follows rounding where each number has a range.
pub spec fn has_small_parts(turn: Rotation) -> Bool {
  [x, y, z, w] = turn.parts
  x.abs() <= 1.01 and y.abs() <= 1.01 and z.abs() <= 1.01 and w.abs() <= 1.01
}
