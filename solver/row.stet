// Arithmetic on all the lanes at once. Inside a `simd fn`, each of these becomes a few vector
// instructions. Every loop is over the lanes alone, since a loop over a quaternion's parts inside
// it would be vectorized the wrong way.
import vectors { Vec3 }

pub const width = 16

pub type Lane = Int where 0 <= it < width

// A bit for each lane.
pub type LaneSet = u16

// One number for each lane.
pub data Row { lanes: [F32; width] }

pub Row is vector

// A point for each lane, as x, y and z.
pub type Points = [Row; 3]

// A quaternion for each lane, as x, y, z and w.
pub type Rotations = [Row; 4]

pub inline fn Row.all(value: F32) -> Row { Row { lanes: [value; width] } }

pub inline fn Row.by_lane(value: fn(Lane) -> F32) -> Row {
  var row = Row.all(0.0)
  for k in 0..width { row.lanes[k] = value(k) }
  row
}

// Takes the lanes whose bits are set from `chosen`, and the rest from `other`.
pub inline fn Row.pick(lanes: LaneSet, chosen: Row, other: Row) -> Row {
  Row.by_lane(k => if (u32(lanes) >> k) & 1 == 1 { chosen.lanes[k] } else { other.lanes[k] })
}

pub inline fn Row.times(self, other: Row) -> Row { Row.by_lane(k => @lanes[k] * other.lanes[k]) }

pub inline fn Row.mul_add(self, factor: Row, addend: Row) -> Row {
  Row.by_lane(k => @lanes[k].mul_add(factor.lanes[k], addend.lanes[k]))
}

// Some processors can add while their multipliers are all busy.
inline fn Row.doubled(self) -> Row { self + self }

// Returns the sine and the cosine, to within 3e-7 for an angle of up to a quarter turn either way.
pub inline fn Row.sin_cos(self) -> (Row, Row) {
  square = self * self
  (
    self * quartic(square, [1.0, -0.16666657, 8.333025e-3, -1.980741e-4, 2.6019e-6]),
    quartic(square, [0.99999995, -0.49999905, 4.1663583e-2, -1.3853704e-3, 2.315393e-5]),
  )
}

inline fn quartic(x: Row, coefficients: [F32; 5]) -> Row {
  var sum = Row.all(coefficients[4])
  for power in reverse 0..4 { sum = sum.mul_add(x, Row.all(coefficients[power])) }
  sum
}

pub inline fn in_every_lane(point: Vec3<F32>) -> Points {
  [Row.all(point.x), Row.all(point.y), Row.all(point.z)]
}

pub inline fn dot<n>(a: [Row; n], b: [Row; n]) -> Row {
  var sum = Row.all(0.0)
  for i in 0..n { sum = a[i].mul_add(b[i], sum) }
  sum
}

pub inline fn difference(a: Points, b: Points) -> Points { [a[0] - b[0], a[1] - b[1], a[2] - b[2]] }

pub inline fn cross(a: Points, b: Points) -> Points {
  [ax, ay, az] = a
  [bx, by, bz] = b
  [ay.mul_add(bz, -(az * by)), az.mul_add(bx, -(ax * bz)), ax.mul_add(by, -(ay * bx))]
}

// The quaternions' product, which turns by `b` and then by `a`.
pub inline fn compose(a: Rotations, b: Rotations) -> Rotations {
  [ax, ay, az, aw] = a
  [bx, by, bz, bw] = b
  [
    aw.mul_add(bx, ax.mul_add(bw, ay.mul_add(bz, -(az * by)))),
    aw.mul_add(by, ay.mul_add(bw, az.mul_add(bx, -(ax * bz)))),
    aw.mul_add(bz, az.mul_add(bw, ax.mul_add(by, -(ay * bx)))),
    aw.mul_add(bw, -ax.mul_add(bx, ay.mul_add(by, az * bz))),
  ]
}

// Returns where `point` is, if the frame that it's given in is turned by `turn` and is at `origin`.
pub inline fn transform(turn: Rotations, origin: Points, point: Points) -> Points {
  [x, y, z, w] = turn
  first = cross([x, y, z], point)
  second = cross([x, y, z], first)
  var placed = [origin[0], origin[1], origin[2]]
  for i in 0..3 {
    placed[i] += w.mul_add(first[i], second[i]).doubled() + point[i]
  }

  [placed[0], placed[1], placed[2]]
}

// Returns where a turn takes the z axis.
pub inline fn z_axis(turn: Rotations) -> Points {
  [x, y, z, w] = turn
  [
    x.mul_add(z, w * y).doubled(),
    y.mul_add(z, -(w * x)).doubled(),
    1.0 - x.mul_add(x, y * y).doubled(),
  ]
}
