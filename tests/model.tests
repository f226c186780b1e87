// A slow model of an arm, written from the textbook with 4 by 4 matrices. It calls nothing of the
// package's, or of the quaternion library that the package uses.
import ../solver/arm { Link }
import ../solver/geometry { Point, Pose }
import ../solver/shelf { Bounds }

pub type Matrix = [[F64; 4]; 4]

fn product(a: Matrix, b: Matrix) -> Matrix {
  var result = [[0.0; 4]; 4]
  for i in 0..4 {
    for j in 0..4 {
      for k in 0..4 { result[i][j] += a[i][k] * b[k][j] }
    }
  }

  result
}

pub fn matrix_of(pose: Pose) -> Matrix {
  [x, y, z, w] = pose.turn.parts
  s = 2.0 / (x * x + y * y + z * z + w * w)
  [
    [1.0 - s * (y * y + z * z), s * (x * y - z * w), s * (x * z + y * w), pose.at.x],
    [s * (x * y + z * w), 1.0 - s * (x * x + z * z), s * (y * z - x * w), pose.at.y],
    [s * (x * z - y * w), s * (y * z + x * w), 1.0 - s * (x * x + y * y), pose.at.z],
    [0.0, 0.0, 0.0, 1.0],
  ]
}

// Rodrigues' formula.
fn turning(axis: Point, angle: F64) -> Matrix {
  length = (axis.x * axis.x + axis.y * axis.y + axis.z * axis.z).sqrt()
  (x, y, z) = (axis.x / length, axis.y / length, axis.z / length)
  (s, c, t) = (angle.sin(), angle.cos(), 1.0 - angle.cos())
  [
    [t * x * x + c, t * x * y - s * z, t * x * z + s * y, 0.0],
    [t * x * y + s * z, t * y * y + c, t * y * z - s * x, 0.0],
    [t * x * z - s * y, t * y * z + s * x, t * z * z + c, 0.0],
    [0.0, 0.0, 0.0, 1.0],
  ]
}

// Returns the frame of each link, and then the hand's.
pub fn frames(links: [Link], hand: Pose, angles: [F64]) -> List<Matrix> {
  var result = List<Matrix>()
  for i, link in links {
    own = product(matrix_of(link.mount), turning(link.axis, angles[i]))
    result.push(if i == 0 { own } else { product(result[i - 1], own) })
  }

  result.push(product(result[links.size - 1], matrix_of(hand)))
  result
}

// Returns the distance between two frames' origins.
pub fn distance(a: Matrix, b: Matrix) -> F64 {
  [0, 1, 2].sum(i => (a[i][3] - b[i][3]).powi(2)).sqrt()
}

// Returns the angle between two frames, from how far their axes are apart.
pub fn angle(a: Matrix, b: Matrix) -> F64 {
  squares = [0, 1, 2].sum(i => [0, 1, 2].sum(j => (a[i][j] - b[i][j]).powi(2)))
  2.0 * min((squares / 8.0).sqrt(), 1.0).asin()
}

// Returns the angles at `count + 1` evenly spaced moments of a leg, from its start to its end.
pub fn moments(from: [F64], to: [F64], count: Int) -> List<List<F64>> {
  List.filled_by(count + 1, k => {
    share = F64(k) / F64(count)
    List.filled_by(from.size, i => (1.0 - share) * from[i] + share * to[i])
  })
}

// Returns a frame that's moved to a point that's given in it.
pub fn moved(frame: Matrix, to: Point) -> Matrix {
  var result = frame
  for i in 0..3 {
    result[i][3] += frame[i][0] * to.x + frame[i][1] * to.y + frame[i][2] * to.z
  }

  result
}

// Returns how far a frame's origin is from the segment between two others', by a ternary search.
pub fn distance_to_segment(frame: Matrix, from: Matrix, to: Matrix) -> F64 {
  var low = 0.0, high = 1.0
  for _ in 0..80 {
    (a, b) = (low + (high - low) / 3.0, high - (high - low) / 3.0)
    if distance_to_mix(frame, from, to, a) < distance_to_mix(frame, from, to, b) {
      high = b
    } else {
      low = a
    }
  }

  distance_to_mix(frame, from, to, low)
}

fn distance_to_mix(frame: Matrix, from: Matrix, to: Matrix, share: F64) -> F64 {
  [0, 1, 2].sum(i => (frame[i][3] - (1.0 - share) * from[i][3] - share * to[i][3]).powi(2)).sqrt()
}

fn distance_to_box(frame: Matrix, point: Point, box: Bounds) -> F64 {
  (low, high) = ([box.low.x, box.low.y, box.low.z], [box.high.x, box.high.y, box.high.z])
  var squares = 0.0
  for i in 0..3 {
    placed = frame[i][0] * point.x + frame[i][1] * point.y + frame[i][2] * point.z + frame[i][3]
    outside = max(0.0, max(low[i] - placed, placed - high[i]))
    squares += outside * outside
  }

  squares.sqrt()
}

// Returns the room between a link and a box, which is at most 0 if they touch. The distance along a
// segment is convex, so a ternary search finds its least value, to within 1e-10.
pub fn gap(link: Link, frame: Matrix, box: Bounds) -> F64 {
  var least = F64.infinity()
  for part in link.body {
    var a = part.from, b = part.to
    for _ in 0..60 {
      (near_a, near_b) = (a + (b - a) / 3.0, b - (b - a) / 3.0)
      if distance_to_box(frame, near_a, box) < distance_to_box(frame, near_b, box) {
        b = near_b
      } else {
        a = near_a
      }
    }

    least = min(least, distance_to_box(frame, a, box) - part.radius)
  }

  least
}

// Returns the least room between any link and any box.
pub fn least_gap(links: [Link], placed: [Matrix], boxes: [Bounds]) -> F64 {
  var least = F64.infinity()
  for i, link in links {
    for box in boxes { least = min(least, gap(link, placed[i], box)) }
  }

  least
}
