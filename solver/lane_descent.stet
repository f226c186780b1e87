// One step of the search in descent.stet, taken in every lane at once. No lane reads another's
// numbers, so a search gives the same answer whichever lane runs it.
import math { pi, tau }
import ./chain { Joint }
import ./descent { damping_share, turn_weight }
import ./row {
  Points, Rotations, Row, compose, cross, difference, dot, in_every_lane, transform, z_axis,
}

// Keeps the equations solvable. Much less would be lost to rounding in F32.
const least_damping = 1e-6

// A movement of the hand: three rows for its position, and three for its turn.
pub type Motions = [Row; 6]

pub data Poses { turn: Rotations, at: Points }

// A joint in every lane. All but its angle is worked out again in each step.
pub type LaneJoint { shape: Joint, pub angle: Row, at: Points, axis: Points, column: Motions }

pub fn LaneJoint.new(shape: Joint) -> LaneJoint {
  zero = Row.all(0.0)
  LaneJoint { shape, angle: zero, at: [zero; 3], axis: [zero; 3], column: [zero; 6] }
}

pub inline fn Poses.identity() -> Poses {
  zero = Row.all(0.0)
  Poses { turn: [zero, zero, zero, Row.all(1.0)], at: [zero; 3] }
}

// Works out where each joint is and what it turns about, and returns the hand's pose.
pub inline fn place_joints(edit joints: [LaneJoint]) -> Poses {
  var frame = Poses.identity()
  for edit joint in joints {
    (sin, cos) = (joint.angle * 0.5).sin_cos()
    var own = [Row.all(0.0); 4]
    for i in 0..4 {
      own[i] = cos.mul_add(Row.all(joint.shape.by_cos.parts[i]), sin * joint.shape.by_sin.parts[i])
    }

    frame.turn = compose(frame.turn, own)
    joint.at = frame.at
    joint.axis = z_axis(frame.turn)
    frame.at = transform(frame.turn, frame.at, in_every_lane(joint.shape.next))
  }

  frame
}

// Returns the motion that takes the hand to its target. A turn by an angle a counts as
// 2 sin(a / 2), which is nearly a when that's small, and needs no arctangent.
pub inline fn motion_between(hand: Poses, target: Poses) -> Motions {
  [x, y, z, w] = compose(target.turn, [hand.turn[0], hand.turn[1], hand.turn[2], -hand.turn[3]])
  short_way = Row.by_lane(k => F32(2.0 * turn_weight).copysign(w.lanes[k]))
  shift = difference(target.at, hand.at)
  [shift[0], shift[1], shift[2], x * short_way, y * short_way, z * short_way]
}

// Turns the joints toward `wanted`, whose square is `error`. They have to have been placed.
pub inline fn step(edit joints: [LaneJoint], hand: Points, wanted: Motions, error: Row) {
  var matrix = [[Row.all(0.0); 6]; 6]
  for i in 0..6 { matrix[i][i] = error * F32(damping_share) + least_damping }

  for edit joint in joints {
    column = joint.column_for(hand, wanted)
    joint.column = column
    for i in 0..6 {
      for j in 0..=i { matrix[i][j] = column[i].mul_add(column[j], matrix[i][j]) }
    }
  }

  pull = solve_equations(matrix, wanted)
  for edit joint in joints { joint.turn_by(dot(joint.column, pull)) }
}

// Returns how the hand moves as this joint turns, or zero where it's pressed against a limit.
inline fn LaneJoint.column_for(self, hand: Points, wanted: Motions) -> Motions {
  [x, y, z] = cross(@axis, difference(hand, @at))
  var column = [x, y, z, @axis[0] * turn_weight, @axis[1] * turn_weight, @axis[2] * turn_weight]
  outward = dot(column, wanted) * @angle
  for i in 0..6 {
    part = column[i]
    column[i] = Row.by_lane(k => {
      is_pressed = (@angle.lanes[k].abs() >= @shape.limit) & (outward.lanes[k] >= 0.0)
      if is_pressed { 0.0 } else { part.lanes[k] }
    })
  }

  column
}

inline fn LaneJoint.turn_by(edit self, change: Row) {
  (turned, limit) = (@angle + change, @shape.limit)
  @angle = Row.by_lane(k => {
    // Unlike `clamp`, these send a NaN to a limit, so an angle is always a number.
    raised = if turned.lanes[k] > -limit { turned.lanes[k] } else { -limit }
    angle = if raised < limit { raised } else { limit }
    if angle.abs() > F32(pi) { angle - F32(tau).copysign(angle) } else { angle }
  })
}

// Factors the matrix as L D Lᵀ. It's symmetric, so only its lower half is filled in.
inline fn solve_equations(take matrix: [Motions; 6], take sums: Motions) -> Motions {
  var factors = [[Row.all(0.0); 6]; 6]
  for pivot in 0..6 {
    inverse = Row.by_lane(k => 1.0 / matrix[pivot][pivot].lanes[k])
    for i in pivot + 1..6 {
      factor = -(matrix[i][pivot] * inverse)
      factors[i][pivot] = factor
      sums[i] = factor.mul_add(sums[pivot], sums[i])
      for j in pivot + 1..=i {
        matrix[i][j] = factor.mul_add(matrix[j][pivot], matrix[i][j])
      }
    }

    sums[pivot] *= inverse
  }

  for pivot in reverse 0..6 {
    for i in 0..pivot { sums[i] = factors[pivot][i].mul_add(sums[pivot], sums[i]) }
  }

  sums
}
