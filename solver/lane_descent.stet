// One adjustment of descent.stet's search for the exact grasp, made in every lane at once. No lane
// reads another's numbers, so a search gives the same answer whichever lane runs it.
//
// A search magnifies the smallest difference, so any change to how these round changes the plans.
// An array of rows that's copied whole goes through memory, so these take and store one at a time.

// reach.stet's line covers this file too, but without its own, `stet add` gives up on two guards.
must not panic

import math { pi, tau }
import ./chain { Joint }
import ./descent { damping_share, turn_weight }
import ./row {
  Points, Rotations, Row, compose, cross, difference, dot, in_every_lane, transform, z_axis,
}

// Keeps the equations solvable. Much less would be lost to rounding in F32.
const least_damping = 1e-6

// A movement of the hand: three rows for its position, and three for its turn.
pub type Motions = [Row; 6]

pub data Poses { turn: Rotations, at: Points }

// A joint in every lane. All but its angle is worked out again in each adjustment.
pub data LaneJoint {
  angle: Row = Row.all(0.0),
  // How its frame is turned from the one before.
  turn: Rotations = [Row.all(0.0); 4],
  at: Points = [Row.all(0.0); 3],
  axis: Points = [Row.all(0.0); 3],
}

pub inline fn Poses.identity() -> Poses {
  zero = Row.all(0.0)
  Poses { turn: [zero, zero, zero, Row.all(1.0)], at: [zero, zero, zero] }
}

pub inline fn store<n>(edit to: [Row; n], from: [Row; n]) {
  for i in 0..n { to[i] = from[i] }
}

// Works out where each joint is and what it turns about, and returns the hand's pose.
pub inline fn place_joints(shapes: [Joint], edit joints: [LaneJoint]) -> Poses {
  require joints.size == shapes.size

  // As one loop, this would be a chain too long for the processor to overlap with the next joint's.
  for j, shape in shapes {
    (sin, cos) = (joints[j].angle * 0.5).sin_cos()
    for i in 0..4 {
      joints[j].turn[i] = cos.mul_add(Row.all(shape.by_cos.parts[i]), sin * shape.by_sin.parts[i])
    }
  }

  zero = Row.all(0.0)
  var turn = [zero, zero, zero, Row.all(1.0)], at = [zero, zero, zero]
  for j, shape in shapes {
    store(edit turn, compose(turn, joints[j].turn))
    store(edit joints[j].at, at)
    store(edit joints[j].axis, z_axis(turn))
    store(edit at, transform(turn, at, in_every_lane(shape.next)))
  }

  Poses { turn: [turn[0], turn[1], turn[2], turn[3]], at: [at[0], at[1], at[2]] }
}

// Returns the motion that takes the hand to its target. A turn by an angle a counts as
// 2 sin(a / 2), which is nearly a when that's small, and needs no arctangent.
pub inline fn motion_between(hand: Poses, target: Poses) -> Motions {
  [x, y, z, w] = compose(target.turn, [hand.turn[0], hand.turn[1], hand.turn[2], -hand.turn[3]])
  short_way = Row.by_lane(k => F32(2.0 * turn_weight).copysign(w.lanes[k]))
  shift = difference(target.at, hand.at)
  [shift[0], shift[1], shift[2], x * short_way, y * short_way, z * short_way]
}

// Works out how the hand moves as each placed joint turns. That's zero where a joint is pressed
// against a limit.
pub inline fn find_columns(
  shapes: [Joint],
  joints: [LaneJoint],
  hand: Points,
  wanted: Motions,
  edit columns: [Motions],
) {
  require joints.size == shapes.size, columns.size == shapes.size

  for j, joint in joints {
    axis = [joint.axis[0], joint.axis[1], joint.axis[2]]
    [x, y, z] = cross(axis, difference(hand, joint.at))
    column = [x, y, z, axis[0] * turn_weight, axis[1] * turn_weight, axis[2] * turn_weight]
    if shapes[j].turns_fully() {
      store(edit columns[j], column)
      continue
    }

    (angle, limit) = (joint.angle, shapes[j].limit)
    outward = dot(column, wanted) * angle
    for i in 0..6 {
      columns[j][i] = Row.by_lane(k => {
        is_pressed = (angle.lanes[k].abs() >= limit) & (outward.lanes[k] >= 0.0)
        if is_pressed { 0.0 } else { column[i].lanes[k] }
      })
    }
  }
}

// Returns the y of descent.stet for `wanted`, whose square is `error`.
pub inline fn find_pull(columns: [Motions], wanted: Motions, error: Row) -> Motions {
  var matrix = [[Row.all(0.0); 6]; 6]
  for i in 0..6 { matrix[i][i] = error * F32(damping_share) + least_damping }
  for column in columns {
    for a in 0..6 {
      for b in 0..=a { matrix[a][b] = column[a].mul_add(column[b], matrix[a][b]) }
    }
  }

  solve_equations(matrix, wanted)
}

// Returns a joint's angle after an adjustment.
pub inline fn turned(angle: Row, shape: Joint, column: Motions, pull: Motions) -> Row {
  (moved, limit) = (angle + dot(column, pull), shape.limit)

  // Unlike `clamp`, these send a NaN to a limit, so an angle is always a number.
  kept = Row.by_lane(k => {
    raised = if moved.lanes[k] > -limit { moved.lanes[k] } else { -limit }
    if raised < limit { raised } else { limit }
  })

  if not shape.turns_fully() { return kept }
  Row.by_lane(k => {
    past = kept.lanes[k]
    if past.abs() > F32(pi) { past - F32(tau).copysign(past) } else { past }
  })
}

// Factors the matrix as L D Lᵀ. It's symmetric, so only its lower half is filled in.
inline fn solve_equations(take matrix: [Motions; 6], wanted: Motions) -> Motions {
  var sums = [wanted[0], wanted[1], wanted[2], wanted[3], wanted[4], wanted[5]]
  var factors = [[Row.all(0.0); 6]; 6]
  for pivot in 0..6 {
    inverse = Row.by_lane(k => 1.0 / matrix[pivot][pivot].lanes[k])
    for i in pivot + 1..6 {
      factor = -(matrix[i][pivot] * inverse)
      factors[i][pivot] = factor
      sums[i] = factor.mul_add(sums[pivot], sums[i])
      for j in pivot + 1..=i {
        matrix[i][j] = factor.mul_add(matrix[j][pivot], matrix[i][j])
      }
    }

    sums[pivot] *= inverse
  }

  for pivot in reverse 0..6 {
    for i in 0..pivot { sums[i] = factors[pivot][i].mul_add(sums[pivot], sums[i]) }
  }

  [sums[0], sums[1], sums[2], sums[3], sums[4], sums[5]]
}
