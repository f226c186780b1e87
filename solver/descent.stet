// Damped least squares from one starting pose, written plainly in F64. The lanes are tested against
// it. It finishes their searches when a tolerance is too fine for F32, and unlike them, it can give
// up the hand's turn for its position, or its position for its turn.
//
// Each adjustment solves (J Jᵀ + damping) y = error, and turns the joints by Jᵀ y. J has a column
// for each joint, which says how the hand moves as that joint turns. The damping shrinks with the
// error, so adjustments are cautious far from the target, and as quick as Newton's method near it.
import math { pi, tau }
import ./arm { Arm, Link, Posture }
import ./gap { Gap }
import ./geometry { Point, Pose }
import ./goal { Miss, Tolerance, gap_length, turn_between }

// In an error, distances count in arm lengths, and a radian counts as this many.
pub const turn_weight = 0.25

// The damping is this much of the squared error. An adjustment is then at most 1 / (2 √0.1), or 1.6
// radians.
pub const damping_share = 0.1

// A search has stalled once `patience` adjustments in a row fail to bring the squared error under
// this share of what it last was.
pub const progress = 0.9
pub const patience = 5

// Where one search ended. The error is squared, and is only good for comparing attempts.
pub data Attempt { angles: List<F64>, error: F64, has_arrived: Bool }

// A movement of the hand: three numbers for its position, and three for its turn.
type Motion = [F64; 6]

// Whose limits a search keeps. A joint that can make a full turn may be let past its own, as
// `Link.nearest_turn` can undo that.
pub type Limits = every_joint | unless_full_turn

fn Limits.apply_to(self, link: Link) -> Bool { self is :every_joint or not link.turns_fully() }

// What a search heads for. Either way, it stops once it's within the tolerance. But if the exact
// grasp can't be met, heading for it spreads the miss over position and turn, whatever's allowed.
//
// `leeway` is a share of the tolerance. A search closes in on that from outside, so it needs the
// rest in order to arrive. `least_damping` keeps the equations solvable where the arm can't move
// the hand in every direction. Gaps that hardly count need more, or rounding would steer the
// adjustments.
pub table Heading  | leeway: F64 | least_damping: F64 {
  exact_grasp      | 0.0         | 1e-12
  within_tolerance | 0.9999      | 1e-8
}

pub fn descend(
  arm: Arm,
  target: Pose,
  tolerance: Tolerance,
  start: [F64],
  max_adjustments: Int,
  limits: Limits = :unless_full_turn,
  heading: Heading = :exact_grasp,
) -> Attempt {
  require start.size == arm.links.size

  claim result.angles.size == start.size

  // No turn is more than pi, so a tolerance of pi has no edge to close in on.
  angle = heading.leeway * if tolerance.angle < pi { tolerance.angle } else { tau }
  (distance, scale) = (heading.leeway * tolerance.distance, arm.scale())
  var best = Attempt { angles: copy start, error: F64.infinity(), has_arrived: false }
  var angles = copy start, to_beat = F64.infinity(), idle = 0
  for _ in 0..=max_adjustments {
    invariant 0 <= idle < patience

    posture = arm.posture(angles)
    gaps = Gaps {
      shift: Gap { whole: target.at - posture.hand.at, leeway: distance },
      turn: Gap { whole: turn_between(posture.hand, target), leeway: angle },
      scale,
    }

    wanted = gaps.wanted()
    error = math.dot(wanted, wanted)
    if tolerance.allows(gaps.miss()) { return Attempt { angles, error, has_arrived: true } }
    if error < best.error { best = Attempt { angles, error, has_arrived: false } }
    if error < to_beat { (to_beat, idle) = (error * progress, 0) } else { idle += 1 }
    if idle == patience { break }
    adjust(arm, limits, posture, gaps, damping_share * error + heading.least_damping, edit angles)
  }

  best
}

// A pose that's within the tolerance has at most half this error. So a search for the exact grasp
// that ends with more has no such pose nearby, even if it stalled a little early.
pub fn near_error(arm: Arm, tolerance: Tolerance) -> F64 {
  2.0 * ((tolerance.distance / arm.scale()).powi(2) + (tolerance.angle * turn_weight).powi(2))
}

// How far the hand is from its target. `scale` is the arm's length.
type Gaps { shift: Gap, turn: Gap, scale: F64 }

fn Gaps.miss(self) -> Miss {
  Miss { distance: gap_length(@shift.whole), angle: gap_length(@turn.whole) }
}

fn Gaps.wanted(self) -> Motion { @motion(@shift.excess(), @turn.excess()) }

fn Gaps.weigh(self, shift: Point, turn: Point) -> Motion {
  @motion(@shift.weigh(shift), @turn.weigh(turn))
}

fn Gaps.motion(self, shift: Point, turn: Point) -> Motion {
  (a, b) = (shift / @scale, turn * turn_weight)
  [a.x, a.y, a.z, b.x, b.y, b.z]
}

fn adjust(
  arm: Arm,
  limits: Limits,
  posture: Posture,
  gaps: Gaps,
  damping: F64,
  edit angles: [F64],
) {
  require posture.links.size == arm.links.size, angles.size == arm.links.size

  wanted = gaps.wanted()
  var columns = List<Motion>()
  columns.reserve(arm.links.size)
  for i, link in arm.links {
    axis = posture.links[i].turn.rotate(link.axis)
    column = gaps.weigh(axis.cross(posture.hand.at - posture.links[i].at), axis)

    // A joint that's pressed against a limit is left out, so that the others make up for it.
    is_held = limits.apply_to(link) and is_pressed(link, angles[i], math.dot(column, wanted))
    columns.push(if is_held { [0.0; 6] } else { column })
  }

  var matrix = [[0.0; 6]; 6]
  for row in 0..6 {
    for other in 0..6 {
      matrix[row][other] = columns.sum(column => column[row] * column[other])
    }

    matrix[row][row] += damping
  }

  pull = solve_equations(matrix, wanted)
  for i, link in arm.links {
    angles[i] += math.dot(columns[i], pull)
    if limits.apply_to(link) { angles[i] = angles[i].clamp(link.low, link.high) }
  }
}

fn is_pressed(link: Link, angle: F64, direction: F64) -> Bool {
  if direction > 0.0 { angle >= link.high } else { angle <= link.low }
}

// Gauss-Jordan elimination. The matrix is positive definite, so it needs no pivoting.
fn solve_equations(take matrix: [Motion; 6], take sums: Motion) -> Motion {
  for pivot in 0..6 {
    for row in 0..6 {
      if row == pivot { continue }
      factor = matrix[row][pivot] / matrix[pivot][pivot]
      for other in 0..6 { matrix[row][other] -= factor * matrix[pivot][other] }
      sums[row] -= factor * sums[pivot]
    }
  }

  for row in 0..6 { sums[row] /= matrix[row][row] }
  sums
}
