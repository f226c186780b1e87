// The solver as it would be written with no thought for speed: one grasp and one start at a time.
// `solve` has to give exactly these answers. A search magnifies the smallest difference, so the
// order of the F32 operations here is part of what's specified.
import math { pi, tau }
import reach { Arm, Failure, Move, Options, Plan, Pose, Reason, Shelf, Stall, Tolerance }
import ../solver/chain { Chain, Joint, LanePose }
import ../solver/descent { Attempt, Limits, descend }
import ../solver/envelope { Envelope }
import ../solver/geometry { normalized }
import ../solver/goal { miss }
import ../solver/rounding/pose { steps_toward }
import ../solver/starts { starting_poses }
import ../solver/turns { limit_slack }

type Outcome = found(List<F64>) | failed(Reason)

pub fn solve(arm: Arm, shelf: Shelf, from: [F64], grasps: [Pose], options: Options) -> Plan {
  var moves = List<Move>(), failures = List<Failure>()
  for grasp, pose in grasps {
    match outcome_of(arm, shelf, from, pose, options) {
      :found(angles) => moves.push(Move { grasp, angles, seconds: arm.travel_time(from, angles) })
      :failed(reason) => failures.push(Failure { grasp, reason })
    }
  }

  Plan { moves: moves.sorted_by(move => move.seconds), failures }
}

fn outcome_of(arm: Arm, shelf: Shelf, from: [F64], grasp: Pose, options: Options) -> Outcome {
  tolerance = options.tolerance
  target = normalized(grasp) else return :failed(:bad_pose)
  if Envelope.new(arm, tolerance).shortfall(target) is some(distance) {
    return :failed(:out_of_reach(distance))
  }

  starts = starting_poses(arm, from, options.starts, options.seed)
  attempts = search(arm, target, tolerance, starts, options.max_steps)
  first = choose(arm, shelf, from, target, tolerance, attempts)
  worthwhile = retried(arm, from, target, options, starts, attempts, first)
  outcome = choose(arm, shelf, from, target, tolerance, worthwhile)
  step = options.resolution else return outcome
  :found(move) = outcome else return outcome

  all = retried(arm, from, target, options, starts, attempts, none)
  var poses = candidates(arm, from, tolerance, all).filter_map(((angles, limits)) => {
    settled = settle(arm, shelf, from, target, tolerance, angles, limits)
    if settled is :found(found) { found } else { none }
  })

  poses.sort_by(angles => arm.travel_time(from, angles))
  poses.insert(0, move)
  rounded = poses.map(angles => on_steps(arm, shelf, target, tolerance, angles, step))
  rounded.first_where(one => one is :found(_))
    else rounded.first_where(one => one is :failed(:blocked(_)))
    else rounded[0]
}

fn on_steps(
  arm: Arm,
  shelf: Shelf,
  target: Pose,
  tolerance: Tolerance,
  angles: [F64],
  step: F64,
) -> Outcome {
  rounded =
    steps_toward(arm, target, tolerance, angles, step) else return stalled(arm, target, angles)
  examine(arm, shelf, target, tolerance, rounded)
}

// Retries the searches that stalled nearby, but for those that couldn't beat a `first` outcome.
fn retried(
  arm: Arm,
  from: [F64],
  target: Pose,
  options: Options,
  starts: [List<F64>],
  take attempts: List<Attempt>,
  first: Outcome?,
) -> List<Attempt> {
  tolerance = options.tolerance
  for s, edit attempt in attempts {
    if attempt.has_arrived or not (attempt.error <= near_error(arm, tolerance)) { continue }
    held = nearest_turns(arm, attempt.angles, from, slack_of(s, arm, tolerance))
    is_slower = first is some(:found(found))
      and 1.001 * arm.travel_time(from, held) > arm.travel_time(from, found)

    var tries = List<List<F64>>()
    if attempt.error > 1e-5 { tries.push(starts[s]) }
    if attempt.error > 1e-5 or not is_slower { tries.push(attempt.angles) }
    for angles in tries {
      again = descend(arm, target, tolerance, angles, options.max_steps, heading: :within_tolerance)
      if again.has_arrived and not attempt.has_arrived { attempt = again }
    }
  }

  attempts
}

fn near_error(arm: Arm, tolerance: Tolerance) -> F64 {
  2.0 * ((tolerance.distance / arm.scale()).powi(2) + (tolerance.angle / 4.0).powi(2))
}

fn slack_of(start: Int, arm: Arm, tolerance: Tolerance) -> F64 {
  if start == 0 { pi } else { limit_slack(arm, tolerance) }
}

fn candidates(
  arm: Arm,
  from: [F64],
  tolerance: Tolerance,
  attempts: [Attempt],
) -> List<(List<F64>, Limits)> {
  var poses = List<(List<F64>, Limits)>()
  for s, attempt in attempts {
    if not attempt.has_arrived { continue }
    slack = slack_of(s, arm, tolerance)
    held = nearest_turns(arm, attempt.angles, from, slack)
    is_near_a_limit = joints_of(arm).any(j => {
      link = arm.links[j]
      link.turns_fully() and min(held[j] - link.low, link.high - held[j]) <= slack
    })

    if is_near_a_limit { poses.push((held, :every_joint)) }
    poses.push((nearest_turns(arm, attempt.angles, from), :unless_full_turn))
  }

  poses.sorted_by(((angles, limits)) => {
    (if limits is :every_joint { 1.001 } else { 1.0 }) * arm.travel_time(from, angles)
  })
}

fn settle(
  arm: Arm,
  shelf: Shelf,
  from: [F64],
  target: Pose,
  tolerance: Tolerance,
  angles: [F64],
  limits: Limits,
) -> Outcome {
  outcome = examine(arm, shelf, target, tolerance, angles)
  if outcome is not :failed(:stalled(_)) { return outcome }
  var finished = descend(arm, target, tolerance, angles, 30, limits)
  if not finished.has_arrived and finished.error <= near_error(arm, tolerance) {
    finished = descend(arm, target, tolerance, finished.angles, 30, limits, :within_tolerance)
  }

  examine(arm, shelf, target, tolerance, nearest_turns(arm, finished.angles, from))
}

fn choose(
  arm: Arm,
  shelf: Shelf,
  from: [F64],
  target: Pose,
  tolerance: Tolerance,
  attempts: [Attempt],
) -> Outcome {
  var valid = List<List<F64>>(), first_blocked: Outcome? = none
  for (angles, limits) in candidates(arm, from, tolerance, attempts) {
    outcome = settle(arm, shelf, from, target, tolerance, angles, limits)
    if outcome is :failed(:blocked(_)) { first_blocked = first_blocked else outcome }
    if outcome is :found(found) {
      valid.push(found)
      if limits is :unless_full_turn
          and joints_of(arm).all(j => (found[j] - angles[j]).abs() <= pi) {
        break
      }
    }
  }

  if valid.min_by(angles => arm.travel_time(from, angles)) is some(found) { return :found(found) }
  nearest = attempts.min_by(attempt => attempt.error) else panic("there's at least one start")
  first_blocked
    else examine(arm, shelf, target, tolerance, nearest_turns(arm, nearest.angles, from))
}

fn joints_of(arm: Arm) -> List<Int> { List.filled_by(arm.links.size, j => j) }

fn nearest_turns(arm: Arm, angles: [F64], from: [F64], slack: F64 = 0.0) -> List<F64> {
  List.filled_by(angles.size, i => arm.links[i].nearest_turn(angles[i], from[i], slack))
}

fn examine(arm: Arm, shelf: Shelf, target: Pose, tolerance: Tolerance, angles: [F64]) -> Outcome {
  posture = arm.posture(angles)
  if not tolerance.allows(miss(posture.hand, target)) { return stalled(arm, target, angles) }
  if shelf.contact(arm, posture) is some(contact) { return :failed(:blocked(contact)) }
  :found(angles)
}

fn stalled(arm: Arm, target: Pose, angles: [F64]) -> Outcome {
  var joints_at_limit = List<Int>()
  for i, link in arm.links {
    if not link.turns_fully() and not (link.low < angles[i] < link.high) { joints_at_limit.push(i) }
  }

  :failed(:stalled(Stall { miss: miss(arm.posture(angles).hand, target), joints_at_limit }))
}

// Returns where the F32 search ends from each start.
pub fn search(
  arm: Arm,
  target: Pose,
  tolerance: Tolerance,
  starts: [List<F64>],
  max_adjustments: Int,
) -> List<Attempt> {
  chain = Chain.new(arm, starts[0])
  allowed = [tolerance.distance / arm.scale(), 0.5 * (min(tolerance.angle, pi) / 2.0).sin()]
  aim = allowed.map(size => F32((0.9 * size).powi(2)))
  most = allowed.map(size => F32((size + 1e-5).powi(2)))
  starts.map(start => {
    var angles = List.filled_by(start.size, j => chain.lane_angle(j, start[j]))
    var to_beat = F32.infinity(), idle = 0, adjustments = 0
    loop {
      (columns, wanted) = linearize(chain.joints, angles, chain.lane_target(target))
      (shift, turn) = (dot(wanted[..3], wanted[..3]), dot(wanted[3..], wanted[3..]))
      error = shift + turn
      is_done = (shift <= aim[0] and turn <= aim[1]) or error <= 1e-10
      has_arrived = shift <= most[0] and turn <= most[1]
      if error < to_beat { (to_beat, idle) = (error * 0.9, 0) } else { idle += 1 }
      if is_done or idle == 5 or adjustments == max_adjustments {
        ended = List.filled_by(angles.size, j => chain.arm_angle(j, angles[j]))
        return Attempt { angles: ended, error: F64(error), has_arrived }
      }

      adjust(chain.joints, edit angles, columns, wanted, error)
      adjustments += 1
    }
  })
}

type Vector = [F32; 3]
type Quaternion = [F32; 4]
type Motion = [F32; 6]

// Returns how the hand moves as each joint turns, and the motion that takes it to the target.
fn linearize(joints: [Joint], angles: [F32], target: LanePose) -> (List<Motion>, Motion) {
  var turn: Quaternion = [0.0, 0.0, 0.0, 1.0], at: Vector = [0.0; 3]
  var places = List<(Vector, Vector)>()
  for j, joint in joints {
    half = angles[j] * 0.5
    sin = half * quartic(half * half, [1.0, -0.16666657, 8.333025e-3, -1.980741e-4, 2.6019e-6])
    cos = quartic(half * half, [0.99999995, -0.49999905, 4.1663583e-2, -1.3853704e-3, 2.315393e-5])
    var own: Quaternion = [0.0; 4]
    for i in 0..4 {
      own[i] = cos.mul_add(joint.by_cos.parts[i], sin * joint.by_sin.parts[i])
    }

    turn = compose(turn, own)

    [x, y, z, w] = turn
    axis: Vector = [
      x.mul_add(z, w * y) * 2.0,
      y.mul_add(z, -(w * x)) * 2.0,
      x.mul_add(x, y * y).mul_add(-2.0, 1.0),
    ]

    places.push((at, axis))
    next = [joint.next.x, joint.next.y, joint.next.z]
    first = cross([x, y, z], next)
    second = cross([x, y, z], first)
    for i in 0..3 {
      at[i] += w.mul_add(first[i], second[i]).mul_add(2.0, next[i])
    }
  }

  columns = places.map(((place, axis)) => {
    [x, y, z] = cross(axis, [at[0] - place[0], at[1] - place[1], at[2] - place[2]])
    column: Motion = [x, y, z, axis[0] * 0.25, axis[1] * 0.25, axis[2] * 0.25]
    column
  })

  [x, y, z, w] = compose(target.turn.parts, [turn[0], turn[1], turn[2], -turn[3]])
  way = F32(0.5).copysign(w)
  goal = target.at
  (columns, [goal.x - at[0], goal.y - at[1], goal.z - at[2], x * way, y * way, z * way])
}

fn adjust(
  joints: [Joint],
  edit angles: [F32],
  take columns: List<Motion>,
  wanted: Motion,
  error: F32,
) {
  var matrix = [[F32(0.0); 6]; 6]
  for i in 0..6 { matrix[i][i] = error * 0.1 + 1e-6 }
  for j, edit column in columns {
    if angles[j].abs() >= joints[j].limit and dot(column, wanted) * angles[j] >= 0.0 {
      column = [0.0; 6]
    }

    for a in 0..6 {
      for b in 0..=a { matrix[a][b] = column[a].mul_add(column[b], matrix[a][b]) }
    }
  }

  var factors = [[F32(0.0); 6]; 6], pull = wanted
  for pivot in 0..6 {
    inverse = 1.0 / matrix[pivot][pivot]
    for a in pivot + 1..6 {
      factor = -(matrix[a][pivot] * inverse)
      factors[a][pivot] = factor
      pull[a] = factor.mul_add(pull[pivot], pull[a])
      for b in pivot + 1..=a {
        matrix[a][b] = factor.mul_add(matrix[b][pivot], matrix[a][b])
      }
    }

    pull[pivot] *= inverse
  }

  for pivot in reverse 0..6 {
    for a in 0..pivot { pull[a] = factors[pivot][a].mul_add(pull[pivot], pull[a]) }
  }

  for j, edit angle in angles {
    angle += dot(columns[j], pull)
    if not (angle > -joints[j].limit) { angle = -joints[j].limit }
    if not (angle < joints[j].limit) { angle = joints[j].limit }
    if joints[j].turns_fully() and angle.abs() > F32(pi) { angle -= F32(tau).copysign(angle) }
  }
}

fn quartic(x: F32, terms: [F32; 5]) -> F32 {
  terms[4].mul_add(x, terms[3]).mul_add(x, terms[2]).mul_add(x, terms[1]).mul_add(x, terms[0])
}

fn dot(a: [F32], b: [F32]) -> F32 {
  var sum = F32(0.0)
  for i, part in a { sum = part.mul_add(b[i], sum) }
  sum
}

fn cross(a: Vector, b: Vector) -> Vector {
  [ax, ay, az] = a
  [bx, by, bz] = b
  [ay.mul_add(bz, -(az * by)), az.mul_add(bx, -(ax * bz)), ax.mul_add(by, -(ay * bx))]
}

fn compose(a: Quaternion, b: Quaternion) -> Quaternion {
  [ax, ay, az, aw] = a
  [bx, by, bz, bw] = b
  [
    aw.mul_add(bx, ax.mul_add(bw, ay.mul_add(bz, -(az * by)))),
    aw.mul_add(by, ay.mul_add(bw, az.mul_add(bx, -(ax * bz)))),
    aw.mul_add(bz, az.mul_add(bw, ax.mul_add(by, -(ay * bx)))),
    aw.mul_add(bw, -ax.mul_add(bx, ay.mul_add(by, az * bz))),
  ]
}
