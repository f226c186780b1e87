// Runs many searches at once, one in each SIMD lane.
//
// Searches take very different numbers of steps, so no lane waits for the others: as soon as its
// own search ends, it's given the next one.
import masks { bitmask_x16 }
import math { pi }
import ./arm { Arm }
import ./chain { Chain, LanePose }
import ./descent { Attempt, patience, progress, turn_weight }
import ./geometry { Pose }
import ./goal { Tolerance }
import ./lane_descent { LaneJoint, Motions, Poses, motion_between, place_joints, step }
import ./row { Lane, Row, dot, width }

// The lanes aim at this share of the tolerance, which leaves room for their rounding.
const aim = 0.9

// A squared error that F32 can't be relied on to get much under. It's 1e-5 arm lengths.
const finest_error = 1e-10

// A bit for each lane.
type LaneSet = u16

const every_lane: LaneSet = 0xffff

// Returns an attempt for each target and start, with each target's side by side.
pub fn search(
  arm: Arm,
  targets: [Pose],
  tolerance: Tolerance,
  starts: [List<F64>],
  max_steps: Int,
) -> List<Attempt> {
  require starts.size > 0

  chain = Chain.new(arm, starts[0])
  run(
    chain,
    targets.map(target => chain.lane_target(target)),
    starts.map(start => chain.lane_angles(start)),
    Aim.new(arm, tolerance),
    max_steps,
  )
}

// The tolerance, as limits on the squares of a motion's two halves.
type Aim { shift: F32, turn: F32 }

fn Aim.new(arm: Arm, tolerance: Tolerance) -> Aim {
  shift = tolerance.distance / arm.scale()
  turn = turn_weight * 2.0 * (min(tolerance.angle, pi) / 2.0).sin()
  Aim { shift: F32((aim * shift).powi(2)), turn: F32((aim * turn).powi(2)) }
}

simd fn run(
  chain: Chain,
  targets: [LanePose],
  starts: [List<F32>],
  goal: Aim,
  max_steps: Int,
) -> List<Attempt> {
  var attempts =
    List.filled(targets.size * starts.size, Attempt { angles: [], error: 0.0, has_arrived: false })
  var joints = chain.joints.map(shape => LaneJoint.new(shape))
  var lanes = Lanes {}, free = every_lane, next = 0
  loop {
    while free != 0 and next < attempts.size {
      lane = free.trailing_zeros()
      free &= free - 1
      lanes.begin(lane, next, targets[next / starts.size], max_steps)
      for j, angle in starts[next % starts.size] { joints[j].angle.lanes[lane] = angle }
      next += 1
    }

    if free == every_lane { return attempts }

    hand = place_joints(edit joints)
    wanted = motion_between(hand, lanes.target)
    [x, y, z, a, b, c] = wanted
    (shift, turn) = (dot([x, y, z], [x, y, z]), dot([a, b, c], [a, b, c]))
    error = shift + turn
    arrived = bitmask_x16(k => {
      ((shift.lanes[k] <= goal.shift) & (turn.lanes[k] <= goal.turn))
        | (error.lanes[k] <= finest_error)
    })

    var ended = (arrived | lanes.note_progress(error)) & ~free
    free |= ended
    while ended != 0 {
      lane = ended.trailing_zeros()
      ended &= ended - 1
      attempts[lanes.search[lane]] = Attempt {
        angles: List.filled_by(joints.size, j => chain.arm_angle(j, joints[j].angle.lanes[lane])),
        error: F64(error.lanes[lane]),
        has_arrived: (arrived >> lane) & 1 == 1,
      }
    }

    step(edit joints, hand.at, wanted, error)
  }
}

// Which search each lane is running, and how it's going.
type Lanes {
  search: [Int; width] = [0; width],
  target: Poses = Poses.identity(),
  to_beat: [F32; width] = [0.0; width],
  idle_steps: [u32; width] = [0; width],
  steps_left: [Int; width] = [0; width],
}

inline fn Lanes.begin(edit self, lane: Lane, search: Int, target: LanePose, max_steps: Int) {
  @search[lane] = search
  for i, part in target.turn.parts { @target.turn[i].lanes[lane] = part }
  for i, part in [target.at.x, target.at.y, target.at.z] { @target.at[i].lanes[lane] = part }
  @to_beat[lane] = F32.infinity()
  @idle_steps[lane] = 0
  @steps_left[lane] = max_steps
}

// Counts a step, and returns the lanes that have stalled or have no steps left.
inline fn Lanes.note_progress(edit self, error: Row) -> LaneSet {
  for k in 0..width {
    is_better = error.lanes[k] < @to_beat[k]
    @to_beat[k] = if is_better { error.lanes[k] * progress } else { @to_beat[k] }
    @idle_steps[k] = if is_better { 0 } else { min(@idle_steps[k], patience) + 1 }
  }

  for k in 0..width { @steps_left[k] -= 1 }
  bitmask_x16(k => @idle_steps[k] >= patience) | bitmask_x16(k => @steps_left[k] < 0)
}
