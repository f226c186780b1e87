// Proposes an approach that's as straight as the arm can make it, however far the hand may stray.
//
// approach.stet makes each leg as long as the tolerance and the sway allow, so its legs may bow
// into a box that the straight way clears. Here they're short, and shorter still beside a box.
import ./approach { Step, brought_on_course, short_stride, step_back, steps }
import ./arm { Arm, keeps_limits }
import ./corridor { Corridor }
import ./geometry { Point, Pose }
import ./leg { drifts, leg_contact }
import ./path { Path }
import ./shelf { Shelf }

// The most that a leg's joints turn in all, in radians. A longer search could end with the wrist or
// the elbow somewhere that going straight would never take it.
const most_turn = 0.1

// Near a singular pose, no stride may be short enough for that, so one of this length is let off.
const tiny_stride = steps / 1024

// Where a spare joint ends up depends on how long each search is, so a leg's end is searched for in
// this many parts. With fewer, it often strays from where creeping along would take it.
const parts_if_spare = 4

// About how far the hand's poses may be from its line, in arm lengths.
const line_width = 1e-4

// If a leg is blocked though no part moves by more than this, in arm lengths, then its own poses
// clear by well under two thousandths, and shorter legs needn't be tried.
const least_drift = 1e-3

// An end of an approach, and the share of the approach that it's back from the grasp.
pub table End | back: F64 {
  grasp       | 0.0
  stand_off   | 1.0
}

fn End.back_after(self, done: Int) -> F64 { (@back - F64(done) / F64(steps)).abs() }

// Returns a path that has the pose `start` at one end, or none if it stalls or is blocked. With a
// resolution, every pose is on whole steps.
pub fn go_straight(
  arm: Arm,
  shelf: Shelf,
  corridor: Corridor,
  start: [F64],
  end: End,
  resolution: F64?,
) -> Path? {
  require start.size == arm.links.size

  claim if result is some(path) { path.keeps_limits(arm) }

  // Each search starts from a pose that isn't rounded, so that the roundings don't add up.
  var last = Step { angles: start, is_exact: true }
  var poses: List<List<F64>> = [try as_driven(arm, corridor, last, end.back, resolution)]
  if corridor.approach == Point.zero() { return Path { poses } }

  // The hand keeps the miss that it starts with, so that it travels by just the approach.
  var at_grasp = arm.posture(start).hand
  at_grasp.at += corridor.grasp.at - corridor.waypoint(end.back).at
  var done = 0, stride = steps / 16
  while done < steps {
    decreases (steps - done, stride)

    stride = min(stride, steps - done)
    (was, back) = (end.back_after(done), end.back_after(done + stride))
    next = creep(arm, corridor, last, was, back, at_grasp)
    var trial = Trial.too_long
    if next is some(step) and as_driven(arm, corridor, step, back, resolution) is some(pose) {
      turns = List.filled_by(pose.size, i => (step.angles[i] - last.angles[i]).abs())
      if turns.sum() <= most_turn or stride <= tiny_stride {
        if shelf.contact(arm, arm.posture(pose)) is not none { return none }
        known = poses[poses.size - 1]
        (from, to) = if end is :grasp { (pose, known) } else { (known, pose) }
        trial = try_leg(arm, shelf, corridor, from, to, turns)
      }

      if trial is :clear {
        poses.push(pose)
        (last, done) = (step, done + stride)
        if turns.sum() <= most_turn / 2.0 or stride < tiny_stride { stride *= 2 }
        continue
      }
    } else if stride <= short_stride {
      return none
    }

    if trial is :blocked or stride == 1 { return none }
    stride /= 2
  }

  if end is :grasp { poses.reverse() }
  Path { poses }
}

// Takes the hand from one share of the approach back from the grasp to another.
fn creep(arm: Arm, corridor: Corridor, last: Step, from: F64, to: F64, at_grasp: Pose) -> Step? {
  require last.angles.size == arm.links.size

  claim if result is some(next) { next.angles.size == arm.links.size }

  parts = if has_spare_joint(arm) { parts_if_spare } else { 1 }
  var step = last
  for left in reverse 0..parts {
    step = try step_along(arm, corridor, step, to + (from - to) * F64(left) / F64(parts), at_grasp)
  }

  step
}

// Six joints are enough to place the hand, and in a plane, three are.
fn has_spare_joint(arm: Arm) -> Bool {
  var parallel_pairs = 0
  for i in 1..arm.links.size {
    axis = arm.links[i].mount.turn.rotate(arm.links[i].axis)
    if axis.cross(arm.links[i - 1].axis).length_squared() < 1e-6 { parallel_pairs += 1 }
  }

  arm.links.size > 6 or parallel_pairs >= 3
}

// Searches for the next pose on the line that takes the hand to `at_grasp`. It gives up the hand's
// turn sooner than leave that line, and only leaves it if the arm can't stay on it.
fn step_along(arm: Arm, corridor: Corridor, last: Step, back: F64, at_grasp: Pose) -> Step? {
  require last.angles.size == arm.links.size

  claim if result is some(next) { next.angles.size == arm.links.size }

  var line = corridor
  line.grasp.at = at_grasp.at
  line.tolerance.distance = min(line.tolerance.distance, line_width * arm.scale())
  line.sway.distance = min(line.sway.distance, line_width * arm.scale())
  line.sway.angle = min(line.sway.angle, line_width)

  kept: Pose? = if last.is_exact { at_grasp } else { none }
  step = step_back(arm, line, last.angles, back, kept, :every_joint)
    else return step_back(arm, corridor, last.angles, back, kept, :every_joint)

  // A line along the very edge of the tolerance may leave the hand just outside it.
  Step { ..step, angles: try brought_on_course(arm, corridor, step.angles, back, :every_joint) }
}

// Returns the angles that the arm would be sent for a step, or none if there are none that will do.
fn as_driven(arm: Arm, corridor: Corridor, step: Step, back: F64, resolution: F64?) -> List<F64>? {
  require step.angles.size == arm.links.size

  claim if result is some(pose) { keeps_limits(arm, pose) }

  driven = if resolution is some(size) { try step.rounded(arm, corridor, back, size) } else { step }
  if arm.is_within_limits(driven.angles) { driven.angles } else { none }
}

type Trial = clear | too_long | blocked

// `turns` is how far each joint goes on the leg, before any rounding.
fn try_leg(
  arm: Arm,
  shelf: Shelf,
  corridor: Corridor,
  from: [F64],
  to: [F64],
  turns: [F64],
) -> Trial {
  require from.size == arm.links.size, to.size == arm.links.size, turns.size == arm.links.size

  if not corridor.holds(arm, from, to) { return :too_long }
  if leg_contact(arm, shelf, from, to) is none { return :clear }
  if drifts(arm, turns).all(drift => drift <= least_drift * arm.scale()) {
    :blocked
  } else {
    :too_long
  }
}
