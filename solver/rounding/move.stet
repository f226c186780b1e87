// Puts a grasp's move on whole steps.
import ../arm { Arm }
import ../batch { Request }
import ../choice { Choice, Stall, examine, is_valid, joints_at_limit }
import ../geometry { Pose }
import ../goal { Tolerance, miss }
import ../shelf { Shelf }
import ./pose { is_on_steps, steps_toward }

// Puts a choice's angles on whole steps, if there's a resolution. If they then fail the check, the
// target's other poses are tried, quickest first.
pub fn move_on_steps(
  request: Request,
  target: Pose,
  take choice: Choice,
  resolution: F64?,
) -> Choice {
  proved require request.allows(target, choice)

  claim request.allows(target, result)
  claim if result is :found(angles) { is_on_steps(angles, resolution) }

  step = resolution else return choice
  :found(move) = choice else return choice
  (arm, shelf, tolerance) = (request.arm, request.obstacles.shelf, request.tolerance)
  var rounded = examine_on_steps(arm, shelf, target, tolerance, move, step)
  if rounded is :found(_) { return rounded }

  for angles in request.all_poses(target).sorted_by(pose => arm.travel_time(request.from, pose)) {
    other = examine_on_steps(arm, shelf, target, tolerance, angles, step)
    if other is :found(_) { return other }
    if other is :blocked(_) and rounded is :stalled(_) { rounded = other }
  }

  rounded
}

// Rounds a pose to whole steps, and checks that in its place.
fn examine_on_steps(
  arm: Arm,
  shelf: Shelf,
  target: Pose,
  tolerance: Tolerance,
  angles: [F64],
  step: F64,
) -> Choice {
  require angles.size == arm.links.size

  claim if result is :found(found) {
    is_valid(arm, shelf, target, tolerance, found) and is_on_steps(found, step)
  }

  // A joint with no step was refused, but `nearest_steps` says why this can still find none.
  rounded = steps_toward(arm, target, tolerance, angles, step) else {
    off_by = miss(arm.posture(angles).hand, target)
    return :stalled(Stall { miss: off_by, joints_at_limit: joints_at_limit(arm, angles) })
  }

  examine(arm, shelf, target, tolerance, rounded)
}
