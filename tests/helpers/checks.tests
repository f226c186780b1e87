// What the tests expect of a move, a route or a plan.
import reach { Arm, Link, Options, Pose, Route, RoutePlan, RouteReason, Shelf, Tolerance, solve }
import ../../bench/tally { Tally }
import ../model
import ../plain

// Plans are compared by their hashes too, since `==` can't see a NaN or the sign of a zero.
pub fn expect_plain_answers(arm: Arm, shelf: Shelf, from: [F64], grasps: [Pose], options: Options) {
  var fast = Tally {}, slow = Tally {}
  fast.add(solve(arm, shelf, from, grasps, options))
  slow.add(plain.solve(arm, shelf, from, grasps, options))
  expect fast == slow
}

// By the model, these angles keep the limits, meet the grasp and clear the shelf. The model rounds
// differently, so a move at the very edge of the tolerance needs some `slack`.
pub fn expect_valid_move(
  links: [Link],
  hand: Pose,
  shelf: Shelf,
  grasp: Pose,
  tolerance: Tolerance,
  angles: [F64],
  slack: F64 = 0.0,
) {
  (frames, target) = (model.frames(links, hand, angles), model.matrix_of(grasp))
  expect angles.size == links.size
  for i, link in links { expect link.low <= angles[i] <= link.high }
  expect model.distance(frames[links.size], target) <= tolerance.distance + slack
  expect model.angle(frames[links.size], target) <= tolerance.angle + slack
  expect model.least_gap(links, frames, shelf.boxes) > shelf.clearance
}

pub fn only_route(plan: RoutePlan) -> Route {
  expect plan.routes.size == 1 and plan.failures.is_empty()
  plan.routes[0]
}

pub fn only_reason(plan: RoutePlan) -> RouteReason {
  expect plan.failures.size == 1 and plan.routes.is_empty()
  plan.failures[0].reason
}

pub fn expect_route(route: Route, swings_to: [F64], ends_at: [F64], seconds: F64) {
  for i in 0..ends_at.size {
    expect route.poses[route.stand_off][i].is_near(swings_to[i], 0.01)
    expect route.poses[route.poses.size - 1][i].is_near(ends_at[i], 0.01)
  }

  expect route.seconds.is_near(seconds, 0.01)
}

pub fn expect_angles(angles: [F64], expected: [F64]) {
  expect angles.size == expected.size
  for i, angle in angles { expect angle.is_near(expected[i], 1e-12) }
}

// A remainder is exact in F64, so this shares no arithmetic with the rounding.
pub fn expect_on_steps(angles: [F64], step: F64) {
  for angle in angles {
    over = angle.abs() % step
    expect min(over, step - over) <= 6e-16 * angle.abs()
  }
}

// For limits that were drawn at random, and so aren't within a last digit of a step.
pub fn first_with_no_step(links: [Link], step: F64) -> Int? {
  links.find_where(link => (link.low / step).ceil() > link.high / step)
}
