// An approach may keep a joint exactly at a limit, and mustn't send it the long way round for that.
import math { pi, tau }
import random
import reach { Arm, Link, Shelf, offset, plan_routes }
import vectors { vec3 }
import ./helpers/checks { only_route }
import ./helpers/example { arm_of, box, forward, link }
import ./helpers/samples { between }

// The three-link arm with a fourth joint, which rolls the hand about the line of its approach.
fn rolling_arm(low: F64, high: F64) -> Arm {
  roll = Link { ..link(0.4, low, high), axis: vec3(1.0, 0.0, 0.0), body: [] }
  Arm.new([link(0.0), link(0.4), link(0.4), roll], offset(0.0, 0.0, 0.0))
}

test "a joint that an approach leaves at its limit stays there" (seed: u32) {
  var rng = random.new(seed)
  (low, high) = each((-pi, pi), (-tau, tau))
  (arm, roll) = (rolling_arm(low, high), if rng.chance(0.5) { low } else { high })
  grasps = [arm.posture([0.723, -1.445, 0.723, roll]).hand]
  from = [0.5, -1.0, 0.5, roll * between(edit rng, 0.8, 1.0)]
  route = only_route(plan_routes(arm, Shelf.new([]), from, grasps, forward))
  expect route.poses.all(pose => pose[3].is_near(roll, 0.01)) and route.seconds < 1.0
}

test "a joint stays at the limit that's nearest to a via pose" (seed: u32) {
  var rng = random.new(seed)
  (arm, side) = (rolling_arm(-tau, tau), each(1.0, -1.0))
  grasps = [arm.posture([0.723, -1.445, 0.723, 0.0]).hand]
  from = [1.5, 0.0, 0.0, between(edit rng, -0.5, 0.5)]
  via: List<List<F64>> = [[1.5, 2.0, 0.0, 6.0 * side]]
  shelf = Shelf.new([box(0.5, 0.8, 0.6, 0.9)])
  route = only_route(plan_routes(arm, shelf, from, grasps, forward, via))
  expect route.poses[1..].all(pose => pose[3].is_near(tau * side, 0.01))
}

test "a spare joint makes up for one that no turn would keep within its limits" {
  arm = arm_of([link(0.0, 0.0, tau), link(0.4), link(0.4), link(0.4)])
  from = [0.05, 0.5, 1.0, -1.0]
  route = only_route(plan_routes(arm, Shelf.new([]), from, [arm.posture(from).hand], forward))
  expect route.poses.all(pose => pose[0] < 1.0) and route.seconds < 1.0
}
