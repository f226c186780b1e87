// Routes whose angles are whole steps.
import math { tau }
import reach { Link, Options, RouteError, Shelf, Tolerance, plan_routes, solve }
import ../demo/warehouse
import ./helpers/checks { expect_angles, expect_on_steps, expect_route, only_reason, only_route }
import ./helpers/example {
  ahead, arm_of, box, forward, hundredths, in_the_way, link, no_approach, raised, start,
}

const fine = Options { resolution: 1e-5 }
const bent = [0.7, -1.4, 0.7]
const folded = [-1.0, 1.9, 0.0]

test "a route is rounded, and timed from the present pose as it was given" {
  (elbow, seconds) = each((-1.0, 0.2), (-1.003, 0.1985))
  (from, grasps) = ([0.5, elbow, 0.5], [arm_of().posture(bent).hand])
  route =
    only_route(plan_routes(arm_of(), Shelf.new([]), from, grasps, no_approach, options: hundredths))
  expect route.poses.size == 1 and route.seconds.is_near(seconds, 1e-12)
  expect_angles(route.poses[0], bent)
}

test "every pose of an approach is on steps" {
  route = only_route(plan_routes(arm_of(), Shelf.new([]), start, ahead, forward, options: fine))
  expect route.via is none
  expect_route(route, [1.047, -2.094, 1.047], [0.723, -1.445, 0.723], 0.872)
  for pose in route.poses { expect_on_steps(pose, 1e-5) }
}

test "a joint that goes round is still on steps" {
  arm = arm_of([link(0.0), link(0.4, -2.5, 0.0), link(0.4, -6.0, 0.9)])
  route = only_route(plan_routes(arm, Shelf.new([]), start, ahead, forward, options: fine))
  expect_route(route, [1.047, -2.094, 1.047 - tau], [0.723, -1.445, 0.723 - tau], 3.193)
  for pose in route.poses { expect_on_steps(pose, 1e-5) }
}

test "a via pose is rounded, but not past a limit" {
  (high, elbow) = each((2.5, 2.0), (1.999998, 1.99999))
  arm = arm_of([link(0.0), link(0.4, high: high), link(0.4)])
  via: List<List<F64>> = [[1.500004, 1.999997, 0.0]]
  grasps = [arm.posture(folded).hand]
  route =
    only_route(plan_routes(arm, in_the_way(), raised, grasps, no_approach, via, options: fine))
  expect route.via == 0
  expect_angles(route.poses[0], [1.5, elbow, 0.0])
}

test "a route through a rounded via pose names it" {
  via: List<List<F64>> = [[1.500004, 1.999997, 0.0]]
  route =
    only_route(plan_routes(arm_of(), in_the_way(), raised, ahead, forward, via, options: fine))
  expect route.via == 0 and route.seconds.is_near(2.598, 0.01)
  expect_angles(route.poses[0], [1.5, 2.0, 0.0])
}

test "a via pose that's rounded into a box is passed over, and the earlier wins a rounded tie" {
  shelf = Shelf.new(in_the_way().boxes + [box(-0.1, 0.2, -0.035, 0.21)])
  grasps = [arm_of().posture(folded).hand]
  via: List<List<F64>> = [[1.56, 2.0, 0.0], [1.54, 2.24, 0.0], [1.5, 2.2, 0.0]]
  expect only_route(plan_routes(arm_of(), shelf, raised, grasps, no_approach, via[..1])).via == 0

  options = Options { resolution: 0.1 }
  expect only_route(
    plan_routes(arm_of(), shelf, raised, grasps, no_approach, via, options: options)
  ).via == 1
}

test "a later via pose doesn't win by time that rounding the grasp's pose takes back" {
  arm = arm_of([link(0.0), link(0.4), Link { ..link(0.4), speed: 0.01 }])
  grasps = [arm.posture([-1.0, 1.9, -0.0002]).hand]
  via: List<List<F64>> = [[1.5, 2.0, 0.1], [1.5, 2.0, -0.1]]
  (options, winner) = each((Options {}, 1), (hundredths, 0))
  plan = plan_routes(arm, in_the_way(), raised, grasps, no_approach, via, options: options)
  expect only_route(plan).via == winner
}

test "a swing is blocked if rounding takes it through a sheet" {
  arm = arm_of([link(0.0, low: 0.25)])
  (shelf, grasps) = (Shelf.new([box(0.35, 0.15, 0.36, 0.15)]), [arm.posture([0.26]).hand])
  var options = Options { tolerance: Tolerance { distance: 0.1, angle: 0.25 } }
  expect plan_routes(arm, shelf, [0.26], grasps, no_approach, options: options).routes.size == 1

  options.resolution = 0.5
  expect solve(arm, shelf, [0.26], grasps, options).moves[0].angles == [0.5]
  expect only_reason(plan_routes(arm, shelf, [0.26], grasps, no_approach, options: options))
    is :swing_blocked(_)
}

test "an approach stalls if no steps meet its stand-off, even with a box in its way" {
  shelf = each(Shelf.new([]), Shelf.new([box(0.15, 0.36, 0.2, 0.4), box(0.15, -0.4, 0.2, -0.36)]))
  (grasps, options) = ([arm_of().posture(bent).hand], Options { resolution: 0.35 })
  expect only_reason(plan_routes(arm_of(), shelf, start, grasps, forward, options: options))
    == :approach_stalled
}

test "a grasp that loses its move to rounding keeps that reason" {
  reason = solve(arm_of(), Shelf.new([]), start, ahead, hundredths).failures[0].reason
  plan = plan_routes(arm_of(), Shelf.new([]), start, ahead, forward, options: hundredths)
  expect only_reason(plan) == :no_move(reason)
}

test "a resolution that makes no sense is refused" {
  options = Options { resolution: each(0.0, -0.01, F64.infinity(), F64.nan()) }
  expect plan_routes(
    arm_of(),
    Shelf.new([]),
    start,
    [],
    forward,
    options: options,
  ) fails :bad_resolution
  expect "{RouteError.bad_resolution}" == "the resolution has to be finite and above zero"
}

test "with fine steps, the demo's routes are its usual ones, rounded" {
  set_time_limit(120s)

  (arm, shelf, grasps) = (warehouse.arm(), warehouse.shelf(), warehouse.grasps())
  (from, approach) = (warehouse.resting, warehouse.approach)
  plan = plan_routes(arm, shelf, from, grasps, approach, options: Options { resolution: 1e-6 })
  routed = plan.routes.map(route => grasps[route.grasp])
  usual = plan_routes(arm, shelf, from, routed, approach)
  expect plan.routes.size == 80 and usual.routes.size == 80
  for route in usual.routes {
    expect plan.routes[route.grasp].poses
      == route.poses.map(pose => pose.map(angle => (angle / 1e-6).round() * 1e-6))
  }
}
