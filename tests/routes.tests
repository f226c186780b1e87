// Routes for the three-link arm of README.md's example.
import reach {
  Contact, Options, RoutePlan, RouteReason, Shelf, Sway, Tolerance, offset, plan_routes, solve,
}
import vectors { vec3 }
import ./helpers/checks { expect_route, only_reason, only_route }
import ./helpers/example { ahead, arm_of, box, forward, link, no_approach, start }
import ./helpers/request { Request }

test "a route swings to the stand-off, and then approaches" {
  route = only_route(plan_routes(arm_of(), Shelf.new([]), start, ahead, forward))
  expect route.via is none and route.stand_off == 0
  expect_route(route, [1.047, -2.094, 1.047], [0.723, -1.445, 0.723], 0.872)
}

test "with an approach of zero, a route swings straight to the grasp" {
  route = only_route(plan_routes(arm_of(), Shelf.new([]), start, ahead, no_approach))
  expect route.poses.size == 1
  expect_route(route, [0.723, -1.445, 0.723], [0.723, -1.445, 0.723], 0.223)
}

test "the elbow bends the other way if the quickest move has no route" {
  shelf = Shelf.new([box(0.15, 0.36, 0.2, 0.4)])
  expect solve(arm_of(), shelf, start, ahead).moves[0].seconds.is_near(0.223, 0.01)
  route = only_route(plan_routes(arm_of(), shelf, start, ahead, forward))
  expect_route(route, [-1.047, 2.094, -1.047], [-0.723, 1.445, -0.723], 1.872)
}

test "the approach is blocked if it is for both elbows" {
  shelf = Shelf.new([box(0.15, 0.36, 0.2, 0.4), box(0.15, -0.4, 0.2, -0.36)])
  reason = only_reason(plan_routes(arm_of(), shelf, start, ahead, forward))
  expect reason is :approach_blocked(Contact { link: 0 | 1, box: 0 })
}

test "an approach stalls at a limit or if its stand-off is too far, and isn't out of reach" {
  (x, length) = each((0.7, 0.2), (1.0, -0.5), (1.0, F64.max_value()))
  grasps = [offset(x, 0.0, 0.0)]
  expect solve(arm_of(), Shelf.new([]), start, grasps).moves.size == 1
  plan = plan_routes(arm_of(), Shelf.new([]), start, grasps, vec3(length, 0.0, 0.0))
  expect only_reason(plan) == :approach_stalled
}

test "a grasp with no move keeps its reason" {
  grasps = [each(offset(1.5, 0.0, 0.0), offset(F64.nan(), 0.0, 0.0), offset(1.0, 0.0, 0.1))]
  reason = solve(arm_of(), Shelf.new([]), start, grasps).failures[0].reason
  expect (reason is :out_of_reach(_)) == (grasps[0].at.x == 1.5)
  expect only_reason(plan_routes(arm_of(), Shelf.new([]), start, grasps, forward))
    == :no_move(reason)
}

test "a joint goes round before the approach, if it would pass its limit during it" {
  arm = arm_of([link(0.0), link(0.4, -2.5, 0.0), link(0.4, -6.0, 0.9)])
  route = only_route(plan_routes(arm, Shelf.new([]), start, ahead, forward))
  expect_route(route, [1.047, -2.094, -5.236], [0.723, -1.445, -5.56], 3.193)
}

test "a sheet that a link only grazes blocks its swing" {
  arm = arm_of([link(0.0)])
  grasps = [arm.posture([1.0]).hand]
  grazed =
    plan_routes(arm, Shelf.new([box(0.429999, 0.0, 0.5, 0.0)]), [-0.737], grasps, no_approach)
  expect only_reason(grazed) == :swing_blocked(Contact { link: 0, box: 0 })

  missed = plan_routes(arm, Shelf.new([box(0.431, 0.0, 0.5, 0.0)]), [-0.737], grasps, no_approach)
  expect_route(only_route(missed), [1.0], [1.0], 0.869)
}

test "a blocked swing says more than a blocked approach, whichever pose is quicker" {
  shelf = Shelf.new([
    box(0.5, 0.8, 0.6, 0.9),
    each(box(0.15, 0.36, 0.2, 0.4), box(0.15, -0.4, 0.2, -0.36)),
  ])
  reason = only_reason(plan_routes(arm_of(), shelf, [1.5, 0.0, 0.0], ahead, forward))
  expect reason is :swing_blocked(_)
}

test "routes come quickest first, and ties and failures keep their grasps' order" {
  grasps = [0.9, 1.5, 1.1, 0.7, 0.9].map(x => offset(x, 0.0, 0.0))
  plan = plan_routes(arm_of(), Shelf.new([]), start, grasps, forward)
  expect plan.routes.map(route => route.grasp) == [2, 0, 4]
  expect plan.failures.map(failure => failure.grasp) == [1, 3]
  expect plan_routes(arm_of(), Shelf.new([]), start, [], forward)
    == RoutePlan { routes: [], failures: [] }
}

test "each reason can be printed, and a stall says that it proves nothing" {
  contact = Contact { link: 2, box: 1 }
  reasons: List<RouteReason> = [
    :no_move(:out_of_reach(0.3)),
    :swing_blocked(contact),
    :approach_blocked(contact),
    :approach_stalled,
  ]

  expect reasons.map(reason => "{reason}") == [
    "out of reach by 0.3000",
    "swing blocked, as link 2 comes too close to box 1",
    "approach blocked, as link 2 comes too close to box 1",
    "approach stalled, but a route may exist",
  ]
}

test "the present pose may be past a limit" {
  route = only_route(plan_routes(arm_of(), Shelf.new([]), [0.5, -2.6, 0.5], ahead, forward))
  expect_route(route, [1.047, -2.094, 1.047], [0.723, -1.445, 0.723], 0.598)
}

test "a present pose that touches the shelf is refused" {
  shelf = Shelf.new([box(0.5, 0.8, 0.6, 0.9)])
  expect plan_routes(arm_of(), shelf, [1.0, 0.0, 0.0], ahead, forward) fails :from_touches(Contact {
    link: 2,
    box: 0,
  })
}

test "a request that makes no sense is refused" {
  (arm, shelf) = (arm_of(), Shelf.new([]))
  expect plan_routes(arm, shelf, [0.0, 0.0], [], forward) fails :bad_from
  expect plan_routes(arm, shelf, [0.0, 0.0, F64.nan()], [], forward) fails :bad_from
  for bad in [F64.nan(), F64.infinity()] {
    expect plan_routes(arm, shelf, start, [], vec3(0.0, 0.0, bad)) fails :bad_approach
  }

  for bad in [0.0, -1.0, F64.nan(), F64.infinity()] {
    options = Options { tolerance: Tolerance { angle: bad } }
    expect plan_routes(arm, shelf, start, [], forward, options: options) fails :bad_tolerance
    for sway in [Sway { distance: bad }, Sway { angle: bad }] {
      expect plan_routes(arm, shelf, start, [], forward, sway: sway) fails :bad_sway
    }
  }
}

test "a request with nine things wrong is refused for each in turn, as they're mended" {
  var request = Request {
    arm: arm_of([link(0.0), link(0.4, 1.5708, 1.5708), link(0.4)]),
    shelf: Shelf.new([box(0.1, -0.1, 0.2, 0.1)]),
    from: [0.0, 1.5708],
    grasps: [],
    approach: vec3(F64.infinity(), 0.0, 0.0),
    via: [[2.504, 1.5708, 0.0], [0.0]],
    sway: Sway { distance: 0.0 },
    options: Options { tolerance: Tolerance { angle: 0.0 }, resolution: 0.0 },
  }

  expect request.plan_routes() fails :bad_from
  request.from = [0.0, 1.5708, 0.0]
  expect request.plan_routes() fails :bad_tolerance
  request.options.tolerance = Tolerance {}
  expect request.plan_routes() fails :bad_resolution
  request.options.resolution = 0.01
  expect request.plan_routes() fails :bad_approach
  request.approach = forward
  expect request.plan_routes() fails :bad_sway
  request.sway = Sway {}

  // It's past its limit as it was given, though it would round to that limit.
  expect request.plan_routes() fails :via_past_limit(0)
  request.via[0][0] = 2.5
  expect request.plan_routes() fails :bad_via(1)
  request.via.truncate(1)
  expect request.plan_routes() fails :from_touches(Contact { link: 0, box: 0 })
  request.shelf = Shelf.new([])
  expect request.plan_routes() fails :no_step(1)
}
