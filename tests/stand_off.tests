// An arm that's already at a stand-off can go straight in from there.
import math { pi }
import random
import reach { Contact, Options, Pose, Shelf, Sway, Tolerance, offset, plan_routes, solve }
import vectors { vec3 }
import ../bench/picks
import ../demo/warehouse
import ../solver/route { route_time }
import ./helpers/checks { expect_angles, only_reason, only_route }
import ./helpers/example { ahead, arm_of, box, forward, link, no_approach, slot }
import ./helpers/request { Request, demo_request }
import ./helpers/samples { any_sway, any_tolerance, displaced }
import ./helpers/tunnels { Tunnel, any_arm, any_tunnel }

const any_way = Options { tolerance: Tolerance { angle: 3.2 } }

test "the demo's arm goes on from a stand-off, with its hand free to face any way" {
  (grasp, seconds, from) = each(
    (
      53,
      0.15,
      [-0.10044413326, 0.13303898908, 0.11597076525, 1.57116220383, 0.87185843670, -1.63308266917],
    ),
    (
      94,
      0.135,
      [-0.26057553569, 0.16494864784, 0.07917681060, 1.53071556201, 1.02720328479, -1.63088434564],
    ),
  )

  request = Request { ..demo_request(any_way), from, grasps: [warehouse.grasps()[grasp]] }
  route = only_route(request.plan_routes())
  expect route.seconds <= seconds and route.poses[0] == from
  request.drive(route, 5)
}

test "at least 85 in 100 of the demo's routes go on about as quickly, if they're asked for again" {
  set_time_limit(120s)

  (arm, shelf, grasps) = (warehouse.arm(), warehouse.shelf(), warehouse.grasps())
  plan = plan_routes(arm, shelf, warehouse.resting, grasps, warehouse.approach, options: any_way)
  var kept = 0
  for route in plan.routes {
    from = route.poses[route.stand_off]
    rest = route.seconds - arm.travel_time(warehouse.resting, from)
    again =
      plan_routes(arm, shelf, from, [grasps[route.grasp]], warehouse.approach, options: any_way)
    kept += again.routes.count(onward => onward.seconds <= 1.1 * rest + 0.01)
  }

  expect plan.routes.size >= 213 and kept * 100 >= plan.routes.size * 85
}

test "an arm with a spare joint goes straight in, and doesn't turn its waist away and back" {
  (arm, approach) = (picks.seven_joint_arm(), vec3(0.1, 0.0, 0.0))
  from = [-120.0, 0.0, -150.0, 120.0, 120.0, 120.0, 30.0].map(degrees => degrees.to_radians())
  hand = arm.posture(from).hand
  grasps = [Pose { ..hand, at: hand.transform_point(approach) }]
  route = only_route(plan_routes(arm, Shelf.new([]), from, grasps, approach))
  expect route.seconds <= 0.07 and route.poses[0] == from
}

test "from any stand-off, a grasp with a move gets a route as quick as creeping in" (seed: u32) {
  set_time_limit(120s)

  var rng = random.new(seed)
  arm = if rng.chance(0.3) { picks.seven_joint_arm() } else { any_arm(edit rng) }
  Tunnel { poses, shelf, .. } = any_tunnel(edit rng, arm)
  (from, hand) = (poses[0], arm.posture(poses[0]).hand)
  creeping = route_time(arm, from, poses)
  for _ in 0..4 {
    (sway, tolerance) = (any_sway(edit rng), any_tolerance(edit rng))
    off_by = [0.0, 0.5, 0.9999][rng.below(3)] * tolerance.distance
    grasps = [displaced(edit rng, Pose { ..hand, at: hand.transform_point(forward) }, off_by, 0.0)]
    resolution: F64? = if rng.chance(0.5) { 1e-5 } else { none }
    options = Options { tolerance, starts: 2, resolution }
    plan = plan_routes(arm, shelf, from, grasps, forward, [], sway, options)
    if solve(arm, shelf, from, grasps, options).failures is [failure] {
      expect only_reason(plan) == :no_move(failure.reason)
    } else {
      expect only_route(plan).seconds <= 1.05 * creeping + 0.001
    }
  }
}

test "a route from the mouth of a slot starts at the present pose, rounded, whatever the sway" {
  (arm, grasps) = (arm_of(), [offset(1.0, 0.3, 0.0)])
  from = solve(arm, slot(), [1.5, -2.0, 0.5], [offset(0.795, 0.303, 0.0)]).moves[0].angles
  sway = each(Sway {}, Sway { distance: 10.0, angle: 10.0 })
  options = Options { tolerance: Tolerance { distance: 0.006 }, resolution: 1e-4 }
  route = only_route(plan_routes(arm, slot(), from, grasps, forward, [], sway, options))
  expect_angles(route.poses[0], from.map(angle => (angle / 1e-4).round() * 1e-4))
}

test "a present pose that's past a limit isn't a route's first, though it meets the stand-off" {
  (arm, from) = (arm_of([link(0.0)]), [2.5001])
  plan = plan_routes(arm, Shelf.new([]), from, [arm.posture(from).hand], no_approach)
  expect only_route(plan).poses == [[2.5]]
}

test "if the way straight in is blocked, the reason comes from the other elbow" {
  boxes = [box(0.27, 0.33, 0.29, 0.35), box(0.27, -0.35, 0.29, -0.33)]
  (from, contact) = ([pi / 3.0, -2.0 * pi / 3.0, pi / 3.0], Contact { link: 1, box: 0 })
  expect only_reason(plan_routes(arm_of(), Shelf.new(boxes[..1]), from, ahead, forward))
    == :swing_blocked(contact)
  expect only_reason(plan_routes(arm_of(), Shelf.new(boxes), from, ahead, forward))
    == :approach_blocked(contact)
}
