// An arm that's already at a stand-off can go straight in from there.
import reach { Options, Pose, Shelf, Tolerance, plan_routes }
import vectors { vec3 }
import ../bench/picks
import ../demo/warehouse
import ./driving { Request }
import ./routes { only_route }

const any_way = Options { tolerance: Tolerance { angle: 3.2 } }

test "the demo's arm goes on from a stand-off, with its hand free to face any way" {
  (grasp, seconds, from) = each(
    (
      53,
      0.15,
      [-0.10044413326, 0.13303898908, 0.11597076525, 1.57116220383, 0.87185843670, -1.63308266917],
    ),
    (
      94,
      0.135,
      [-0.26057553569, 0.16494864784, 0.07917681060, 1.53071556201, 1.02720328479, -1.63088434564],
    ),
  )

  (arm, shelf, grasps) = (warehouse.arm(), warehouse.shelf(), [warehouse.grasps()[grasp]])
  approach = warehouse.approach
  route = only_route(plan_routes(arm, shelf, from, grasps, approach, options: any_way))
  expect route.seconds <= seconds and route.poses[0] == from
  Request { arm, shelf, from, grasps, approach, tolerance: any_way.tolerance }.drive(route, 5)
}

test "at least 85 in 100 of the demo's routes go on about as quickly, if they're asked for again" {
  set_time_limit(120s)

  (arm, shelf, grasps) = (warehouse.arm(), warehouse.shelf(), warehouse.grasps())
  plan = plan_routes(arm, shelf, warehouse.resting, grasps, warehouse.approach, options: any_way)
  var kept = 0
  for route in plan.routes {
    from = route.poses[route.stand_off]
    rest = route.seconds - arm.travel_time(warehouse.resting, from)
    again =
      plan_routes(arm, shelf, from, [grasps[route.grasp]], warehouse.approach, options: any_way)
    kept += again.routes.count(onward => onward.seconds <= 1.1 * rest + 0.01)
  }

  expect plan.routes.size >= 213 and kept * 100 >= plan.routes.size * 85
}

test "an arm with a spare joint goes straight in, and doesn't turn its waist away and back" {
  (arm, approach) = (picks.seven_joint_arm(), vec3(0.1, 0.0, 0.0))
  from = [-120.0, 0.0, -150.0, 120.0, 120.0, 120.0, 30.0].map(degrees => degrees.to_radians())
  hand = arm.posture(from).hand
  grasps = [Pose { ..hand, at: hand.transform_point(approach) }]
  route = only_route(plan_routes(arm, Shelf.new([]), from, grasps, approach))
  expect route.seconds <= 0.07 and route.poses[0] == from
}
