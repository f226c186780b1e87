// A route on steps has to be quick as it's really driven, and not just before it's rounded.
import random { Rng }
import reach { Options, Pose, RoutePlan, Shelf, Tolerance, offset, plan_routes }
import ../demo/warehouse { approach, resting }
import ./helpers/checks { only_route }
import ./helpers/request { Request, demo_request }
import ./helpers/samples { any_angles }

const any_way = Tolerance { angle: 3.2 }

test "a via pose doesn't send the waist to its limit and back" {
  request = Request {
    ..demo_request(Options { tolerance: any_way, resolution: each(1e-6, 0.01.to_radians()) }),
    shelf: Shelf.new([]),
    grasps: [offset(0.2, -0.2, 0.4)],
    via: [[0.0, 0.0, 0.0, 0.0, 0.0, 5.0]],
  }

  route = only_route(request.plan_routes())
  expect route.seconds <= 0.788
  request.drive(route, 5)
}

test "finer steps don't slow the demo's route" {
  (arm, shelf, grasps) = (warehouse.arm(), warehouse.shelf(), [warehouse.grasps()[332]])
  options = Options { tolerance: any_way, resolution: each(1e-5, 1e-6) }
  plan = plan_routes(arm, shelf, resting, grasps, approach, options: options)
  expect only_route(plan).seconds <= 0.885
}

// With the hand free to face any way, many of these are met at the very edge of the tolerance,
// where the nearest steps won't do.
fn any_grasps(edit rng: Rng) -> List<Pose> {
  List.filled_by(6, _ => offset(rng.float() - 0.3, rng.float() - 0.5, 1.2 * rng.float()))
}

fn expect_no_slower(plan: RoutePlan, than: RoutePlan, by: F64) {
  for known in than.routes {
    expect plan.routes.first_where(route => route.grasp == known.grasp) is some(route)
      and route.seconds <= known.seconds + by
  }
}

test "on steps, another via pose never costs over 0.01 s" (seed: u32) {
  set_time_limit(120s)

  var rng = random.new(seed)
  (arm, shelf, grasps) = (warehouse.arm(), Shelf.new([]), any_grasps(edit rng))
  via = List.filled_by(2, _ => any_angles(edit rng, arm.links))
  options = Options { tolerance: any_way, starts: 6, resolution: [1e-6, 1e-5, 1e-4][rng.below(3)] }
  plan = plan_routes(arm, shelf, resting, grasps, approach, via, options: options)
  for first in [1, 2] {
    fewer = plan_routes(arm, shelf, resting, grasps, approach, via[first..], options: options)
    expect_no_slower(plan, than: fewer, by: 0.01)
  }
}

test "fine steps never cost over 0.01 s, apart from the steps themselves" (seed: u32) {
  set_time_limit(120s)

  var rng = random.new(seed)
  (arm, shelf, grasps) = (warehouse.arm(), Shelf.new([]), any_grasps(edit rng))
  var options = Options { tolerance: any_way, starts: 6 }
  unrounded = plan_routes(arm, shelf, resting, grasps, approach, options: options)
  options.resolution = [1e-7, 1e-6][rng.below(2)]
  plan = plan_routes(arm, shelf, resting, grasps, approach, options: options)
  expect_no_slower(plan, than: unrounded, by: 0.011)
}
