// A route on steps has to be quick as it's really driven, and not just before it's rounded.
import reach { Options, Shelf, Tolerance, offset, plan_routes }
import ../demo/warehouse { approach, resting }
import ./driving { Request }
import ./routes { only_route }

const any_way = Tolerance { angle: 3.2 }

test "a via pose doesn't send the waist to its limit and back" {
  (arm, shelf, grasps) = (warehouse.arm(), Shelf.new([]), [offset(0.2, -0.2, 0.4)])
  via: List<List<F64>> = [[0.0, 0.0, 0.0, 0.0, 0.0, 5.0]]
  options = Options { tolerance: any_way, resolution: each(1e-6, 0.01.to_radians()) }
  route = only_route(plan_routes(arm, shelf, resting, grasps, approach, via, options: options))
  expect route.seconds <= 0.788

  request = Request { arm, shelf, from: resting, grasps, approach, via, tolerance: any_way }
  request.drive(route, 5, options.resolution)
}

test "finer steps don't slow the demo's route" {
  (arm, shelf, grasps) = (warehouse.arm(), warehouse.shelf(), [warehouse.grasps()[332]])
  options = Options { tolerance: any_way, resolution: each(1e-5, 1e-6) }
  plan = plan_routes(arm, shelf, resting, grasps, approach, options: options)
  expect only_route(plan).seconds <= 0.885
}
