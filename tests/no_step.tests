// A joint whose limits allow no step can't be sent anywhere, so the request is refused.
import math { pi }
import random
import reach { Arm, Options, Pose, Shelf, Tolerance, plan_routes, solve }
import ./helpers/checks { only_reason, only_route }
import ./helpers/example { arm_of, box, link, no_approach }

// Returns why both calls refuse a request, or none if neither does.
fn refusal(arm: Arm, from: [F64], grasps: [Pose], resolution: F64) -> Text? {
  (shelf, options) = (Shelf.new([]), Options { resolution })
  var for_moves: Text? = none, for_routes: Text? = none
  _ = solve(arm, shelf, from, grasps, options) catch e { for_moves = "{e}" }
  _ = plan_routes(arm, shelf, from, grasps, no_approach, options: options) catch e {
    for_routes = "{e}"
  }

  expect for_moves == for_routes
  for_moves
}

fn locked_at(elbow: F64) -> (Arm, List<F64>, List<Pose>) {
  arm = arm_of([link(0.0), link(0.4, elbow, elbow), link(0.4)])
  (arm, [0.0, elbow, 0.0], [arm.posture([20.0.to_radians(), elbow, 10.0.to_radians()]).hand])
}

test "both calls name a joint that's locked between two steps" {
  (arm, from, grasps) = locked_at(1.5708)
  expect refusal(arm, from, grasps, 0.01.to_radians())
    == "joint 1's limits allow no whole number of steps"
}

test "a joint may be locked on a step, or anywhere if there's no resolution" {
  (elbow, options) =
    each((1.5708, Options {}), (pi / 2.0, Options { resolution: 0.01.to_radians() }))
  (arm, from, grasps) = locked_at(elbow)
  expect solve(arm, Shelf.new([]), from, grasps, options).moves[0].seconds.is_near(0.175, 0.01)
  plan = plan_routes(arm, Shelf.new([]), from, grasps, no_approach, options: options)
  expect only_route(plan).seconds.is_near(0.175, 0.01)
}

test "a request is refused just if a joint has no step, and names the first" (seed: u32) {
  var rng = random.new(seed)
  step = [0.01.to_radians(), 0.01, 0.1, 1e-6, 7.0][rng.below(5)]

  // The limits are drawn in quarters of a step, so whole numbers say which joints have one.
  quarters = List.filled_by(3, _ => {
    low = rng.below(400) - 200
    (low, low + rng.below(5))
  })

  arm = arm_of(quarters.map(((low, high)) => {
    last_digit = 1.0 + F64(rng.below(3) - 1) * F64.epsilon()
    link(0.4, F64(low) / 4.0 * step * last_digit, F64(high) / 4.0 * step * last_digit)
  }))

  first = quarters.find_where(((low, high)) => 4 * high.floor_div(4) < low)
  expect refusal(arm, [0.0; 3], [], step)
    == first.map(joint => "joint {joint}'s limits allow no whole number of steps")
}

test "every other reason for refusing comes first" {
  (arm, from, grasps) = locked_at(1.5708)
  (shelf, options) = (Shelf.new([box(0.1, -0.1, 0.2, 0.1)]), Options { resolution: 0.01 })
  expect solve(arm, shelf, [], grasps, options) fails :bad_from
  expect solve(arm, shelf, from, grasps, Options {
    ..options,
    tolerance: Tolerance { angle: 0.0 },
  }) fails :bad_tolerance

  expect solve(arm, shelf, from, grasps, Options { resolution: -0.01 }) fails :bad_resolution

  // This is the last of the reasons for a route.
  expect plan_routes(arm, shelf, from, grasps, no_approach, options: options) fails :from_touches(_)
}

test "a grasp stalls if its joint has steps, but counting them underflows" {
  (arm, from) = (arm_of([link(0.0, 1e-300, F64.infinity())]), [1e-300])
  grasps = [arm.posture(from).hand]
  var options = Options { starts: 1 }
  expect solve(arm, Shelf.new([]), from, grasps, options).moves[0].angles == from

  options.resolution = 1e100
  plan = plan_routes(arm, Shelf.new([]), from, grasps, no_approach, [from], options: options)
  expect only_reason(plan) is :no_move(:stalled(stall)) and stall.miss.distance == 0.0
}
