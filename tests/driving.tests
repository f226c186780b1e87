// Drives routes through the model, which shares no code with the package.
import random { Rng }
import reach { Arm, Failure, Options, Pose, Route, RoutePlan, Shelf, Sway, Tolerance, plan_routes }
import vectors { vec3 }
import ../bench/picks
import ../demo/warehouse
import ../solver/leg { leg_contact }
import ./helpers/checks { first_with_no_step }
import ./helpers/request { Request, demo_request }
import ./helpers/samples { any_angles, any_boxes, any_link, any_point, any_pose, between }
import ./helpers/tunnels { creep }
import ./model

fn without_moves(plan: RoutePlan) -> List<Failure> {
  plan.failures.filter_map(failure => {
    if failure.reason is :no_move(reason) { Failure { grasp: failure.grasp, reason } } else { none }
  })
}

test "the demo's grasps get routes that keep the rules, where most of its moves hit the rack" {
  set_time_limit(120s)

  demo = demo_request()
  Request { arm, shelf, from, .. } = demo
  solved = demo.solve()
  expect solved.moves.count(move => leg_contact(arm, shelf, from, move.angles) is not none) == 118

  plan = demo.plan_routes()
  expect plan.routes.size >= 70 and plan.routes[0].seconds <= 0.44
  expect solved.failures.size == 248 and without_moves(plan) == solved.failures
  for route in plan.routes { demo.drive(route, 7) }
}

test "the demo keeps all its routes with steps of 0.01 degrees, though the nearest go off course" {
  set_time_limit(120s)

  demo = demo_request(Options { resolution: 0.01.to_radians() })
  plan = demo.plan_routes()
  expect plan.routes.size == 80
  for route in plan.routes { demo.drive(route, 3) }
}

// Its present pose may touch the shelf, and its grasps can all be met if the shelf is left out.
fn any_request(edit rng: Rng) -> Request {
  links = List.filled_by(if rng.chance(0.7) { 6 + rng.below(3) } else { 1 + rng.below(5) }, _ => {
    any_link(edit rng)
  })

  arm = Arm.new(links, any_pose(edit rng, 0.2))
  sizes = [1e-5, 1e-4, 1e-3, 1e-3, 0.02, 0.5, 4.0]
  Request {
    shelf: Shelf.new(any_boxes(edit rng), 0.02 * rng.float()),
    from: any_angles(edit rng, links),
    grasps: List.filled_by(3, _ => arm.posture(any_angles(edit rng, links)).hand),
    approach: any_point(edit rng, [0.0, 0.01, 0.1, 0.1][rng.below(4)]),
    via: List.filled_by(rng.below(4), _ => any_angles(edit rng, links)),
    sway: Sway { distance: sizes[rng.below(5)], angle: sizes[rng.below(7)] },
    options: Options {
      tolerance: Tolerance { distance: sizes[rng.below(5)], angle: sizes[rng.below(7)] },
      starts: 4,
    },
    arm,
  }
}

test "a crooked arm's routes keep the rules, and don't depend on the other grasps" (seed: u32) {
  set_time_limit(120s)

  var rng = random.new(seed)
  request = any_request(edit rng)
  Request { arm, shelf, from, grasps, .. } = request
  plan = request.plan_routes() catch e {
    frames = model.frames(arm.links, arm.hand, from)
    expect e is :from_touches(contact)
      and model.gap(arm.links[contact.link], frames[contact.link], shelf.boxes[contact.box])
        <= shelf.clearance + 1e-9
    return
  }

  answered = plan.routes.map(route => route.grasp) + plan.failures.map(failure => failure.grasp)
  expect answered.sorted() == [0, 1, 2]
  expect plan.routes.map(route => route.seconds).is_sorted()
  expect without_moves(plan) == request.solve().failures
  for route in plan.routes { request.drive(route, 9) }

  alone = Request { ..request, grasps: grasps[2..] }.plan_routes()
  expect alone.routes.map(route => Route { ..route, grasp: 2 })
    == plan.routes.filter(route => route.grasp == 2)
  expect alone.failures.map(failure => failure.reason)
    == plan.failures.filter(failure => failure.grasp == 2).map(failure => failure.reason)
}

test "a crooked arm's route is never slower for having via poses" (seed: u32) {
  set_time_limit(120s)

  var rng = random.new(seed)
  request = any_request(edit rng)
  direct = Request { ..request, via: [] }.plan_routes() catch _ { return }
  plan = request.plan_routes()
  for route in direct.routes {
    expect plan.routes.any(other => {
      other.grasp == route.grasp and other.seconds <= route.seconds * (1.0 + 1e-8)
    })
  }
}

test "a crooked arm's rounded routes keep the rules" (seed: u32) {
  set_time_limit(120s)

  var rng = random.new(seed)
  var request = any_request(edit rng)
  tolerance = request.options.tolerance
  step = min(tolerance.distance, tolerance.angle) * between(edit rng, 0.1, 4.0)
  request.options.resolution = step
  plan = request.plan_routes() catch e {
    expect e is :from_touches(_)
      or (e is :no_step(joint) and joint == first_with_no_step(request.arm.links, step))
    return
  }

  expect without_moves(plan) == request.solve().failures
  for route in plan.routes { request.drive(route, 9) }
}

test "at least 98 in 100 grasps get a route, if a creeping search shows that there is one" {
  set_time_limit(120s)

  var rng = random.new(7), grasps = List<Pose>()
  (arm, approach) = (each(warehouse.arm(), picks.seven_joint_arm()), vec3(0.2, 0.0, 0.05))
  while grasps.size < 200 {
    if creep(arm, any_angles(edit rng, arm.links), approach) is some(poses) {
      grasps.push(arm.posture(poses[poses.size - 1]).hand)
    }
  }

  plan = plan_routes(arm, Shelf.new([]), picks.present_pose(edit rng, arm), grasps, approach)
  expect plan.routes.size >= 196
}
