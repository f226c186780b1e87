// Drives routes through the model, which shares no code with the package.
import math { pi, tau }
import random { Rng }
import reach {
  Arm, Failure, Link, Options, Point, Pose, Route, RoutePlan, Shelf, Sway, Tolerance, plan_routes,
  solve,
}
import vectors { vec3 }
import ../bench/picks
import ../demo/warehouse
import ../solver/descent { descend }
import ../solver/leg { leg_contact }
import ./model
import ./resolution { expect_on_steps, first_with_no_step }
import ./samples { any_angles, any_boxes, any_link, any_point, any_pose, between }

pub data Request {
  arm: Arm,
  shelf: Shelf,
  from: List<F64>,
  grasps: List<Pose>,
  approach: Point,
  via: List<List<F64>> = [],
  sway: Sway = Sway {},
  tolerance: Tolerance = Tolerance {},
}

// Checks every rule of a route, looking at each leg in this many places.
pub fn Request.drive(self, route: Route, count: Int, resolution: F64? = none) {
  (links, hand) = (@arm.links, @arm.hand)
  grasp = model.matrix_of(@grasps[route.grasp])
  stand_off = model.moved(grasp, -@approach)
  expect route.stand_off == if route.via is none { 0 } else { 1 }
  if resolution is some(step) {
    for pose in route.poses { expect_on_steps(pose, step) }
    if route.via is some(i) { expect_nearest_steps(links, route.poses[0], @via[i], step) }
  } else if route.via is some(i) {
    expect route.poses[0] == @via[i]
  }

  for (at, goal) in [(route.stand_off, stand_off), (route.poses.size - 1, grasp)] {
    reached = model.frames(links, hand, route.poses[at])[links.size]
    expect model.distance(reached, goal) <= @tolerance.distance + 1e-12
    expect model.angle(reached, goal) <= @tolerance.angle + 1e-12
  }

  var before = @from, seconds = 0.0
  for leg, pose in route.poses {
    var slowest = 0.0
    for i, link in links {
      expect link.low <= pose[i] <= link.high
      slowest = max(slowest, (pose[i] - before[i]).abs() / link.speed)
    }

    for angles in model.moments(before, pose, count) {
      frames = model.frames(links, hand, angles)
      expect model.least_gap(links, frames, @shelf.boxes) > @shelf.clearance
      if leg <= route.stand_off { continue }
      expect model.distance_to_segment(frames[links.size], stand_off, grasp)
        <= @tolerance.distance + @sway.distance
      expect model.angle(frames[links.size], grasp) <= @tolerance.angle + @sway.angle
    }

    (before, seconds) = (pose, seconds + slowest)
  }

  expect route.seconds == seconds
  origin = if route.via is none { @from } else { route.poses[0] }
  @expect_nearest_turns(origin, route, resolution else 0.0)
}

// Neither of the next steps is both allowed, and nearer to the angle that was given.
fn expect_nearest_steps(links: [Link], pose: [F64], given: [F64], step: F64) {
  for i, link in links {
    for other in [pose[i] - step, pose[i] + step] {
      if link.low <= other <= link.high {
        expect (pose[i] - given[i]).abs() <= (other - given[i]).abs() + 1e-14
      }
    }
  }
}

// No other turn of a joint both fits the whole approach, and starts nearer to `origin`, apart from
// rounding to a step. One joint is let off if the swing to its nearer turn is blocked.
fn Request.expect_nearest_turns(self, origin: [F64], route: Route, step: F64) {
  (approach, slack) = (route.poses[route.stand_off..], 1e-9 + step)
  var long_ways = 0
  for i, link in @arm.links {
    for turn in [-tau, tau] {
      var other = approach[0]
      other[i] += turn
      if approach.all(pose => link.low + slack <= pose[i] + turn <= link.high - slack)
          and (approach[0][i] - origin[i]).abs() > max(pi + slack, (other[i] - origin[i]).abs()) {
        // The swing that was blocked had steps of its own.
        padded = Shelf.new(@shelf.boxes, @shelf.clearance + slack * @arm.scale())
        expect leg_contact(@arm, padded, origin, other) is not none
        long_ways += 1
      }
    }
  }

  expect long_ways <= 1
}

fn without_moves(plan: RoutePlan) -> List<Failure> {
  plan.failures.filter_map(failure => {
    if failure.reason is :no_move(reason) { Failure { grasp: failure.grasp, reason } } else { none }
  })
}

test "the demo's grasps get routes that keep the rules, where most of its moves hit the rack" {
  set_time_limit(120s)

  (arm, shelf, grasps) = (warehouse.arm(), warehouse.shelf(), warehouse.grasps())
  (from, approach) = (warehouse.resting, warehouse.approach)
  today = solve(arm, shelf, from, grasps)
  expect today.moves.count(move => leg_contact(arm, shelf, from, move.angles) is not none) == 118

  plan = plan_routes(arm, shelf, from, grasps, approach)
  expect plan.routes.size >= 70 and plan.routes[0].seconds <= 0.44
  expect today.failures.size == 248 and without_moves(plan) == today.failures
  for route in plan.routes {
    Request { arm, shelf, from, grasps, approach }.drive(route, 7)
  }
}

test "the demo keeps all its routes with steps of 0.01 degrees, though the nearest go off course" {
  set_time_limit(120s)

  (arm, shelf, grasps) = (warehouse.arm(), warehouse.shelf(), warehouse.grasps())
  (from, approach, step) = (warehouse.resting, warehouse.approach, 0.01.to_radians())
  plan = plan_routes(arm, shelf, from, grasps, approach, options: Options { resolution: step })
  expect plan.routes.size == 80
  for route in plan.routes {
    Request { arm, shelf, from, grasps, approach }.drive(route, 3, step)
  }
}

// Its present pose may touch the shelf, and its grasps can all be met if the shelf is left out.
fn any_request(edit rng: Rng) -> Request {
  links = List.filled_by(if rng.chance(0.7) { 6 + rng.below(3) } else { 1 + rng.below(5) }, _ => {
    any_link(edit rng)
  })

  arm = Arm.new(links, any_pose(edit rng, 0.2))
  sizes = [1e-5, 1e-4, 1e-3, 1e-3, 0.02, 0.5, 4.0]
  Request {
    shelf: Shelf.new(any_boxes(edit rng), 0.02 * rng.float()),
    from: any_angles(edit rng, links),
    grasps: List.filled_by(3, _ => arm.posture(any_angles(edit rng, links)).hand),
    approach: any_point(edit rng, [0.0, 0.01, 0.1, 0.1][rng.below(4)]),
    via: List.filled_by(rng.below(4), _ => any_angles(edit rng, links)),
    sway: Sway { distance: sizes[rng.below(5)], angle: sizes[rng.below(7)] },
    tolerance: Tolerance { distance: sizes[rng.below(5)], angle: sizes[rng.below(7)] },
    arm,
  }
}

test "a crooked arm's routes keep the rules, and don't depend on the other grasps" (seed: u32) {
  set_time_limit(120s)

  var rng = random.new(seed)
  request = any_request(edit rng)
  Request { arm, shelf, from, grasps, approach, via, sway, tolerance } = request
  options = Options { tolerance, starts: 4 }
  plan = plan_routes(arm, shelf, from, grasps, approach, via, sway, options) catch e {
    frames = model.frames(arm.links, arm.hand, from)
    expect e is :from_touches(contact)
      and model.gap(arm.links[contact.link], frames[contact.link], shelf.boxes[contact.box])
        <= shelf.clearance + 1e-9
    return
  }

  answered = plan.routes.map(route => route.grasp) + plan.failures.map(failure => failure.grasp)
  expect answered.sorted() == [0, 1, 2]
  expect plan.routes.map(route => route.seconds).is_sorted()
  expect without_moves(plan) == solve(arm, shelf, from, grasps, options).failures
  for route in plan.routes { request.drive(route, 9) }

  alone = plan_routes(arm, shelf, from, grasps[2..], approach, via, sway, options)
  expect alone.routes.map(route => Route { ..route, grasp: 2 })
    == plan.routes.filter(route => route.grasp == 2)
  expect alone.failures.map(failure => failure.reason)
    == plan.failures.filter(failure => failure.grasp == 2).map(failure => failure.reason)
}

test "a crooked arm's route is never slower for having via poses" (seed: u32) {
  set_time_limit(120s)

  var rng = random.new(seed)
  Request { arm, shelf, from, grasps, approach, via, sway, tolerance } = any_request(edit rng)
  options = Options { tolerance, starts: 4 }
  direct = plan_routes(arm, shelf, from, grasps, approach, [], sway, options) catch _ { return }
  plan = plan_routes(arm, shelf, from, grasps, approach, via, sway, options)
  for route in direct.routes {
    expect plan.routes.any(other => {
      other.grasp == route.grasp and other.seconds <= route.seconds * (1.0 + 1e-8)
    })
  }
}

test "a crooked arm's rounded routes keep the rules" (seed: u32) {
  set_time_limit(120s)

  var rng = random.new(seed)
  request = any_request(edit rng)
  Request { arm, shelf, from, grasps, approach, via, sway, tolerance } = request
  step = min(tolerance.distance, tolerance.angle) * between(edit rng, 0.1, 4.0)
  options = Options { tolerance, starts: 4, resolution: step }
  plan = plan_routes(arm, shelf, from, grasps, approach, via, sway, options) catch e {
    expect e is :from_touches(_)
      or (e is :no_step(joint) and joint == first_with_no_step(arm.links, step))
    return
  }

  expect without_moves(plan) == solve(arm, shelf, from, grasps, options).failures
  for route in plan.routes { request.drive(route, 9, step) }
}

// Creeps along an approach from these angles, and returns every pose if it's smooth all the way.
pub fn creep(arm: Arm, start: [F64], approach: Point) -> List<List<F64>>? {
  stand_off = arm.posture(start).hand
  var poses: List<List<F64>> = [copy start]
  for step in 1..=100 {
    angles = poses[poses.size - 1]
    target = Pose { ..stand_off, at: stand_off.transform_point(approach * F64(step) / 100.0) }
    next = descend(arm, target, Tolerance { distance: 1e-6, angle: 1e-6 }, angles, 30, :every_joint)
    if not next.has_arrived or arm.travel_time(angles, next.angles) > 0.1 { return none }
    poses.push(next.angles)
  }

  poses
}

test "at least 98 in 100 grasps get a route, if a creeping search shows that there is one" {
  set_time_limit(120s)

  var rng = random.new(7), grasps = List<Pose>()
  (arm, approach) = (each(warehouse.arm(), picks.seven_joint_arm()), vec3(0.2, 0.0, 0.05))
  while grasps.size < 200 {
    if creep(arm, any_angles(edit rng, arm.links), approach) is some(poses) {
      grasps.push(arm.posture(poses[poses.size - 1]).hand)
    }
  }

  plan = plan_routes(arm, Shelf.new([]), picks.present_pose(edit rng, arm), grasps, approach)
  expect plan.routes.size >= 196
}
