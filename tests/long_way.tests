// If the swing to a joint's nearest turn is blocked, it may go the other way round.
import math { pi, tau }
import random
import reach { Arm, Bounds, Contact, Link, Options, RoutePlan, Shelf, Sway, offset, plan_routes }
import ../solver/leg { leg_contact }
import ./helpers/checks { expect_route, only_reason, only_route }
import ./helpers/example { arm_of, box, forward, link, no_approach, slot }
import ./helpers/request { Request }
import ./helpers/samples { any_angles, between, post }

const behind = box(-0.5, -1.0, -0.3, 1.0)
const post_behind = box(-0.2, -0.05, -0.1, 0.05)

fn swing_one_link(limit: F64, boxes: [Bounds], via: [List<F64>] = []) -> RoutePlan {
  arm = arm_of([link(0.0, -limit, limit)])
  plan_routes(arm, Shelf.new(boxes), [2.0], [arm.posture([-2.0]).hand], no_approach, via)
}

test "wider limits don't block a swing, and it wins its tie with a via pose" {
  via = List<List<F64>>.filled(each(0, 1), [0.0])
  route = only_route(swing_one_link(each(2.5, 6.3, F64.infinity()), [behind], via))
  expect route.via is none
  expect_route(route, [-2.0], [-2.0], 2.0)
}

test "if both ways are blocked, the reason names the short way's contact" {
  reason = only_reason(swing_one_link(6.3, [behind, box(0.3, -1.0, 0.5, 1.0)]))
  expect reason == :swing_blocked(Contact { link: 0, box: 0 })
}

test "the long way may end exactly at a limit" (seed: u32) {
  var rng = random.new(seed)
  (arm, side) = (arm_of([link(0.0, -pi, pi)]), each(1.0, -1.0))
  (from, shelf) = ([side * between(edit rng, 0.1, 1.0)], Shelf.new([post(0.0, 0.3 * side, 0.01)]))
  grasps = [arm.posture([pi]).hand]
  plan = plan_routes(arm, shelf, from, grasps, no_approach, options: Options { starts: 1 })
  expect only_route(plan).poses[0][0].is_near(-side * pi, 0.001)
}

test "the long way only counts if the whole approach keeps the joint's limits" {
  // The first joint goes from 1.047 to 0.723 during the approach.
  low = each(0.7, 0.8)
  arm = arm_of([link(0.0, low, 9.0), link(0.4, -2.5, 0.0), link(0.4)])
  shelf = Shelf.new([post(0.1, -0.25, 0.01)])
  plan = plan_routes(arm, shelf, [4.4, -2.0, 1.0], [offset(1.0, 0.0, 0.0)], forward)
  if low == 0.7 {
    expect_route(only_route(plan), [1.047, -2.094, 1.047], [0.723, -1.445, 0.723], 2.0)
  } else {
    expect only_reason(plan) is :swing_blocked(_)
  }
}

test "a straight approach on steps goes the long way too, if a post blocks the short one" {
  (shelf, first_joint, seconds) =
    each((slot(), -4.744, 1.691), (Shelf.new(slot().boxes + [post_behind]), 1.539, 2.089))
  request = Request {
    arm: arm_of([link(0.0, -6.3, 6.3), link(0.4, -2.5, 0.0), link(0.4)]),
    shelf,
    from: [-2.0, -2.0, 0.5],
    grasps: [offset(1.0, 0.3, 0.0)],
    approach: forward,
    sway: Sway { distance: 0.02 },
    options: Options { resolution: 1e-4 },
  }

  route = only_route(request.plan_routes())
  for i, angle in [first_joint, -1.792, 0.252] { expect route.poses[0][i].is_near(angle, 0.01) }
  expect route.seconds.is_near(seconds, 0.01)
  request.drive(route, 5)
}

fn between_two_posts() -> Request {
  arm = arm_of([link(0.0, -6.3, 6.3), link(0.4, -6.3, 6.3)])
  Request {
    shelf: Shelf.new([post_behind, box(0.6, -0.05, 0.7, 0.05)]),
    from: [2.0, 1.0],
    grasps: [arm.posture([-2.0, -1.0]).hand],
    approach: no_approach,
    arm,
  }
}

test "two joints aren't sent the other way at once" {
  reason = only_reason(between_two_posts().plan_routes())
  expect reason == :swing_blocked(Contact { link: 0, box: 0 })
}

test "a joint may go the long way from a via pose" {
  options = each(Options {}, Options { resolution: 1e-4 })
  request = Request { ..between_two_posts(), via: [[1.2, 2.3]], options }
  route = only_route(request.plan_routes())
  expect route.via == 0
  expect_route(route, [-2.0, 5.283], [-2.0, 5.283], 2.25)
  request.drive(route, 20)
}

// Tries every turn of every joint, and returns the time of the quickest clear swing that counts.
fn quickest_swing(arm: Arm, shelf: Shelf, origin: [F64], pose: [F64]) -> F64 {
  turns = List.filled_by(pose.size, i => {
    List
      .filled_by(9, count => pose[i] + tau * F64(count - 4))
      .filter(angle => arm.links[i].low <= angle <= arm.links[i].high)
      .sorted_by(angle => (angle - origin[i]).abs())
  })

  nearest = turns.map(angles => angles[0])
  var swings: List<List<F64>> = [nearest]
  for i, angles in turns {
    var swing = nearest
    swing[i] =
      angles.first_where(angle => (angle > origin[i]) != (nearest[i] > origin[i])) else continue
    swings.push(swing)
  }

  swings.retain(swing => leg_contact(arm, shelf, origin, swing) is none)
  swings.map(swing => arm.travel_time(origin, swing)).min() else F64.infinity()
}

test "a route is the quickest clear one on which at most one joint goes the long way" (seed: u32) {
  set_time_limit(120s)

  var rng = random.new(seed)
  for _ in 0..10 {
    // With two links, only one pose meets a grasp, apart from whole turns.
    arm = arm_of([0.0, 0.4].map(after => {
      limit = [3.3, 5.0, 6.3, F64.infinity()][rng.below(4)]
      Link { ..link(after, -limit, limit), speed: between(edit rng, 0.5, 3.0) }
    }))

    shelf = Shelf.new(List.filled_by(2, _ => {
      post(between(edit rng, -0.7, 0.7), between(edit rng, -0.7, 0.7), 0.02)
    }))

    (from, pose) = (any_angles(edit rng, arm.links), any_angles(edit rng, arm.links))
    via = List.filled_by(rng.below(3), _ => any_angles(edit rng, arm.links))
    if shelf.contact(arm, arm.posture(from)) is not none { continue }

    // A search ends a hair from the pose, so the swings that it has to match have room to spare.
    padded = Shelf.new(shelf.boxes, 0.002)
    var quickest = quickest_swing(arm, padded, from, pose)
    for origin in via {
      if leg_contact(arm, padded, from, origin) is not none { continue }
      quickest =
        min(quickest, arm.travel_time(from, origin) + quickest_swing(arm, padded, origin, pose))
    }

    grasps = [arm.posture(pose).hand]
    request = Request { arm, shelf, from, grasps, approach: no_approach, via }
    routes = request.plan_routes().routes
    expect (routes.first()?.seconds else F64.infinity()) <= quickest + 0.01
    for route in routes { request.drive(route, 20) }
  }
}
