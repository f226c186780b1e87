// Swings that go through a pose that the arm was taught.
import math { tau }
import random
import reach { Contact, RouteError, Shelf, plan_routes }
import ./helpers/checks { expect_route, only_reason, only_route }
import ./helpers/example { ahead, arm_of, box, forward, in_the_way, link, raised, start }
import ./helpers/samples { between }

test "a blocked swing goes through a via pose, passing over one that touches the shelf" {
  reason = only_reason(plan_routes(arm_of(), in_the_way(), raised, ahead, forward))
  expect reason is :swing_blocked(Contact { box: 0, .. })

  via: List<List<F64>> = [[1.0, 0.0, 0.0], [1.5, 2.0, 0.0]]
  route = only_route(plan_routes(arm_of(), in_the_way(), raised, ahead, forward, via))
  expect route.via == 1 and route.poses[0] == via[1] and route.stand_off == 1
  expect_route(route, [-1.047, 2.094, -1.047], [-0.723, 1.445, -0.723], 2.598)
}

test "the quicker via pose wins, and on a tie, the earlier" {
  via: List<List<F64>> = [[2.0, 2.0, 0.0], [1.5, 2.0, 0.1], [1.5, 2.0, 0.0]]
  expect only_route(plan_routes(arm_of(), in_the_way(), raised, ahead, forward, via)).via == 1
}

test "a via pose that's on the way doesn't win by a rounding" (seed: u32) {
  var rng = random.new(seed)
  via = List.filled_by(4, _ => List.filled_by(3, i => {
    if i == 1 { between(edit rng, -0.9, -0.6) } else { 0.6 }
  }))

  from = [0.5, between(edit rng, -0.3, -0.1), 0.5]
  expect only_route(plan_routes(arm_of(), Shelf.new([]), from, ahead, forward, via)).via is none
}

test "a via pose is no use if the leg to it is blocked, and the contact is the direct swing's" {
  shelf = Shelf.new([box(-1.1, 0.3, -0.3, 0.31), box(0.5, 0.8, 0.6, 0.9)])
  via: List<List<F64>> = [[0.5, 0.0, 0.0], [2.4, 2.0, 0.0]]
  reason = only_reason(plan_routes(arm_of(), shelf, raised, ahead, forward, via))
  expect reason is :swing_blocked(Contact { box: 1, .. })
}

test "a joint takes the turn that's nearest to the via pose, and not to the present one" {
  arm = arm_of([link(0.0), link(0.4), link(0.4, -9.0, 9.0)])
  via: List<List<F64>> = [[1.5, 2.0, 2.5]]
  route = only_route(plan_routes(arm, in_the_way(), raised, ahead, forward, via))
  expect_route(route, [-1.047, 2.094, tau - 1.047], [-0.723, 1.445, tau - 0.723], 2.943)
}

test "a via pose that makes no sense is refused by name" {
  (arm, shelf) = (arm_of(), Shelf.new([]))
  expect plan_routes(arm, shelf, start, ahead, forward, [[0.0, 2.6, 0.0]]) fails :via_past_limit(0)
  poses: List<List<F64>> = [[0.0], [0.0; 4], [0.0, F64.nan(), 0.0], [F64.infinity(), 0.0, 0.0]]
  for bad in poses {
    expect plan_routes(arm, shelf, start, [], forward, [[0.0, 2.5, 0.0], bad]) fails :bad_via(1)
  }
}

test "a refusal names what's wrong" {
  expect "{RouteError.via_past_limit(3)}" == "via pose 3 is past a joint's limit"
  expect "{RouteError.bad_via(3)}" == "via pose 3 needs one finite angle for each link"
  expect "{RouteError.from_touches(Contact { link: 2, box: 0 })}"
    == "in the present pose, link 2 is too close to box 0"
}
