// If the swing to a joint's nearest turn is blocked, it may go the other way round.
import reach { Bounds, Contact, RoutePlan, Shelf, plan_routes }
import vectors { vec3 }
import ./routes { arm_of, box, expect_route, link, only_reason, only_route }

const no_approach = vec3(0.0, 0.0, 0.0)
const behind = box(-0.5, -1.0, -0.3, 1.0)

fn swing_one_link(limit: F64, boxes: [Bounds], via: [List<F64>] = []) -> RoutePlan {
  arm = arm_of([link(0.0, -limit, limit)])
  plan_routes(arm, Shelf.new(boxes), [2.0], [arm.posture([-2.0]).hand], no_approach, via)
}

test "wider limits don't block a swing, and it wins its tie with a via pose" {
  via = List<List<F64>>.filled(each(0, 1), [0.0])
  route = only_route(swing_one_link(each(2.5, 6.3, F64.infinity()), [behind], via))
  expect route.via is none
  expect_route(route, [-2.0], [-2.0], 2.0)
}

test "if both ways are blocked, the reason names the short way's contact" {
  reason = only_reason(swing_one_link(6.3, [behind, box(0.3, -1.0, 0.5, 1.0)]))
  expect reason == :swing_blocked(Contact { link: 0, box: 0 })
}
