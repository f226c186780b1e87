// The sway and the tolerance only say how far the hand may stray, so more of them blocks nothing.
import reach { Options, Shelf, Sway, Tolerance, offset, plan_routes }
import ./driving { Request }
import ./routes { arm_of, box, forward, only_route }

pub fn slot() -> Shelf {
  Shelf.new([box(0.9, 0.34, 1.2, 0.4), box(0.9, 0.2, 1.2, 0.26)])
}

test "the hand enters a slot with 9 mm to spare, though it may stray by more" {
  (sway, tolerance) = each(
    (Sway {}, Tolerance {}),
    (Sway { distance: 0.02 }, Tolerance {}),
    (Sway { distance: 10.0, angle: 10.0 }, Tolerance {}),
    (Sway {}, Tolerance { distance: 0.02 }),
  )

  resolution: F64? = each(none, 1e-4)
  (arm, shelf, from, grasps) = (arm_of(), slot(), [1.5, -2.0, 0.5], [offset(1.0, 0.3, 0.0)])
  options = Options { tolerance, resolution }
  route = only_route(plan_routes(arm, shelf, from, grasps, forward, [], sway, options))
  expect route.seconds.is_near(0.44, 0.01)
  Request { arm, shelf, from, grasps, approach: forward, sway, tolerance }.drive(
    route,
    5,
    resolution,
  )
}
