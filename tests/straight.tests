// The sway and the tolerance only say how far the hand may stray, so more of them blocks nothing.
import random { Rng }
import reach { Contact, Options, Sway, Tolerance, offset, plan_routes }
import ../bench/picks
import ../solver/corridor { Corridor }
import ../solver/router { Router }
import ../solver/selection { route_to }
import ./helpers/checks { only_reason, only_route }
import ./helpers/example { arm_of, forward, slot }
import ./helpers/request { Request }
import ./helpers/samples { any_sway, any_tolerance, between, displaced }
import ./helpers/tunnels { Tunnel, any_arm, any_tunnel }

test "the hand enters a slot with 9 mm to spare, though it may stray by more" {
  (sway, tolerance) = each(
    (Sway {}, Tolerance {}),
    (Sway { distance: 0.02 }, Tolerance {}),
    (Sway { distance: 10.0, angle: 10.0 }, Tolerance {}),
    (Sway {}, Tolerance { distance: 0.02 }),
  )

  resolution: F64? = each(none, 1e-4)
  (arm, shelf, from, grasps) = (arm_of(), slot(), [1.5, -2.0, 0.5], [offset(1.0, 0.3, 0.0)])
  options = Options { tolerance, resolution }
  request = Request { arm, shelf, from, grasps, approach: forward, sway, options }
  route = only_route(request.plan_routes())
  expect route.seconds.is_near(0.44, 0.01)
  request.drive(route, 5)
}

test "if only the swing to a slot is blocked, the reason says so whatever the sway" {
  sway = each(Sway {}, Sway { distance: 0.02 })
  plan = plan_routes(arm_of(), slot(), [0.0; 3], [offset(1.0, 0.3, 0.0)], forward, sway: sway)
  expect only_reason(plan) == :swing_blocked(Contact { link: 2, box: 1 })
}

// True if the tunnel's approach isn't called blocked, with any of some drawn sways and tolerances.
fn is_never_blocked(edit rng: Rng, tunnel: Tunnel) -> Bool {
  // Only the router can be told which last pose to use.
  last = tunnel.poses[tunnel.poses.size - 1]
  router = Router.new(tunnel.arm, tunnel.shelf, last, [], none)

  // A second last pose that touches the shelf makes the reason "blocked" if the first one stalls.
  var ends: List<List<F64>> = [last]
  touching = List
    .filled_by(20, _ => last.map(angle => angle + between(edit rng, -0.01, 0.01)))
    .filter(pose => tunnel.shelf.contact(tunnel.arm, tunnel.arm.posture(pose)) is not none)
  ends.extend(touching.first_items(1))
  for _ in 0..8 {
    (sway, tolerance) = (any_sway(edit rng), any_tolerance(edit rng))
    off_by = [0.0, 0.5, 0.9999][rng.below(3)] * tolerance.distance
    grasp = displaced(edit rng, tunnel.arm.posture(last).hand, off_by, 0.0)
    outcome = route_to(router, 0, Corridor { grasp, approach: forward, tolerance, sway }, ends)
    if outcome is :failed(:approach_blocked(_)) { return false }
  }

  true
}

test "no sway or tolerance blocks a straight approach that clears by two thousandths" (seed: u32) {
  set_time_limit(120s)

  var rng = random.new(seed)
  arm = any_arm(edit rng)
  tunnel = any_tunnel(edit rng, arm)
  expect is_never_blocked(edit rng, tunnel)
}

// Such an arm has many straight ways to a last pose. Where a joint meets a limit, the one that
// creeps in isn't the one that backs out.
test "nor do they with a spare joint, in at least 95 in 100 tunnels" {
  set_time_limit(120s)

  var rng = random.new(1), clear = 0
  for _ in 0..100 {
    tunnel = any_tunnel(edit rng, picks.seven_joint_arm())
    clear += Int(is_never_blocked(edit rng, tunnel))
  }

  expect clear >= 95
}
