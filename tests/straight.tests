// The sway and the tolerance only say how far the hand may stray, so more of them blocks nothing.
import random { Rng }
import reach { Arm, Bounds, Options, Point, Shelf, Sway, Tolerance, offset, plan_routes }
import ../bench/picks
import ../demo/warehouse
import ../solver/corridor { Corridor }
import ../solver/leg { leg_contact }
import ../solver/router { Router }
import ./driving { Request, creep }
import ./routes { arm_of, box, forward, only_route }
import ./samples { any_angles, any_direction, between, displaced }

pub fn slot() -> Shelf {
  Shelf.new([box(0.9, 0.34, 1.2, 0.4), box(0.9, 0.2, 1.2, 0.26)])
}

test "the hand enters a slot with 9 mm to spare, though it may stray by more" {
  (sway, tolerance) = each(
    (Sway {}, Tolerance {}),
    (Sway { distance: 0.02 }, Tolerance {}),
    (Sway { distance: 10.0, angle: 10.0 }, Tolerance {}),
    (Sway {}, Tolerance { distance: 0.02 }),
  )

  resolution: F64? = each(none, 1e-4)
  (arm, shelf, from, grasps) = (arm_of(), slot(), [1.5, -2.0, 0.5], [offset(1.0, 0.3, 0.0)])
  options = Options { tolerance, resolution }
  route = only_route(plan_routes(arm, shelf, from, grasps, forward, [], sway, options))
  expect route.seconds.is_near(0.44, 0.01)
  Request { arm, shelf, from, grasps, approach: forward, sway, tolerance }.drive(
    route,
    5,
    resolution,
  )
}

// The poses of an approach that goes straight in, and specks that it only just clears.
pub data Tunnel { arm: Arm, poses: List<List<F64>>, shelf: Shelf }

pub fn any_arm(edit rng: Rng) -> Arm {
  [arm_of(), warehouse.arm(), picks.six_joint_arm()][rng.below(3)]
}

pub fn any_tunnel(edit rng: Rng, arm: Arm) -> Tunnel {
  loop {
    poses = creep(arm, any_angles(edit rng, arm.links), forward) else continue
    room = 0.002 * arm.scale()
    var specks = List<Bounds>()
    for _ in 0..100 {
      at = any_point_beside(edit rng, arm, poses[rng.below(poses.size)], 1.1 * room)
      padded = Shelf.new([Bounds { low: at, high: at }], room)
      if clears(arm, padded, poses) { specks.extend(padded.boxes) }
    }

    return Tunnel { arm, poses, shelf: Shelf.new(specks) }
  }
}

fn clears(arm: Arm, shelf: Shelf, poses: [List<F64>]) -> Bool {
  for i in 1..poses.size {
    if leg_contact(arm, shelf, poses[i - 1], poses[i]) is not none { return false }
  }

  true
}

// Returns a point that's this far from the side of one of the arm's parts.
fn any_point_beside(edit rng: Rng, arm: Arm, angles: [F64], gap: F64) -> Point {
  link = rng.below(arm.links.size)
  body = arm.links[link].body
  part = body[rng.below(body.size)].placed(arm.posture(angles).links[link])
  along = part.to - part.from
  outward = along.cross(any_direction(edit rng)).normalize_or_zero()
  part.from + along * rng.float() + outward * (part.radius + gap)
}

pub fn any_sway(edit rng: Rng) -> Sway {
  sizes = [1e-5, 1e-3, 0.02, 0.3, 10.0]
  Sway { distance: sizes[rng.below(5)], angle: sizes[rng.below(5)] }
}

pub fn any_tolerance(edit rng: Rng) -> Tolerance {
  sizes = [1e-4, 1e-3, 0.02, 0.3, 3.2]
  Tolerance { distance: sizes[rng.below(5)], angle: sizes[rng.below(5)] }
}

// True if the tunnel's approach isn't called blocked, with any of some drawn sways and tolerances.
fn is_never_blocked(edit rng: Rng, tunnel: Tunnel) -> Bool {
  // Only the router can be told which last pose to use.
  last = tunnel.poses[tunnel.poses.size - 1]
  router = Router.new(tunnel.arm, tunnel.shelf, last, [], none)

  // A second last pose that touches the shelf makes the reason "blocked" if the first one stalls.
  var ends: List<List<F64>> = [last]
  touching = List
    .filled_by(20, _ => last.map(angle => angle + between(edit rng, -0.01, 0.01)))
    .filter(pose => tunnel.shelf.contact(tunnel.arm, tunnel.arm.posture(pose)) is not none)
  ends.extend(touching.first_items(1))
  for _ in 0..8 {
    (sway, tolerance) = (any_sway(edit rng), any_tolerance(edit rng))
    off_by = [0.0, 0.5, 0.9999][rng.below(3)] * tolerance.distance
    grasp = displaced(edit rng, tunnel.arm.posture(last).hand, off_by, 0.0)
    outcome = router.route_to(0, Corridor { grasp, approach: forward, tolerance, sway }, ends)
    if outcome is :failed(:approach_blocked(_)) { return false }
  }

  true
}

test "no sway or tolerance blocks a straight approach that clears by two thousandths" (seed: u32) {
  set_time_limit(120s)

  var rng = random.new(seed)
  arm = any_arm(edit rng)
  tunnel = any_tunnel(edit rng, arm)
  expect is_never_blocked(edit rng, tunnel)
}

// Such an arm has many straight ways to a last pose. Where a joint meets a limit, the one that
// creeps in isn't the one that backs out.
test "nor do they with a spare joint, in at least 95 in 100 tunnels" {
  set_time_limit(120s)

  var rng = random.new(1), clear = 0
  for _ in 0..100 {
    tunnel = any_tunnel(edit rng, picks.seven_joint_arm())
    clear += Int(is_never_blocked(edit rng, tunnel))
  }

  expect clear >= 95
}
