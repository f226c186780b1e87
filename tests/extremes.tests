// Numbers that no real arm has, but that a caller could still pass.
import math { pi, tau }
import random { Rng }
import reach { Arm, Link, Options, Point, Shelf, Sway, Tolerance, plan_routes, solve }
import ./helpers/checks { expect_plain_answers }
import ./helpers/samples { any_angles, any_boxes, any_links, any_point, any_pose }

const sizes = [5e-324, 1e-200, 1e-40, 1e-9, 1.0, pi, tau, 1e9, 1e17, 1e40, 1e200, F64.max_value()]

// Returns a number that's above zero and finite.
fn any_size(edit rng: Rng) -> F64 { sizes[rng.below(sizes.size)] }

fn any_number(edit rng: Rng) -> F64 { any_size(edit rng) * F64(rng.below(3) - 1) }

fn make_extreme(edit rng: Rng, edit link: Link) {
  (a, b) = (any_number(edit rng), any_number(edit rng))
  match rng.below(8) {
    0 => (link.low, link.high) = (min(a, b), max(a, b))
    1 => (link.low, link.high) = (a, F64.infinity())
    2 => (link.mount.at.x, link.mount.at.y) = (a, b)
    3 => (link.axis.x, link.mount.turn.parts[0]) = (a, b)
    4 => link.speed = any_size(edit rng)
    else => {}
  }
}

test "extreme numbers still give each grasp an outcome" (seed: u32) {
  var rng = random.new(seed)
  var links = any_links(edit rng)
  var from = any_angles(edit rng, links)
  for i, edit link in links {
    make_extreme(edit rng, edit link)
    if rng.chance(0.2) { from[i] = any_number(edit rng) }
  }

  arm = Arm.new(links, any_pose(edit rng, 0.2))
  var far = any_pose(edit rng, 1.0)
  far.at.z = any_number(edit rng)
  grasps = [arm.posture(from).hand, any_pose(edit rng, 0.3), far]
  tolerance = Tolerance { distance: any_size(edit rng), angle: any_size(edit rng) }

  options = Options { tolerance, starts: 3, max_steps: Int.max_value() }
  shelf = Shelf.new(any_boxes(edit rng))
  expect_plain_answers(arm, shelf, from, grasps, options)

  plan = solve(arm, shelf, from, grasps, options)
  expect plan.moves.size + plan.failures.size == 3
  expect plan.moves.all(move => move.seconds >= 0.0 and move.angles.all(angle => angle.is_finite()))
}

test "extreme numbers still give each grasp a route or a reason" (seed: u32) {
  set_time_limit(120s)

  var rng = random.new(seed)
  var links = any_links(edit rng)
  var from = any_angles(edit rng, links)
  for i, edit link in links {
    if rng.chance(0.3) { make_extreme(edit rng, edit link) }
    if rng.chance(0.1) { from[i] = any_number(edit rng) }
  }

  arm = Arm.new(links, any_pose(edit rng, 0.2))
  via = [links.map(link => any_number(edit rng).clamp(link.low, link.high))]
  grasps = [arm.posture(from).hand, arm.posture(via[0]).hand]
  approach = any_point(edit rng, 1.0) * any_number(edit rng)
  sway = Sway { distance: any_size(edit rng), angle: any_size(edit rng) }
  tolerance = Tolerance { distance: any_size(edit rng), angle: any_size(edit rng) }

  (shelf, options) = (Shelf.new(any_boxes(edit rng)), Options { tolerance, starts: 2 })
  plan = plan_routes(arm, shelf, from, grasps, approach, via, sway, options) catch e {
    expect e is :from_touches(_)
    return
  }

  expect plan.routes.size + plan.failures.size == 2
  for route in plan.routes {
    expect route.seconds >= 0.0 and route.poses.all(pose => pose.all(angle => angle.is_finite()))
  }
}

test "with no approach and no boxes, an extreme arm has a route wherever it has a move" (
  seed: u32,
) {
  set_time_limit(120s)

  var rng = random.new(seed)
  var links = any_links(edit rng)
  var from = any_angles(edit rng, links)
  for i, edit link in links {
    make_extreme(edit rng, edit link)
    if rng.chance(0.2) { from[i] = any_number(edit rng) }
  }

  (arm, shelf) = (Arm.new(links, any_pose(edit rng, 0.2)), Shelf.new([]))
  grasps = [arm.posture(from).hand, any_pose(edit rng, 0.3)]
  tolerance = Tolerance { distance: any_size(edit rng), angle: any_size(edit rng) }
  options = Options { tolerance, starts: 3 }
  routes = plan_routes(arm, shelf, from, grasps, Point.zero(), options: options).routes
  moves = solve(arm, shelf, from, grasps, options).moves
  expect routes.map(route => route.grasp).sorted() == moves.map(move => move.grasp).sorted()
}
