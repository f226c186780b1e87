// Moves whose angles are whole steps.
import random
import reach { Arm, Contact, Move, Options, Shelf, SolveError, Tolerance, offset, solve }
import ../demo/warehouse
import ./helpers/checks { expect_angles, expect_on_steps, expect_valid_move, first_with_no_step }
import ./helpers/example { arm_of, box, hundredths, link, start }
import ./helpers/samples { any_angles, any_boxes, any_links, any_pose, between, displaced }

// Steps that are coarse enough to pass a limit or reach a box, with a tolerance to match.
const tenths = Options { resolution: 0.1, tolerance: Tolerance { distance: 0.05, angle: 0.1 } }

test "a move is rounded, and timed from the present pose as it was given" {
  (elbow, seconds) = each((-1.0, 0.2), (-1.003, 0.1985))
  grasps = [arm_of().posture([0.7, -1.4, 0.7]).hand]
  move = solve(arm_of(), Shelf.new([]), [0.5, elbow, 0.5], grasps, hundredths).moves[0]
  expect_angles(move.angles, [0.7, -1.4, 0.7])
  expect move.seconds.is_near(seconds, 1e-12)
}

test "angles are rounded up or down, and a grasp that's too far is still out of reach" {
  arm = arm_of([link(0.0)])
  grasps =
    [1.0001, 0.7099, -0.3099].map(angle => arm.posture([angle]).hand) + [offset(1.5, 0.0, 0.0)]
  plan = solve(arm, Shelf.new([]), [0.0], grasps, hundredths)
  expect plan.moves.map(move => move.grasp) == [2, 1, 0]
  expect_angles(plan.moves.map(move => move.angles[0]), [-0.31, 0.71, 1.0])
  expect plan.failures is [failure] and failure.reason is :out_of_reach(_)
}

test "moves that tie once they're rounded keep their grasps' order" {
  arm = arm_of([link(0.0)])
  grasps = [1.0002, -0.9998].map(angle => arm.posture([angle]).hand)
  expect solve(arm, Shelf.new([]), [0.0], grasps, hundredths).moves.map(move => move.grasp)
    == [0, 1]
}

test "a grasp that's between two steps stalls, and isn't out of reach" {
  arm = arm_of([link(0.0)])
  plan = solve(arm, Shelf.new([]), [0.0], [arm.posture([1.004]).hand], hundredths)
  expect plan.failures[0].reason is :stalled(stall) and stall.miss.angle.is_near(0.004, 1e-12)
}

test "a move isn't rounded past a limit" {
  arm = arm_of([link(0.0, high: 1.07)])
  plan = solve(arm, Shelf.new([]), [1.06], [arm.posture([1.06]).hand], tenths)
  expect_angles(plan.moves[0].angles, [1.0])
}

test "a move isn't rounded into a box, but takes the other elbow if there is one" {
  shelf = Shelf.new([box(0.2, 0.276, 0.29, 0.3)])
  from = [0.66, -1.4, 0.7]
  (short, long) = (arm_of([link(0.0, low: 0.65)]), arm_of())
  expect shelf.contact(long, long.posture(from)) is none

  blocked = solve(short, shelf, from[..1], [short.posture(from[..1]).hand], tenths)
  expect blocked.failures[0].reason == :blocked(Contact { link: 0, box: 0 })
  expect solve(long, shelf, from, [long.posture(from).hand], tenths).moves[0].angles[1] > 1.0
}

test "a resolution that makes no sense is refused" {
  options = Options { resolution: each(0.0, -0.01, F64.infinity(), F64.nan()) }
  expect solve(arm_of(), Shelf.new([]), start, [], options) fails :bad_resolution
  expect "{SolveError.bad_resolution}" == "the resolution has to be finite and above zero"
}

test "with fine steps, the demo's moves are its usual ones, rounded" {
  set_time_limit(120s)

  (arm, shelf, grasps) = (warehouse.arm(), warehouse.shelf(), warehouse.grasps())
  usual = solve(arm, shelf, warehouse.resting, grasps)
  plan = solve(arm, shelf, warehouse.resting, grasps, Options { resolution: 1e-6 })
  expect plan.moves.size == 172 and plan.failures == usual.failures
  for Move { grasp, angles, .. } in usual.moves {
    rounded = angles.map(angle => (angle / 1e-6).round() * 1e-6)
    expect plan.moves.any(move => move.grasp == grasp and move.angles == rounded)
  }
}

test "a grasp that's exactly on steps is met, though its search stops short of them" (seed: u32) {
  var rng = random.new(seed)
  to = [rng.below(2000), -500 - rng.below(1500), rng.below(2000)].map(count => F64(count) * 0.001)
  options = Options { tolerance: Tolerance { distance: 3e-4 }, starts: 1, resolution: 0.001 }
  from = to.map(angle => angle + between(edit rng, -0.002, 0.002))
  expect solve(arm_of(), Shelf.new([]), from, [arm_of().posture(to).hand], options).moves.size == 1
}

test "at least 99 in 100 moves survive steps of 0.01 degrees, even at the edge of the tolerance" {
  set_time_limit(120s)

  (joints, tolerance, off_by) = each((6, Tolerance {}, 0.0), (5, Tolerance { angle: 0.1 }, 0.05))
  arm = Arm.new(warehouse.arm().links[..joints], offset(0.15, 0.0, 0.0))
  var rng = random.new(3)
  grasps = List.filled_by(300, _ => {
    displaced(edit rng, arm.posture(any_angles(edit rng, arm.links)).hand, 0.0, off_by)
  })

  (from, options) = (warehouse.resting[..joints], Options { tolerance, starts: 4 })
  usual = solve(arm, Shelf.new([]), from, grasps, options)
  plan =
    solve(arm, Shelf.new([]), from, grasps, Options { ..options, resolution: 0.01.to_radians() })
  expect usual.moves.size > 250 and plan.moves.size * 100 >= usual.moves.size * 99
}

test "a crooked arm's rounded moves keep the rules, by the model" (seed: u32) {
  var rng = random.new(seed)
  (links, hand, boxes) = (any_links(edit rng), any_pose(edit rng, 0.2), any_boxes(edit rng))
  (arm, from) = (Arm.new(links, hand), any_angles(edit rng, links))
  grasps = List.filled_by(4, _ => arm.posture(any_angles(edit rng, links)).hand)
  size = [1e-9, 1e-4, 0.02, 0.3][rng.below(4)]
  step = size * between(edit rng, 0.1, 4.0)
  (shelf, tolerance) = (Shelf.new(boxes, 0.01), Tolerance { distance: size, angle: size })
  options = Options { tolerance, starts: 5, resolution: step }

  plan = solve(arm, shelf, from, grasps, options) catch SolveError(e) {
    expect e is :no_step(joint) and joint == first_with_no_step(links, step)
    return
  }

  expect plan.failures.all(failure => failure.reason is :stalled(_) | :blocked(_))
  for move in plan.moves {
    expect_on_steps(move.angles, step)
    expect_valid_move(links, hand, shelf, grasps[move.grasp], tolerance, move.angles, slack: 1e-14)
  }
}
