// A joint may be exactly at a limit, and a search that ends there mustn't be sent the long way
// round.
import math { tau }
import random { Rng }
import reach { Arm, Options, Shelf, Tolerance, offset, solve }
import ../demo/warehouse
import ./helpers/checks { expect_plain_answers }
import ./helpers/samples { between, flat_link, post }

test "a joint whose limits are pi to eight places stops at the near one" {
  limit = 3.14159265
  links = [flat_link(0.0, -limit, limit), flat_link(1.0), flat_link(1.0)]
  arm = Arm.new(links, offset(1.0, 0.0, 0.0))
  elbow = each(1.0, -1.0)
  grasp = arm.posture([limit, elbow, 0.0]).hand
  plan =
    solve(arm, Shelf.new([]), [limit, elbow + each(0.1, -0.1), 0.0], [grasp], Options { starts: 1 })
  expect plan.moves.map(move => move.seconds.round_to(2)) == [0.1]
}

test "a joint that's resting at the start of its full turn stays there" {
  arm = Arm.new([flat_link(0.0, 0.0, tau), flat_link(1.0), flat_link(1.0)], offset(1.0, 0.0, 0.0))
  elbow = each(1.0, -1.0)
  grasp = arm.posture([0.0, elbow, 0.0]).hand
  options = each(Options { starts: 1 }, Options { tolerance: Tolerance { distance: 1e-9 } })
  plan = solve(arm, Shelf.new([]), [0.0, elbow + each(0.1, -0.1), 0.0], [grasp], options)
  expect plan.moves.map(move => move.seconds.round_to(2)) == [0.1]
}

// Asks for a grasp that's 0.1 s away at most, and that has the first or last joint of a flat arm at
// a limit, or both. Those joints can turn through `range`.
fn expect_short_move(edit rng: Rng, range: F64) {
  low = between(edit rng, -7.0, 1.0)
  high = low + range
  links = [flat_link(0.0, low, high), flat_link(1.0), flat_link(1.0, low, high)]
  arm = Arm.new(links, offset(1.0, 0.0, 0.0))

  ends = [low, high, low + range / 3.0]
  to = [ends[rng.below(3)], between(edit rng, 1.0, 2.0), ends[rng.below(3)]]
  from = to.map(angle => if rng.chance(0.3) { angle } else { angle + between(edit rng, -0.1, 0.1) })
  size = [1e-9, 1e-6, 1e-4, 1e-2][rng.below(4)]
  options = Options {
    tolerance: Tolerance { distance: size, angle: size },
    starts: [1, 16][rng.below(2)],
  }

  grasps = [arm.posture(to).hand]
  expect solve(arm, Shelf.new([]), from, grasps, options).moves is [move] and move.seconds < 0.2
  expect_plain_answers(arm, Shelf.new([]), from, grasps, options)
}

test "a short move to a limit is found, however near the range is to a full turn" (seed: u32) {
  var rng = random.new(seed)
  for digits in 0..=14 { expect_short_move(edit rng, tau - 0.1.powi(digits)) }
}

test "a short move to a limit is found for a joint with a full turn or more" (seed: u32) {
  var rng = random.new(seed)
  for range in [tau, tau + 1e-7, 380.0.to_radians(), 2.0 * tau, 100.0] {
    expect_short_move(edit rng, range)
  }
}

test "a grasp that's really past a limit gets the other elbow, or else goes round" (seed: u32) {
  var rng = random.new(seed)
  arm = Arm.new([flat_link(0.0, 0.0, tau), flat_link(1.0), flat_link(1.0)], offset(1.0, 0.0, 0.0))
  from = [0.0, between(edit rng, 0.9, 1.1), -0.5]
  options = Options { tolerance: Tolerance { distance: 1e-10, angle: 1e-10 } }
  for digits in 2..=8 {
    grasps = [arm.posture([-(0.1.powi(digits)), 1.0, -0.5]).hand]
    expect solve(arm, Shelf.new([]), from, grasps, options).moves is [move]
      and move.angles[1].is_near(-1.0, 1e-6)

    shelf = Shelf.new([post(1.0.cos(), 1.0.sin())])
    expect solve(arm, shelf, from, grasps, options).moves is [round] and round.angles[0] > 6.0
    expect_plain_answers(arm, shelf, from, grasps, options)
  }
}

test "a joint still goes round if stopping at its limit would touch a box" {
  arm = Arm.new([flat_link(0.0, 0.0, tau)], offset(1.0, 0.0, 0.0))
  options = Options { tolerance: Tolerance { distance: 0.02, angle: 0.02 } }
  shelf = Shelf.new([post(0.9, 0.149)])
  expect solve(arm, shelf, [1.0], [arm.posture([-0.015]).hand], options).moves is [move]
    and move.angles[0] > 6.0
}

test "a joint stops at its limit if going round would touch a box" {
  arm = Arm.new([flat_link(0.0, 0.0, tau)], offset(1.0, 0.0, 0.0))
  options = Options { tolerance: Tolerance { distance: 0.02, angle: 0.02 } }
  shelf = Shelf.new([post(0.9, -0.1501)])
  expect solve(arm, shelf, [1.0], [arm.posture([-0.019]).hand], options).moves is [move]
    and move.angles == [0.0]
}

test "a nearly straight wrist with a joint near its limit isn't unwound" {
  (from, to) = each(
    ([0.5, 0.6, -0.8, 0.2, 0.0, 6.2], [0.3, 0.5, -0.8, 0.4, 0.0, 6.2]),
    ([0.8, -0.2, -0.2, 3.3, 0.2, -0.8], [0.8, -0.3, -0.1, 3.3, 0.01, -0.6]),
  )

  arm = warehouse.arm()
  expect solve(arm, Shelf.new([]), from, [arm.posture(to).hand]).moves[0].seconds <= 0.2
}

test "a joint stops at its limit if one that's in line can make the rest of the turn" (seed: u32) {
  var rng = random.new(seed)
  limit = [tau / 2.0, 190.0.to_radians(), tau][rng.below(3)]
  arm = Arm.new(List.filled(2, flat_link(0.0, -limit, limit)), offset(1.0, 0.0, 0.0))
  (side, turn) = ([1.0, -1.0][rng.below(2)], between(edit rng, 0.05, 2.0))
  var from = [0.0; 2]
  from[rng.below(2)] = side * (limit - 0.5 * turn * rng.float())

  size = [1e-9, 1e-4, 1e-3][rng.below(3)]
  options = Options {
    tolerance: Tolerance { distance: size, angle: size },
    starts: [1, 16][rng.below(2)],
  }

  grasps = [arm.posture([from.sum(), side * turn]).hand]
  expect solve(arm, Shelf.new([]), from, grasps, options).moves[0].seconds <= turn + 0.01
  expect_plain_answers(arm, Shelf.new([]), from, grasps, options)
}

test "a grasp that's 0.1 s away gets a short move, however straight the wrist is at its limits" {
  set_time_limit(120s)

  arm = warehouse.arm()
  var rng = random.new(1), long_moves = 0
  for _ in 0..2000 {
    var to = arm.links.map(link => 0.7 * between(edit rng, link.low, link.high))
    to[4] = between(edit rng, -1.0, 1.0) * [0.0, 0.003, 0.02, 0.3][rng.below(4)]
    for joint in [3, 5] {
      near_limit = arm.links[joint].high - 0.15 * rng.float().powi(2)
      to[joint] = [to[joint], near_limit, -near_limit][rng.below(3)]
    }

    from = List.filled_by(6, j => arm.links[j].limited(to[j] + between(edit rng, -0.2, 0.2)))
    if solve(arm, Shelf.new([]), from, [arm.posture(to).hand]).moves[0].seconds > 0.2 {
      long_moves += 1
    }
  }

  expect long_moves == 0
}
