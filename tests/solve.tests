import math { tau }
import random
import reach {
  Arm, Contact, Miss, Options, Pose, Reason, Rotation, Shelf, Stall, Tolerance, offset, solve,
}
import ./helpers/checks { expect_valid_move }
import ./helpers/samples {
  any_angles, any_boxes, any_links, any_pose, between, flat_arm, flat_link, post,
}
import ./model

// The flat arm reaches this with its elbow at 1 or at -1.
fn ahead() -> Pose { flat_arm().posture([-0.5, 1.0, -0.5]).hand }

test "the quicker of two elbows is chosen" {
  side = each(1.0, -1.0)

  // The present pose has its elbow on the other side, so the first start finds the slower move.
  [move] = solve(flat_arm(), Shelf.new([]), [-2.0 * side, -0.5 * side, 0.0], [ahead()]).moves
    else panic("no move")
  expect move.angles[1].is_near(side, 1e-2) and move.seconds.is_near(1.5, 1e-2)
}

test "the slower elbow is chosen if a box is in the way of the quicker" {
  plan = solve(flat_arm(), Shelf.new([post(0.9, -0.5)]), [-0.5, 1.0, -0.5], [ahead()])
  expect plan.moves[0].angles[1].is_near(-1.0, 1e-2)
}

test "a grasp is blocked if both elbows are, and the reason is the quicker one's" {
  shelf = Shelf.new([post(0.8, 0.5), post(0.8, -0.5)])
  plan = solve(flat_arm(), shelf, [-0.5, 1.0, -0.5], [ahead()])
  expect plan.moves.is_empty()
  expect plan.failures[0].reason == :blocked(Contact { link: 1, box: 1 })
}

test "a stall says how near it came, and which joints were at a limit" {
  arm = Arm.new([flat_link(0.0, -1.0, 0.7)], offset(1.0, 0.0, 0.0))
  plan = solve(arm, Shelf.new([]), [0.0], [arm.posture([1.2]).hand])
  expect plan.failures[0].reason is :stalled(stall)
    and stall.joints_at_limit == [0]
    and stall.miss.angle.is_near(0.5, 1e-9)
    and stall.miss.distance.is_near(2.0 * 0.25.sin(), 1e-9)
}

test "moves are ranked by travel time, and ties keep the grasps' order" {
  arm = Arm.new([flat_link(0.0, speed: 2.0)], offset(1.0, 0.0, 0.0))
  grasps = [2.0, -1.0, 0.0, -1.0].map(angle => arm.posture([angle]).hand)
  plan = solve(arm, Shelf.new([]), [0.0], grasps)
  expect plan.moves.map(move => (move.grasp, move.seconds.round_to(2)))
    == [(2, 0.0), (1, 0.5), (3, 0.5), (0, 1.0)]
}

test "an endless joint goes the short way round" {
  arm = Arm.new([flat_link(0.0, -F64.infinity(), F64.infinity())], offset(1.0, 0.0, 0.0))
  plan = solve(arm, Shelf.new([]), [3.0 + 1000.0 * tau], [arm.posture([-3.0]).hand])
  expect plan.moves[0].seconds.is_near(tau - 6.0, 1e-3)
}

test "an arm that's past a limit is brought back inside it" {
  plan = solve(flat_arm(), Shelf.new([]), [3.1, 1.0, 0.0], [ahead()])
  expect flat_arm().is_within_limits(plan.moves[0].angles)
}

test "a grasp that makes no sense doesn't spoil the others" {
  no_turn = Pose { ..ahead(), turn: Rotation { parts: [0.0; 4] } }
  grasps = [offset(F64.nan(), 0.0, 0.0), ahead(), no_turn]
  plan = solve(flat_arm(), Shelf.new([]), [0.0; 3], grasps)
  expect plan.moves.map(move => move.grasp) == [1]
  expect plan.failures.map(failure => (failure.grasp, failure.reason))
    == [(0, :bad_pose), (2, :bad_pose)]
}

test "failures keep the grasps' order, whether or not they were searched for" {
  grasps = [offset(2.0, 0.0, 0.5), offset(9.0, 0.0, 0.0), ahead(), offset(F64.nan(), 0.0, 0.0)]
  plan = solve(flat_arm(), Shelf.new([post(0.0, 0.0)]), [0.0; 3], grasps)
  expect plan.failures.map(failure => failure.grasp) == [0, 1, 2, 3]
  expect plan.failures.map(failure => failure.reason)
    is [:stalled(_), :out_of_reach(_), :blocked(_), :bad_pose]
}

test "each reason can be printed, and a stall says that it proves nothing" {
  arm = Arm.new([flat_link(0.0, -1.0, 0.7)], offset(1.0, 0.0, 0.0))
  grasps = [F64.nan(), 3.0, 1.0].map(x => offset(x, 0.0, 0.0)) + [arm.posture([1.2]).hand]
  plan = solve(arm, Shelf.new([post(0.0, 5.0), post(0.5, 0.0)]), [0.0], grasps)
  expect plan.failures.map(failure => "{failure.reason}") == [
    "a pose needs finite numbers and a quaternion that isn't zero",
    "out of reach by 1.9989",
    "blocked, as link 0 is too close to box 1",
    "stalled 0.4948 away and 0.5000 radians off, but may be reachable",
  ]
}

test "a stall that misses a fine tolerance isn't printed as no distance away" {
  arm = Arm.new([flat_link(0.0)], offset(1.0, 0.0, 0.0))
  options = Options { tolerance: Tolerance { distance: 1e-6 } }
  plan = solve(arm, Shelf.new([]), [0.0], [offset(1.0, 0.0, 3e-5)], options)
  expect "{plan.failures[0].reason}".starts_with("stalled 0.00003 away")
}

test "each number in a reason is printed to within a tenth of itself" (seed: u32) {
  var rng = random.new(seed)
  size = 10.0.pow(between(edit rng, -12.0, 3.0))
  stall = Stall { miss: Miss { distance: size, angle: size }, joints_at_limit: [] }
  text = "{Reason.out_of_reach(size)} {Reason.stalled(stall)}"
  numbers = text.words().filter_map(word => word.to_float())
  expect numbers.size == 3 and numbers.all(number => (number - size).abs() <= 0.1 * size)
}

test "a tolerance that's too fine for F32 is still met, even at full stretch" {
  arm = flat_arm()
  grasp = each(ahead(), arm.posture([0.3, 0.0, 0.0]).hand)
  tolerance = Tolerance { distance: 1e-11, angle: 1e-11 }
  plan = solve(arm, Shelf.new([]), [1.0; 3], [grasp], Options { tolerance })

  reached = model.frames(arm.links, arm.hand, plan.moves[0].angles)[3]
  expect model.distance(reached, model.matrix_of(grasp)) <= 1e-11
  expect model.angle(reached, model.matrix_of(grasp)) <= 1e-11
}

test "a miss isn't taken for none because its square is too small for an F64" {
  arm = Arm.new([flat_link(0.0)], offset(1.0, 0.0, 0.0))
  tilted = Pose { ..arm.hand, turn: Rotation { parts: [1e-170, 0.0, 0.0, 1.0] } }
  grasps = [arm.hand, offset(1.0, 0.0, 1e-170), tilted]
  options = Options { tolerance: Tolerance { distance: 1e-180, angle: 1e-180 } }
  expect solve(arm, Shelf.new([]), [0.0], grasps, options).moves.map(move => move.grasp) == [0]
}

test "no grasps give an empty plan" {
  plan = solve(flat_arm(), Shelf.new([]), [0.0; 3], [])
  expect plan.moves.is_empty() and plan.failures.is_empty()
}

test "a request that makes no sense is refused" {
  (arm, shelf) = (flat_arm(), Shelf.new([]))
  expect solve(arm, shelf, [0.0, 0.0], []) fails :bad_from
  expect solve(arm, shelf, [0.0, 0.0, F64.nan()], []) fails :bad_from
  for bad in [0.0, -1.0, F64.nan(), F64.infinity()] {
    for tolerance in [Tolerance { distance: bad }, Tolerance { angle: bad }] {
      expect solve(arm, shelf, [0.0; 3], [], Options { tolerance }) fails :bad_tolerance
    }
  }
}

test "every plan for a crooked arm keeps the rules, by the model" (seed: u32) {
  var rng = random.new(seed)
  links = any_links(edit rng)
  hand = any_pose(edit rng, 0.2)
  shelf = Shelf.new(any_boxes(edit rng), 0.01)
  from = any_angles(edit rng, links)
  arm = Arm.new(links, hand)
  grasps = List.filled_by(6, i => {
    if i < 4 { arm.posture(any_angles(edit rng, links)).hand } else { any_pose(edit rng, 1.0) }
  })

  plan = solve(arm, shelf, from, grasps, Options { starts: 5, seed })
  answered = plan.moves.map(move => move.grasp) + plan.failures.map(failure => failure.grasp)
  expect answered.sorted() == [0, 1, 2, 3, 4, 5]
  expect plan.moves.map(move => move.seconds).is_sorted()

  by_default = Tolerance { distance: 1e-4, angle: 1e-3 }
  for move in plan.moves {
    expect_valid_move(links, hand, shelf, grasps[move.grasp], by_default, move.angles)
    times = List.filled_by(links.size, i => (move.angles[i] - from[i]).abs() / links[i].speed)
    expect move.seconds == times.max()
  }
}
