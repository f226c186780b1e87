// An arm with few joints meets most grasps only roughly, so it needs all of the tolerance.
import math { pi }
import random
import reach {
  Arm, Bounds, Contact, Options, Plan, Point, Pose, Rotation, Shelf, Tolerance, offset, solve,
}
import vectors { vec3 }
import ../demo/warehouse
import ./helpers/checks { expect_plain_answers, expect_valid_move }
import ./helpers/example { arm_of, link }
import ./helpers/samples {
  any_angles, any_boxes, any_links, any_pose, between, displaced, flat_arm, post,
}

test "a grasp that's nearly the whole tolerance off the arm's plane gets the elbow that's clear" {
  var grasp = flat_arm().posture([-0.5, 1.0, -0.5]).hand
  grasp.at.z = 0.95e-4
  shelf = Shelf.new([post(0.9, each(0.5, -0.5))])
  expect solve(flat_arm(), shelf, [0.0; 3], [grasp]).moves.size == 1
}

test "a fine distance is met though the hand can only be turned roughly" {
  hand = flat_arm().posture([-0.5, each(1.0, 1.5, 2.0), -0.5]).hand
  grasp = Pose {
    ..hand,
    turn: Rotation.from_rotation_vector(vec3(0.005, 0.0, 0.0)).times(hand.turn),
  }

  options = Options { tolerance: Tolerance { distance: 1e-9, angle: 0.01 } }
  expect solve(flat_arm(), Shelf.new([]), [0.0; 3], [grasp], options).moves.size == 1
}

test "a short move is found to a grasp that's off the plane by any share of the tolerance" (
  seed: u32,
) {
  var rng = random.new(seed)
  sizes = [1e-9, 1e-6, 1e-5, 1e-4, 1e-3]
  shares = [0.0, 0.5, 0.89, 0.91, 0.999]
  tolerance = Tolerance { distance: sizes[rng.below(5)], angle: sizes[rng.below(5)] }

  to = [between(edit rng, -2.0, 2.0), between(edit rng, 1.0, 2.0), between(edit rng, -2.0, 2.0)]
  var grasp = flat_arm().posture(to).hand
  grasp.at.z = tolerance.distance * shares[rng.below(5)]
  tilt = vec3(tolerance.angle * shares[rng.below(5)], 0.0, 0.0)
  grasp.turn = Rotation.from_rotation_vector(tilt).times(grasp.turn)

  (from, options) = (to.map(angle => angle + 0.1), Options { tolerance })
  expect solve(flat_arm(), Shelf.new([]), from, [grasp], options).moves is [move]
    and move.seconds < 0.2
  expect_plain_answers(flat_arm(), Shelf.new([]), from, [grasp], options)
}

test "a grasp that needs nearly all of two tolerances that are too fine for F32 is met" {
  var rng = random.new(1)
  grasps = List.filled_by(100, _ => {
    to = [between(edit rng, -2.0, 2.0), between(edit rng, 1.0, 2.0)]
    displaced(edit rng, two_link_arm().posture(to).hand, 0.95e-9, 0.95e-9)
  })

  options = Options { tolerance: Tolerance { distance: 1e-9, angle: 1e-9 } }
  expect solve(two_link_arm(), Shelf.new([]), [0.0; 2], grasps, options).moves.size == 100
}

// The arm of README.md's example, without its last link.
fn two_link_arm() -> Arm { arm_of([link(0.0), link(0.4)]) }

fn bent_hand() -> Pose { two_link_arm().posture([0.3, 0.9]).hand }

fn turned_about_z(at: Point, angle: F64) -> Pose {
  Pose { at, turn: Rotation.from_rotation_vector(vec3(0.0, 0.0, angle)) }
}

fn two_link_plan(grasp: Pose, tolerance: Tolerance, boxes: [Bounds] = []) -> Plan {
  (shelf, options) = (Shelf.new(boxes), Options { tolerance })
  expect_plain_answers(two_link_arm(), shelf, [0.0; 2], [grasp], options)
  solve(two_link_arm(), shelf, [0.0; 2], [grasp], options)
}

test "the hand's turn is given up for its position, but only as far as the angle allows" {
  tolerance = Tolerance { angle: 0.1 }
  expect two_link_plan(turned_about_z(bent_hand().at, 1.25), tolerance).moves is [move]
    and move.angles[0].is_near(0.3, 0.002)
    and move.angles[1].is_near(0.9, 0.002)
    and move.seconds.is_near(0.45, 0.001)
  expect two_link_plan(turned_about_z(bent_hand().at, 1.35), tolerance).moves.is_empty()
}

test "a grasp is blocked if the only pose that's within the tolerance touches a box" {
  box = Bounds { low: vec3(0.18, 0.04, -1.0), high: vec3(0.2, 0.08, 1.0) }
  plan = two_link_plan(turned_about_z(bent_hand().at, 1.25), Tolerance { angle: 0.1 }, [box])
  expect plan.failures[0].reason == :blocked(Contact { link: 0, box: 0 })
}

test "the hand's position is given up for its turn" {
  var grasp = bent_hand()
  grasp.at.x += 0.01
  expect two_link_plan(grasp, Tolerance { distance: 0.02 }).moves is [move]
    and (move.angles.sum() - 1.2).abs() <= 0.001
}

test "an angle of pi or more lets the hand face any way" {
  grasp = turned_about_z(vec3(0.4, 0.4, 0.0), each(3.0, pi, -pi / 2.0, -2.0))
  expect two_link_plan(grasp, Tolerance { angle: each(3.2, pi, F64.max_value()) }).moves is [move]
    and move.seconds.is_near(0.785, 0.001)
    and [(0.0, pi / 2.0), (pi / 2.0, -pi / 2.0)].any(((shoulder, elbow)) => {
      (move.angles[0] - shoulder).abs() <= 0.002 and (move.angles[1] - elbow).abs() <= 0.002
    })
}

test "an angle of exactly pi lets the hand face just the opposite way" {
  grasp = Pose { turn: Rotation { parts: [1.0, 0.0, 0.0, 0.0] }, at: vec3(0.4, 0.4, 0.0) }
  expect two_link_plan(grasp, Tolerance { angle: pi }).moves.size == 1

  parts = [-1.347236950843038, -2.3429084528167783, 0.12527407561938125, -0.9328699258694972]
  expect_elbow_is_kept([1.3530982291349858, 1.5214916987794016], Rotation { parts })
}

test "a hand that may face any way keeps its elbow, whichever way the grasp faces" (seed: u32) {
  var rng = random.new(seed)
  to = [between(edit rng, -2.0, 2.0), between(edit rng, 1.0, 2.0)]
  expect_elbow_is_kept(to, any_pose(edit rng, 1.0).turn)
  expect_elbow_is_kept(to, displaced(edit rng, two_link_arm().posture(to).hand, 0.0, pi).turn)
}

fn expect_elbow_is_kept(to: [F64], turn: Rotation) {
  grasp = Pose { turn, at: two_link_arm().posture(to).hand.at }
  (from, options) = (to.map(angle => angle + 0.2), Options { tolerance: Tolerance { angle: pi } })
  expect solve(two_link_arm(), Shelf.new([]), from, [grasp], options).moves is [move]
    and move.seconds < 0.11
}

test "at least 98 in 100 grasps that can be met within the tolerance get a move" {
  set_time_limit(120s)

  five_joints = Arm.new(warehouse.arm().links[..5], offset(0.23, 0.0, 0.0))
  (arm, tolerance, distance, angle) = each(
    (five_joints, Tolerance { angle: 0.1 }, 0.0, 0.05),
    (five_joints, Tolerance { distance: 0.02 }, 0.01, 0.0),
    (five_joints, Tolerance {}, 0.95e-4, 0.95e-3),
    (warehouse.arm(), Tolerance { angle: 0.1 }, 0.0, 0.05),
    (warehouse.arm(), Tolerance { distance: 0.02 }, 0.01, 0.0),
  )

  var rng = random.new(1)
  grasps = List.filled_by(1000, _ => {
    displaced(edit rng, arm.posture(any_angles(edit rng, arm.links)).hand, distance, angle)
  })

  from = warehouse.resting[..arm.links.size]
  expect solve(arm, Shelf.new([]), from, grasps, Options { tolerance }).moves.size >= 980
}

test "slack in one tolerance excuses nothing else, and never puts a grasp out of reach" (
  seed: u32,
) {
  set_time_limit(120s)

  var rng = random.new(seed)
  (links, hand, boxes) = (any_links(edit rng), any_pose(edit rng, 0.2), any_boxes(edit rng))
  (arm, shelf) = (Arm.new(links, hand), Shelf.new(boxes))
  sizes = [1e-8, 1e-4, 0.02, 0.5, 4.0]
  tolerance = Tolerance { distance: sizes[rng.below(5)], angle: sizes[rng.below(5)] }

  // The first two can be met within the tolerance, and the others may not be.
  grasps = [(0.5, 0.5), (0.99, 0.99), (1.5, 0.1), (0.1, 1.5)].map(((shift, tilt)) => {
    met = arm.posture(any_angles(edit rng, links)).hand
    displaced(edit rng, met, shift * tolerance.distance, tilt * tolerance.angle)
  })

  options = Options { tolerance, starts: 4 }
  plan = solve(arm, shelf, any_angles(edit rng, links), grasps, options)
  expect plan.failures.all(failure => failure.grasp >= 2 or failure.reason is not :out_of_reach(_))
  for move in plan.moves {
    expect_valid_move(links, hand, shelf, grasps[move.grasp], tolerance, move.angles, slack: 1e-14)
  }
}
