// An arm with few joints meets most grasps only roughly, so it needs all of the tolerance.
import random
import reach { Arm, Capsule, Link, Options, Pose, Rotation, Shelf, Tolerance, offset, solve }
import vectors { vec3 }
import ./agreement { expect_plain_answers }
import ./samples { between, displaced, flat_arm, flat_link, post }

test "a grasp that's nearly the whole tolerance off the arm's plane gets the elbow that's clear" {
  var grasp = flat_arm().posture([-0.5, 1.0, -0.5]).hand
  grasp.at.z = 0.95e-4
  shelf = Shelf.new([post(0.9, each(0.5, -0.5))])
  expect solve(flat_arm(), shelf, [0.0; 3], [grasp]).moves.size == 1
}

test "a fine distance is met though the hand can only be turned roughly" {
  hand = flat_arm().posture([-0.5, each(1.0, 1.5, 2.0), -0.5]).hand
  grasp = Pose {
    ..hand,
    turn: Rotation.from_rotation_vector(vec3(0.005, 0.0, 0.0)).times(hand.turn),
  }

  options = Options { tolerance: Tolerance { distance: 1e-9, angle: 0.01 } }
  expect solve(flat_arm(), Shelf.new([]), [0.0; 3], [grasp], options).moves.size == 1
}

test "a short move is found to a grasp that's off the plane by any share of the tolerance" (
  seed: u32,
) {
  var rng = random.new(seed)
  sizes = [1e-9, 1e-6, 1e-5, 1e-4, 1e-3]
  shares = [0.0, 0.5, 0.89, 0.91, 0.999]
  tolerance = Tolerance { distance: sizes[rng.below(5)], angle: sizes[rng.below(5)] }

  to = [between(edit rng, -2.0, 2.0), between(edit rng, 1.0, 2.0), between(edit rng, -2.0, 2.0)]
  var grasp = flat_arm().posture(to).hand
  grasp.at.z = tolerance.distance * shares[rng.below(5)]
  tilt = vec3(tolerance.angle * shares[rng.below(5)], 0.0, 0.0)
  grasp.turn = Rotation.from_rotation_vector(tilt).times(grasp.turn)

  (from, options) = (to.map(angle => angle + 0.1), Options { tolerance })
  expect solve(flat_arm(), Shelf.new([]), from, [grasp], options).moves is [move]
    and move.seconds < 0.2
  expect_plain_answers(flat_arm(), Shelf.new([]), from, [grasp], options)
}

test "a grasp that needs nearly all of two tolerances that are too fine for F32 is met" {
  var rng = random.new(1)
  grasps = List.filled_by(100, _ => {
    to = [between(edit rng, -2.0, 2.0), between(edit rng, 1.0, 2.0)]
    displaced(edit rng, two_link_arm().posture(to).hand, 0.95e-9, 0.95e-9)
  })

  options = Options { tolerance: Tolerance { distance: 1e-9, angle: 1e-9 } }
  expect solve(two_link_arm(), Shelf.new([]), [0.0; 2], grasps, options).moves.size == 100
}

// The arm of README.md's example, without its last link.
fn two_link_arm() -> Arm {
  body = Capsule { from: vec3(0.0, 0.0, 0.0), to: vec3(0.4, 0.0, 0.0), radius: 0.03 }
  links = [0.0, 0.4].map(after => Link { ..flat_link(after, -2.5, 2.5, 2.0), body: [body] })
  Arm.new(links, offset(0.4, 0.0, 0.0))
}
