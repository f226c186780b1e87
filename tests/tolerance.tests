// An arm with few joints meets most grasps only roughly, so it needs all of the tolerance.
import reach { Options, Pose, Rotation, Shelf, Tolerance, solve }
import vectors { vec3 }
import ./samples { flat_arm, post }

test "a grasp that's nearly the whole tolerance off the arm's plane gets the elbow that's clear" {
  var grasp = flat_arm().posture([-0.5, 1.0, -0.5]).hand
  grasp.at.z = 0.95e-4
  shelf = Shelf.new([post(0.9, each(0.5, -0.5))])
  expect solve(flat_arm(), shelf, [0.0; 3], [grasp]).moves.size == 1
}

test "a fine distance is met though the hand can only be turned roughly" {
  hand = flat_arm().posture([-0.5, each(1.0, 1.5, 2.0), -0.5]).hand
  grasp = Pose {
    ..hand,
    turn: Rotation.from_rotation_vector(vec3(0.005, 0.0, 0.0)).times(hand.turn),
  }

  options = Options { tolerance: Tolerance { distance: 1e-9, angle: 0.01 } }
  expect solve(flat_arm(), Shelf.new([]), [0.0; 3], [grasp], options).moves.size == 1
}
