// `solve` gives the plain solver's answers, to the last bit.
import math { pi }
import random { Rng }
import reach { Arm, Options, Shelf, Tolerance, solve }
import ../bench/picks
import ../bench/tally { Tally }
import ./helpers/checks { expect_plain_answers, first_with_no_step }
import ./helpers/samples {
  any_angles, any_boxes, any_links, any_pose, flat_arm, grid_arm, grid_boxes, grid_pose, post,
}

test "a pick from the rack" {
  set_time_limit(120s)

  var rng = random.new(5)
  arm = each(picks.six_joint_arm(), picks.seven_joint_arm())
  from = picks.present_pose(edit rng, arm)
  expect_plain_answers(arm, picks.rack(), from, picks.grasps(edit rng), Options {})
}

fn any_options(edit rng: Rng) -> Options {
  sizes = [1e-9, 1e-6, 1e-5, 1e-4, 1e-4, 1e-3, 1e-3, 0.02, 0.5, 4.0]
  Options {
    tolerance: Tolerance { distance: sizes[rng.below(10)], angle: sizes[rng.below(10)] },
    starts: [1, 2, 3, 5, 15, 16, 17, 33][rng.below(8)],
    max_steps: [1, 2, 5, 8, 60, 60, 60, Int.max_value()][rng.below(8)],
    seed: rng.below(9),
  }
}

test "crooked arms, with any options" (seed: u32) {
  set_time_limit(120s)

  var rng = random.new(seed)
  arm = Arm.new(any_links(edit rng), any_pose(edit rng, 0.2))
  grasps = List.filled_by(rng.below(12), _ => {
    if rng.chance(0.2) { return any_pose(edit rng, 1.0) }
    arm.posture(any_angles(edit rng, arm.links)).hand
  })

  shelf = Shelf.new(any_boxes(edit rng), 0.02 * rng.float())
  expect_plain_answers(arm, shelf, any_angles(edit rng, arm.links), grasps, any_options(edit rng))
}

test "crooked arms, with a resolution that's near their tolerance" (seed: u32) {
  set_time_limit(120s)

  var rng = random.new(seed)
  arm = Arm.new(any_links(edit rng), any_pose(edit rng, 0.2))
  grasps = List.filled_by(4, _ => arm.posture(any_angles(edit rng, arm.links)).hand)
  var options = any_options(edit rng)
  step = min(options.tolerance.distance, options.tolerance.angle) * (0.1 + 4.0 * rng.float())
  options.resolution = step

  (shelf, from) = (Shelf.new(any_boxes(edit rng)), any_angles(edit rng, arm.links))
  if first_with_no_step(arm.links, step) is some(joint) {
    expect solve(arm, shelf, from, grasps, options) fails :no_step(joint)
  } else {
    expect_plain_answers(arm, shelf, from, grasps, options)
  }
}

// These are full of exact zeros, ties, half turns and parts that just touch a box.
test "arms, boxes and grasps that lie on a grid" (seed: u32) {
  set_time_limit(120s)

  var rng = random.new(seed)
  arm = grid_arm(edit rng)
  boxes = grid_boxes(edit rng)
  grasps = List.filled_by(8, i => {
    angles = arm.links.map(_ => [0.0, 0.0, pi / 2.0, -pi][rng.below(4)])
    if i < 3 { grid_pose(edit rng) } else { arm.posture(angles).hand }
  })

  from = arm.links.map(_ => [0.0, 0.0, -0.0, 1.0][rng.below(4)])
  expect_plain_answers(arm, Shelf.new(boxes), from, grasps, any_options(edit rng))
}

// The two solvers share the arm's description, the starts and the plain check, so this watches
// those.
test "the first two picks of the shift keep the answers that they had before any tuning" {
  set_time_limit(120s)

  var rng = random.new(2027), tally = Tally {}
  for arm in [picks.six_joint_arm(), picks.seven_joint_arm()] {
    from = picks.present_pose(edit rng, arm)
    tally.add(solve(arm, picks.rack(), from, picks.grasps(edit rng)))
  }

  expect "{tally}" == "654 moves, 141 blocked, 160 stalled, 45 out of reach, hash c792952762a23ae6"
}

test "a lane that has no start doesn't find a grasp that's in the middle of the limits" {
  arm = flat_arm()
  options = Options { starts: 1, max_steps: 1 }
  expect_plain_answers(arm, Shelf.new([]), [2.0; 3], [arm.posture([0.0; 3]).hand], options)
}

test "grasps that are dealt out unevenly, or one to a batch, come back in their order" {
  set_time_limit(120s)

  (count, starts) = each((64, 1), (65, 1), (131, 1), (3, 1100))
  var rng = random.new(4)
  grasps = List.filled_by(count, i => {
    if i % 7 == 1 { return any_pose(edit rng, 3.0) }
    flat_arm().posture(any_angles(edit rng, flat_arm().links)).hand
  })

  shelf = Shelf.new([post(1.0, 1.0, 0.4)])
  expect_plain_answers(flat_arm(), shelf, [0.5; 3], grasps, Options { starts })
}
