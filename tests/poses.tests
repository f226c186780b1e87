// A route may end at any clear pose that a grasp's searches find.
import random
import reach { Arm, Options, Pose, Shelf, Tolerance, solve }
import ../solver/batch { Request }
import ../solver/geometry { normalized }
import ./helpers/samples { any_angles, any_boxes, any_links, any_pose, displaced, flat_arm, post }

fn all_poses(
  arm: Arm,
  shelf: Shelf,
  from: [F64],
  grasp: Pose,
  options: Options,
) -> List<List<F64>> {
  Options { tolerance, starts, seed, max_steps, .. } = options
  request = Request.new(arm, shelf, from, tolerance, starts, seed, max_steps)
  request.all_poses(normalized(grasp) else panic("a bad pose"))
}

test "both elbows are found, unless a box is in the way of one" {
  from = [-0.5, 1.0, -0.5]
  (shelf, sides) = each((Shelf.new([]), [-1.0, 1.0]), (Shelf.new([post(0.9, -0.5)]), [-1.0, -1.0]))
  elbows = all_poses(flat_arm(), shelf, from, flat_arm().posture(from).hand, Options {})
    .map(angles => angles[1].round_to(2))

  expect elbows.min() == sides[0] and elbows.max() == sides[1]
}

test "a crooked arm's poses include one that's as quick as its move" (seed: u32) {
  set_time_limit(120s)

  var rng = random.new(seed)
  arm = Arm.new(any_links(edit rng), any_pose(edit rng, 0.2))
  (shelf, from) = (Shelf.new(any_boxes(edit rng)), any_angles(edit rng, arm.links))
  angle = [1e-7, 1e-3, 0.2][rng.below(3)]
  grasp = displaced(edit rng, arm.posture(any_angles(edit rng, arm.links)).hand, 0.0, angle / 2.0)
  options = Options { tolerance: Tolerance { angle }, starts: 5 }
  [move] = solve(arm, shelf, from, [grasp], options).moves else return
  poses = all_poses(arm, shelf, from, grasp, options)
  expect poses.any(angles => arm.travel_time(from, angles) <= move.seconds)
}
