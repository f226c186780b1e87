// A solver that never found anything would keep every claim, so these test that it does.
import math { pi, tau }
import random
import reach { Arm, Link, Options, Point, Pose, Rotation, Shelf, Tolerance, offset, solve }
import vectors { vec3 }
import ../demo/warehouse
import ./helpers/samples { any_angles, any_link, flat_link }

// A link whose joint turns about z, after its frame is tipped about x by some quarter turns.
fn tipped(at: Point, quarters: F64, low: F64, high: F64) -> Link {
  turn = Rotation.from_rotation_vector(vec3(quarters * pi / 2.0, 0.0, 0.0))
  Link { ..flat_link(0.0, low, high), mount: Pose { turn, at } }
}

// Six joints, with a wrist whose axes don't meet.
fn offset_wrist_arm() -> Arm {
  mounts = [
    (vec3(0.0, 0.0, 0.16), 0.0),
    (vec3(0.0, 0.0, 0.0), 1.0),
    (vec3(-0.43, 0.0, 0.0), 0.0),
    (vec3(-0.39, 0.0, 0.13), 0.0),
    (vec3(0.0, -0.1, 0.0), 1.0),
    (vec3(0.0, 0.1, 0.0), -1.0),
  ]

  Arm.new(mounts.map(((at, quarters)) => tipped(at, quarters, -tau, tau)), offset(0.0, 0.0, 0.15))
}

// Seven joints, none of which can make a full turn.
fn short_range_arm() -> Arm {
  links = [
    tipped(vec3(0.0, 0.0, 0.33), 0.0, -2.9, 2.9),
    tipped(vec3(0.0, 0.0, 0.0), -1.0, -1.76, 1.76),
    tipped(vec3(0.0, -0.32, 0.0), 1.0, -2.9, 2.9),
    tipped(vec3(0.08, 0.0, 0.0), 1.0, -3.07, -0.07),
    tipped(vec3(-0.08, 0.38, 0.0), -1.0, -2.9, 2.9),
    tipped(vec3(0.0, 0.0, 0.0), 1.0, -0.02, 3.75),
    tipped(vec3(0.09, 0.0, 0.0), 1.0, -2.9, 2.9),
  ]

  Arm.new(links, offset(0.0, 0.0, 0.21))
}

fn reachable_grasps(arm: Arm, count: Size) -> List<Pose> {
  var rng = random.new(7)
  List.filled_by(count, _ => arm.posture(any_angles(edit rng, arm.links)).hand)
}

fn count_found(arm: Arm, count: Size, options: Options = Options {}) -> Int {
  solve(
    arm,
    Shelf.new([]),
    arm.links.map(_ => 0.0),
    reachable_grasps(arm, count),
    options,
  ).moves.size
}

test "the default search finds at least 99 in 100 reachable grasps" {
  set_time_limit(120s)

  expect count_found(each(warehouse.arm(), offset_wrist_arm(), short_range_arm()), 500) >= 495
}

test "it does as well in millimeters, with the arm far from the origin" {
  var links = warehouse.arm().links
  for edit link in links { link.mount.at *= 1000.0 }
  links[0].mount.at += vec3(4e8, -3e8, 0.0)

  options = Options { tolerance: Tolerance { distance: 0.1 } }
  expect count_found(Arm.new(links, offset(150.0, 0.0, 0.0)), 200, options) >= 198
}

test "it does as well at a nanometer" {
  tolerance = Tolerance { distance: 1e-9, angle: 1e-9 }
  expect count_found(each(warehouse.arm(), short_range_arm()), 200, Options { tolerance }) >= 198
}

test "an arm may have a hundred joints" {
  var rng = random.new(3)
  snake = Arm.new(List.filled_by(100, _ => any_link(edit rng)), Pose.identity())
  expect count_found(snake, 10) == 10
}

test "more starts never lose a grasp, or give it a slower move" {
  (arm, shelf) = (warehouse.arm(), warehouse.shelf())
  grasps = warehouse.grasps() + reachable_grasps(arm, 100)
  few = solve(arm, shelf, warehouse.resting, grasps, Options { starts: 2 })
  many = solve(arm, shelf, warehouse.resting, grasps, Options { starts: 19 })

  expect many.moves.size > few.moves.size > 0
  for move in few.moves {
    expect many.moves.any(other => other.grasp == move.grasp and other.seconds <= move.seconds)
  }
}
