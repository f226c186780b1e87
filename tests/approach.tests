// Backing the hand out from a grasp to its stand-off.
import math { tau }
import vectors { vec3 }
import ../solver/approach { follow }
import ../solver/arm { Arm }
import ../solver/corridor { Corridor, Sway }
import ../solver/geometry { offset }
import ../solver/goal { Tolerance, miss }
import ../solver/path { Path }
import ../solver/turns { turned_toward }
import ./helpers/samples { flat_arm, flat_link }
import ./model

const bent = [0.5, -1.0, 0.5]

// A corridor that leads straight ahead to the hand's pose at these angles.
fn ahead(arm: Arm, end: [F64], length: F64) -> Corridor {
  grasp = arm.posture(end).hand
  Corridor { grasp, approach: vec3(length, 0.0, 0.0), tolerance: Tolerance {}, sway: Sway {} }
}

test "the hand follows the segment, in more legs if the sway is finer" {
  (size, most_poses) = each((1e-3, 30), (1e-7, 3000))
  tolerance = Tolerance { distance: size, angle: size }
  corridor = Corridor {
    ..ahead(flat_arm(), bent, 0.5),
    tolerance,
    sway: Sway { distance: size, angle: size },
  }

  Path { poses } = follow(flat_arm(), corridor, bent, :every_joint) else panic("it stalled")
  expect poses.last() == bent and poses.size <= most_poses
  expect tolerance.allows(miss(flat_arm().posture(poses[0]).hand, corridor.stand_off()))
  for i in 1..poses.size {
    for angles in model.moments(poses[i - 1], poses[i], 4) {
      expect flat_arm().posture(angles).hand.at.y.abs() <= 2.0 * size
    }
  }
}

test "an approach of zero has no legs" {
  expect follow(flat_arm(), ahead(flat_arm(), bent, 0.0), bent, :every_joint)?.poses == [bent]
}

test "an arm can back out from full stretch" {
  end = [0.0, 1e-3, 0.0]
  expect follow(flat_arm(), ahead(flat_arm(), end, 0.5), end, :every_joint) is not none
}

test "the search stalls at a limit, or if the stand-off is too far" {
  corridor = ahead(flat_arm(), bent, each(1.7, -0.3, 1e300))
  expect follow(flat_arm(), corridor, bent, :every_joint) is none
}

test "a loose tolerance isn't used to cut the approach short" {
  corridor = Corridor { ..ahead(flat_arm(), bent, 0.2), tolerance: Tolerance { distance: 0.3 } }
  path = follow(flat_arm(), corridor, bent, :every_joint) else panic("it stalled")
  expect miss(flat_arm().posture(path.poses[0]).hand, corridor.stand_off()).distance < 1e-4
}

test "an arm that can't keep its hand's turn gives that up, if the tolerance allows" {
  arm = Arm.new([flat_link(0.0), flat_link(1.0)], offset(1.0, 0.0, 0.0))
  angle = each(0.01, 0.5, 4.0)
  corridor = Corridor { ..ahead(arm, [0.5, -1.0], 0.2), tolerance: Tolerance { angle } }
  expect (follow(arm, corridor, [0.5, -1.0], :every_joint) is none) == (angle == 0.01)
}

test "a joint takes the nearest turn that keeps the whole path within its limits" {
  arm = Arm.new([flat_link(0.0, -7.0, 7.0)], offset(1.0, 0.0, 0.0))
  (middle, origin, turns) =
    each((0.2, 3.0, 0.0), (0.2, 4.0, 1.0), (0.2, -99.0, -1.0), (0.8, 7.0, 0.0))
  path = Path { poses: [[0.1], [middle], [0.3]] }
  expect turned_toward(arm, path, [origin])?.poses
    == path.poses.map(pose => pose.map(angle => angle + turns * tau))
}

test "a path that no turn keeps within the limits isn't unwound halfway" {
  arm = Arm.new([flat_link(0.0, 0.0, tau)], offset(1.0, 0.0, 0.0))
  expect turned_toward(arm, Path { poses: [[-0.1], [0.1]] }, [0.0]) is none
}
