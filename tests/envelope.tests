import random { Rng }
import reach { Arm, Link, Options, Pose, Reason, Rotation, Shelf, Tolerance, offset, solve }
import vectors { vec3 }
import ../bench/picks
import ../solver/envelope { is_ordinary_arm, trigonometry_holds }
import ../solver/geometry { normalized }
import ./helpers/samples {
  any_angles, any_link, any_links, any_point, any_pose, flat_arm, flat_link, grid_arm,
}

// Gives the search as little as it can, so that it nearly always stalls.
fn hasty_reason(arm: Arm, grasp: Pose, tolerance: Tolerance = Tolerance {}) -> Reason? {
  options = Options { tolerance, starts: 1, max_steps: 1 }
  plan = solve(arm, Shelf.new([]), arm.links.map(_ => 2.0), [grasp], options)
  plan.failures.first()?.reason
}

test "a grasp beyond the arm's length is out of reach, and says by how much" {
  expect hasty_reason(flat_arm(), offset(3.5, 0.0, 0.0)) is some(:out_of_reach(distance))
    and 0.498 < distance <= 0.5
  expect hasty_reason(flat_arm(), offset(0.0, 1e300, 0.0)) is some(:out_of_reach(_))
}

test "a near grasp is out of reach if the hand would have to come from the far side" {
  facing_back = Pose { turn: Rotation { parts: [0.0, 0.0, 1.0, 0.0] }, at: vec3(1.5, 0.0, 0.0) }
  expect hasty_reason(flat_arm(), facing_back) is some(:out_of_reach(_))
}

test "a grasp that's off the flat arm's plane only stalls, since nothing proves it unreachable" {
  plan = solve(flat_arm(), Shelf.new([]), [0.0; 3], [offset(2.0, 0.0, 0.5)])
  expect plan.failures[0].reason is :stalled(stall) and stall.miss.distance.is_near(0.5, 1e-2)
}

test "a search that's cut short is a stall, and a full one finds the grasp" {
  grasp = flat_arm().posture([-0.5, 1.0, -0.5]).hand
  expect hasty_reason(flat_arm(), grasp) is some(:stalled(_))
  expect solve(flat_arm(), Shelf.new([]), [2.0; 3], [grasp]).moves.size == 1
}

test "a grasp that some angles reach is never out of reach" (seed: u32) {
  var rng = random.new(seed)
  arm = Arm.new(any_links(edit rng), any_pose(edit rng, 0.2))
  for _ in 0..10 {
    grasp = arm.posture(any_angles(edit rng, arm.links)).hand
    expect hasty_reason(arm, grasp) is not some(:out_of_reach(_))
  }
}

test "a grasp is out of reach by no more than the arm would have to be carried" (seed: u32) {
  var rng = random.new(seed)
  crooked = Arm.new(any_links(edit rng), any_pose(edit rng, 0.2))
  for arm in [crooked, stretched_arm(any_pose(edit rng, 1.0), 1.0)] {
    posture = arm.posture(arm.links.map(_ => 0.0))
    outward = posture.links[arm.links.size - 1].at - posture.links[0].at
    for shift in [outward * rng.float(), any_point(edit rng, 5.0)] {
      grasp = Pose { ..posture.hand, at: posture.hand.at + shift }
      if hasty_reason(arm, grasp) is some(:out_of_reach(distance)) {
        expect 0.0 < distance <= shift.length()
      }
    }
  }
}

// Returns an arm whose links are in line at angle 0, in any direction and far from the origin.
fn stretched_arm(base: Pose, unit: F64) -> Arm {
  links = [Link { ..flat_link(0.0), mount: base }, flat_link(0.7 * unit), flat_link(0.1 * unit)]
  Arm.new(links, offset(0.0, 0.3 * unit, 0.0))
}

test "rounding doesn't put a fully stretched arm's own pose out of reach" (seed: u32) {
  var rng = random.new(seed)
  for unit in [1e-170, 1e-3, 1.0, 1e3, 1.7e154] {
    arm = stretched_arm(any_pose(edit rng, 1000.0 * unit), unit)
    grasp = arm.posture([rng.float(), 0.0, rng.float()]).hand
    tolerance = Tolerance { distance: 1e-300, angle: 1e-300 }
    expect hasty_reason(arm, grasp, tolerance) is not some(:out_of_reach(_))
  }
}

test "a grasp that a stretched arm only meets within the tolerance isn't out of reach" (seed: u32) {
  var rng = random.new(seed)
  arm = stretched_arm(any_pose(edit rng, 1.0), 1.0)
  hand = arm.posture([0.0; 3]).hand
  for _ in 0..20 {
    shift = any_point(edit rng, 1.0).normalize_or_zero() * 0.01
    tilt = Rotation.from_rotation_vector(any_point(edit rng, 1.0).normalize_or_zero() * 0.2)
    grasp = Pose { turn: tilt.times(hand.turn), at: hand.at + shift }
    expect hasty_reason(arm, grasp, Tolerance { distance: 0.01, angle: 0.2 })
      is not some(:out_of_reach(_))
  }
}

// The proof that a reachable grasp is never out of reach says nothing where these are false.
fn meet_the_conditions(arm: Arm, angles: [F64], grasp: Pose) {
  tested claim is_ordinary_arm(arm, Tolerance {})
  tested claim normalized(grasp) is some(target) and trigonometry_holds(arm, angles, target)
}

test "real arms meet the conditions of the proof, near a grasp or far from it" (seed: u32) {
  var rng = random.new(seed)
  crooked = Arm.new(any_links(edit rng), any_pose(edit rng, 0.2))
  longest = Arm.new(List.filled_by(20, _ => any_link(edit rng)), any_pose(edit rng, 200.0))
  for arm in [crooked, longest, grid_arm(edit rng), picks.six_joint_arm()] {
    angles =
      any_angles(edit rng, arm.links).map(angle => angle * [1.0, 1.0, 1e-9, 1e14][rng.below(4)])
    hand = arm.posture(angles).hand
    for size in [0.0, 1e-12, 1e-8, 1e-4, 0.1, 3.0] {
      tilt = Rotation.from_rotation_vector(any_point(edit rng, size))
      meet_the_conditions(arm, angles, Pose { ..hand, turn: tilt.times(hand.turn) })
    }
  }
}

// The proof doesn't cover these arms.
test "a very large, small or long arm's own pose is never out of reach" (seed: u32) {
  var rng = random.new(seed)
  for unit in [5e-324, 1e-320, 1e-160, 1e-7, 1e13, 1e160, 1e308, F64.max_value()] {
    count = [1, 1, 2, 3, 40][rng.below(5)]
    links =
      List.filled_by(count, _ => Link { ..any_link(edit rng), mount: scaled_pose(edit rng, unit) })
    arm = Arm.new(links, scaled_pose(edit rng, unit))
    grasp = arm.posture(any_angles(edit rng, links)).hand
    tolerance = Tolerance { distance: 5e-324, angle: 1e-12 }
    expect hasty_reason(arm, grasp, tolerance) is not some(:out_of_reach(_))
  }
}

fn scaled_pose(edit rng: Rng, unit: F64) -> Pose {
  pose = any_pose(edit rng, 1.0)
  Pose { ..pose, at: pose.at * if rng.chance(0.3) { 0.0 } else { unit } }
}

test "a grasp isn't out of reach just because working out its distance overflows" {
  hand = Pose { turn: Rotation { parts: [0.0, 0.0, 0.3, 0.5] }, at: vec3(1.5e308, 0.0, 0.0) }
  arm = Arm.new([flat_link(0.0)], hand)
  expect hasty_reason(arm, arm.posture([0.0]).hand) is not some(:out_of_reach(_))
}

test "nor is it because the least numbers round by far more than a share of their size" {
  arm = Arm.new(List.filled(8, flat_link(F64(each(1..=9)) * 5e-324)), Pose.identity())
  var angles = [0.0; 8]
  angles[0] = each(0.5, 0.8, 1.1, 2.0)
  grasp = arm.posture(angles).hand
  expect hasty_reason(arm, grasp, Tolerance { distance: 5e-324 }) is not some(:out_of_reach(_))
}
