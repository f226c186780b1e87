import random { Rng }
import reach { Options }
import ../solver/arm { Arm }
import ../solver/geometry { Capsule, Pose, Rotation, offset }
import ../solver/goal { Tolerance }
import ../solver/group { Frames }
import ../solver/group_contact { Obstacles, Scratch }
import ../solver/shelf { Bounds, Shelf }
import ../solver/wrist { Wrist }
import ./helpers/checks { expect_plain_answers }
import ./helpers/samples { any_angles, any_links, any_point, any_pose, between, flat_arm, post }

fn is_always_blocked(
  arm: Arm,
  shelf: Shelf,
  target: Pose,
  tolerance: Tolerance = Tolerance {},
) -> Bool {
  var targets = Frames {}, scratch = Scratch {}
  targets.put(0, target)
  wrist = Wrist.new(arm, shelf.clearance, tolerance)
  wrist.always_blocked(Obstacles.new(shelf), targets, 1, edit scratch) == 1
}

test "a hand that's well inside a box is always blocked, and one that grazes it isn't known to be" {
  grasp = offset(2.5, 0.0, 0.0)
  expect is_always_blocked(flat_arm(), Shelf.new([post(2.0, 0.14)]), grasp)
  expect not is_always_blocked(flat_arm(), Shelf.new([post(2.0, each(0.1499, 0.1501, 0.2))]), grasp)
}

test "a grazed box leaves the contact in doubt only if it's tested first" {
  (grazed, hit, grasp) = (post(2.0, 0.15), post(2.0, 0.0), offset(2.5, 0.0, 0.0))
  expect not is_always_blocked(flat_arm(), Shelf.new([grazed, hit]), grasp)
  expect is_always_blocked(flat_arm(), Shelf.new([hit, grazed]), grasp)
}

// Returns a crooked arm in which the link before the last has a part near the last joint's axis.
fn any_wristed_arm(edit rng: Rng) -> Arm {
  var links = Arm.new(any_links(edit rng), Pose.identity()).links
  if links.size > 1 {
    last = links[links.size - 1]
    to = last.axis * between(edit rng, -0.3, 0.3) + any_point(edit rng, 0.02 * rng.float())
    part = Capsule { from: last.axis * 0.01, to, radius: 0.05 }
    links[links.size - 2].body.insert(0, part.placed(last.mount))
  }

  Arm.new(links, any_pose(edit rng, 0.2))
}

fn boxes_near(edit rng: Rng, poses: [Pose]) -> List<Bounds> {
  poses.map(pose => {
    low = pose.at + any_point(edit rng, 0.15)
    Bounds { low, high: low + any_point(edit rng, 0.15).abs() }
  })
}

test "a pose has the same contact as any other that's on an always blocked target" (seed: u32) {
  var rng = random.new(seed)
  arm = any_wristed_arm(edit rng)
  tolerance = Tolerance { distance: 0.02 * rng.float(), angle: 0.05 * rng.float() }
  posture = arm.posture(any_angles(edit rng, arm.links))
  wrist = posture.links[arm.links.size - 1]
  shelf = Shelf.new(boxes_near(edit rng, [wrist; 4]), 0.03 * rng.float())
  if not is_always_blocked(arm, shelf, posture.hand, tolerance) { return }

  contact = shelf.contact(arm, posture)
  expect contact is not none
  for _ in 0..20 {
    // The hand is as far off as it may be, and the last joint is at any angle.
    shift = any_point(edit rng, 1.0).normalize_or_zero() * tolerance.distance
    tilt =
      Rotation.from_rotation_vector(any_point(edit rng, 1.0).normalize_or_zero() * tolerance.angle)
    hand = Pose { turn: tilt.times(posture.hand.turn), at: posture.hand.at + shift }
    var other = arm.posture(any_angles(edit rng, arm.links))
    carry = hand.times(other.hand.inverse())
    for edit frame in other.links { frame = carry.times(frame) }
    expect shelf.contact(arm, other) == contact
  }
}

test "skipping searches changes no answer" (seed: u32) {
  set_time_limit(120s)

  var rng = random.new(seed)
  arm = any_wristed_arm(edit rng)
  postures = List.filled_by(24, _ => arm.posture(any_angles(edit rng, arm.links)))
  boxes = boxes_near(edit rng, postures[..8].map(posture => posture.links[arm.links.size - 1]))
  size = [1e-9, 1e-4, 1e-2][rng.below(3)]
  options = Options {
    tolerance: Tolerance { distance: size, angle: size },
    starts: [9, 16, 20][rng.below(3)],
    max_steps: [4, 60][rng.below(2)],
  }

  grasps = postures.map(posture => posture.hand)
  expect_plain_answers(
    arm,
    Shelf.new(boxes, 0.01),
    any_angles(edit rng, arm.links),
    grasps,
    options,
  )
}
