import random
import ../solver/arm { Arm }
import ../solver/descent { Heading, descend }
import ../solver/geometry { offset }
import ../solver/goal { Tolerance }
import ./helpers/samples {
  any_angles, any_links, any_pose, between, displaced, flat_arm, flat_link,
}
import ./model

test "each start leads to the elbow on its own side" {
  arm = flat_arm()
  target = arm.posture([-0.5, 1.0, -0.5]).hand
  side = each(1.0, -1.0)

  attempt = descend(arm, target, Tolerance { distance: 1e-12, angle: 1e-12 }, [0.0, side, 0.0], 20)
  expect attempt.has_arrived
  expect attempt.angles[1].is_near(side, 1e-10)
}

test "a search stalls against a joint's limit" {
  arm = Arm.new([flat_link(0.0, -1.0, 1.0)], offset(1.0, 0.0, 0.0))
  attempt = descend(arm, arm.posture([1.5]).hand, Tolerance {}, [0.0], Int.max_value() - 1)
  expect not attempt.has_arrived and attempt.angles == [1.0]
}

test "a search that says it arrived has, by the model" (seed: u32) {
  var rng = random.new(seed)
  links = any_links(edit rng)
  hand = any_pose(edit rng, 0.2)
  arm = Arm.new(links, hand)
  target = arm.posture(any_angles(edit rng, links)).hand

  attempt =
    descend(arm, target, Tolerance {}, any_angles(edit rng, links), 50, heading: each(Heading.all))
  if attempt.has_arrived {
    reached = model.frames(links, hand, attempt.angles)[links.size]
    expect model.distance(reached, model.matrix_of(target)) <= 1e-4
    expect model.angle(reached, model.matrix_of(target)) <= 1e-3
  }
}

test "a search that heads for the tolerance arrives where one for the exact grasp can't" {
  arm = Arm.new([flat_link(0.0), flat_link(1.0)], offset(1.0, 0.0, 0.0))
  (distance, angle) = each((1e-4, 0.1), (0.02, 1e-4), (1e-9, 0.1), (0.02, 1e-9))
  tolerance = Tolerance { distance, angle }
  var rng = random.new(1)
  for _ in 0..50 {
    angles = [between(edit rng, -2.0, 2.0), between(edit rng, 1.0, 2.0)]
    target = displaced(edit rng, arm.posture(angles).hand, 0.99 * distance, 0.99 * angle)
    start = angles.map(joint => joint + 0.2)
    expect descend(arm, target, tolerance, start, 60, heading: :within_tolerance).has_arrived
    if min(distance, angle) == 1e-9 {
      expect not descend(arm, target, tolerance, start, 60).has_arrived
    }
  }
}
