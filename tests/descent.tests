import random
import ../solver/arm { Arm }
import ../solver/descent { descend }
import ../solver/geometry { offset }
import ../solver/goal { Tolerance }
import ./model
import ./samples { any_angles, any_links, any_pose, flat_arm, flat_link }

test "each start leads to the elbow on its own side" {
  arm = flat_arm()
  target = arm.posture([-0.5, 1.0, -0.5]).hand
  side = each(1.0, -1.0)

  attempt = descend(arm, target, Tolerance { distance: 1e-12, angle: 1e-12 }, [0.0, side, 0.0], 20)
  expect attempt.has_arrived
  expect attempt.angles[1].is_near(side, 1e-10)
}

test "a search stalls against a joint's limit" {
  arm = Arm.new([flat_link(0.0, -1.0, 1.0)], offset(1.0, 0.0, 0.0))
  attempt = descend(arm, arm.posture([1.5]).hand, Tolerance {}, [0.0], Int.max_value() - 1)
  expect not attempt.has_arrived and attempt.angles == [1.0]
}

test "a search that says it arrived has, by the model" (seed: u32) {
  var rng = random.new(seed)
  links = any_links(edit rng)
  hand = any_pose(edit rng, 0.2)
  arm = Arm.new(links, hand)
  target = arm.posture(any_angles(edit rng, links)).hand

  attempt = descend(arm, target, Tolerance {}, any_angles(edit rng, links), 50)
  if attempt.has_arrived {
    reached = model.frames(links, hand, attempt.angles)[links.size]
    expect model.distance(reached, model.matrix_of(target)) <= 1e-4
    expect model.angle(reached, model.matrix_of(target)) <= 1e-3
  }
}
