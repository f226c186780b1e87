// A leg is only in its corridor if the hand stays there between its ends too.
import math { pi, tau }
import random
import vectors { vec3 }
import ../solver/arm { Arm, Link }
import ../solver/corridor { Corridor, Sway, bend }
import ../solver/geometry { Pose, offset }
import ../solver/goal { Tolerance }
import ./helpers/samples { any_angles, any_links, any_pose, between, flat_link, nearby }
import ./model

// The corridor whose segment joins the hand's places at the two ends of a leg.
fn along(arm: Arm, from: [F64], to: [F64], sway: Sway) -> Corridor {
  (start, grasp) = (arm.posture(from).hand, arm.posture(to).hand)
  approach = grasp.turn.inverse().rotate(grasp.at - start.at)
  Corridor { grasp, approach, tolerance: Tolerance { distance: 1e-9, angle: 1e-9 }, sway }
}

test "the stand-off is the grasp moved back in its own frame" {
  grasp = Arm.new([flat_link(0.0)], offset(1.0, 0.0, 0.0)).posture([pi / 2.0]).hand
  corridor = Corridor {
    grasp,
    approach: vec3(0.2, 0.0, 0.1),
    tolerance: Tolerance {},
    sway: Sway {},
  }

  expect (corridor.stand_off().at - vec3(0.0, 0.8, -0.1)).length() < 1e-12
  expect corridor.stand_off().turn == grasp.turn
}

test "an arc is in the corridor of its chord if the sway covers its bulge" {
  arm = Arm.new([flat_link(0.0)], offset(1.0, 0.0, 0.0))
  for (share, is_inside) in [(0.999, false), (1.4, true)] {
    sway = Sway { distance: share * (1.0 - 0.25.cos()), angle: 1.0 }
    expect along(arm, [0.0], [0.5], sway).holds(arm, [0.0], [0.5]) == is_inside
  }
}

test "a hand that goes on past the grasp has left the segment" {
  arm = Arm.new([flat_link(0.0)], offset(1.0, 0.0, 0.0))
  corridor = along(arm, [0.0], [0.01], Sway { angle: 1.0 })
  expect corridor.holds(arm, [0.0], [0.01])
  expect not corridor.holds(arm, [0.0], [0.012]) and not corridor.holds(arm, [-0.002], [0.01])
}

test "a hand that spins on the spot strays, unless it may face any way" {
  arm = Arm.new([flat_link(0.0, -9.0, 9.0)], offset(0.0, 0.0, 0.0))
  angle = each(0.01, 3.1, pi)
  expect along(arm, [0.0], [tau], Sway { angle }).holds(arm, [0.0], [tau]) == (angle == pi)
}

test "two joints at right angles bend the hand's turn by all of its limit" {
  tilting = Link { ..flat_link(0.0), axis: vec3(0.0, 1.0, 0.0) }
  arm = Arm.new([flat_link(0.0), tilting], offset(1.0, 0.0, 0.0))
  (from, middle, to) = ([0.0, 0.0], [0.05, 0.1], [0.1, 0.2])
  first = arm.posture(from).hand
  steady = Pose { ..first, turn: first.turn.slerp(arm.posture(to).hand.turn, 0.5) }
  off_by = model.angle(model.frames(arm.links, arm.hand, middle)[2], model.matrix_of(steady))
  expect (off_by / bend(arm, from, to).angle).is_near(1.0, 0.01)
}

test "a crooked arm's hand bends by no more than its limits, by the model" (seed: u32) {
  var rng = random.new(seed)
  (links, hand) = (any_links(edit rng), any_pose(edit rng, 0.2))
  from = any_angles(edit rng, links)
  to = nearby(edit rng, from)
  most = bend(Arm.new(links, hand), from, to)
  hands = model.moments(from, to, 8).map(angles => model.frames(links, hand, angles)[links.size])
  (first, last) = (hands[0], hands[8])
  goal = each(first, hands[4], model.matrix_of(any_pose(edit rng, 1.0)))
  worse = max(model.angle(first, goal), model.angle(last, goal))
  for frame in hands {
    expect model.distance_to_segment(frame, first, last) <= most.distance + 1e-9
    expect model.angle(frame, first) <= most.turn + 1e-7
    expect worse + most.turn / 2.0 >= pi or model.angle(frame, goal) <= worse + most.angle + 1e-7
  }
}

test "a crooked arm's leg isn't in a corridor that it leaves by a hair" (seed: u32) {
  var rng = random.new(seed)
  (links, hand) = (any_links(edit rng), any_pose(edit rng, 0.2))
  (arm, from) = (Arm.new(links, hand), any_angles(edit rng, links))
  to = nearby(edit rng, from)
  hands = model.moments(from, to, 37).map(angles => model.frames(links, hand, angles)[links.size])
  var distance = 0.0, angle = 0.0
  for frame in hands {
    distance = max(distance, model.distance_to_segment(frame, hands[0], hands[37]))
    angle = max(angle, model.angle(frame, hands[37]))
  }

  loose = between(edit rng, 1.0, 9.0)
  sway = each(
    Sway { distance: distance - 1e-7, angle: loose },
    Sway { distance: loose, angle: angle - 1e-7 },
  )

  expect not (sway.is_well_formed() and along(arm, from, to, sway).holds(arm, from, to))
}
