import math { pi, tau }
import random
import vectors { vec3 }
import ../solver/arm { Arm, Link }
import ../solver/geometry { Capsule, Pose, Rotation, offset }
import ./helpers/samples { any_angles, any_links, any_pose, flat_arm, flat_link }
import ./model

test "a flat arm's hand is where a drawing puts it" {
  expect flat_arm().posture([0.0, 0.0, 0.0]).hand.at == vec3(3.0, 0.0, 0.0)

  bent = flat_arm().posture([pi / 2.0, -pi / 2.0, 0.0])
  expect (bent.links[1].at - vec3(0.0, 1.0, 0.0)).length() < 1e-12
  expect (bent.hand.at - vec3(2.0, 1.0, 0.0)).length() < 1e-12
}

test "the forward calculation agrees with matrices" (seed: u32) {
  var rng = random.new(seed)
  links = any_links(edit rng)
  hand = any_pose(edit rng, 0.2)
  angles = any_angles(edit rng, links)

  posture = Arm.new(links, hand).posture(angles)
  expected = model.frames(links, hand, angles)
  for i, frame in posture.links + [posture.hand] {
    expect model.distance(model.matrix_of(frame), expected[i]) < 1e-12
    expect model.angle(model.matrix_of(frame), expected[i]) < 1e-12
  }
}

test "the limits themselves are allowed, and nothing beyond them" {
  arm = flat_arm()
  expect arm.is_within_limits([-3.0, 3.0, 0.0])
  expect not arm.is_within_limits([0.0, 0.0, each(3.0000001, -3.0000001, F64.nan())])
  expect not arm.is_within_limits([0.0, 0.0])
}

test "the slowest joint sets the travel time" {
  arm = Arm.new([flat_link(0.0, speed: 4.0), flat_link(1.0, speed: 0.5)], Pose.identity())
  expect arm.travel_time([0.0, 1.0], [2.0, 0.0]) == 2.0
  expect arm.travel_time([0.0, 1.0], [2.0, 1.0]) == 0.5
}

test "a joint takes the nearest turn that its limits allow" {
  wide = flat_link(0.0, -7.0, 7.0)
  expect wide.nearest_turn(1.0, 0.0) == 1.0
  expect wide.nearest_turn(1.0, -4.0) == 1.0 - tau
  expect wide.nearest_turn(1.0, each(6.9, 100.0)) == 1.0
  expect wide.nearest_turn(-1.0, -6.9) == -1.0

  endless = flat_link(0.0, -F64.infinity(), F64.infinity())
  expect endless.nearest_turn(1.0, 63.0) == 1.0 + 10.0 * tau
  expect flat_link(0.0).nearest_turn(2.9, -2.9) == 2.9
}

test "a joint is kept within its limits even if a search ends at no number" {
  link = each(flat_link(0.0), flat_link(0.0, -7.0, 7.0))
  angle = link.nearest_turn(each(F64.nan(), F64.infinity(), -F64.infinity()), 0.0)
  expect link.low <= angle <= link.high
}

fn arm_ending_in(link: Link) -> Arm { Arm.new([flat_link(0.0), link], Pose.identity()) }

test "an axis or a quaternion may have any length but zero" {
  length = each(5e-324, 1e-160, 3.0, 1e200, F64.max_value())
  link = flat_link(1.0)
  mount = Pose { ..link.mount, turn: Rotation { parts: [0.0, 0.0, 0.0, length] } }
  expect arm_ending_in(Link { ..link, mount, axis: link.axis * length }).links[1] == link
}

test "a description that makes no sense is refused" {
  link = flat_link(1.0)
  (nan, infinity) = (F64.nan(), F64.infinity())
  no_turn = Pose { ..Pose.identity(), turn: Rotation { parts: [0.0; 4] } }

  expect Arm.new([], Pose.identity()) fails :no_links
  expect Arm.new([link], no_turn) fails :bad_hand
  for mount in [no_turn, offset(nan, 0.0, 0.0), offset(0.0, infinity, 0.0)] {
    expect arm_ending_in(Link { ..link, mount }) fails :bad_mount(1)
  }

  for x in [0.0, nan, infinity] {
    expect arm_ending_in(Link { ..link, axis: vec3(x, 0.0, 0.0) }) fails :bad_axis(1)
    expect arm_ending_in(Link { ..link, speed: x }) fails :bad_speed(1)
  }

  for (low, high) in [(1.0, 0.0), (nan, 1.0), (infinity, infinity), (-infinity, -infinity)] {
    expect arm_ending_in(Link { ..link, low, high }) fails :bad_limits(1)
  }

  for radius in [-0.1, nan, infinity] {
    expect arm_ending_in(Link {
      ..link,
      body: [Capsule { ..link.body[0], radius }],
    }) fails :bad_body(1)
  }
}
