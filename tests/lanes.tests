import math { pi }
import random
import ../solver/arm { Arm }
import ../solver/descent { Attempt, descend }
import ../solver/geometry { Pose, normalized, offset }
import ../solver/goal { Tolerance }
import ../solver/lanes { Searcher }
import ../solver/row { Row, width }
import ./helpers/samples { any_angles, any_link, any_links, any_pose, flat_arm, flat_link }
import ./model

// Returns an attempt for each target and start, with each target's side by side.
fn search(
  arm: Arm,
  targets: [Pose],
  tolerance: Tolerance,
  starts: [List<F64>],
  max_adjustments: Int,
) -> List<Attempt> {
  require starts.size > 0, max_adjustments >= 1

  searcher = Searcher.new(arm, tolerance, starts, max_adjustments)
  attempts = searcher.search(targets)
  List.filled_by(targets.size, target => searcher.attempts_at(attempts, target)).flatten()
}

test "the lanes' sine and cosine are accurate for a quarter turn either way" {
  for first in -400..=400 - width + 1 {
    angles = Row.by_lane(k => F32(F64(first + k) * pi / 800.0))
    (sin, cos) = angles.sin_cos()
    for k, angle in angles.lanes {
      expect (F64(sin.lanes[k]) - F64(angle).sin()).abs() <= 3e-7
      expect (F64(cos.lanes[k]) - F64(angle).cos()).abs() <= 3e-7
    }
  }
}

test "each lane finds the elbow on its own start's side" {
  target = flat_arm().posture([-0.5, 1.0, -0.5]).hand
  attempts = search(flat_arm(), [target], Tolerance {}, [[0.0, 1.0, 0.0], [0.0, -1.0, 0.0]], 20)
  expect attempts.all(attempt => attempt.has_arrived)
  expect attempts.map(attempt => attempt.angles[1].round_to(2)) == [1.0, -1.0]
}

test "a lane stalls against a joint's limit, however many adjustments it's allowed" {
  high = each(0.1, 0.7, 0.9, 1.0)
  arm = Arm.new([flat_link(0.0, -1.0, high)], offset(1.0, 0.0, 0.0))
  attempts = search(arm, [arm.posture([1.5]).hand], Tolerance {}, [[0.0]], Int.max_value())
  expect not attempts[0].has_arrived and high <= attempts[0].angles[0] < high + 1e-6
}

// The lanes leave what's within 1e-5 arm lengths of the tolerance for the F64 check to decide. A
// radian counts as a quarter of a length.
test "a lane that says it arrived has, by the model, as far as F32 can tell" (seed: u32) {
  var rng = random.new(seed)
  links = any_links(edit rng)
  hand = any_pose(edit rng, 0.2)
  arm = Arm.new(links, hand)
  target = arm.posture(any_angles(edit rng, links)).hand

  starts = List.filled_by(width, _ => any_angles(edit rng, links))
  for attempt in search(arm, [target], Tolerance {}, starts, 20) {
    if not attempt.has_arrived { continue }
    reached = model.frames(links, hand, attempt.angles)[links.size]
    expect model.distance(reached, model.matrix_of(target)) <= 1e-4 + 1.2e-5 * arm.scale()
    expect model.angle(reached, model.matrix_of(target)) <= 1e-3 + 4.8e-5
  }
}

test "a lane that ends within the tolerance says it arrived, however it ended" (seed: u32) {
  var rng = random.new(seed)
  links = any_links(edit rng)
  hand = any_pose(edit rng, 0.2)
  arm = Arm.new(links, hand)
  target = normalized(any_pose(edit rng, 0.5)) else panic("a drawn pose makes sense")
  tolerance = Tolerance { distance: rng.float(), angle: 4.0 * rng.float() }

  starts = List.filled_by(width, _ => any_angles(edit rng, links))
  for attempt in search(arm, [target], tolerance, starts, [1, 3, 60][rng.below(3)]) {
    reached = model.frames(links, hand, attempt.angles)[links.size]
    expect attempt.has_arrived
      or model.distance(reached, model.matrix_of(target)) > tolerance.distance
      or model.angle(reached, model.matrix_of(target)) > tolerance.angle
  }
}

test "a search ends the same way alone as it does among others" {
  var rng = random.new(1)
  arm = Arm.new(List.filled_by(6, _ => any_link(edit rng)), any_pose(edit rng, 0.2))
  starts = List.filled_by(each(1, 4, 5, width + 1), _ => any_angles(edit rng, arm.links))

  // The far target fills its lanes with infinities and NaNs, which the next search mustn't inherit.
  targets = [offset(1e300, 0.0, 0.0)]
    + List.filled_by(3, _ => arm.posture(any_angles(edit rng, arm.links)).hand)
  expect search(arm, targets, Tolerance {}, starts, 30)
    == targets.flat_map(target => search(arm, [target], Tolerance {}, starts, 30))
}

test "the lanes arrive about as often as the plain search" {
  set_time_limit(120s)

  joint_count = each(2, 4, 6, 7, 12)
  var rng = random.new(2), by_lanes = 0, by_plain = 0
  for _ in 0..20 {
    arm = Arm.new(List.filled_by(joint_count, _ => any_link(edit rng)), any_pose(edit rng, 0.2))
    target = arm.posture(any_angles(edit rng, arm.links)).hand
    starts = List.filled_by(width, _ => any_angles(edit rng, arm.links))
    by_lanes += search(arm, [target], Tolerance {}, starts, 60).count(end => end.has_arrived)
    by_plain += starts.count(start => descend(arm, target, Tolerance {}, start, 60).has_arrived)
  }

  expect by_plain > 50 and by_lanes * 10 >= by_plain * 9
}
