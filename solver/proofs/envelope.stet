// Follows the arm from its first joint to a target, and bounds each point's shadow on a direction,
// which is called `way`. rounding.stet has the geometry. The lemmas here that only take points and
// numbers add up the errors.
part of envelope

// A joint is no further from the first than the `count` links up to it are long.
spec fn is_in_line(
  way: Point,
  joint: Point,
  center: Point,
  in_line: F64,
  count: F64,
  size: F64,
) -> Bool {
  opaque

  fits(joint, 2.0 * count * size)
    and way.dot(joint - center) <= in_line * (1.0 + 8e-11) + 2e-12 * count * size
}

spec fn is_near(way: Point, wanted: Point, reach: F64, size: F64) -> Bool {
  opaque

  fits(wanted, 100.0 * size) and way.dot(wanted) <= reach + 8e-10 * size
}

proof fn outside_is_unreached(arm: Arm, tolerance: Tolerance, target: Pose) {
  require tolerance.is_well_formed(), is_ordinary_arm(arm, tolerance), is_rigid(target.turn, 1e-14)
  require Envelope.new(arm, tolerance).shortfall(target) is not none

  claim no_angles_reach(arm, tolerance, target)

  prove every angles: List<F64> {
    if trigonometry_holds(arm, angles, target) {
      not tolerance.allows(miss(arm.posture(angles).hand, target))
    }
  } by {
    reached_is_inside(arm, tolerance, target, angles)
  }
}

// A target that some angles reach, by the plain forward calculation, is never too far away.
proof fn reached_is_inside(arm: Arm, tolerance: Tolerance, target: Pose, angles: [F64]) {
  require angles.size == arm.links.size, tolerance.is_well_formed(), is_rigid(target.turn, 1e-14)
  require is_ordinary_arm(arm, tolerance), trigonometry_holds(arm, angles, target)
  require tolerance.allows(miss(arm.posture(angles).hand, target))

  claim Envelope.new(arm, tolerance).shortfall(target) is none

  (size, in_line) = (size_of(arm, tolerance), length_in_line(arm, arm.links.size))
  last = frame_after(arm, angles, arm.links.size)
  in_line_is_not_negative(arm, arm.links.size)
  parts_of_size(in_line, tolerance, arm.hand.at.length(), arm.links[0].mount.at.length(), size)
  wanted = target.transform_point(arm.hand.inverse().at) - arm.links[0].mount.at
  prove every way: Point {
    if is_short(way, 1e-14) { is_near(way, wanted, reach_of(arm, tolerance), size) }
  } by {
    joint_is_near(arm, angles, arm.links.size, way, size)
    target_is_near(
      last,
      arm.hand,
      target,
      tolerance,
      arm.links[0].mount.at,
      in_line,
      F64(arm.links.size),
      way,
      size,
    )
  }

  shadows_bound_length(wanted, reach_of(arm, tolerance), size)
}

proof fn in_line_is_not_negative(arm: Arm, count: Int) {
  claim not (length_in_line(arm, count) < 0.0)

  if count > 1 { in_line_is_not_negative(arm, count - 1) }
}

proof fn parts_of_sum(a: F64, b: F64, size: F64) {
  require not (a < 0.0), not (b < 0.0), a + b <= size

  claim 0.0 <= a <= size and 0.0 <= b <= size
}

proof fn parts_of_size(in_line: F64, tolerance: Tolerance, hand: F64, center: F64, size: F64) {
  reach = in_line + tolerance.distance + hand * tolerance.angle

  require not (in_line < 0.0), not (hand < 0.0), not (center < 0.0), tolerance.is_well_formed()
  require reach + hand + center <= size

  claim 0.0 <= in_line <= size and 0.0 <= hand <= size and 0.0 <= center <= size
  claim tolerance.distance <= size
    and 0.0 <= hand * tolerance.angle <= size
    and 0.0 <= reach <= size

  parts_of_sum(reach + hand, center, size)
  parts_of_sum(reach, hand, size)
  parts_of_sum(in_line + tolerance.distance, hand * tolerance.angle, size)
  parts_of_sum(in_line, tolerance.distance, size)
}

proof fn joint_is_near(arm: Arm, angles: [F64], count: Int, way: Point, size: F64) {
  (center, frame) = (arm.links[0].mount.at, frame_after(arm, angles, count))

  require 1 <= count <= arm.links.size <= 20, angles.size == arm.links.size
  require every i, link in arm.links { is_rigid(rotation_about(link.axis, angles[i]), 1e-14) }
  require is_ordinary(size), is_short(way, 1e-14), 0.0 <= center.length() <= size
  require length_in_line(arm, count) <= size
  decreases count

  claim is_rigid(frame.turn, 1.5e-13 * F64(count))
  claim is_in_line(way, frame.at, center, length_in_line(arm, count), F64(count), size)

  (before, link) = (frame_after(arm, angles, count - 1), arm.links[count - 1])
  (done, in_line) = (F64(count - 1), length_in_line(arm, count - 1))
  prove 0.0 <= done <= 19.0 and F64(count) == done + 1.0
  prove identical(frame.at, before.turn.rotate(link.mount.at) + before.at)
  facts.shadow_is_shorter(way, center, center.length(), size)
  if count == 1 {
    first_joint_is_center(way, center, size)
  } else {
    in_line_is_not_negative(arm, count - 1)
    parts_of_sum(in_line, link.mount.at.length(), size)
    joint_is_near(arm, angles, count - 1, way, size)
    facts.rigid_is_turn(before.turn)
    facts.turned_shadow_is_shorter(before.turn, link.mount.at, way, size)
    facts.turned_fits_closely(before.turn, link.mount.at, size)
    link_is_added(
      way,
      before.at,
      before.turn.rotate(link.mount.at),
      center,
      in_line,
      link.mount.at.length(),
      done,
      F64(count),
      size,
    )
  }

  turns_are_added(
    before.turn,
    link.mount.turn,
    rotation_about(link.axis, angles[count - 1]),
    done,
    F64(count),
  )
}

proof fn first_joint_is_center(way: Point, center: Point, size: F64) {
  require is_ordinary(size), fits(way, 1.01), fits(center, 1.1 * size)

  claim is_in_line(way, Pose.identity().transform_point(center), center, 0.0, 1.0, size)
}

proof fn link_is_added(
  way: Point,
  joint: Point,
  link: Point,
  center: Point,
  in_line: F64,
  length: F64,
  done: F64,
  count: F64,
  size: F64,
) {
  require is_ordinary(size), fits(way, 1.01), fits(center, 1.1 * size), fits(link, 1.1 * size)
  require 0.0 <= done <= 19.0, count == done + 1.0, 0.0 <= in_line <= size, 0.0 <= length <= size
  require is_in_line(way, joint, center, in_line, done, size)
  require way.dot(link) <= length * (1.0 + 8e-11) + 5e-13 * size

  claim is_in_line(way, link + joint, center, in_line + length, count, size)

  prove fits(joint, 40.0 * size)
  prove way.dot(link + joint - center) <= way.dot(joint - center) + way.dot(link) + 1e-12 * size
}

proof fn turns_are_added(
  before: Rotation,
  mount: Rotation,
  joint: Rotation,
  done: F64,
  count: F64,
) {
  require 0.0 <= done <= 19.0, count == done + 1.0
  require is_rigid(before, 1.5e-13 * done), is_rigid(mount, 1e-14), is_rigid(joint, 1e-14)

  claim is_rigid(before.times(mount).times(joint), 1.5e-13 * count)

  facts.rigid_is_turn(before)
  facts.rigid_is_turn(mount)
  facts.rigid_is_turn(joint)
  facts.product_is_rigid(before, mount)
  facts.rigid_is_turn(before.times(mount))
  facts.product_is_rigid(before.times(mount), joint)
  drifts_add(
    squared_size(before),
    squared_size(before.times(mount)),
    squared_size(before.times(mount).times(joint)),
    done,
    count,
  )
}

proof fn drifts_add(first: F64, second: F64, third: F64, done: F64, count: F64) {
  require 0.0 <= done <= 19.0, count == done + 1.0, (first - 1.0).abs() <= 1.5e-13 * done
  require (second - first).abs() <= 7.2e-14, (third - second).abs() <= 7.2e-14

  claim (third - 1.0).abs() <= 1.5e-13 * count
}

// Going out from the last joint to the hand, and back again, leads nowhere.
proof fn hand_leads_back(last: Rotation, hand: Pose, way: Point, size: F64) {
  (out, back) = (last.rotate(hand.at), last.times(hand.turn).rotate(hand.inverse().at))

  require is_ordinary(size), is_short(way, 1e-14), 0.0 <= hand.at.length() <= size
  require is_turn(last, 3e-12), is_turn(hand.turn, 1e-14)

  claim fits(out, 1.1 * size) and fits(back, 20.0 * size) and fits(hand.inverse().at, 1.1 * size)
  claim way.dot(out) + way.dot(back) <= 3.5e-10 * size

  (both, lever) = (last.times(hand.turn), hand.turn.inverse().rotate(hand.at))
  (in_last, in_hand) = (last.inverse().rotate(way), both.inverse().rotate(way))
  in_turn = hand.turn.inverse().rotate(in_last)
  facts.rigid_is_turn(both)
  facts.inverse_is_turn(hand.turn)
  facts.turned_fits_closely(last, hand.at, size)
  facts.turned_fits_closely(hand.turn.inverse(), hand.at, size)
  facts.turned_fits(both, -lever, size)
  facts.turned_back_is_short(last, way)
  facts.turned_back_fits(hand.turn, in_last)

  facts.turn_moves_across(last, hand.at, way, size)
  facts.turn_moves_across(both, -lever, way, size)
  facts.turns_compose(last, hand.turn, way)
  facts.near_ways_agree(in_hand, in_turn, -lever, size)
  facts.opposite_shadow(in_turn, lever, size)
  facts.turn_moves_across(hand.turn.inverse(), hand.at, in_turn, size)
  facts.turn_is_undone(hand.turn, in_last)
  facts.near_ways_agree(hand.turn.rotate(in_turn), in_last, hand.at, size)
  shadows_cancel(
    way.dot(out),
    in_last.dot(hand.at),
    hand.turn.rotate(in_turn).dot(hand.at),
    in_turn.dot(lever),
    in_turn.dot(-lever),
    in_hand.dot(-lever),
    way.dot(back),
    size,
  )
}

proof fn shadows_cancel(a: F64, b: F64, c: F64, d: F64, e: F64, f: F64, g: F64, size: F64) {
  require is_ordinary(size), d.abs() <= 4.0 * size, e.abs() <= 4.0 * size
  require (a - b).abs() <= 2e-13 * size,
    (c - b).abs() <= 4e-12 * size,
    (d - c).abs() <= 2e-13 * size
  require (d + e).abs() <= 2e-13 * size,
    (f - e).abs() <= 3e-10 * size,
    (g - f).abs() <= 2e-13 * size

  claim a + g <= 3.5e-10 * size
}

proof fn target_is_near(
  last: Pose,
  hand: Pose,
  target: Pose,
  tolerance: Tolerance,
  center: Point,
  in_line: F64,
  count: F64,
  way: Point,
  size: F64,
) {
  (reached, lever, length) = (last.times(hand), hand.inverse().at, hand.at.length())
  (arc, off_by) = (length * tolerance.angle, miss(reached, target))
  swing = target.turn.rotate(lever) - reached.turn.rotate(lever)

  require is_ordinary(size), is_short(way, 1e-14), 1.0 <= count <= 20.0
  require is_rigid(last.turn, 1.5e-13 * count),
    is_rigid(hand.turn, 1e-14),
    is_rigid(target.turn, 1e-14)
  require 0.0 <= in_line <= size, 0.0 <= length <= size, 0.0 <= center.length() <= size
  require 0.0 <= tolerance.distance <= size, 0.0 <= arc <= size
  require is_in_line(way, last.at, center, in_line, count, size)
  require tolerance.allows(off_by), chord_fits_arc(reached, target, hand)

  claim is_near(
    way,
    target.transform_point(lever) - center,
    in_line + tolerance.distance + arc,
    size,
  )

  facts.rigid_is_turn(last.turn)
  facts.rigid_is_turn(hand.turn)
  facts.rigid_is_turn(target.turn)
  prove fits(last.at, 41.0 * size) by {
    unfold is_in_line(way, last.at, center, in_line, count, size)
  }

  hand_leads_back(last.turn, hand, way, size)
  facts.turned_fits(target.turn, lever, size)
  facts.shadow_is_shorter(way, center, center.length(), size)
  facts.shadow_is_shorter(way, target.at - reached.at, tolerance.distance, size)
  arc_is_within_tolerance(swing.length(), length, off_by.angle, tolerance.angle, size)
  facts.shadow_is_shorter(way, swing, arc + 1e-10 * size, size)
  shadows_add(
    way,
    center,
    last.at,
    last.turn.rotate(hand.at),
    target.at,
    reached.turn.rotate(lever),
    target.turn.rotate(lever),
    size,
  )
  errors_add(
    way.dot(target.transform_point(lever) - center),
    way.dot(last.at - center),
    way.dot(last.turn.rotate(hand.at)) + way.dot(reached.turn.rotate(lever)),
    way.dot(target.at - reached.at),
    way.dot(swing),
    in_line,
    tolerance.distance,
    arc,
    count,
    size,
  )
}

proof fn arc_is_within_tolerance(chord: F64, length: F64, angle: F64, most: F64, size: F64) {
  require is_ordinary(size), 0.0 <= length <= size, 0.0 <= length * most <= size, angle <= most
  require chord <= length * angle + 1e-10 * length

  claim chord <= length * most + 1e-10 * size
  claim 0.0 <= length * most + 1e-10 * size <= 1.01 * size

  prove length * angle <= length * most
}

// From the first joint to the last, out to the hand, over to the target, and back from that.
proof fn shadows_add(
  way: Point,
  center: Point,
  last: Point,
  out: Point,
  target: Point,
  back: Point,
  wanted: Point,
  size: F64,
) {
  gap = target - (out + last)

  require is_ordinary(size), fits(way, 1.01), fits(center, 1.1 * size), fits(last, 41.0 * size)
  require fits(out, 1.1 * size),
    fits(gap, 1.1 * size),
    fits(back, 20.0 * size),
    fits(wanted, 20.0 * size)

  claim fits(wanted + target - center, 100.0 * size)
  claim way.dot(last - center).abs() <= 400.0 * size,
    (way.dot(out) + way.dot(back)).abs() <= 400.0 * size
  claim way.dot(gap).abs() <= 400.0 * size, way.dot(wanted - back).abs() <= 400.0 * size
  claim way.dot(wanted + target - center)
    <= way.dot(last - center)
      + (way.dot(out) + way.dot(back))
      + way.dot(gap)
      + way.dot(wanted - back)
      + 1e-11 * size

  prove fits(target, 1e15)
  prove fits(target, 50.0 * size)
}

proof fn errors_add(
  total: F64,
  links: F64,
  hand: F64,
  gap: F64,
  swing: F64,
  in_line: F64,
  distance: F64,
  arc: F64,
  count: F64,
  size: F64,
) {
  most_links = in_line * (1.0 + 8e-11) + 2e-12 * count * size
  most_gap = distance * (1.0 + 8e-11) + 2e-13 * size
  most_swing = (arc + 1e-10 * size) * (1.0 + 8e-11) + 2e-13 * size

  require is_ordinary(size), 1.0 <= count <= 20.0
  require 0.0 <= in_line <= size, 0.0 <= distance <= size, 0.0 <= arc <= size
  require links.abs() <= 400.0 * size,
    hand.abs() <= 400.0 * size,
    gap.abs() <= 400.0 * size,
    swing.abs() <= 400.0 * size
  require links <= most_links, hand <= 3.5e-10 * size, gap <= most_gap, swing <= most_swing
  require total <= links + hand + gap + swing + 1e-11 * size

  claim total <= in_line + distance + arc + 8e-10 * size
}

// A point is as long as its longest shadow.
proof fn shadows_bound_length(wanted: Point, reach: F64, size: F64) {
  require is_ordinary(size), 0.0 <= reach <= size
  require every way: Point {
    if is_short(way, 1e-14) { is_near(way, wanted, reach, size) }
  }

  claim wanted.length() < reach + 9e-10 * size

  prove is_short(Point.zero(), 1e-14) and is_near(Point.zero(), wanted, reach, size)
  prove fits(wanted, 1e16)

  if wanted.length() >= 1e-19 {
    facts.own_shadow(wanted)
    prove is_near(wanted / wanted.length(), wanted, reach, size)
  }
}
