// Approaches that are known to be clear, since a slow search has crept along them.
import random { Rng }
import reach { Arm, Bounds, Point, Pose, Shelf, Tolerance }
import ../../bench/picks
import ../../demo/warehouse
import ../../solver/descent { descend }
import ../../solver/leg { leg_contact }
import ./example { arm_of, forward }
import ./samples { any_angles, any_direction }

// Creeps along an approach from these angles, and returns every pose if it's smooth all the way.
pub fn creep(arm: Arm, start: [F64], approach: Point) -> List<List<F64>>? {
  stand_off = arm.posture(start).hand
  var poses: List<List<F64>> = [copy start]
  for step in 1..=100 {
    angles = poses[poses.size - 1]
    target = Pose { ..stand_off, at: stand_off.transform_point(approach * F64(step) / 100.0) }
    next = descend(arm, target, Tolerance { distance: 1e-6, angle: 1e-6 }, angles, 30, :every_joint)
    if not next.has_arrived or arm.travel_time(angles, next.angles) > 0.1 { return none }
    poses.push(next.angles)
  }

  poses
}

// The poses of an approach that goes straight in, and specks that it only just clears.
pub data Tunnel { arm: Arm, poses: List<List<F64>>, shelf: Shelf }

// Returns an arm that has no spare joint.
pub fn any_arm(edit rng: Rng) -> Arm {
  [arm_of(), warehouse.arm(), picks.six_joint_arm()][rng.below(3)]
}

pub fn any_tunnel(edit rng: Rng, arm: Arm) -> Tunnel {
  loop {
    poses = creep(arm, any_angles(edit rng, arm.links), forward) else continue
    room = 0.002 * arm.scale()
    var specks = List<Bounds>()
    for _ in 0..100 {
      at = any_point_beside(edit rng, arm, poses[rng.below(poses.size)], 1.1 * room)
      padded = Shelf.new([Bounds { low: at, high: at }], room)
      if clears(arm, padded, poses) { specks.extend(padded.boxes) }
    }

    return Tunnel { arm, poses, shelf: Shelf.new(specks) }
  }
}

fn clears(arm: Arm, shelf: Shelf, poses: [List<F64>]) -> Bool {
  for i in 1..poses.size {
    if leg_contact(arm, shelf, poses[i - 1], poses[i]) is not none { return false }
  }

  true
}

// Returns a point that's this far from the side of one of the arm's parts.
fn any_point_beside(edit rng: Rng, arm: Arm, angles: [F64], gap: F64) -> Point {
  link = rng.below(arm.links.size)
  body = arm.links[link].body
  part = body[rng.below(body.size)].placed(arm.posture(angles).links[link])
  along = part.to - part.from
  outward = along.cross(any_direction(edit rng)).normalize_or_zero()
  part.from + along * rng.float() + outward * (part.radius + gap)
}
