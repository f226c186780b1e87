// Chooses a turn for each joint that can make a full one, in a pose or along a whole path.
//
// The searches ignore such a joint's limits, since whole turns can bring it back within them. But a
// joint that's a hair past a limit would then go a whole turn round, so within some slack it's also
// tried at that limit.
import math { pi, tau }
import ./arm { Arm, keeps_limits }
import ./goal { Tolerance }
import ./path { Path }

// Returns how far from a limit a search may leave a joint that belongs at it. A search stops once
// it's within the tolerance, and a joint can then be off by several times that.
pub fn limit_slack(arm: Arm, tolerance: Tolerance) -> F64 {
  min(0.01 + 4.0 * (tolerance.angle + tolerance.distance / arm.scale()), 1.0)
}

// The search from the present pose is the one that finds a short move, so it's tried at a limit
// however far past it ended. Near a singular pose, the other joints may make up for all of that.
pub inline fn slack_for(start: Int, slack: F64) -> F64 {
  if start == 0 { pi } else { slack }
}

pub fn nearest_turns(arm: Arm, angles: [F64], from: [F64], slack: F64 = 0.0) -> List<F64> {
  require angles.size == arm.links.size, from.size == arm.links.size

  claim keeps_limits(arm, result)

  List.filled_by(arm.links.size, i => arm.links[i].nearest_turn(angles[i], from[i], slack))
}

pub fn is_near_a_limit(arm: Arm, angles: [F64], from: [F64], slack: F64) -> Bool {
  require angles.size == arm.links.size, from.size == arm.links.size

  for i, link in arm.links {
    if not link.turns_fully() { continue }
    angle = link.nearest_turn(angles[i], from[i], slack)
    if angle - link.low <= slack or link.high - angle <= slack { return true }
  }

  false
}

pub fn has_gone_round(before: [F64], after: [F64]) -> Bool {
  proved require before.size == after.size

  for i, angle in before {
    if (after[i] - angle).abs() > pi { return true }
  }

  false
}

// Gives each joint that turns fully the turn that keeps the whole path within its limits, and
// starts nearest to `origin`. Returns none if a joint has no such turn.
pub fn turned_toward(arm: Arm, path: Path, origin: [F64]) -> Path? {
  proved require path.fits(arm), origin.size == arm.links.size

  claim if result is some(turned) { turned.keeps_limits(arm) }

  var shifts = List.filled(arm.links.size, 0.0)
  for i, link in arm.links {
    if not link.turns_fully() { continue }
    var fewest = -F64.infinity(), most = F64.infinity()
    for pose in path.poses {
      fewest = max(fewest, ((link.low - pose[i]) / tau).ceil())
      most = min(most, ((link.high - pose[i]) / tau).floor())
    }

    if not (fewest <= most) { return none }
    shifts[i] = tau * ((origin[i] - path.poses[0][i]) / tau).round().clamp(fewest, most)
  }

  shifted(arm, path, shifts)
}

// Returns each path that has one joint swing the other way round from `origin`, and stay within its
// limits. A joint that would be past one by no more than `slack` stops at it.
pub fn other_ways_round(arm: Arm, path: Path, origin: [F64], slack: F64) -> List<Path> {
  proved require path.fits(arm), origin.size == arm.links.size

  claim every other in result { other.keeps_limits(arm) }

  var paths = List<Path>()
  for i, link in arm.links {
    if not link.turns_fully() { continue }
    shift = if path.poses[0][i] > origin[i] { -tau } else { tau }
    if path.poses.all(pose => link.low - slack <= pose[i] + shift <= link.high + slack) {
      var shifts = List.filled(arm.links.size, 0.0)
      shifts[i] = shift
      paths.push(shifted(arm, path, shifts))
    }
  }

  paths
}

fn shifted(arm: Arm, path: Path, shifts: [F64]) -> Path {
  proved require path.fits(arm), shifts.size == arm.links.size

  claim result.keeps_limits(arm)

  // A shifted angle may be a hair past its limit.
  Path {
    poses: path.poses.map(pose => {
      List.filled_by(arm.links.size, i => arm.links[i].limited(pose[i] + shifts[i]))
    }),
  }
}
