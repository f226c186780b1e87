// Proposes the parts of a grasp's routes: the poses to swing from, and the paths to approach by.
// selection.stet puts those together, has them checked, and chooses among them.
import ./approach { follow }
import ./arm { Arm, keeps_limits }
import ./candidate { Origin }
import ./choice { finish }
import ./corridor { Corridor }
import ./goal { miss }
import ./leg { is_clear_leg, leg_contact }
import ./path { Path }
import ./rounding/pose { is_on_steps, is_rounded_from, nearest_steps }
import ./route { Route, has_clear_legs, time_of_legs }
import ./shelf { Shelf }
import ./straight { go_straight }
import ./turns { has_gone_round, limit_slack, nearest_turns, turned_toward }

// What all the routes of one call have in common. The origins are in the order that settles ties.
pub type Router {
  pub readonly arm: read Arm,
  pub readonly shelf: read Shelf,
  pub readonly from: [F64],
  pub readonly via: [List<F64>],
  pub readonly resolution: F64?,
  pub readonly origins: List<Origin>,
} where from.size == arm.links.size
  claim every origin in @origins { is_origin(@arm, @shelf, @from, @via, @resolution, origin) }

spec fn is_origin(
  arm: Arm,
  shelf: Shelf,
  from: [F64],
  via: [List<F64>],
  resolution: F64?,
  origin: Origin,
) -> Bool {
  if origin.via is some(i) {
    0 <= i < via.size
      and is_rounded_from(arm, origin.angles, via[i], resolution)
      and keeps_limits(arm, origin.angles)
      and is_on_steps(origin.angles, resolution)
      and is_clear_leg(arm, shelf, from, origin.angles)
  } else {
    identical(origin.angles, from)
  }
}

pub spec fn Router.has_origin(self, origin: Origin) -> Bool {
  is_origin(@arm, @shelf, @from, @via, @resolution, origin)
}

// What every returned route has to meet.
pub spec fn Router.allows(self, corridor: Corridor, route: Route) -> Bool {
  every pose in route.poses { keeps_limits(@arm, pose) and is_on_steps(pose, @resolution) }
    and has_clear_legs(@arm, @shelf, @from, route.poses)
    and route.swings_through(@arm, @via, @resolution)
    and corridor.is_followed(@arm, route.poses, route.stand_off)
    and identical(route.seconds, time_of_legs(@arm, @from, route.poses, route.poses.size))
}

pub fn Router.new(
  arm: Arm,
  shelf: Shelf,
  from: [F64],
  via: [List<F64>],
  resolution: F64?,
) -> Router {
  require from.size == arm.links.size
  proved require every pose in via { keeps_limits(arm, pose) }

  claim identical(result.arm, arm) and identical(result.shelf, shelf)
  claim identical(result.from, from) and identical(result.via, via)
  claim identical(result.resolution, resolution)

  var origins: List<Origin> = [Origin { via: none, angles: from, seconds: 0.0 }]
  for i, taught in via {
    // A joint with no step was refused, but `nearest_steps` says why it can still find none.
    var angles = copy taught
    if resolution is some(step) { angles = nearest_steps(arm, taught, step) else continue }
    if leg_contact(arm, shelf, from, angles) is none {
      origins.push(Origin { via: i, angles, seconds: arm.travel_time(from, angles) })
    }
  }

  Router { arm, shelf, from, via, resolution, origins }
}

// Returns the paths to try first, and the ends to which none was found.
pub fn Router.first_paths(
  self,
  corridor: Corridor,
  ends: [List<F64>],
) -> (List<Path>, List<List<F64>>) {
  proved require every end in ends { end.size == @arm.links.size }

  claim every path in result.0 { path.fits(@arm) }
  claim every end in result.1 { end.size == @arm.links.size }

  var paths = List<Path>(), stalled = List<List<F64>>()
  if @path_from_here(corridor) is some(path) { paths.push(path) }
  for end in ends {
    found = @paths_to(corridor, end)
    if found.is_empty() { stalled.push(end) } else { paths.append(found) }
  }

  (paths, stalled)
}

// A search may have stalled only because the hand was let stray so far, and going straight would
// get through. That's rare, and slow to rule out, so it's left until the approach would be called
// blocked.
pub fn Router.last_resorts(self, corridor: Corridor, stalled: [List<F64>]) -> List<Path> {
  proved require every end in stalled { end.size == @arm.links.size }

  claim every path in result { path.fits(@arm) }

  stalled.filter_map(end => go_straight(@arm, @shelf, corridor, end, :grasp, @resolution))
}

// If the arm is at the stand-off already, it can go straight in, perhaps to a pose that none of the
// grasp's searches found.
fn Router.path_from_here(self, corridor: Corridor) -> Path? {
  off_by = miss(@arm.posture(@from).hand, corridor.stand_off())
  if not (@arm.is_within_limits(@from) and corridor.tolerance.allows(off_by)) { return none }
  go_straight(@arm, @shelf, corridor, @from, :stand_off, @resolution)
}

// The first path ignores the limits of a joint that turns fully, and being a hair past one costs a
// whole turn. So where it doesn't fit the turn that's nearest to an origin, another is tried that
// keeps the joint at its limit, with the others making up for it.
fn Router.paths_to(self, corridor: Corridor, end: [F64]) -> List<Path> {
  proved require end.size == @arm.links.size

  claim every path in result { path.fits(@arm) }

  free = follow(@arm, corridor, end, :unless_full_turn) else return []
  var paths: List<Path> = [free], held_ends = List<List<F64>>()
  for origin in @origins {
    invariant every angles in held_ends { angles.size == @arm.links.size }

    near = nearest_turns(@arm, end, origin.angles, limit_slack(@arm, corridor.tolerance))
    if turned_toward(@arm, free, origin.angles) is some(Path { poses })
        and not has_gone_round(near, poses[poses.size - 1]) {
      continue
    }

    held_ends.push_unique(near)
  }

  for near in held_ends {
    held = finish(@arm, corridor.grasp, corridor.tolerance, near, :every_joint)
    if held.has_arrived and follow(@arm, corridor, held.angles, :every_joint) is some(path) {
      paths.push(path)
    }
  }

  paths
}
