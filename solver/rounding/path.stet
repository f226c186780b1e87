// Puts an approach on whole steps, and keeps it on course. Nothing here looks at the shelf.
import ../approach { follow }
import ../arm { Arm }
import ../contest { most_lost }
import ../corridor { Corridor }
import ../path { Path }
import ../route { route_time }
import ./pose { is_on_steps, nearest_steps, steps_meeting }

pub spec fn can_be_sent(arm: Arm, resolution: F64?, path: Path) -> Bool {
  path.keeps_limits(arm) and every pose in path.poses { is_on_steps(pose, resolution) }
}

// Returns the ways that it finds to round a path, which are at most two. A turn isn't a whole
// number of steps, so the joints have to be at their chosen turns already.
pub fn paths_on_steps(arm: Arm, corridor: Corridor, path: Path, step: F64) -> List<Path> {
  proved require path.fits(arm)

  claim every rounded in result { can_be_sent(arm, step, rounded) }

  if nearest_path(arm, corridor, path, step) is some(nearest) { return [nearest] }

  (first, last) = (path.poses[0], path.end())
  end = steps_meeting(arm, corridor.grasp, corridor.tolerance, last, step) else return []
  if path.poses.size == 1 { return [Path { poses: [end] }] }

  // Its legs may have left no room for rounding, so it's followed again, a rounded pose at a time.
  var ways = List<Path>()
  if follow(arm, corridor, end, :every_joint, step) is some(followed)
      and nearest_path(arm, corridor, followed, step) is some(again) {
    ways.push(again)
    detour = route_time(arm, first, again.poses) - route_time(arm, first, path.poses)
    if detour <= most_lost { return ways }
  }

  // That stalled, or led somewhere else. So the path also counts with just its ends moved, since
  // they have no sway to spare.
  var nudged = copy path
  nudged.poses[0] =
    steps_meeting(arm, corridor.stand_off(), corridor.tolerance, first, step) else return ways
  nudged.poses[path.poses.size - 1] = end
  if nearest_path(arm, corridor, nudged, step) is some(rounded) { ways.push(rounded) }
  ways
}

// Rounds each pose to the nearest steps, and returns none if the path then goes off course.
fn nearest_path(arm: Arm, corridor: Corridor, path: Path, step: F64) -> Path? {
  proved require path.fits(arm)

  claim if result is some(nearest) { can_be_sent(arm, step, nearest) }

  var rounded = Path { poses: [] }
  for pose in path.poses { rounded.poses.push(try nearest_steps(arm, pose, step)) }
  if corridor.is_on_course(arm, rounded) { rounded } else { none }
}
