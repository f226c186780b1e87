// Puts one grasp's approaches on steps, and checks them as they will be driven. The swings from
// many via poses lead to the same few approaches, so each answer is remembered.
import ./approach { follow }
import ./arm { Arm, keeps_limits }
import ./contest { most_lost }
import ./corridor { Corridor }
import ./geometry { Pose }
import ./goal { miss }
import ./leg { is_clear_leg, leg_contact }
import ./path { Path }
import ./resolution { is_on_steps, nearest_steps, steps_toward }
import ./route { route_time }
import ./shelf { Contact, Shelf }
import ./straight { go_straight }

pub type Verdict =
  // It holds the path that was checked, so a route's safety doesn't rest on how it's looked up.
  | clear(Path)
  // The path touches the shelf, but this straight one to the same last pose doesn't seem to.
  | bowed(Path)
  | blocked(Contact)
  | off_course

// The bits of a path's angles, in order.
type PathKey = List<u64>

fn key_of(path: Path) -> PathKey {
  var key = List<u64>()
  for pose in path.poses {
    for angle in pose { key.push(angle.bits()) }
  }

  key
}

pub type Judge {
  pub readonly arm: read Arm,
  pub readonly shelf: read Shelf,
  pub readonly corridor: Corridor,
  pub readonly resolution: F64?,
  roundings: Map<PathKey, List<Path>> = Map(),
  verdicts: Map<PathKey, Verdict> = Map(),
}
  claim every _, ways in @roundings {
    every path in ways { can_be_sent(@arm, @resolution, path) }
  }
  claim every _, verdict in @verdicts { is_sound(@arm, @shelf, @corridor, @resolution, verdict) }

pub spec fn can_be_sent(arm: Arm, resolution: F64?, path: Path) -> Bool {
  path.keeps_limits(arm) and every pose in path.poses { is_on_steps(pose, resolution) }
}

pub spec fn is_sound(
  arm: Arm,
  shelf: Shelf,
  corridor: Corridor,
  resolution: F64?,
  verdict: Verdict,
) -> Bool {
  match verdict {
    :clear(path) => can_be_sent(arm, resolution, path)
      and corridor.is_followed(arm, path.poses, 0)
      and every i in 1..path.poses.size {
        is_clear_leg(arm, shelf, path.poses[i - 1], path.poses[i])
      }
    :bowed(straight) => straight.keeps_limits(arm)
    :blocked(_) | :off_course => true
  }
}

pub fn Judge.new(arm: Arm, shelf: Shelf, corridor: Corridor, resolution: F64?) -> Judge {
  Judge { arm, shelf, corridor, resolution }
}

// Checks an approach as it will be driven, with its joints at their chosen turns.
pub fn Judge.verdict(edit self, path: Path) -> Verdict {
  proved require can_be_sent(@arm, @resolution, path)

  claim is_sound(@arm, @shelf, @corridor, @resolution, result)

  key = key_of(path)
  if @verdicts.get(key) is some(known) { return known }
  verdict = @check(path)
  @verdicts[key] = verdict
  verdict
}

fn Judge.check(self, path: Path) -> Verdict {
  proved require can_be_sent(@arm, @resolution, path)

  claim is_sound(@arm, @shelf, @corridor, @resolution, result)

  poses = path.poses
  for i in 1..poses.size {
    if leg_contact(@arm, @shelf, poses[i - 1], poses[i]) is some(contact) {
      straight = go_straight(@arm, @shelf, @corridor, poses[poses.size - 1], :grasp, @resolution)
        else return :blocked(contact)
      return :bowed(straight)
    }
  }

  if @is_on_course(path) { :clear(path) } else { :off_course }
}

fn Judge.is_on_course(self, path: Path) -> Bool {
  proved require path.fits(@arm)

  claim if result { @corridor.is_followed(@arm, path.poses, 0) }

  poses = path.poses
  for i in 1..poses.size {
    if not @corridor.holds(@arm, poses[i - 1], poses[i]) { return false }
  }

  first = miss(@arm.posture(poses[0]).hand, @corridor.stand_off())
  last = miss(@arm.posture(poses[poses.size - 1]).hand, @corridor.grasp)
  @corridor.tolerance.allows(first) and @corridor.tolerance.allows(last)
}

// Returns the ways found to put a path on whole steps and stay on course, if there's a resolution.
// A turn isn't a whole number of steps, so the joints have to be at their chosen turns already.
pub fn Judge.on_steps(edit self, path: Path) -> List<Path> {
  proved require path.keeps_limits(@arm)

  claim every rounded in result { can_be_sent(@arm, @resolution, rounded) }

  step = @resolution else return [path]
  key = key_of(path)
  if @roundings.get(key) is some(known) { return known }
  ways = @round(path, step)
  @roundings[key] = ways
  ways
}

fn Judge.round(self, path: Path, step: F64) -> List<Path> {
  proved require path.fits(@arm)

  claim every rounded in result { can_be_sent(@arm, step, rounded) }

  if @nearest_path(path, step) is some(nearest) { return [nearest] }

  last = path.poses[path.poses.size - 1]
  end = @steps_meeting(@corridor.grasp, last, step) else return []
  if path.poses.size == 1 { return [Path { poses: [end] }] }

  // Its legs may have left no room for rounding, so it's followed again, a rounded pose at a time.
  var ways = List<Path>()
  first = path.poses[0]
  if follow(@arm, @corridor, end, :every_joint, step) is some(followed)
      and @nearest_path(followed, step) is some(again) {
    ways.push(again)
    detour = route_time(@arm, first, again.poses) - route_time(@arm, first, path.poses)
    if detour <= most_lost { return ways }
  }

  // That stalled, or led somewhere else. So the path also counts with just its ends moved, since
  // they have no sway to spare.
  var nudged = copy path
  nudged.poses[0] = @steps_meeting(@corridor.stand_off(), first, step) else return ways
  nudged.poses[path.poses.size - 1] = end
  if @nearest_path(nudged, step) is some(rounded) { ways.push(rounded) }
  ways
}

// Returns steps near a pose that meet its target, if it finds any.
fn Judge.steps_meeting(self, target: Pose, pose: [F64], step: F64) -> List<F64>? {
  proved require pose.size == @arm.links.size

  claim if result is some(steps) { keeps_limits(@arm, steps) and is_on_steps(steps, step) }

  rounded = try steps_toward(@arm, target, @corridor.tolerance, pose, step)
  if @corridor.tolerance.allows(miss(@arm.posture(rounded).hand, target)) { rounded } else { none }
}

// Rounds each pose to the nearest steps, and returns none if the path then goes off course.
fn Judge.nearest_path(self, path: Path, step: F64) -> Path? {
  proved require path.fits(@arm)

  claim if result is some(nearest) { can_be_sent(@arm, step, nearest) }

  var rounded = Path { poses: [] }
  for pose in path.poses { rounded.poses.push(try nearest_steps(@arm, pose, step)) }
  if @is_on_course(rounded) { rounded } else { none }
}
