// Puts one grasp's approaches on steps, and checks them as they will be driven. The swings from
// many via poses lead to the same few approaches, so each answer is remembered.
import ./arm { Arm }
import ./corridor { Corridor }
import ./leg { is_clear_leg, leg_contact }
import ./path { Path }
import ./rounding/path as rounding { can_be_sent, paths_on_steps }
import ./shelf { Contact, Shelf }
import ./straight { go_straight }

pub type Verdict =
  // It holds the path that was checked, so a route's safety doesn't rest on how it's looked up.
  | clear(Path)
  // The path touches the shelf, but this straight one to the same last pose doesn't seem to.
  | bowed(Path)
  | blocked(Contact)
  | off_course

// The bits of a path's angles, in order.
type PathKey = List<u64>

fn key_of(path: Path) -> PathKey {
  var key = List<u64>()
  for pose in path.poses {
    for angle in pose { key.push(angle.bits()) }
  }

  key
}

pub type Judge {
  pub readonly arm: read Arm,
  pub readonly shelf: read Shelf,
  pub readonly corridor: Corridor,
  pub readonly resolution: F64?,
  roundings: Map<PathKey, List<Path>> = Map(),
  verdicts: Map<PathKey, Verdict> = Map(),
}
  claim every _, ways in @roundings {
    every path in ways { can_be_sent(@arm, @resolution, path) }
  }
  claim every _, verdict in @verdicts { is_sound(@arm, @shelf, @corridor, @resolution, verdict) }

pub spec fn is_sound(
  arm: Arm,
  shelf: Shelf,
  corridor: Corridor,
  resolution: F64?,
  verdict: Verdict,
) -> Bool {
  match verdict {
    :clear(path) => can_be_sent(arm, resolution, path)
      and corridor.is_followed(arm, path.poses, 0)
      and every i in 1..path.poses.size {
        is_clear_leg(arm, shelf, path.poses[i - 1], path.poses[i])
      }
    :bowed(straight) => straight.keeps_limits(arm)
    :blocked(_) | :off_course => true
  }
}

pub fn Judge.new(arm: Arm, shelf: Shelf, corridor: Corridor, resolution: F64?) -> Judge {
  Judge { arm, shelf, corridor, resolution }
}

// Checks an approach as it will be driven, with its joints at their chosen turns.
pub fn Judge.verdict(edit self, path: Path) -> Verdict {
  proved require can_be_sent(@arm, @resolution, path)

  claim is_sound(@arm, @shelf, @corridor, @resolution, result)

  key = key_of(path)
  if @verdicts.get(key) is some(known) { return known }
  verdict = @check(path)
  @verdicts[key] = verdict
  verdict
}

fn Judge.check(self, path: Path) -> Verdict {
  proved require can_be_sent(@arm, @resolution, path)

  claim is_sound(@arm, @shelf, @corridor, @resolution, result)

  poses = path.poses
  for i in 1..poses.size {
    if leg_contact(@arm, @shelf, poses[i - 1], poses[i]) is some(contact) {
      straight = go_straight(@arm, @shelf, @corridor, poses[poses.size - 1], :grasp, @resolution)
        else return :blocked(contact)
      return :bowed(straight)
    }
  }

  if @corridor.is_on_course(@arm, path) { :clear(path) } else { :off_course }
}

// Returns a path's ways on whole steps, or the path itself if there's no resolution.
pub fn Judge.on_steps(edit self, path: Path) -> List<Path> {
  proved require path.keeps_limits(@arm)

  claim every rounded in result { can_be_sent(@arm, @resolution, rounded) }

  step = @resolution else return [path]
  key = key_of(path)
  if @roundings.get(key) is some(known) { return known }
  ways = paths_on_steps(@arm, @corridor, path, step)
  @roundings[key] = ways
  ways
}
