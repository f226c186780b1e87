// Remembers the slow work on one grasp's approaches, since the swings from many via poses lead to
// the same few.
import ./arm { Arm }
import ./corridor { Corridor }
import ./judge { Verdict, check_approach, is_clear_approach }
import ./path { Path }
import ./rounding/path as rounding { can_be_sent, paths_on_steps }
import ./shelf { Shelf }
import ./straight { go_straight }

// The bits of some angles, in order.
type AngleBits = List<u64>

fn bits_of(path: Path) -> AngleBits {
  var bits = List<u64>()
  for pose in path.poses {
    for angle in pose { bits.push(angle.bits()) }
  }

  bits
}

pub type Memo {
  pub readonly arm: read Arm,
  pub readonly shelf: read Shelf,
  pub readonly corridor: Corridor,
  pub readonly resolution: F64?,
  roundings: Map<AngleBits, List<Path>> = Map(),
  verdicts: Map<AngleBits, Verdict> = Map(),
  straight_paths: Map<AngleBits, Path?> = Map(),
}
  claim every _, ways in @roundings {
    every path in ways { can_be_sent(@arm, @resolution, path) }
  }
  claim every _, verdict in @verdicts { is_sound(@arm, @shelf, @corridor, @resolution, verdict) }
  claim every _, straight in @straight_paths {
    if straight is some(path) { path.keeps_limits(@arm) }
  }

pub spec fn is_sound(
  arm: Arm,
  shelf: Shelf,
  corridor: Corridor,
  resolution: F64?,
  verdict: Verdict,
) -> Bool {
  if verdict is :clear(path) {
    can_be_sent(arm, resolution, path) and is_clear_approach(arm, shelf, corridor, path)
  }
}

pub fn Memo.new(arm: Arm, shelf: Shelf, corridor: Corridor, resolution: F64?) -> Memo {
  Memo { arm, shelf, corridor, resolution }
}

// Returns a path's ways on whole steps, or the path itself if there's no resolution.
pub fn Memo.on_steps(edit self, path: Path) -> List<Path> {
  proved require path.keeps_limits(@arm)

  claim every rounded in result { can_be_sent(@arm, @resolution, rounded) }

  step = @resolution else return [path]
  key = bits_of(path)
  if @roundings.get(key) is some(known) { return known }
  ways = paths_on_steps(@arm, @corridor, path, step)
  @roundings[key] = ways
  ways
}

pub fn Memo.verdict(edit self, path: Path) -> Verdict {
  proved require can_be_sent(@arm, @resolution, path)

  claim is_sound(@arm, @shelf, @corridor, @resolution, result)

  key = bits_of(path)
  if @verdicts.get(key) is some(known) { return known }
  verdict = check_approach(@arm, @shelf, @corridor, path)
  @verdicts[key] = verdict
  verdict
}

// Returns the straight path to a last pose, unless it stalls or is blocked.
pub fn Memo.straight_to(edit self, end: [F64]) -> Path? {
  proved require end.size == @arm.links.size

  claim if result is some(path) { path.keeps_limits(@arm) }

  key = end.map(angle => angle.bits())
  if @straight_paths.get(key) is some(known) { return known }
  straight = go_straight(@arm, @shelf, @corridor, end, :grasp, @resolution)
  @straight_paths[key] = straight
  straight
}
