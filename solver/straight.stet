// Proposes an approach that's as straight as the arm can make it, however far the hand may stray.
//
// approach.stet makes each leg as long as the tolerance and the sway allow, so its legs may bow
// into a box that the straight way clears. Here they're short, and shorter still beside a box.
import ./arm { Arm, keeps_limits }
import ./corridor { Corridor }
import ./geometry { Point }
import ./leg { drifts, leg_contact }
import ./path { Path }
import ./shelf { Shelf }
import ./station { Station, brought_on_course }
import ./walk { End, Leg, Trial, Walk, slices }

// The most that a leg's joints turn in all, in radians. A longer search could end with the wrist or
// the elbow somewhere that going straight would never take it.
const most_turn = 0.1

// Near a singular pose, no stride may be short enough for that, so one of this length is let off.
const tiny_stride = slices / 1024

// Where a spare joint ends up depends on how long each search is, so a leg's end is searched for in
// this many parts. With fewer, it often strays from where creeping along would take it.
const parts_if_spare = 4

// About how far the hand's poses may be from its line, in arm lengths.
const line_width = 1e-4

// If a leg is blocked though no part moves by more than this, in arm lengths, then its own poses
// clear by well under two thousandths, and shorter legs needn't be tried.
const least_drift = 1e-3

// Returns a path that has the pose `start` at one end, or none if it stalls or is blocked. With a
// resolution, every pose is on whole steps.
pub fn go_straight(
  arm: Arm,
  shelf: Shelf,
  corridor: Corridor,
  start: [F64],
  end: End,
  resolution: F64?,
) -> Path? {
  require start.size == arm.links.size

  claim if result is some(path) { path.keeps_limits(arm) }

  way = Way { arm, shelf, corridor, resolution }
  var station = Station { angles: start, kept: none }
  first = try way.as_driven(station, end.back)
  if corridor.approach == Point.zero() { return Path { poses: [first] } }

  var at_grasp = arm.posture(start).hand
  at_grasp.at += corridor.grasp.at - corridor.waypoint(end.back).at
  station.kept = at_grasp
  line = way.line_to(at_grasp.at)
  var walk = Walk.new(end, first, station, stride: slices / 16)
  while not walk.has_arrived() {
    decreases (slices - walk.done, walk.stride)

    if not walk.go_on(way.try_stride(line, walk)) { return none }
  }

  walk.path()
}

// What all the strides of one straight approach have in common.
type Way { arm: read Arm, shelf: read Shelf, corridor: Corridor, resolution: F64? }

// Returns a corridor that's hardly wider than a line, and that takes the hand to a point.
fn Way.line_to(self, point: Point) -> Corridor {
  var line = @corridor
  line.grasp.at = point
  line.tolerance.distance = min(line.tolerance.distance, line_width * @arm.scale())
  line.sway.distance = min(line.sway.distance, line_width * @arm.scale())
  line.sway.angle = min(line.sway.angle, line_width)
  line
}

// Returns the angles that the arm would be sent for a station, or none if no angles will do.
fn Way.as_driven(self, station: Station, back: F64) -> List<F64>? {
  require station.angles.size == @arm.links.size

  claim if result is some(pose) { keeps_limits(@arm, pose) }

  driven = try station.as_driven(@arm, @corridor, back, @resolution)
  if @arm.is_within_limits(driven) { driven } else { none }
}

fn Way.try_stride(self, line: Corridor, walk: Walk) -> Trial {
  proved require walk.fits(@arm)

  station = @creep(line, walk) else return :no_pose
  pose = @as_driven(station, walk.next_back()) else return :no_pose
  turns = List.filled_by(pose.size, i => (station.angles[i] - walk.station.angles[i]).abs())
  if not (turns.sum() <= most_turn or walk.stride <= tiny_stride) { return :too_long }
  if @fault_of_leg(walk, pose, turns) is some(fault) { return fault }

  // The next search starts from a station that isn't rounded, so that the roundings don't add up.
  can_lengthen = turns.sum() <= most_turn / 2.0 or walk.stride < tiny_stride
  :taken(Leg { pose, station, can_lengthen })
}

// Returns none if the leg to `pose` stays on course and clears the shelf. `turns` is how far each
// joint goes on it, before any rounding.
fn Way.fault_of_leg(self, walk: Walk, pose: [F64], turns: [F64]) -> Trial? {
  proved require walk.fits(@arm), pose.size == @arm.links.size, turns.size == @arm.links.size

  if @shelf.contact(@arm, @arm.posture(pose)) is not none { return :blocked }

  // A leg is checked in the direction that it's driven.
  known = walk.last_pose()
  (from, to) = if walk.start is :grasp { (pose, known) } else { (known, pose) }
  if not @corridor.holds(@arm, from, to) { return :too_long }
  if leg_contact(@arm, @shelf, from, to) is none { return none }

  is_shortest = drifts(@arm, turns).all(drift => drift <= least_drift * @arm.scale())
  if is_shortest { :blocked } else { :too_long }
}

// Searches for the station at the end of a walk's stride.
fn Way.creep(self, line: Corridor, walk: Walk) -> Station? {
  proved require walk.fits(@arm)

  claim if result is some(next) { next.angles.size == @arm.links.size }

  (from, to) = (walk.back(), walk.next_back())
  parts = if has_spare_joint(@arm) { parts_if_spare } else { 1 }
  var station = walk.station
  for left in reverse 0..parts {
    station = try @moved_along(line, station, to + (from - to) * F64(left) / F64(parts))
  }

  station
}

// Searches for the next station on a line. It gives up the hand's turn sooner than leave that line,
// and only leaves it if the arm can't stay on it.
fn Way.moved_along(self, line: Corridor, last: Station, back: F64) -> Station? {
  require last.angles.size == @arm.links.size

  claim if result is some(next) { next.angles.size == @arm.links.size }

  on_line = last.moved_to(@arm, line, back, :every_joint)
    else return last.moved_to(@arm, @corridor, back, :every_joint)

  // A line along the very edge of the tolerance may leave the hand just outside it.
  angles = try brought_on_course(@arm, @corridor, on_line.angles, back, :every_joint)
  Station { ..on_line, angles }
}

// Six joints are enough to place the hand, and in a plane, three are.
fn has_spare_joint(arm: Arm) -> Bool {
  var parallel_pairs = 0
  for i in 1..arm.links.size {
    axis = arm.links[i].mount.turn.rotate(arm.links[i].axis)
    if axis.cross(arm.links[i - 1].axis).length_squared() < 1e-6 { parallel_pairs += 1 }
  }

  arm.links.size > 6 or parallel_pairs >= 3
}
