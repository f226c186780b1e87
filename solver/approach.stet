// Proposes the poses of an approach, by backing the hand out from a pose that meets the grasp.
// Each leg is as long as the tolerance and the sway allow. Nothing here looks at the shelf.
import ./arm { Arm }
import ./corridor { Corridor }
import ./descent { Limits }
import ./geometry { Point }
import ./path { Path }
import ./station { Station }
import ./walk { Leg, Trial, Walk, slices }

// Returns a path that leads to `end`, or none if the search stalls. With a resolution, each pose
// that it adds is on whole steps.
pub fn follow(
  arm: Arm,
  corridor: Corridor,
  end: [F64],
  limits: Limits,
  resolution: F64? = none,
) -> Path? {
  require end.size == arm.links.size

  claim if result is some(path) { path.fits(arm) }

  if corridor.approach == Point.zero() { return Path { poses: [copy end] } }

  station = Station { angles: end, kept: arm.posture(end).hand }
  var walk = Walk.new(:grasp, end, station, stride: slices)
  while not walk.has_arrived() {
    decreases (slices - walk.done, walk.stride)

    if not walk.go_on(try_stride(arm, corridor, limits, resolution, walk)) { return none }
  }

  walk.path()
}

fn try_stride(arm: Arm, corridor: Corridor, limits: Limits, resolution: F64?, walk: Walk) -> Trial {
  proved require walk.fits(arm)

  back = walk.next_back()
  found = walk.station.moved_to(arm, corridor, back, limits) else return :no_pose
  pose = found.as_driven(arm, corridor, back, resolution) else return :no_pose
  if not corridor.holds(arm, pose, walk.last_pose()) { return :too_long }
  :taken(Leg { station: Station { ..found, angles: pose }, pose, can_lengthen: true })
}
