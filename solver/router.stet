// Chooses a grasp's route. approach.stet only proposes paths, and this module checks them.
import ./approach { Path, follow }
import ./arm { Arm }
import ./corridor { Corridor }
import ./goal { miss }
import ./leg { leg_contact }
import ./route { Route, RouteOutcome, RouteReason, route_time }
import ./shelf { Contact, Shelf }

// What all the routes of one call have in common.
pub data Router { arm: read Arm, shelf: read Shelf, from: [F64] } where from.size == arm.links.size

// Returns the quickest route that ends at one of `ends`, give or take whole turns, or why none
// does.
pub fn Router.route_to(self, grasp: Int, corridor: Corridor, ends: [List<F64>]) -> RouteOutcome {
  proved require every end in ends { end.size == @arm.links.size }

  paths = ends.filter_map(end => follow(@arm, corridor, end, :unless_full_turn))
  route = @quickest(grasp, corridor, paths) else return :failed(@reason(corridor, paths))
  :found(route)
}

fn Router.quickest(self, grasp: Int, corridor: Corridor, paths: [Path]) -> Route? {
  proved require every path in paths { path.fits(@arm) }

  var best: Route? = none
  for proposed in paths {
    path = proposed.turned_toward(@arm, @from) else continue
    seconds = route_time(@arm, @from, path.poses)
    if best is some(route) and not (seconds < route.seconds) { continue }
    if leg_contact(@arm, @shelf, @from, path.poses[0]) is none
        and @judge(corridor, path) is :clear {
      best = Route { grasp, poses: path.poses, stand_off: 0, seconds }
    }
  }

  best
}

// Says why none of these paths gave a route.
fn Router.reason(self, corridor: Corridor, paths: [Path]) -> RouteReason {
  proved require every path in paths { path.fits(@arm) }

  var reason = RouteReason.approach_stalled
  for proposed in paths {
    path = proposed.turned_toward(@arm, @from) else continue
    match @judge(corridor, path) {
      :clear => if leg_contact(@arm, @shelf, @from, path.poses[0]) is some(contact) {
        return :swing_blocked(contact)
      }

      :blocked(contact) => if reason is :approach_stalled { reason = :approach_blocked(contact) }
      :off_course => {}
    }
  }

  reason
}

type Verdict = clear | blocked(Contact) | off_course

// Checks an approach as it will be driven, with its joints at their chosen turns.
fn Router.judge(self, corridor: Corridor, path: Path) -> Verdict {
  proved require path.fits(@arm)

  poses = path.poses
  for i in 1..poses.size {
    if leg_contact(@arm, @shelf, poses[i - 1], poses[i]) is some(contact) {
      return :blocked(contact)
    }
  }

  for i in 1..poses.size {
    if not corridor.holds(@arm, poses[i - 1], poses[i]) { return :off_course }
  }

  first = miss(@arm.posture(poses[0]).hand, corridor.stand_off())
  last = miss(@arm.posture(poses[poses.size - 1]).hand, corridor.grasp)
  if corridor.tolerance.allows(first) and corridor.tolerance.allows(last) {
    :clear
  } else {
    :off_course
  }
}
