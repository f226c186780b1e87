// What the caller of `plan_routes` is told: a route or a reason for each grasp.
import ./arm { Arm }
import ./plan { Reason }
import ./shelf { Contact }

pub data Route {
  // An index into the grasps that were asked about.
  grasp: Int,
  // The joints' angles at the end of each leg. The present pose isn't among them.
  poses: List<List<F64>>,
  // If the swing goes through a via pose, this is its index, and it's the first of `poses`.
  via: Int?,
  // The index of the pose that meets the stand-off. The legs after it are the approach.
  stand_off: Int,
  seconds: F64,
}

pub data RouteFailure { grasp: Int, reason: RouteReason }

pub type RouteReason =
  // `solve` has no move for the grasp, for this reason.
  | no_move(Reason)
  // An approach is clear, but no swing to it is. The contact is one of the direct swing's.
  | swing_blocked(Contact)
  // Every approach that the search could follow touches the shelf.
  | approach_blocked(Contact)
  // The search couldn't follow the segment. A route may still exist.
  | approach_stalled

RouteReason is Shown {
  fn text(self) -> Text {
    match self {
      :no_move(reason) => "{reason}"
      :swing_blocked(contact) =>
        "swing blocked, as link {contact.link} comes too close to box {contact.box}"
      :approach_blocked(contact) =>
        "approach blocked, as link {contact.link} comes too close to box {contact.box}"
      :approach_stalled => "approach stalled, but a route may exist"
    }
  }
}

// Each grasp is in one of the lists, once. The routes are quickest first, and the failures are in
// the order of their grasps.
pub data RoutePlan { routes: List<Route>, failures: List<RouteFailure> }

pub type RouteOutcome = found(Route) | failed(RouteReason)

// Makes a plan from an outcome for each grasp.
pub fn rank_routes(take outcomes: List<RouteOutcome>) -> RoutePlan {
  var routes = List<Route>(), failures = List<RouteFailure>()
  for grasp, outcome in take outcomes {
    match take outcome {
      :found(route) => routes.push(route)
      :failed(reason) => failures.push(RouteFailure { grasp, reason })
    }
  }

  routes.sort_by(route => route.seconds)
  RoutePlan { routes, failures }
}

// Returns the sum of the legs' times.
pub fn route_time(arm: Arm, from: [F64], poses: [List<F64>]) -> F64 {
  require from.size == arm.links.size
  proved require every pose in poses { pose.size == arm.links.size }

  var seconds = 0.0
  for i, pose in poses {
    seconds += arm.travel_time(if i == 0 { from } else { poses[i - 1][..] }, pose)
  }

  seconds
}
