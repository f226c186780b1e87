// What the caller of `plan_routes` is told: a route or a reason for each grasp.
import ./arm { Arm }
import ./leg { is_clear_leg }
import ./plan { Reason }
import ./rounding/pose { is_rounded_from }
import ./shelf { Contact, Shelf }

pub data Route {
  // An index into the grasps that were asked about.
  grasp: Int,
  // The joints' angles at the end of each leg. The present pose isn't among them.
  poses: List<List<F64>>,
  // If the swing goes through a via pose, this is its index, and it's the first of `poses`.
  via: Int?,
  // The index of the pose that meets the stand-off. The legs after it are the approach.
  stand_off: Int,
  seconds: F64,
}

// The stand-off's pose comes first, or straight after the via pose that the route names.
pub spec fn Route.swings_through(self, arm: Arm, via: [List<F64>], resolution: F64?) -> Bool {
  if @via is some(i) {
    0 <= i < via.size
      and @stand_off == 1
      and @poses.size > 1
      and is_rounded_from(arm, @poses[0], via[i], resolution)
  } else {
    @stand_off == 0 and @poses.size > 0
  }
}

pub spec fn has_clear_legs(arm: Arm, shelf: Shelf, from: [F64], poses: [List<F64>]) -> Bool {
  poses.size > 0
    and is_clear_leg(arm, shelf, from, poses[0])
    and every i in 1..poses.size { is_clear_leg(arm, shelf, poses[i - 1], poses[i]) }
}

pub data RouteFailure { grasp: Int, reason: RouteReason }

pub type RouteReason =
  // `solve` has no move for the grasp, for this reason.
  | no_move(Reason)
  // An approach is clear, but no swing to it is. The contact is one of the direct swing's.
  | swing_blocked(Contact)
  // Every approach that the search could follow touches the shelf.
  | approach_blocked(Contact)
  // The search couldn't follow the segment. A route may still exist.
  | approach_stalled

RouteReason is Shown {
  fn text(self) -> Text {
    match self {
      :no_move(reason) => "{reason}"
      :swing_blocked(contact) =>
        "swing blocked, as link {contact.link} comes too close to box {contact.box}"
      :approach_blocked(contact) =>
        "approach blocked, as link {contact.link} comes too close to box {contact.box}"
      :approach_stalled => "approach stalled, but a route may exist"
    }
  }
}

// Each grasp is in one of the lists, once. The routes are quickest first, and the failures are in
// the order of their grasps.
pub data RoutePlan { routes: List<Route>, failures: List<RouteFailure> }

pub type RouteOutcome = found(Route) | failed(RouteReason)

// How many times a plan answers for a grasp.
pub spec fn answers(routes: [Route], failures: [RouteFailure], grasp: Int) -> Int {
  routes.count(route => route.grasp == grasp) + failures.count(failure => failure.grasp == grasp)
}

// The sum of the times of the first `count` legs.
pub spec fn time_of_legs(arm: Arm, from: [F64], poses: [List<F64>], count: Int) -> F64 {
  if not (0 < count <= poses.size) { return 0.0 }
  (start, end) = (if count == 1 { from } else { poses[count - 2][..] }, poses[count - 1])
  if start.size != arm.links.size or end.size != arm.links.size { return 0.0 }
  time_of_legs(arm, from, poses, count - 1) + arm.travel_time(start, end)
}

pub fn route_time(arm: Arm, from: [F64], poses: [List<F64>]) -> F64 {
  require from.size == arm.links.size
  proved require every pose in poses { pose.size == arm.links.size }

  claim identical(result, time_of_legs(arm, from, poses, poses.size))

  var seconds = 0.0
  for i, pose in poses {
    seconds += arm.travel_time(if i == 0 { from } else { poses[i - 1][..] }, pose)
  }

  seconds
}
