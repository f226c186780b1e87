// Chooses among one grasp's clear routes by their times.
//
// They're compared by their times before rounding, so that a resolution doesn't swap one route for
// another that's as quick. But putting a route on steps may send it a long way round, so the one
// that's really the quickest wins if the difference matters.
import ./route { Route }

// A route has to be quicker than an earlier one by this share of its time. Two legs often take just
// as long as one, and the rounding of their sum mustn't decide that tie.
const least_gain = 1e-9

// The most seconds that choosing by the times before rounding may cost.
pub const most_lost = 0.01

pub type Contest {
  // The route that wins by its time before rounding, and that time.
  pub readonly favorite: Route? = none,
  favorite_unrounded: F64? = none,
  // The route that's the quickest as it will be driven.
  pub readonly quickest: Route? = none,
  // The time of the winner among the earlier origins, which a later one has to beat on steps too.
  from_earlier: F64? = none,
}

pub fn Contest.new() -> Contest { Contest {} }

pub fn Contest.winner(self) -> Route? {
  quickest = try @quickest
  if @favorite is some(favorite) and favorite.seconds <= quickest.seconds + most_lost {
    favorite
  } else {
    quickest
  }
}

// The routes that are entered from now on swing from a later origin.
pub fn Contest.next_origin(edit self) { @from_earlier = @winner()?.seconds }

// False if entering a route with these times would change nothing, so that it needn't be checked.
pub fn Contest.wants(self, seconds: F64, unrounded: F64) -> Bool {
  @would_favor(seconds, unrounded) or is_quicker(seconds, @quickest?.seconds)
}

// False if no route would be wanted whose times, before rounding and after, are both at least this.
pub fn Contest.might_want(self, least: F64) -> Bool { @wants(seconds: least, unrounded: least) }

pub fn Contest.enter(edit self, route: Route, unrounded: F64) {
  if @would_favor(route.seconds, unrounded) {
    (@favorite, @favorite_unrounded) = (route, unrounded)
  }

  if is_quicker(route.seconds, @quickest?.seconds) { @quickest = route }
}

fn Contest.would_favor(self, seconds: F64, unrounded: F64) -> Bool {
  is_quicker(unrounded, @favorite_unrounded) and is_quicker(seconds, @from_earlier)
}

fn is_quicker(seconds: F64, to_beat: F64?) -> Bool {
  other = to_beat else return true
  seconds < other * (1.0 - least_gain)
}
