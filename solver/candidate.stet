// Says which routes are tried from one origin. Each path is first tried with its joints at their
// nearest turns. If that gives no route, `Candidate.fallbacks` says what to try in its place.
import ./arm { Arm }
import ./goal { Tolerance }
import ./path { Path }
import ./route { route_time }
import ./shelf { Contact }
import ./turns { limit_slack, other_ways_round, turned_toward }

// How many steps a last pose is taken to move, at most, when it's rounded. It's usually one, but
// `steps_toward` may go on for eight more, and this leaves about as many for the search that comes
// before those. It isn't a proved bound. If a pose moves further, a quicker route may go untried.
const nearby_steps = 16.0

// A pose that the arm can swing from: its present one, or a via pose that it has a clear leg to.
// `seconds` is how long it takes to get there.
pub data Origin { via: Int?, angles: List<F64>, seconds: F64 }

// Either a swing takes every joint to its nearest turn, or one goes the long way round.
pub type Swing = nearest | long_way

// A path to swing to, and its whole route's time before it's put on steps.
pub data Candidate { path: Path, swing: Swing, unrounded: F64 }

// Why a candidate gave no route.
pub type Setback =
  // Its approach is clear, but the swing to this first pose isn't.
  | swing_blocked(List<F64>)
  // Its approach touches the shelf, but this straight one to the same last pose doesn't seem to.
  | bowed(Path)
  | approach_blocked(Contact)

pub spec fn Setback.fits(self, arm: Arm) -> Bool {
  match self {
    :swing_blocked(pose) => pose.size == arm.links.size
    :bowed(straight) => straight.keeps_limits(arm)
    :approach_blocked(_) => true
  }
}

// Returns a whole route's time, apart from its last digits, without copying the poses.
pub fn Origin.time_along(self, arm: Arm, path: Path) -> F64 {
  proved require @angles.size == arm.links.size, path.fits(arm)

  @seconds + route_time(arm, @angles, path.poses)
}

fn Candidate.new(arm: Arm, origin: Origin, take path: Path, swing: Swing) -> Candidate {
  proved require origin.angles.size == arm.links.size, path.fits(arm)

  Candidate { unrounded: origin.time_along(arm, path), path, swing }
}

// Returns none if no turns keep the path within the limits.
pub fn Candidate.nearest(arm: Arm, origin: Origin, path: Path) -> Candidate? {
  proved require origin.angles.size == arm.links.size, path.fits(arm)

  claim if result is some(candidate) { candidate.path.keeps_limits(arm) }

  Candidate.new(arm, origin, try turned_toward(arm, path, origin.angles), :nearest)
}

pub fn Candidate.fallbacks(
  self,
  arm: Arm,
  origin: Origin,
  tolerance: Tolerance,
  setback: Setback,
) -> List<Candidate> {
  proved require origin.angles.size == arm.links.size, @path.fits(arm), setback.fits(arm)

  claim every next in result { next.path.keeps_limits(arm) }

  match setback {
    :swing_blocked(_) if @swing is :nearest => {
      others = other_ways_round(arm, @path, origin.angles, limit_slack(arm, tolerance))
      others.map(path => Candidate.new(arm, origin, path, :long_way))
    }

    :bowed(straight) if @swing is :nearest => {
      turned = Candidate.nearest(arm, origin, straight) else return []
      [turned]
    }

    // Each turn is rounded differently, so a long way may bow though the nearest didn't.
    :bowed(straight) => [Candidate.new(arm, origin, straight, :long_way)]

    // A second joint is never sent the long way.
    :swing_blocked(_) | :approach_blocked(_) => []
  }
}

// Returns a time that a candidate won't beat, either as it is or once it's on steps. Rounding may
// change all of it but its last pose.
pub fn Candidate.least_time(self, arm: Arm, origin: Origin, resolution: F64?) -> F64 {
  proved require origin.angles.size == arm.links.size, @path.fits(arm)

  step = resolution else return @unrounded
  last = @path.end()
  var onward = 0.0
  for i, link in arm.links {
    onward = max(onward, ((last[i] - origin.angles[i]).abs() - nearby_steps * step) / link.speed)
  }

  origin.seconds + onward
}
