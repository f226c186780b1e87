// Chooses a grasp's route. approach.stet only proposes paths, and this module checks them.
import ./approach { follow }
import ./arm { Arm, keeps_limits }
import ./choice { finish }
import ./contest { Contest }
import ./corridor { Corridor }
import ./goal { miss }
import ./leg { is_clear_leg, is_plainly_blocked, leg_contact }
import ./memo { Memo }
import ./path { Path }
import ./rounding/pose { is_on_steps, is_rounded_from, nearest_steps }
import ./route { Route, RouteOutcome, RouteReason, has_clear_legs, route_time, time_of_legs }
import ./shelf { Shelf }
import ./straight { go_straight }
import ./turns { has_gone_round, limit_slack, nearest_turns, other_ways_round, turned_toward }

// How far a last pose is taken to move, at most, when it's given steps nearby. It's usually one.
const nearby_steps = 16.0

// A pose that the arm can swing from: its present one, or a via pose that it has a clear leg to.
data Origin { via: Int?, angles: List<F64> }

// A path to swing to, and its whole route's time before it's put on steps. Either its joints are
// all at their nearest turns, or one goes the long way round.
data Candidate { path: Path, unrounded: F64, is_nearest: Bool }

// What all the routes of one call have in common. The origins are in the order that settles ties.
pub type Router {
  pub readonly arm: read Arm,
  pub readonly shelf: read Shelf,
  pub readonly from: [F64],
  pub readonly via: [List<F64>],
  pub readonly resolution: F64?,
  origins: List<Origin>,
} where from.size == arm.links.size
  claim every origin in @origins { is_origin(@arm, @shelf, @from, @via, @resolution, origin) }

spec fn is_origin(
  arm: Arm,
  shelf: Shelf,
  from: [F64],
  via: [List<F64>],
  resolution: F64?,
  origin: Origin,
) -> Bool {
  if origin.via is some(i) {
    0 <= i < via.size
      and is_rounded_from(arm, origin.angles, via[i], resolution)
      and keeps_limits(arm, origin.angles)
      and is_on_steps(origin.angles, resolution)
      and is_clear_leg(arm, shelf, from, origin.angles)
  } else {
    identical(origin.angles, from)
  }
}

// What every returned route has to meet.
pub spec fn Router.allows(self, corridor: Corridor, route: Route) -> Bool {
  every pose in route.poses { keeps_limits(@arm, pose) and is_on_steps(pose, @resolution) }
    and has_clear_legs(@arm, @shelf, @from, route.poses)
    and route.swings_through(@arm, @via, @resolution)
    and corridor.is_followed(@arm, route.poses, route.stand_off)
    and identical(route.seconds, time_of_legs(@arm, @from, route.poses, route.poses.size))
}

pub fn Router.new(
  arm: Arm,
  shelf: Shelf,
  from: [F64],
  via: [List<F64>],
  resolution: F64?,
) -> Router {
  require from.size == arm.links.size
  proved require every pose in via { keeps_limits(arm, pose) }

  claim identical(result.arm, arm) and identical(result.shelf, shelf)
  claim identical(result.from, from) and identical(result.via, via)
  claim identical(result.resolution, resolution)

  var origins: List<Origin> = [Origin { via: none, angles: from }]
  for i, taught in via {
    // A joint with no step was refused, but `nearest_steps` says why it can still find none.
    var angles = copy taught
    if resolution is some(step) { angles = nearest_steps(arm, taught, step) else continue }
    if leg_contact(arm, shelf, from, angles) is none { origins.push(Origin { via: i, angles }) }
  }

  Router { arm, shelf, from, via, resolution, origins }
}

// Returns the quickest route, or why there's none. It either goes straight in from the present
// pose, or ends at one of `ends`, give or take whole turns.
pub fn Router.route_to(self, grasp: Int, corridor: Corridor, ends: [List<F64>]) -> RouteOutcome {
  proved require every end in ends { end.size == @arm.links.size }

  claim if result is :found(route) { route.grasp == grasp and @allows(corridor, route) }
  claim result is not :failed(:no_move(_))

  var paths = List<Path>(), stalled = List<List<F64>>()
  if @path_from_here(corridor) is some(path) { paths.push(path) }
  for end in ends {
    invariant every pose in stalled { pose.size == @arm.links.size }

    found = @paths_to(corridor, end)
    if found.is_empty() { stalled.push(end) } else { paths.append(found) }
  }

  var memo = Memo.new(@arm, @shelf, corridor, @resolution)
  outcome = @outcome(grasp, paths, edit memo)
  if outcome is not :failed(:approach_blocked(_)) { return outcome }

  // A search may have stalled only because the hand was let stray so far. That's rare, and slow to
  // rule out, so it's left until the approach would be called blocked.
  var straight = List<Path>()
  for end in stalled {
    if go_straight(@arm, @shelf, corridor, end, :grasp, @resolution) is some(path) {
      straight.push(path)
    }
  }

  if straight.is_empty() { outcome } else { @outcome(grasp, paths + straight, edit memo) }
}

fn Router.outcome(self, grasp: Int, paths: [Path], edit memo: Memo) -> RouteOutcome {
  proved require @can_use(memo), every path in paths { path.fits(@arm) }

  claim if result is :found(route) { route.grasp == grasp and @allows(memo.corridor, route) }
  claim result is not :failed(:no_move(_))

  route = @quickest(grasp, paths, edit memo) else return :failed(@reason(paths, edit memo))
  :found(route)
}

spec fn Router.can_use(self, memo: Memo) -> Bool {
  identical(memo.arm, @arm)
    and identical(memo.shelf, @shelf)
    and identical(memo.resolution, @resolution)
}

// If the arm is at the stand-off already, it can go straight in, perhaps to a pose that none of the
// grasp's searches found.
fn Router.path_from_here(self, corridor: Corridor) -> Path? {
  off_by = miss(@arm.posture(@from).hand, corridor.stand_off())
  if not (@arm.is_within_limits(@from) and corridor.tolerance.allows(off_by)) { return none }
  go_straight(@arm, @shelf, corridor, @from, :stand_off, @resolution)
}

// The first path ignores the limits of a joint that turns fully, and being a hair past one costs a
// whole turn. So where it doesn't fit the turn that's nearest to an origin, another is tried that
// keeps the joint at its limit, with the others making up for it.
fn Router.paths_to(self, corridor: Corridor, end: [F64]) -> List<Path> {
  proved require end.size == @arm.links.size

  claim every path in result { path.fits(@arm) }

  free = follow(@arm, corridor, end, :unless_full_turn) else return []
  var paths: List<Path> = [free], held_ends = List<List<F64>>()
  for origin in @origins {
    invariant every angles in held_ends { angles.size == @arm.links.size }

    near = nearest_turns(@arm, end, origin.angles, limit_slack(@arm, corridor.tolerance))
    if turned_toward(@arm, free, origin.angles) is some(Path { poses })
        and not has_gone_round(near, poses[poses.size - 1]) {
      continue
    }

    held_ends.push_unique(near)
  }

  for near in held_ends {
    held = finish(@arm, corridor.grasp, corridor.tolerance, near, :every_joint)
    if held.has_arrived and follow(@arm, corridor, held.angles, :every_joint) is some(path) {
      paths.push(path)
    }
  }

  paths
}

fn Router.quickest(self, grasp: Int, paths: [Path], edit memo: Memo) -> Route? {
  proved require @can_use(memo), every path in paths { path.fits(@arm) }

  claim if result is some(route) { route.grasp == grasp and @allows(memo.corridor, route) }

  var contest = Contest.new()
  for origin in @origins {
    invariant @has_checked(grasp, memo.corridor, contest)

    contest.next_origin()
    var waiting = List<Candidate>()
    for path in paths {
      if @nearest(origin, path) is some(candidate) { waiting.push(candidate) }
    }

    // A nearest path may lead to a straight one, that to the long ways round, and those to straight
    // ones of their own, since each turn is rounded differently.
    for _ in 0..4 {
      invariant every next in waiting { next.path.keeps_limits(@arm) }

      // Once one is clear, the slower needn't be checked. In F32, times that tie keep their order.
      waiting.sort_by(next => F32(next.unrounded))
      for candidate in replace(edit waiting, []) {
        waiting.append(@offer(grasp, origin, candidate, edit memo, edit contest))
      }
    }
  }

  contest.winner()
}

spec fn Router.has_checked(self, grasp: Int, corridor: Corridor, contest: Contest) -> Bool {
  (if contest.favorite is some(route) { route.grasp == grasp and @allows(corridor, route) })
    and (if contest.quickest is some(route) { route.grasp == grasp and @allows(corridor, route) })
}

// Enters a candidate's route, if it could win and is clear. Returns any to try in its place.
fn Router.offer(
  self,
  grasp: Int,
  origin: Origin,
  candidate: Candidate,
  edit memo: Memo,
  edit contest: Contest,
) -> List<Candidate> {
  proved require @can_use(memo), @has_checked(grasp, memo.corridor, contest)
  proved require is_origin(@arm, @shelf, @from, @via, @resolution, origin)
  proved require candidate.path.keeps_limits(@arm)

  claim @has_checked(grasp, memo.corridor, contest)
  claim every next in result { next.path.keeps_limits(@arm) }

  Candidate { path: proposed, unrounded, is_nearest } = candidate
  least = @least_time(origin, candidate)
  if not contest.wants(least, least) { return [] }

  // Most of the long ways are blocked too, and aren't worth rounding and judging.
  if not is_nearest and is_plainly_blocked(@arm, @shelf, origin.angles, proposed.poses[0]) {
    return []
  }

  var instead = List<Candidate>()
  for rounded in memo.on_steps(proposed) {
    invariant @has_checked(grasp, memo.corridor, contest)
    invariant every next in instead { next.path.keeps_limits(@arm) }

    if not contest.wants(@time_along(origin, rounded), unrounded) { continue }
    match memo.verdict(rounded) {
      :clear(path) => if @can_swing(origin.angles, path.poses[0]) {
        contest.enter(@route_along(grasp, origin, path), unrounded)
      } else if is_nearest {
        slack = limit_slack(@arm, memo.corridor.tolerance)
        for other in other_ways_round(@arm, proposed, origin.angles, slack) {
          instead.push(@candidate(origin, other, is_nearest: false))
        }
      }

      :blocked(_) => if memo.straight_to(rounded.end()) is some(straight) {
        if not is_nearest {
          instead.push(@candidate(origin, straight, is_nearest: false))
        } else if @nearest(origin, straight) is some(turned) {
          instead.push(turned)
        }
      }

      :off_course => {}
    }
  }

  instead
}

// Returns a time that a candidate won't beat, however it's put on steps. That may change all of it
// but its last pose.
fn Router.least_time(self, origin: Origin, candidate: Candidate) -> F64 {
  proved require origin.angles.size == @arm.links.size, candidate.path.fits(@arm)

  step = @resolution else return candidate.unrounded
  last = candidate.path.poses[candidate.path.poses.size - 1]
  var onward = 0.0
  for i, link in @arm.links {
    onward = max(onward, ((last[i] - origin.angles[i]).abs() - nearby_steps * step) / link.speed)
  }

  @arm.travel_time(@from, origin.angles) + onward
}

fn Router.nearest(self, origin: Origin, path: Path) -> Candidate? {
  proved require origin.angles.size == @arm.links.size, path.fits(@arm)

  claim if result is some(candidate) { candidate.path.keeps_limits(@arm) }

  @candidate(origin, try turned_toward(@arm, path, origin.angles), is_nearest: true)
}

fn Router.candidate(self, origin: Origin, take path: Path, is_nearest: Bool) -> Candidate {
  proved require origin.angles.size == @arm.links.size, path.fits(@arm)

  Candidate { unrounded: @time_along(origin, path), path, is_nearest }
}

// This is the time of `route_along`, apart from its last digits, without copying the poses.
fn Router.time_along(self, origin: Origin, path: Path) -> F64 {
  proved require origin.angles.size == @arm.links.size, path.fits(@arm)

  @arm.travel_time(@from, origin.angles) + route_time(@arm, origin.angles, path.poses)
}

fn Router.can_swing(self, from: [F64], to: [F64]) -> Bool {
  proved require from.size == @arm.links.size, to.size == @arm.links.size

  claim if result { is_clear_leg(@arm, @shelf, from, to) }

  not is_plainly_blocked(@arm, @shelf, from, to) and leg_contact(@arm, @shelf, from, to) is none
}

fn Router.route_along(self, grasp: Int, origin: Origin, path: Path) -> Route {
  proved require origin.angles.size == @arm.links.size, path.fits(@arm)

  var poses = copy path.poses
  if origin.via is not none { poses.insert(0, origin.angles) }
  (stand_off, seconds) = (Int(origin.via is not none), route_time(@arm, @from, poses))
  Route { grasp, poses, via: origin.via, stand_off, seconds }
}

// Says why none of these paths gave a route.
fn Router.reason(self, paths: [Path], edit memo: Memo) -> RouteReason {
  proved require @can_use(memo), every path in paths { path.fits(@arm) }

  claim result is not :no_move(_)

  var reason = RouteReason.approach_stalled
  for proposed in paths {
    turned = turned_toward(@arm, proposed, @from) else continue
    for rounded in memo.on_steps(turned) {
      match memo.verdict(rounded) {
        :clear(path) => if leg_contact(@arm, @shelf, @from, path.poses[0]) is some(contact) {
          return :swing_blocked(contact)
        }

        :blocked(contact) => if memo.straight_to(rounded.end()) is some(straight) {
          if reason is not :swing_blocked(_)
              and turned_toward(@arm, straight, @from) is some(path)
              and leg_contact(@arm, @shelf, @from, path.poses[0]) is some(on_swing) {
            reason = :swing_blocked(on_swing)
          }
        } else if reason is :approach_stalled {
          reason = :approach_blocked(contact)
        }

        :off_course => {}
      }
    }
  }

  reason
}
