// Tries the routes to one grasp, and ends with the quickest or the reason why there's none.
//
// From each origin in turn, it tries candidate.stet's candidates, and then their fallbacks. Each is
// put on steps, judge.stet checks its approach, and its swing is checked here. A clear route enters
// the contest, and any other is a setback.
import ./arm { Arm }
import ./candidate { Candidate, Origin, Setback }
import ./contest { Contest }
import ./corridor { Corridor }
import ./leg { is_clear_leg, is_plainly_blocked, leg_contact }
import ./memo { Memo }
import ./path { Path }
import ./rounding/path as rounding { can_be_sent }
import ./route { Route, RouteOutcome, RouteReason, route_time }
import ./router { Router }
import ./shelf { Shelf }
import ./turns { turned_toward }

// A path may give way to a straight one, that to the long ways round, and those to straight ones of
// their own.
const rounds_of_fallbacks = 3

// Returns the quickest route, or why there's none. It either goes straight in from the present
// pose, or ends at one of `ends`, give or take whole turns.
pub fn route_to(router: Router, grasp: Int, corridor: Corridor, ends: [List<F64>]) -> RouteOutcome {
  proved require every end in ends { end.size == router.arm.links.size }

  claim if result is :found(route) { route.grasp == grasp and router.allows(corridor, route) }
  claim result is not :failed(:no_move(_))

  (paths, stalled) = router.first_paths(corridor, ends)
  var selection = Selection.new(router, grasp, corridor)
  selection.try_paths(paths)
  outcome = selection.outcome()
  if outcome is not :failed(:approach_blocked(_)) { return outcome }

  selection.try_paths(router.last_resorts(corridor, stalled))
  selection.outcome()
}

type Selection {
  router: read Router,
  grasp: Int,
  memo: Memo,
  contest: Contest,
  // What stopped the direct swings to the nearest turns, in the order of their paths.
  direct_setbacks: List<Setback> = [],
}
  claim identical(@memo.arm, @router.arm) and identical(@memo.shelf, @router.shelf)
  claim identical(@memo.resolution, @router.resolution)
  claim if @contest.favorite is some(route) {
    route.grasp == @grasp and @router.allows(@memo.corridor, route)
  }
  claim if @contest.quickest is some(route) {
    route.grasp == @grasp and @router.allows(@memo.corridor, route)
  }
  claim every setback in @direct_setbacks { setback.fits(@router.arm) }

// What some candidates led to. Each setback comes with the index of its candidate.
data Round { setbacks: List<(Int, Setback)> = [], fallbacks: List<Candidate> = [] }

spec fn Round.fits(self, arm: Arm) -> Bool {
  every numbered in @setbacks { numbered.1.fits(arm) }
    and every next in @fallbacks { next.path.keeps_limits(arm) }
}

fn Selection.new(router: Router, grasp: Int, corridor: Corridor) -> Selection {
  memo = Memo.new(router.arm, router.shelf, corridor, router.resolution)
  Selection { router, grasp, memo, contest: Contest.new() }
}

// Tries the routes along these paths from every origin.
fn Selection.try_paths(edit self, paths: [Path]) {
  proved require every path in paths { path.fits(@router.arm) }

  for origin in @router.origins { @try_from(origin, paths) }
}

fn Selection.try_from(edit self, origin: Origin, paths: [Path]) {
  proved require @router.has_origin(origin), every path in paths { path.fits(@router.arm) }

  @contest.next_origin()
  nearest = paths.filter_map(path => Candidate.nearest(@router.arm, origin, path))
  var round = @try_round(origin, nearest)
  if origin.via is none {
    round.setbacks.sort_by(((index, _)) => index)
    for (_, setback) in round.setbacks { @direct_setbacks.push(setback) }
  }

  for _ in 0..rounds_of_fallbacks { round = @try_round(origin, round.fallbacks) }
}

fn Selection.try_round(edit self, origin: Origin, candidates: [Candidate]) -> Round {
  proved require @router.has_origin(origin)
  proved require every candidate in candidates { candidate.path.keeps_limits(@router.arm) }

  claim result.fits(@router.arm)

  (arm, tolerance) = (@router.arm, @memo.corridor.tolerance)
  var round = Round {}

  // Once one is clear, the slower needn't be checked. In F32, times that tie keep their order.
  var order = List.filled_by(candidates.size, index => index)
  order.sort_by(index => F32(candidates[index].unrounded))
  for index in order {
    invariant round.fits(arm)

    candidate = candidates[index]
    if not @is_worth_rounding(origin, candidate) { continue }
    for path in @memo.on_steps(candidate.path) {
      if not @contest.wants(origin.time_along(arm, path), candidate.unrounded) { continue }
      if @try_route(origin, path, candidate.unrounded) is some(setback) {
        round.fallbacks.append(candidate.fallbacks(arm, origin, tolerance, setback))
        round.setbacks.push((index, setback))
      }
    }
  }

  round
}

fn Selection.is_worth_rounding(self, origin: Origin, candidate: Candidate) -> Bool {
  proved require @router.has_origin(origin), candidate.path.fits(@router.arm)

  (arm, shelf) = (@router.arm, @router.shelf)
  if not @contest.might_want(candidate.least_time(arm, origin, @router.resolution)) { return false }

  // Most of the long ways are blocked too, which is quicker to see than to round and judge them.
  candidate.swing is :nearest
    or not is_plainly_blocked(arm, shelf, origin.angles, candidate.path.poses[0])
}

// Enters the route along a rounded path if it's clear, or returns how the shelf is in its way.
fn Selection.try_route(edit self, origin: Origin, path: Path, unrounded: F64) -> Setback? {
  proved require @router.has_origin(origin), can_be_sent(@router.arm, @router.resolution, path)

  match @memo.verdict(path) {
    :off_course => none
    :blocked(contact) => {
      straight = @memo.straight_to(path.end()) else return :approach_blocked(contact)
      :bowed(straight)
    }

    :clear(checked) => {
      first = checked.poses[0]
      if not can_swing(@router.arm, @router.shelf, origin.angles, first) {
        return :swing_blocked(first)
      }

      @contest.enter(@route_along(origin, checked), unrounded)
      none
    }
  }
}

fn can_swing(arm: Arm, shelf: Shelf, from: [F64], to: [F64]) -> Bool {
  proved require from.size == arm.links.size, to.size == arm.links.size

  claim if result { is_clear_leg(arm, shelf, from, to) }

  not is_plainly_blocked(arm, shelf, from, to) and leg_contact(arm, shelf, from, to) is none
}

fn Selection.route_along(self, origin: Origin, path: Path) -> Route {
  proved require @router.has_origin(origin), path.fits(@router.arm)

  var poses = copy path.poses
  if origin.via is not none { poses.insert(0, origin.angles) }
  (stand_off, seconds) = (Int(origin.via is not none), route_time(@router.arm, @router.from, poses))
  Route { grasp: @grasp, poses, via: origin.via, stand_off, seconds }
}

// Returns the outcome of all the paths that have been tried so far.
fn Selection.outcome(self) -> RouteOutcome {
  claim if result is :found(route) {
    route.grasp == @grasp and @router.allows(@memo.corridor, route)
  }

  claim result is not :failed(:no_move(_))

  if @contest.winner() is some(route) { :found(route) } else { :failed(@reason()) }
}

// The reason comes from the first of the setbacks that came nearest to being a route.
fn Selection.reason(self) -> RouteReason {
  claim result is not :no_move(_)

  (arm, shelf, from) = (@router.arm, @router.shelf, @router.from)
  for setback in @direct_setbacks {
    if setback is :swing_blocked(first) and leg_contact(arm, shelf, from, first) is some(contact) {
      return :swing_blocked(contact)
    }
  }

  for setback in @direct_setbacks {
    if setback is :bowed(straight)
        and turned_toward(arm, straight, from) is some(turned)
        and leg_contact(arm, shelf, from, turned.poses[0]) is some(contact) {
      return :swing_blocked(contact)
    }
  }

  for setback in @direct_setbacks {
    if setback is :approach_blocked(contact) { return :approach_blocked(contact) }
  }

  :approach_stalled
}
