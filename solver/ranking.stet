// Makes a plan from an outcome for each grasp, in the same way for moves and for routes.
import ./plan { Failure, Move, Outcome, Plan }
import ./route { Route, RouteFailure, RouteOutcome, RoutePlan }

pub fn rank_moves(take outcomes: List<Outcome>) -> Plan {
  failure_count = outcomes.count(outcome => outcome is :failed(_))
  (moves, failures) = rank(outcomes, failure_count, move_answer, move => move.seconds)
  Plan { moves, failures }
}

pub fn rank_routes(take outcomes: List<RouteOutcome>) -> RoutePlan {
  proved require every i, outcome in outcomes {
    if outcome is :found(route) { route.grasp == i }
  }

  failure_count = outcomes.count(outcome => outcome is :failed(_))
  (routes, failures) = rank(outcomes, failure_count, route_answer, route => route.seconds)
  RoutePlan { routes, failures }
}

// A grasp's entry in one or the other of a plan's lists.
type Answer<Found, Failed> = found(Found) | failed(Failed)

trait Entry { grasp_index(self) -> Int uses nothing }

Move is Entry {
  fn grasp_index(self) -> Int { @grasp }
}

Failure is Entry {
  fn grasp_index(self) -> Int { @grasp }
}

Route is Entry {
  fn grasp_index(self) -> Int { @grasp }
}

RouteFailure is Entry {
  fn grasp_index(self) -> Int { @grasp }
}

fn move_answer(grasp: Int, take outcome: Outcome) -> Answer<Move, Failure> {
  match take outcome {
    :found(angles, seconds) => :found(Move { grasp, angles, seconds })
    :failed(reason) => :failed(Failure { grasp, reason })
  }
}

fn route_answer(grasp: Int, take outcome: RouteOutcome) -> Answer<Route, RouteFailure> {
  match take outcome {
    :found(route) => :found(route)
    :failed(reason) => :failed(RouteFailure { grasp, reason })
  }
}

// Returns the entries that were found, quickest first, and the failures in their grasps' order.
fn rank<Given: Owned + Copy, Found: Owned + Entry, Failed: Owned + Entry>(
  take outcomes: List<Given>,
  failure_count: Size,
  answer: pure fn(Int, take Given) -> Answer<Found, Failed>,
  seconds: pure fn(Found) -> F64,
) -> (List<Found>, List<Failed>) {
  spec given = old outcomes

  require failure_count <= outcomes.size
  proved require every i, outcome in outcomes {
    match answer(i, outcome) {
      :found(entry) => entry.grasp_index() == i
      :failed(entry) => entry.grasp_index() == i
    }
  }

  claim result.0.size + result.1.size == given.size
  claim every grasp in 0..given.size {
    count_for(result.0, grasp) + count_for(result.1, grasp) == 1
  }

  claim every entry in result.0 {
    grasp = entry.grasp_index()
    0 <= grasp < given.size and answer(grasp, given[grasp]) is :found(own) and identical(entry, own)
  }

  claim every entry in result.1 {
    grasp = entry.grasp_index()
    0 <= grasp < given.size
      and answer(grasp, given[grasp]) is :failed(own)
      and identical(entry, own)
  }

  claim every i in 1..result.0.size {
    (earlier, later) = (result.0[i - 1], result.0[i])
    not (seconds(later) < seconds(earlier))
      and (if seconds(earlier) == seconds(later) { earlier.grasp_index() < later.grasp_index() })
  }

  claim every i in 1..result.1.size { result.1[i - 1].grasp_index() < result.1[i].grasp_index() }

  var found = List<Found>(), failed = List<Failed>()
  found.reserve(outcomes.size - failure_count)
  failed.reserve(failure_count)
  for grasp, outcome in take outcomes {
    invariant every i in 0..given.size {
      count_for(found, i) + count_for(failed, i) == Int(i < grasp)
    }

    invariant every entry in found { entry.grasp_index() < grasp }
    invariant every entry in failed { entry.grasp_index() < grasp }
    invariant every j in 0..found.size {
      every i in 0..j { found[i].grasp_index() < found[j].grasp_index() }
    }

    match answer(grasp, outcome) {
      :found(entry) => found.push(entry)
      :failed(entry) => failed.push(entry)
    }
  }

  found.sort_by(entry => seconds(entry))
  (found, failed)
}

spec fn count_for<T: Entry>(entries: [T], grasp: Int) -> Int {
  entries.count(entry => entry.grasp_index() == grasp)
}
