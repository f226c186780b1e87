// Finds each grasp's route, or why it has none, on all the cores.
import parallel
import ./batch { Request }
import ./corridor { Corridor, Sway }
import ./envelope { Envelope }
import ./geometry { Point, Pose, normalized }
import ./move_outcomes { find_moves, outcome_of }
import ./rounding/move { move_on_steps }
import ./route { RouteOutcome }
import ./router { Router }
import ./selection { route_to }

pub fn find_routes(
  request: Request,
  router: Router,
  grasps: [Pose],
  approach: Point,
  sway: Sway,
) -> List<RouteOutcome> {
  proved require identical(request.arm, router.arm)

  claim result.size == grasps.size
  claim every i, outcome in result {
    if outcome is :found(route) {
      route.grasp == i
        and normalized(grasps[i]) is some(grasp)
        and router.allows(Corridor { grasp, approach, tolerance: request.tolerance, sway }, route)
    }
  }

  claim every i, outcome in result {
    if outcome is :failed(:no_move(:out_of_reach(_))) {
      normalized(grasps[i]) is some(grasp)
        and Envelope.new(request.arm, request.tolerance).shortfall(grasp) is not none
    }
  }

  // A route is rounded as a whole, so it starts from a move that isn't.
  moves = find_moves(request, grasps, resolution: none)
  parallel.filled_by(grasps.size, i => match moves[i] {
    :failed(reason) => RouteOutcome.failed(:no_move(reason))
    :found(move, _) => {
      grasp = normalized(grasps[i]) else never
      corridor = Corridor { grasp, approach, tolerance: request.tolerance, sway }
      find_route(request, router, i, corridor, move)
    }
  })
}

fn find_route(
  request: Request,
  router: Router,
  grasp: Int,
  corridor: Corridor,
  move: List<F64>,
) -> RouteOutcome {
  proved require identical(request.arm, router.arm), request.allows(corridor.grasp, :found(move))

  claim if result is :found(route) { route.grasp == grasp and router.allows(corridor, route) }
  claim result is not :failed(:no_move(:out_of_reach(_)))

  rounded = move_on_steps(request, corridor.grasp, :found(move), router.resolution)
  if outcome_of(request.arm, request.from, rounded) is :failed(reason) {
    return :failed(:no_move(reason))
  }

  // Searching is a small part of the work, so it's done again for the grasp's other poses. The move
  // may not be among them, if it came from a search that F32 couldn't see had arrived.
  var ends = request.all_poses(corridor.grasp)
  ends.push_unique(move)
  route_to(router, grasp, corridor, ends)
}
