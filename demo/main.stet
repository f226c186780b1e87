// Chooses how to pick an item from a shelf. warehouse.stet describes the arm and what's around it.
import reach { Reason, RouteReason }
import ./warehouse

fn summary(reason: Reason) -> Str {
  match reason {
    :bad_pose => "not a pose"
    :out_of_reach(_) => "out of reach"
    :blocked(_) => "blocked by the shelf"
    :stalled(_) => "stalled, but may be reachable"
  }
}

fn route_summary(reason: RouteReason) -> Str {
  match reason {
    :no_move(_) => "with no move"
    :swing_blocked(_) => "blocked in the swing"
    :approach_blocked(_) => "blocked in the approach"
    :approach_stalled => "stalled in the approach, but may have a route"
  }
}

fn in_degrees(angles: [F64]) -> Text {
  angles.map(angle => "{angle.to_degrees().round().to_int_clamped()}").join(" ") + " degrees"
}

fn print_others(reasons: [Str]) {
  Console.print("The others:")
  var counts = Map<Text, Int>()
  for reason in reasons { counts.increment(reason) }
  for reason, count in counts { Console.print("  {count} {reason}") }
}

fn main() {
  (arm, shelf, grasps) = (warehouse.arm(), warehouse.shelf(), warehouse.grasps())
  plan = reach.solve(arm, shelf, warehouse.resting, grasps)

  Console.print("{plan.moves.size} of {grasps.size} grasps have a move. The quickest are:")
  for move in plan.moves.first_items(3) {
    seconds = move.seconds.to_fixed(2)
    Console.print("  grasp {move.grasp} in {seconds} s, at {in_degrees(move.angles)}")
  }

  print_others(plan.failures.map(failure => summary(failure.reason)))

  routed = reach.plan_routes(arm, shelf, warehouse.resting, grasps, warehouse.approach)
  Console.print("\n{routed.routes.size} of {grasps.size} grasps have a route.")
  if routed.routes.first() is some(route) {
    Console.print("The quickest is to grasp {route.grasp}, in {route.seconds.to_fixed(2)} s:")
    for i, pose in route.poses {
      kind = if i <= route.stand_off { "swing" } else { "approach" }
      Console.print("  {kind} to {in_degrees(pose)}")
    }
  }

  print_others(routed.failures.map(failure => route_summary(failure.reason)))
}
