// Chooses how to pick an item from a shelf. warehouse.stet describes the arm and what's around it.
import reach { Reason }
import ./warehouse

fn summary(reason: Reason) -> Str {
  match reason {
    :bad_pose => "not a pose"
    :out_of_reach(_) => "out of reach"
    :blocked(_) => "blocked by the shelf"
    :stalled(_) => "stalled, but may be reachable"
  }
}

fn main() {
  grasps = warehouse.grasps()
  plan = reach.solve(warehouse.arm(), warehouse.shelf(), warehouse.resting, grasps)

  Console.print("{plan.moves.size} of {grasps.size} grasps have a move. The quickest are:")
  for move in plan.moves.first_items(3) {
    degrees = move.angles.map(angle => angle.to_degrees().to_fixed(0)).join(" ")
    Console.print("  grasp {move.grasp} in {move.seconds.to_fixed(2)} s, at {degrees} degrees")
  }

  Console.print("The others:")
  var counts = Map<Text, Int>()
  for failure in plan.failures { counts.increment(summary(failure.reason)) }
  for reason, count in counts { Console.print("  {count} {reason}") }
}
