// Counts outcomes, and hashes every bit of them, so that two builds' answers can be compared.
import reach { Plan, RoutePlan }

pub data Tally {
  moves: Int = 0,
  blocked: Int = 0,
  stalled: Int = 0,
  out_of_reach: Int = 0,
  hash: u64 = 0,
}

pub fn Tally.add(edit self, plan: Plan) {
  @moves += plan.moves.size
  for move in plan.moves {
    @mix(u64(move.grasp))
    @mix(move.seconds.bits())
    for angle in move.angles { @mix(angle.bits()) }
  }

  for failure in plan.failures {
    @mix(u64(failure.grasp))
    match failure.reason {
      :bad_pose => {}
      :out_of_reach(distance) => {
        @out_of_reach += 1
        @mix(distance.bits())
      }
      :blocked(contact) => {
        @blocked += 1
        @mix(u64(contact.link))
        @mix(u64(contact.box))
      }
      :stalled(stall) => {
        @stalled += 1
        @mix(stall.miss.distance.bits())
        @mix(stall.miss.angle.bits())
        for joint in stall.joints_at_limit { @mix(u64(joint)) }
      }
    }
  }
}

fn Tally.mix(edit self, word: u64) { @hash = mixed(@hash, word) }

fn mixed(hash: u64, word: u64) -> u64 { (hash.rotate_left(23) ^ word) *% 0x9e37_79b9_7f4a_7c15 }

Tally is Shown {
  fn text(self) -> Text {
    "{@moves} moves, {@blocked} blocked, {@stalled} stalled, {@out_of_reach} out of reach, "
      + "hash {@hash.hex(16)}"
  }
}

// Counts a plan's routes, their poses and its failures, and hashes the routes.
pub fn summary(plan: RoutePlan) -> Text {
  var hash: u64 = 0
  for route in plan.routes {
    hash = mixed(mixed(hash, u64(route.grasp)), route.seconds.bits())
    for pose in route.poses {
      for angle in pose { hash = mixed(hash, angle.bits()) }
    }
  }

  poses = plan.routes.sum(route => route.poses.size)
  swings = plan.failures.count(failure => failure.reason is :swing_blocked(_))
  approaches = plan.failures.count(failure => failure.reason is :approach_blocked(_))
  stalls = plan.failures.count(failure => failure.reason is :approach_stalled)
  "{plan.routes.size} routes of {poses} poses, {swings} swings and {approaches} approaches "
    + "blocked, {stalls} stalled, hash {hash.hex(16)}"
}
