// Finds each grasp's move, or why it has none. The grasps are dealt into batches for the cores, and
// those that can be ruled out are never searched for.
import parallel
import ./arm { Arm }
import ./batch { Request }
import ./choice { Choice, is_valid }
import ./dealing { deal, gather }
import ./envelope { Envelope }
import ./geometry { Pose, normalized }
import ./plan { Outcome }
import ./rounding/move { move_on_steps }
import ./rounding/pose { is_on_steps }

// A core takes on about this many blocks of searches at a time. With fewer, more of its lanes are
// idle while a batch's last searches end, and with more, the cores finish further apart.
const blocks_per_batch = 64

pub spec fn is_sound(
  request: Request,
  resolution: F64?,
  envelope: Envelope,
  grasp: Pose,
  outcome: Outcome,
) -> Bool {
  match outcome {
    :found(angles, seconds) => normalized(grasp) is some(target)
      and is_valid(request.arm, request.obstacles.shelf, target, request.tolerance, angles)
      and is_on_steps(angles, resolution)
      and identical(seconds, request.arm.travel_time(request.from, angles))
    :failed(:bad_pose) => normalized(grasp) is none
    :failed(:out_of_reach(_)) =>
      normalized(grasp) is some(target) and envelope.shortfall(target) is not none
    :failed(_) => true
  }
}

pub fn find_moves(request: Request, grasps: [Pose], resolution: F64?) -> List<Outcome> {
  claim result.size == grasps.size
  claim every i, outcome in result {
    is_sound(request, resolution, Envelope.new(request.arm, request.tolerance), grasps[i], outcome)
  }

  if grasps.is_empty() { return [] }
  envelope = Envelope.new(request.arm, request.tolerance)
  blocks_each = min(request.searcher.blocks_each(), blocks_per_batch)
  count = (grasps.size * blocks_each).ceil_div(blocks_per_batch)
  batches = parallel.filled_by(count, i => {
    batch_outcomes(request, envelope, deal(grasps, i, count), resolution)
  })

  gather(batches, grasps.size)
}

fn batch_outcomes(
  request: Request,
  envelope: Envelope,
  grasps: [Pose],
  resolution: F64?,
) -> List<Outcome> {
  claim result.size == grasps.size
  claim every i, outcome in result { is_sound(request, resolution, envelope, grasps[i], outcome) }

  screened = grasps.map(grasp => screen(envelope, grasp))
  targets = screened.filter_map(target_of)
  var choices = request.choose_all(targets), outcomes = List<Outcome>()
  choices.reverse()
  outcomes.reserve(grasps.size)
  for at, grasp in screened {
    invariant outcomes.size == at and choices.size <= targets.size
    invariant identical(
      targets[targets.size - choices.size..],
      screened[at..].filter_map(target_of),
    )
    invariant every i, choice in choices { request.allows(targets[targets.size - 1 - i], choice) }
    invariant every i, outcome in outcomes {
      is_sound(request, resolution, envelope, grasps[i], outcome)
    }

    prove if grasp is :possible(target) {
      identical(
        screened[at..].filter_map(target_of),
        [target] + screened[at + 1..].filter_map(target_of),
      )
    }

    prove if grasp is :possible(target) {
      choices.size > 0 and identical(target, targets[targets.size - choices.size])
    }

    outcomes.push(match grasp {
      :bad_pose => :failed(:bad_pose)
      :too_far(distance) => :failed(:out_of_reach(distance))
      :possible(target) => {
        choice = move_on_steps(request, target, choices.pop() else never, resolution)
        outcome_of(request.arm, request.from, choice)
      }
    })
  }

  outcomes
}

pub fn outcome_of(arm: Arm, from: [F64], take choice: Choice) -> Outcome {
  proved require from.size == arm.links.size
  proved require if choice is :found(angles) { angles.size == arm.links.size }

  // No search can rule a grasp out.
  claim result is not :failed(:out_of_reach(_))

  match take choice {
    :found(angles) => {
      seconds = arm.travel_time(from, angles)
      :found(angles, seconds)
    }

    :blocked(contact) => :failed(:blocked(contact))
    :stalled(stall) => :failed(:stalled(stall))
  }
}

// What can be said of a grasp before any search.
type Screening = bad_pose | too_far(F64) | possible(Pose)

fn target_of(grasp: Screening) -> Pose? {
  if grasp is :possible(target) { target } else { none }
}

fn screen(envelope: Envelope, grasp: Pose) -> Screening {
  target = normalized(grasp) else return :bad_pose
  if envelope.shortfall(target) is some(distance) { :too_far(distance) } else { :possible(target) }
}
