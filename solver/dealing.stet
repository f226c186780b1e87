// Neighboring grasps tend to be equally hard, so they're dealt out among the batches in turn.
import ./geometry { Pose }
import ./plan { Outcome }

// Returns the grasps that go to one of `count` batches.
pub fn deal(grasps: [Pose], batch: Size, count: Size) -> List<Pose> {
  require batch < count <= grasps.size

  claim result.size == (grasps.size - batch).ceil_div(count)
  claim every grasp in 0..grasps.size {
    if grasp % count == batch {
      grasp / count < result.size and identical(result[grasp / count], grasps[grasp])
    }
  }

  List.filled_by((grasps.size - batch).ceil_div(count), i => grasps[batch + i * count])
}

// Puts the batches' outcomes back in the order of the `size` grasps that were dealt.
pub fn gather(take batches: List<List<Outcome>>, size: Size) -> List<Outcome> {
  spec given = old batches

  require 0 < batches.size <= size
  proved require every i, batch in batches { batch.size == (size - i).ceil_div(batches.size) }

  claim result.size == size
  claim every grasp in 0..size { is_gathered(given, result, grasp) }

  count = batches.size
  var outcomes = List.filled(size, Outcome.failed(:bad_pose))
  for first, batch in take batches {
    proof share_fits(size, first, count)
    for i, outcome in take batch {
      invariant every grasp in 0..size {
        if grasp % count < first or (grasp % count == first and grasp / count < i) {
          is_gathered(given, outcomes, grasp)
        }
      }

      proof index_splits(i, first, count)
      outcomes[first + i * count] = outcome
    }
  }

  outcomes
}

pub spec fn is_gathered(batches: [List<Outcome>], outcomes: [Outcome], grasp: Int) -> Bool {
  0 <= grasp < outcomes.size
    and batches.size > 0
    and grasp / batches.size < batches[grasp % batches.size].size
    and identical(outcomes[grasp], batches[grasp % batches.size][grasp / batches.size])
}

// A batch's share has just the grasps whose indexes leave its number as their remainder.
proof fn share_fits(size: Size, batch: Size, count: Size) {
  require batch < count <= size

  claim every i in 0..(size - batch).ceil_div(count) { batch + i * count < size }
  claim every grasp in 0..size {
    if grasp % count == batch { grasp / count < (size - batch).ceil_div(count) }
  }
}
