// Runs many searches at once, one in each SIMD lane.
//
// Searches take very different numbers of adjustments, so no lane waits for the others: as soon as
// its own search ends, it's given the next one.
import masks { bitmask_x16 }
import math { pi }
import ./arm { Arm }
import ./chain { Chain, Joint, LanePose }
import ./descent { Attempt, patience, progress, turn_weight }
import ./geometry { Pose }
import ./goal { Tolerance }
import ./lane_descent {
  LaneJoint, Motions, Poses, find_columns, find_pull, motion_between, place_joints, store, turned,
}
import ./row { Lane, LaneSet, Points, Row, dot, in_every_lane, width }

// The lanes aim at this share of the tolerance, which leaves room for their rounding.
const aim = 0.9

// A squared error that F32 can't be relied on to get much under. It's 1e-5 arm lengths.
const finest_error = 1e-10

// A team is one vector's lanes. Two take turns, so that one's arithmetic fills the time that
// the other spends waiting for a result. A u64 has room for a bit for each of their lanes.
const most_teams = 2

// What all the searches of one request have in common. The starts are in blocks of `width`.
pub type Searcher {
  pub readonly chain: Chain,
  pub readonly start_count: Size,
  goal: Aim,
  pub readonly max_adjustments: i32,
  // Each block's joints, already placed, and its hands.
  placed: List<LaneJoint>,
  hands: List<Poses>,
}
  claim @chain.joints.size > 0 and @start_count > 0 and @max_adjustments > 0
  claim @hands.size == @start_count.ceil_div(width)
  claim @placed.size == @hands.size * @chain.joints.size

pub fn Searcher.new(
  arm: Arm,
  tolerance: Tolerance,
  starts: [List<F64>],
  max_adjustments: Int,
) -> Searcher {
  require starts.size > 0, max_adjustments >= 1
  require starts.all(start => start.size == arm.links.size)

  claim result.chain.joints.size == arm.links.size and result.start_count == starts.size

  chain = Chain.new(arm, starts[0])
  size = chain.joints.size
  blocks = starts.size.ceil_div(width)
  var placed = List.filled(room_for(blocks, size), LaneJoint {})
  for s, start in starts {
    for j, edit joint in placed.chunk(s / width, size) {
      joint.angle.lanes[s % width] = chain.lane_angle(j, start[j])
    }
  }

  hands = place_starts(chain.joints, blocks, edit placed)

  // No F32 can shrink by `progress` 2,000 times, so every search stalls long before an i32 is full.
  adjustments = i32(min(max_adjustments, i32.max_value()))
  Searcher {
    chain,
    start_count: starts.size,
    goal: Aim.new(arm, tolerance),
    max_adjustments: adjustments,
    placed,
    hands,
  }
}

// Returns how many items a table needs. If that overflows, no machine has the memory for it.
fn room_for(rows: Size, columns: Size) -> Int {
  claim result == rows * columns

  rows.checked_mul(columns) else out_of_memory()
}

simd fn place_starts(shapes: [Joint], blocks: Size, edit joints: [LaneJoint]) -> List<Poses> {
  require joints.size == blocks * shapes.size

  claim result.size == blocks

  var hands = List<Poses>()
  for block in 0..blocks {
    hands.push(place_joints(shapes, edit joints.chunk(block, shapes.size)))
  }

  hands
}

// How many blocks of searches each target has.
pub fn Searcher.blocks_each(self) -> Size { @hands.size }

// The last block of starts may not be full.
inline fn Searcher.lanes_with_starts(self, block: Size) -> LaneSet {
  proved require block < @blocks_each()

  u16((1 << min(width, @start_count - block * width)) - 1)
}

// The tolerance, as limits on the squares of a motion's two halves. A search stops once it's within
// `shift` and `turn`. One that ends anyway has arrived if it's within the other two.
type Aim { shift: F32, turn: F32, most_shift: F32, most_turn: F32 }

fn Aim.new(arm: Arm, tolerance: Tolerance) -> Aim {
  shift = tolerance.distance / arm.scale()
  turn = turn_weight * 2.0 * (min(tolerance.angle, pi) / 2.0).sin()
  rounding = F64(finest_error).sqrt()
  Aim {
    shift: F32((aim * shift).powi(2)),
    turn: F32((aim * turn).powi(2)),
    most_shift: F32((shift + rounding).powi(2)),
    most_turn: F32((turn + rounding).powi(2)),
  }
}

// Returns the squared error, the lanes that are near enough to stop, and those that are within the
// tolerance as far as F32 can tell.
inline fn Aim.judge(self, wanted: Motions) -> (Row, LaneSet, LaneSet) {
  [x, y, z, a, b, c] = wanted
  (shift, turn) = (dot([x, y, z], [x, y, z]), dot([a, b, c], [a, b, c]))
  error = shift + turn
  done = bitmask_x16(k => {
    ((shift.lanes[k] <= @shift) & (turn.lanes[k] <= @turn)) | (error.lanes[k] <= finest_error)
  })

  within = bitmask_x16(k => (shift.lanes[k] <= @most_shift) & (turn.lanes[k] <= @most_turn))
  (error, done, within)
}

// Where some searches have got to. Search number s is lane `s % width` of block `s / width`. A
// block has a row of angles for each joint, and each target's blocks are side by side.
pub data Attempts { angles: List<Row>, errors: List<Row>, arrived: List<LaneSet> }

pub spec fn Attempts.has_shape(self, blocks: Int, joints: Int) -> Bool {
  @arrived.size == blocks and @errors.size == blocks and @angles.size == blocks * joints
}

pub spec fn Attempts.has(self, search: Int) -> Bool { 0 <= search < @arrived.size * width }

pub fn Attempts.has_arrived(self, search: Size) -> Bool {
  proved require @has(search)

  (@arrived[search / width] >> (search % width)) & 1 == 1
}

// Of `count` searches in a row, returns the first that has the least error. A NaN counts as the
// most.
pub fn Attempts.nearest(self, first: Size, count: Size) -> Size {
  proved require count > 0, first + count <= @errors.size * width

  claim first <= result < first + count

  var nearest = first, least = u32.max_value()
  for search in first..first + count {
    // An error is never negative, so errors are in the order of their bits.
    error = @errors[search / width].lanes[search % width].bits()
    (nearest, least) = (if error < least { search } else { nearest }, min(error, least))
  }

  nearest
}

// True if one of a target's searches didn't arrive, but ended with no more than this error.
pub simd fn Searcher.stalled_within(self, attempts: Attempts, target: Size, error: F64) -> Bool {
  proved require attempts.has_shape(attempts.arrived.size, @chain.joints.size)
  proved require (target + 1) * @blocks_each() <= attempts.arrived.size

  for own in 0..@blocks_each() {
    block = target * @blocks_each() + own
    near = bitmask_x16(k => F64(attempts.errors[block].lanes[k]) <= error)
    if near & ~attempts.arrived[block] & @lanes_with_starts(own) != 0 { return true }
  }

  false
}

// Returns where each of one target's searches ended.
pub fn Searcher.attempts_at(self, attempts: Attempts, target: Size) -> List<Attempt> {
  proved require attempts.has_shape(attempts.arrived.size, @chain.joints.size)
  proved require (target + 1) * @blocks_each() <= attempts.arrived.size

  claim result.size == @start_count
  claim every attempt in result { attempt.angles.size == @chain.joints.size }

  size = @chain.joints.size
  List.filled_by(@start_count, start => {
    (block, lane) = (target * @blocks_each() + start / width, start % width)
    rows = attempts.angles.chunk(block, size)
    Attempt {
      angles: List.filled_by(size, j => @chain.arm_angle(j, rows[j].lanes[lane])),
      error: F64(attempts.errors[block].lanes[lane]),
      has_arrived: (attempts.arrived[block] >> lane) & 1 == 1,
    }
  })
}

// Searches for each target from each start. Where `one_will_do` is true for a target, its other
// searches may be skipped once one has arrived. It counts as false past its end.
pub fn Searcher.search(self, targets: [Pose], one_will_do: [Bool] = []) -> Attempts {
  claim result.has_shape(targets.size * @blocks_each(), @chain.joints.size)

  var block_targets = List<LanePose>()
  block_targets.reserve(room_for(targets.size, @blocks_each()))
  for _done, target in targets {
    invariant block_targets.size == _done * @blocks_each()

    block_targets.grow_by(@blocks_each(), @chain.lane_target(target))
  }

  var attempts = @first_adjustments(block_targets)
  @run(block_targets, @queue(attempts.arrived, one_will_do), edit attempts)
  attempts
}

// The searches to run, in order. One that's at `spares` or later is skipped if any other in its
// block has arrived by then.
type Queue { searches: List<Size>, spares: Size }

// Where one arrival will do, each block's first search goes at the front, so that it has ended by
// the time that the others come up.
fn Searcher.queue(self, arrived: [LaneSet], one_will_do: [Bool]) -> Queue {
  claim every search in result.searches { search < arrived.size * width }

  var searches = List<Size>(), all = List<(Size, LaneSet)>(), others = List<(Size, LaneSet)>()
  searches.reserve(arrived.size * width)
  all.reserve(arrived.size)
  for block, done in arrived {
    invariant every entry in all { entry.0 < arrived.size }
    invariant every entry in others { entry.0 < arrived.size }

    waiting = @lanes_with_starts(block % @blocks_each()) & ~done
    if one_will_do.get(block / @blocks_each()) == true {
      add_searches(edit searches, block, waiting & 1)
      others.push((block, waiting & ~1))
    } else {
      all.push((block, waiting))
    }
  }

  for (block, lanes) in all { add_searches(edit searches, block, lanes) }
  spares = searches.size
  for (block, lanes) in others { add_searches(edit searches, block, lanes) }
  Queue { searches, spares }
}

inline fn add_searches(edit searches: List<Size>, block: Size, lanes: LaneSet) {
  if lanes == 0xffff {
    var all = [Size(0); width]
    for lane in 0..width { all[lane] = block * width + lane }
    searches.extend(all)
    return
  }

  var left = lanes
  while left != 0 {
    searches.push(block * width + left.trailing_zeros())
    left &= left - 1
  }
}

// Makes every search's first adjustment, and notes the error that it had before that. The arm
// starts in the same poses for each target, so it has only been placed once.
simd fn Searcher.first_adjustments(self, targets: [LanePose]) -> Attempts {
  claim result.has_shape(targets.size, @chain.joints.size)

  shapes = @chain.joints[..]
  var attempts = Attempts { angles: [], errors: [], arrived: [] }
  attempts.angles.reserve(room_for(targets.size, shapes.size))
  attempts.errors.reserve(targets.size)
  attempts.arrived.reserve(targets.size)

  var columns = List.filled(shapes.size, [Row.all(0.0); 6])
  for block, target in targets {
    invariant attempts.has_shape(block, shapes.size)

    starts = block % @blocks_each()
    joints = @placed.chunk(starts, shapes.size)
    [x, y, z, w] = target.turn.parts
    turn = [Row.all(x), Row.all(y), Row.all(z), Row.all(w)]
    wanted = motion_between(@hands[starts], Poses { turn, at: in_every_lane(target.at) })
    (error, arrived, _) = @goal.judge(wanted)
    attempts.errors.push(error)
    attempts.arrived.push(arrived & @lanes_with_starts(starts))

    find_columns(shapes, joints, @hands[starts].at, wanted, edit columns)
    pull = find_pull(columns, wanted, error)
    for j, joint in joints {
      adjusted = turned(joint.angle, shapes[j], columns[j], pull)
      attempts.angles.push(Row.pick(arrived, joint.angle, adjusted))
    }
  }

  attempts
}

// Runs the searches in `queue` from their second adjustments to their ends.
simd fn Searcher.run(self, targets: [LanePose], queue: Queue, edit attempts: Attempts) {
  proved require attempts.has_shape(targets.size, @chain.joints.size)
  proved require every search in queue.searches { search < targets.size * width }

  claim attempts.has_shape(targets.size, @chain.joints.size)

  if queue.searches.is_empty() { return }
  shapes = @chain.joints[..]
  size = shapes.size
  count = min(most_teams, queue.searches.size.ceil_div(width))
  var teams = List.filled(count, Team {})
  var joints = List.filled(count * size, LaneJoint {})
  var columns = List.filled(count * size, [Row.all(0.0); 6])
  var incoming = List.filled(count * size, Row.all(0.0))
  edit angles = attempts.angles[..]
  edit errors = attempts.errors[..]
  edit arrivals = attempts.arrived[..]

  // Each round takes a search from the queue, or else brings every busy lane an adjustment nearer
  // its last. The rounds are really counted, so that `stet add` sees that this ends without any
  // claims.
  var rounds_since_taking = 0
  var busy: u64 = 0, next = 0
  while rounds_since_taking < @max_adjustments {
    decreases (queue.searches.size - next, @max_adjustments - rounds_since_taking)
    invariant 0 <= rounds_since_taking < @max_adjustments and next <= queue.searches.size
    invariant every t, team in teams {
      team.has_made(lanes_of(t, busy), rounds_since_taking, @max_adjustments)
    }

    invariant busy < 1 << (width * count)
    invariant every team in teams {
      every search in team.search { search < targets.size * width }
    }

    var ended: u64 = 0, arrived: u64 = 0
    for t, edit team in teams {
      invariant every u in t..count {
        teams[u].has_made(lanes_of(u, busy), rounds_since_taking, @max_adjustments)
      }

      invariant every u in 0..t {
        teams[u].has_made(lanes_of(u, busy & ~ended), rounds_since_taking + 1, @max_adjustments)
      }

      if lanes_of(t, busy) == 0 { continue }
      hand = place_joints(shapes, edit joints.chunk(t, size))
      wanted = motion_between(hand, team.target)
      (error, done, within) = @goal.judge(wanted)
      store(edit team.hand, hand.at)
      store(edit team.wanted, wanted)
      team.error = error
      arrived |= u64(within) << (t * width)
      ended |= u64(done | team.note_progress(error, @max_adjustments)) << (t * width)
    }

    for t, team in teams {
      if lanes_of(t, busy) == 0 { continue }
      find_columns(
        shapes,
        joints.chunk(t, size),
        team.hand,
        team.wanted,
        edit columns.chunk(t, size),
      )
    }

    // Lanes change searches in the middle of an adjustment. By then it's long been known which have
    // ended, and the numbers that are written one at a time won't be read as rows for a while.
    ended &= busy
    going = busy & ~ended
    while ended != 0 {
      slot = ended.trailing_zeros()
      ended &= ended - 1
      (t, lane) = (slot / width, slot % width)
      (block, start) = (teams[t].search[lane] / width, teams[t].search[lane] % width)
      errors[block].lanes[start] = teams[t].error.lanes[lane]
      arrivals[block] |= u16((arrived >> slot) & 1) << start
      edit to = angles.chunk(block, size)
      for j, joint in joints.chunk(t, size) { to[j].lanes[start] = joint.angle.lanes[lane] }
    }

    taken = next
    busy = going
    var free = ~going & (u64.max_value() >> (64 - width * count))
    while free != 0 and next < queue.searches.size {
      invariant free < 1 << (width * count)
      invariant next > taken or (next == taken and busy == going)

      (slot, search) = (free.trailing_zeros(), queue.searches[next])
      next += 1
      if next > queue.spares and arrivals[search / width] != 0 { continue }
      busy |= u64(1) << slot
      free &= free - 1

      (t, lane, block, start) = (slot / width, slot % width, search / width, search % width)
      teams[t].take_on(lane, search, targets[block], errors[block].lanes[start])
      edit to = incoming.chunk(t, size)
      for j, row in angles.chunk(block, size) { to[j].lanes[lane] = row.lanes[start] }
    }

    if busy == 0 { return }
    prove if going != 0 { rounds_since_taking + 1 < @max_adjustments } by {
      slot = going.trailing_zeros()
      prove slot / width < count and has_bit(lanes_of(slot / width, going), slot % width)
    }

    rounds_since_taking = if next > taken { 0 } else { rounds_since_taking + 1 }

    for t, edit team in teams {
      if lanes_of(t, going) == 0 { continue }
      store(edit team.pull, find_pull(columns.chunk(t, size), team.wanted, team.error))
    }

    for t, edit team in teams {
      invariant every u in t..count {
        teams[u].has_made(lanes_of(u, going), rounds_since_taking, @max_adjustments)
      }

      invariant every u in 0..t {
        teams[u].has_made(lanes_of(u, busy), rounds_since_taking, @max_adjustments)
      }

      if lanes_of(t, busy) == 0 { continue }
      kept = lanes_of(t, going)
      team.reset_progress(kept)
      (own_columns, own_incoming) = (columns.chunk(t, size), incoming.chunk(t, size))
      for j, edit joint in joints.chunk(t, size) {
        adjusted = turned(joint.angle, shapes[j], own_columns[j], team.pull)
        joint.angle = Row.pick(kept, adjusted, own_incoming[j])
      }
    }
  }

  never  // Every lane has ended before the count runs out.
}

inline fn lanes_of(team: Int, all: u64) -> LaneSet { u16.wrap(all >> (team * width)) }

// Which search each of a vector's lanes is running, and how it's going.
type Team {
  target: Poses = Poses.identity(),
  hand: Points = [Row.all(0.0); 3],
  wanted: Motions = [Row.all(0.0); 6],
  pull: Motions = [Row.all(0.0); 6],
  error: Row = Row.all(0.0),
  first_error: Row = Row.all(0.0),
  to_beat: Row = Row.all(0.0),
  idle_adjustments: [i32; width] = [0; width],
  adjustments: [i32; width] = [0; width],
  search: [Size; width] = [0; width],
}

// Each of these lanes has made at least `least` adjustments, and has one left.
spec fn Team.has_made(self, lanes: LaneSet, least: Int, max_adjustments: Int) -> Bool {
  every k in 0..width {
    if has_bit(lanes, k) { least <= @adjustments[k] < max_adjustments }
  }
}

inline fn Team.take_on(edit self, lane: Lane, search: Size, target: LanePose, first_error: F32) {
  @search[lane] = search
  for i in 0..4 { @target.turn[i].lanes[lane] = target.turn.parts[i] }
  @target.at[0].lanes[lane] = target.at.x
  @target.at[1].lanes[lane] = target.at.y
  @target.at[2].lanes[lane] = target.at.z
  @first_error.lanes[lane] = first_error
}

// Leaves all but the `kept` lanes as `note_progress` would have after their first errors.
inline fn Team.reset_progress(edit self, kept: LaneSet) {
  claim every k in 0..width {
    @adjustments[k] == if has_bit(kept, k) { (old @adjustments)[k] } else { 0 }
  }

  for k in 0..width {
    is_kept = (u32(kept) >> k) & 1 == 1
    is_better = @first_error.lanes[k] < F32.infinity()
    to_beat = if is_better { @first_error.lanes[k] * progress } else { F32.infinity() }
    @to_beat.lanes[k] = if is_kept { @to_beat.lanes[k] } else { to_beat }
    @idle_adjustments[k] = if is_kept { @idle_adjustments[k] } else if is_better { 0 } else { 1 }
    @adjustments[k] = if is_kept { @adjustments[k] } else { 0 }
  }
}

// Counts an adjustment, and returns the lanes that have stalled or have no adjustments left. A lane
// with no search counts too, so the counts stop at their limits.
inline fn Team.note_progress(edit self, error: Row, max_adjustments: i32) -> LaneSet {
  proved require max_adjustments > 0

  claim every k in 0..width {
    has_bit(result, k) or (old @adjustments)[k] < @adjustments[k] < max_adjustments
  }

  for k in 0..width {
    is_better = error.lanes[k] < @to_beat.lanes[k]
    @to_beat.lanes[k] = if is_better { error.lanes[k] * progress } else { @to_beat.lanes[k] }
    @idle_adjustments[k] = if is_better { 0 } else { min(@idle_adjustments[k], patience) + 1 }
    @adjustments[k] = min(@adjustments[k], max_adjustments - 1) + 1
  }

  bitmask_x16(k => (@idle_adjustments[k] >= patience) | (@adjustments[k] >= max_adjustments))
}
