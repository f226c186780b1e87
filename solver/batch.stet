// Makes choice.stet's choice for a batch of targets, checking a group of poses at a time.
//
// Most targets are settled by their quickest arrival, so those are checked first, eight targets to
// a group. A target whose quickest is blocked then has its other arrivals checked. Only the targets
// that `slow_work` picks out go on to plain F64 code.
import masks { bitmask_x16 }
import ./arm { Arm }
import ./choice { Choice, Stall, choose, clear_poses, hoped_time, is_valid, joints_at_limit }
import ./descent { Attempt, near_error }
import ./geometry { Pose }
import ./goal { Miss, Tolerance, miss }
import ./group {
  Frames, Member, Members, Numbers, across, greater, group_size, has_member, lesser, members_where,
  numbers_by,
}
import ./group_contact { Obstacles, Scratch }
import ./group_posture { angles_of, misses, place_links }
import ./lanes { Attempts, Searcher }
import ./retry { is_astray, retry }
import ./row { LaneSet, width }
import ./shelf { Contact, Shelf }
import ./starts { starting_poses }
import ./turns { limit_slack, nearest_turns, slack_for }
import ./wrist { Wrist }

// What all the batches of one call have in common.
pub data Request {
  arm: read Arm,
  obstacles: Obstacles,
  from: [F64],
  tolerance: Tolerance,
  slack: F64,
  near_error: F64,
  starts: List<List<F64>>,
  searcher: Searcher,
  wrist: Wrist,
}
  where from.size == arm.links.size
    and searcher.chain.joints.size == arm.links.size
    and starts.size == searcher.start_count
    and starts.all(start => start.size == arm.links.size)

pub fn Request.new(
  arm: Arm,
  shelf: Shelf,
  from: [F64],
  tolerance: Tolerance,
  start_count: Int,
  seed: Int,
  max_adjustments: Int,
) -> Request {
  require from.size == arm.links.size, start_count >= 1, max_adjustments >= 1

  claim identical(result.arm, arm) and identical(result.obstacles.shelf, shelf)
  claim identical(result.from, from) and identical(result.tolerance, tolerance)

  starts = starting_poses(arm, from, start_count, seed)
  Request {
    arm,
    obstacles: Obstacles.new(shelf),
    from,
    tolerance,
    slack: limit_slack(arm, tolerance),
    near_error: near_error(arm, tolerance),
    searcher: Searcher.new(arm, tolerance, starts, max_adjustments),
    starts,
    wrist: Wrist.new(arm, shelf.clearance, tolerance),
  }
}

// A choice may only name angles that pass the plain check.
pub spec fn Request.allows(self, target: Pose, choice: Choice) -> Bool {
  if choice is :found(angles) { is_valid(@arm, @obstacles.shelf, target, @tolerance, angles) }
}

// Returns what `choose` would for each target, after a search from every start and any retries.
pub fn Request.choose_all(self, targets: [Pose]) -> List<Choice> {
  claim result.size == targets.size
  claim every i, choice in result { @allows(targets[i], choice) }

  var checker = Checker.new(@arm)
  always_blocked = @always_blocked(targets, edit checker)
  attempts = @searcher.search(targets, always_blocked)
  times = @travel_times(attempts)
  firsts = @first_candidates(attempts, times, targets.size)

  var choices = checker.examine_each(self, attempts, targets, firsts)
  for i, edit choice in choices {
    // Whatever replaces a choice has been checked too.
    invariant every j in 0..choices.size { @allows(targets[j], choices[j]) }

    if choice is :blocked(_) {
      // No other arrival could change this, and nor could any slow work.
      if always_blocked[i] { continue }

      others = @other_arrivals(attempts, times, i, firsts[i])
      if checker.first_unblocked(self, attempts, targets[i], others) is some(unblocked) {
        choice = unblocked
      }
    }

    work = @slow_work(attempts, i, firsts[i], choice) else continue

    // A target that's always blocked had its searches stopped at the first arrival. That one may
    // fail in F64, so they're all run now.
    own = if always_blocked[i] {
      @search_alone(targets[i])
    } else {
      @searcher.attempts_at(attempts, i)
    }

    @choose_slowly(targets[i], work, own, edit choice)
  }

  choices
}

// What's left to do for a target in plain F64.
type SlowWork = finish_and_retry | retry

// Returns none if the groups have settled a target. `first` is its first candidate.
fn Request.slow_work(
  self,
  attempts: Attempts,
  target: Size,
  first: Size,
  choice: Choice,
) -> SlowWork? {
  proved require attempts.has_shape(attempts.arrived.size, @arm.links.size), attempts.has(first)
  proved require (target + 1) * @searcher.blocks_each() <= attempts.arrived.size
  proved require if choice is :found(angles) { angles.size == @arm.links.size }

  // A pose that arrived in F32 has to be finished if it misses in F64, or is brought back to a
  // limit.
  if attempts.has_arrived(first)
      and (choice is :stalled(_) or @has_overshot(attempts, target, choice)) {
    return :finish_and_retry
  }

  // A search that stalled nearby may yet come within the tolerance.
  if @searcher.stalled_within(attempts, target, @near_error) { :retry } else { none }
}

fn Request.choose_slowly(
  self,
  target: Pose,
  work: SlowWork,
  take attempts: List<Attempt>,
  edit choice: Choice,
) {
  proved require @allows(target, choice), attempts.size == @starts.size
  proved require every attempt in attempts { attempt.angles.size == @arm.links.size }

  claim @allows(target, choice)

  if work is :finish_and_retry {
    choice = choose(@arm, @obstacles.shelf, @from, target, @tolerance, attempts)
  }

  if @retry_near(target, choice, edit attempts) {
    choice = choose(@arm, @obstacles.shelf, @from, target, @tolerance, attempts)
  }
}

// Runs all of one target's searches, and returns where each ended.
fn Request.search_alone(self, target: Pose) -> List<Attempt> {
  @searcher.attempts_at(@searcher.search([target]), 0)
}

// Returns every clear pose that a target's searches find. No retry is skipped for being too slow.
pub fn Request.all_poses(self, target: Pose) -> List<List<F64>> {
  claim every angles in result { angles.size == @arm.links.size }

  var attempts = @search_alone(target)
  _ = @retry_near(target, none, edit attempts)
  clear_poses(@arm, @obstacles.shelf, @from, target, @tolerance, attempts)
}

// Gives another try to each of a target's searches that stalled near it, and may improve on
// `choice`, if there is one. Returns whether any then arrived.
fn Request.retry_near(self, target: Pose, choice: Choice?, edit attempts: [Attempt]) -> Bool {
  proved require if choice is some(:found(angles)) { angles.size == @arm.links.size }
  proved require attempts.size == @starts.size
  proved require every attempt in attempts { attempt.angles.size == @arm.links.size }

  claim every attempt in attempts { attempt.angles.size == @arm.links.size }

  most = @searcher.max_adjustments
  var any_arrived = false
  for s, edit attempt in attempts {
    if attempt.has_arrived or not (attempt.error <= @near_error) { continue }
    if choice is some(best) and not (is_astray(attempt) or @could_beat(best, s, attempt.angles)) {
      continue
    }

    if retry(@arm, target, @tolerance, @starts[s], attempt, most) is some(arrival) {
      attempt = arrival
      any_arrived = true
    }
  }

  any_arrived
}

// Returns whether each target is known to block every pose that reaches it, in the same way.
fn Request.always_blocked(self, targets: [Pose], edit checker: Checker) -> List<Bool> {
  var is_blocked = List.filled(targets.size, false)
  for first in 0..targets.size by group_size {
    count = min(group_size, targets.size - first)
    checker.targets.put_all(targets[first..first + count])
    members = Members((1 << count) - 1)
    blocked = @wrist.always_blocked(@obstacles, checker.targets, members, edit checker.scratch)
    for k in 0..count { is_blocked[first + k] = has_member(blocked, k) }
  }

  is_blocked
}

// Returns the angle that a joint is sent to, for one that a lane ended at.
inline fn Request.arm_angles(self, joint: Int, angle: fn(Member) -> F32) -> Numbers {
  require 0 <= joint < @arm.links.size

  claim every k in 0..group_size { @arm.links[joint].low <= result[k] <= @arm.links[joint].high }

  unturned = numbers_by(k => @searcher.chain.arm_angle(joint, angle(k)))
  link = @arm.links[joint]
  from = @from[joint]
  if link.turns_fully() {
    numbers_by(k => link.nearest_turn(unturned[k], from))
  } else {
    numbers_by(k => link.limited(unturned[k]))
  }
}

// Returns the travel time to where each search ended. A block of searches makes two groups.
simd fn Request.travel_times(self, attempts: Attempts) -> List<Numbers> {
  proved require attempts.has_shape(attempts.arrived.size, @arm.links.size)

  claim result.size == 2 * attempts.arrived.size

  size = @arm.links.size
  var times = List<Numbers>()
  times.reserve(2 * attempts.arrived.size)
  for block, arrived in attempts.arrived {
    var first = [0.0; group_size], second = [0.0; group_size]
    if arrived != 0 {
      for j, row in attempts.angles.chunk(block, size) {
        (from, speed) = (@from[j], @arm.links[j].speed)
        low = @arm_angles(j, k => row.lanes[k])
        high = @arm_angles(j, k => row.lanes[group_size + k])
        for k in 0..group_size { first[k] = greater(first[k], (low[k] - from).abs() / speed) }
        for k in 0..group_size {
          second[k] = greater(second[k], (high[k] - from).abs() / speed)
        }
      }
    }

    times.push(first)
    times.push(second)
  }

  times
}

// Returns the search to check first for each target. That's its quickest arrival, or if it has
// none, the search that came nearest.
simd fn Request.first_candidates(
  self,
  attempts: Attempts,
  times: [Numbers],
  targets: Size,
) -> List<Size> {
  proved require attempts.has_shape(targets * @searcher.blocks_each(), @arm.links.size)
  proved require times.size == 2 * attempts.arrived.size

  claim result.size == targets and every search in result { attempts.has(search) }

  groups_each = 2 * @searcher.blocks_each()
  var firsts = List<Size>()
  firsts.reserve(targets)
  for target in 0..targets {
    prove (target + 1) * groups_each <= times.size
    first = target * groups_each
    var quickest = -1, least = F64.infinity()
    for g in first..first + groups_each {
      arrived = u8.wrap(attempts.arrived[g / 2] >> (g % 2 * group_size))
      own = numbers_by(k => if has_member(arrived, k) { times[g][k] } else { F64.infinity() })
      seconds = across(own, lesser)
      winners = arrived & members_where(k => own[k] == seconds)
      if (winners != 0) & ((seconds < least) | (quickest < 0)) {
        (quickest, least) = (g * group_size + winners.trailing_zeros(), seconds)
      }
    }

    firsts.push(
      if quickest >= 0 {
        quickest
      } else {
        attempts.nearest(first * group_size, @searcher.start_count)
      }
    )
  }

  firsts
}

// True if one of a target's arrivals would send a joint round, and is worth trying at its limit.
simd fn Request.has_overshot(self, attempts: Attempts, target: Size, choice: Choice) -> Bool {
  proved require attempts.has_shape(attempts.arrived.size, @arm.links.size)
  proved require (target + 1) * @searcher.blocks_each() <= attempts.arrived.size
  proved require if choice is :found(angles) { angles.size == @arm.links.size }

  first = target * @searcher.blocks_each()
  for block in first..first + @searcher.blocks_each() {
    (rows, first_start) = (attempts.angles.chunk(block, @arm.links.size), (block - first) * width)
    var past: LaneSet = 0
    for j, link in @arm.links {
      // A joint that has over half a turn of room each way never has to go round.
      (from, row) = (@from[j], rows[j])
      if not link.turns_fully() or min(from - link.low, link.high - from) > 3.2 { continue }
      past |= bitmask_x16(k => {
        (angle, slack) =
          (@searcher.chain.arm_angle(j, row.lanes[k]), slack_for(first_start + k, @slack))
        link.nearest_turn(angle, from, slack) != link.nearest_turn(angle, from)
      })
    }

    past &= attempts.arrived[block]
    while past != 0 {
      lane = past.trailing_zeros()
      past &= past - 1
      ended = List.filled_by(rows.size, j => @searcher.chain.arm_angle(j, rows[j].lanes[lane]))
      if @could_beat(choice, first_start + lane, ended) { return true }
    }
  }

  false
}

// True if more work on the pose that a start's search ended at may improve on `choice`.
fn Request.could_beat(self, choice: Choice, start: Int, ended: [F64]) -> Bool {
  proved require ended.size == @arm.links.size
  proved require if choice is :found(angles) { angles.size == @arm.links.size }

  :found(angles) = choice else return true
  held = nearest_turns(@arm, ended, @from, slack_for(start, @slack))
  hoped_time(@arm, @from, held) <= @arm.travel_time(@from, angles)
}

// Returns a target's arrivals but for one, quickest first.
fn Request.other_arrivals(
  self,
  attempts: Attempts,
  times: [Numbers],
  target: Size,
  but: Size,
) -> List<Size> {
  proved require (target + 1) * @searcher.blocks_each() <= attempts.arrived.size
  proved require times.size == 2 * attempts.arrived.size

  claim every search in result { attempts.has(search) }

  first = target * @searcher.blocks_each() * width
  var searches = List<Size>()
  searches.reserve(@searcher.start_count)
  for search in first..first + @searcher.start_count {
    if attempts.has_arrived(search) and search != but { searches.push(search) }
  }

  searches.sort_by(search => times[search / group_size][search % group_size])
  searches
}

// A group of poses, and what the check found for each.
type Checker {
  targets: Frames = Frames {},
  angles: List<Numbers>,
  frames: List<Frames>,
  scratch: Scratch = Scratch {},
  misses: [Miss; group_size] = [Miss { distance: 0.0, angle: 0.0 }; group_size],
  contacts: [Contact; group_size] = [Contact { link: 0, box: 0 }; group_size],
  on_target: Members = 0,
  touching: Members = 0,
}

// It has room for this arm, and so have the searches that it's to check.
spec fn Checker.can_examine(self, arm: Arm, attempts: Attempts, searches: [Size]) -> Bool {
  @angles.size == arm.links.size
    and @frames.size == arm.links.size + 1
    and attempts.has_shape(attempts.arrived.size, arm.links.size)
    and every search in searches { attempts.has(search) }
}

fn Checker.new(arm: Arm) -> Checker {
  size = arm.links.size
  Checker { angles: List.filled(size, [0.0; group_size]), frames: List.filled(size + 1, Frames {}) }
}

// Returns the choice that one search leads to, for each target.
fn Checker.examine_each(
  edit self,
  request: Request,
  attempts: Attempts,
  targets: [Pose],
  searches: [Size],
) -> List<Choice> {
  require searches.size == targets.size
  proved require @can_examine(request.arm, attempts, searches)

  claim result.size == targets.size
  claim every i, choice in result { request.allows(targets[i], choice) }

  var choices = List<Choice>()
  choices.reserve(targets.size)
  while choices.size < targets.size {
    (first, end) = (choices.size, min(choices.size + group_size, targets.size))
    @targets.put_all(targets[first..end])
    @examine(request, attempts, searches[first..end])
    for k in 0..end - first {
      invariant choices.size == first + k
      invariant every i, choice in choices { request.allows(targets[i], choice) }

      choices.push(@choice(request.arm, k))
    }
  }

  choices
}

// Checks where each search ended against its member of `targets`.
simd fn Checker.examine(edit self, request: Request, attempts: Attempts, searches: [Size]) {
  require 1 <= searches.size <= group_size
  proved require @can_examine(request.arm, attempts, searches)

  claim every k in 0..group_size {
    if @has_passed(k) {
      is_valid(
        request.arm,
        request.obstacles.shelf,
        @targets.get(k),
        request.tolerance,
        angles_of(@angles, k),
      )
    }
  }

  size = request.arm.links.size
  for k, search in searches {
    for j, row in attempts.angles.chunk(search / width, size) {
      @angles[j][k] = F64(row.lanes[search % width])
    }
  }

  for j, edit angles in @angles { angles = request.arm_angles(j, k => F32(angles[k])) }

  place_links(request.arm, @angles, edit @frames)

  off_by = misses(@frames[size], @targets)
  @on_target = 0
  for k in 0..searches.size {
    invariant every m in 0..group_size {
      if has_member(@on_target, m) { request.tolerance.allows(off_by.get(m)) }
    }

    @misses[k] = off_by.get(k)
    @on_target |= u8(request.tolerance.allows(@misses[k])) << k
  }

  @touching =
    request.obstacles.find_contacts(request.arm, @frames, @on_target, edit @scratch, edit @contacts)
  prove every k in 0..group_size {
    if @has_passed(k) {
      request.tolerance.allows(
        miss(request.arm.posture(angles_of(@angles, k)).hand, @targets.get(k))
      )
    }
  }

  prove every k in 0..group_size {
    if @has_passed(k) {
      request.obstacles.shelf.contact(request.arm, request.arm.posture(angles_of(@angles, k)))
        is none
    }
  }
}

spec fn Checker.has_passed(self, k: Member) -> Bool {
  has_member(@on_target, k) and not has_member(@touching, k)
}

fn Checker.choice(self, arm: Arm, k: Member) -> Choice {
  require @angles.size == arm.links.size

  claim if result is :found(found) { @has_passed(k) and identical(found, angles_of(@angles, k)) }

  if has_member(@touching, k) { return :blocked(@contacts[k]) }
  angles = @angles.map(row => row[k])
  if has_member(@on_target, k) { return :found(angles) }
  :stalled(Stall { miss: @misses[k], joints_at_limit: joints_at_limit(arm, angles) })
}

// Returns the choice for the first of a target's searches that isn't blocked.
fn Checker.first_unblocked(
  edit self,
  request: Request,
  attempts: Attempts,
  target: Pose,
  searches: [Size],
) -> Choice? {
  proved require @can_examine(request.arm, attempts, searches)

  claim if result is some(choice) { request.allows(target, choice) }

  for k in 0..group_size { @targets.put(k, target) }
  for group in searches.chunks(group_size) {
    @examine(request, attempts, group)
    k = (~@touching).trailing_zeros()
    if k < group.size { return @choice(request.arm, k) }
  }

  none
}
