// Checks that the arm clears the shelf at every moment of a leg, on which all the joints turn
// evenly.
//
// Trying poses along the way could miss a thin box. So a leg is covered by spans, and the pose in
// the middle of each has to clear the shelf by as much as the arm can move within that span.
import ./arm { Arm, Posture }
import ./geometry { Capsule, Point, Pose }
import ./goal { gap_length }
import ./shelf { Bounds, Contact, Shelf, touches }

// A leg may be called blocked if it clears by less than this share of the arm's length. Spans are
// about as short as the room is small, so without this, a close pass could take very many.
const graze = 1e-4

// A leg's time is cut into this many ticks, and no span is shorter than one. That bounds the work
// on a leg of countless turns, which is called blocked if one tick could take it into a box.
const ticks = 1 << 24

// The poses that `is_plainly_blocked` tries are at least this many radians apart in some joint.
const least_spacing = 0.08

// From the start of one tick to the start of a later one.
data Span { start: Int, end: Int } where 0 <= start < end <= ticks

// Both ends pass the plain check, and every tick between them is in a span that's clear.
pub spec fn is_clear_leg(arm: Arm, shelf: Shelf, from: [F64], to: [F64]) -> Bool {
  from.size == arm.links.size
    and to.size == arm.links.size
    and shelf.contact(arm, arm.posture(from)) is none
    and shelf.contact(arm, arm.posture(to)) is none
    and every tick in 0..ticks {
      any span: Span {
        span.start <= tick < span.end and is_clear_span(arm, shelf, from, to, span)
      }
    }
}

spec fn is_clear_span(arm: Arm, shelf: Shelf, from: [F64], to: [F64], span: Span) -> Bool {
  from.size == arm.links.size
    and to.size == arm.links.size
    and clears_by(arm, shelf, arm.posture(span.middle(from, to)), drifts(arm, span.turns(from, to)))
}

// Every part of each link clears every box, with that link's margin to spare.
spec fn clears_by(arm: Arm, shelf: Shelf, posture: Posture, margins: [F64]) -> Bool {
  posture.links.size == arm.links.size
    and margins.size == arm.links.size
    and every i, link in arm.links {
      body_clears(link.body, posture.links[i], shelf.boxes, shelf.clearance + margins[i])
    }
}

spec fn body_clears(body: [Capsule], frame: Pose, boxes: [Bounds], room: F64) -> Bool {
  every part in body {
    every box in boxes { not touches(part.placed(frame), box, room) }
  }
}

// Returns a link and a box that touch on the way, or nearly do, or none if the leg is clear.
pub fn leg_contact(arm: Arm, shelf: Shelf, from: [F64], to: [F64]) -> Contact? {
  require from.size == arm.links.size, to.size == arm.links.size

  claim if result is none { is_clear_leg(arm, shelf, from, to) }

  for end in [from, to] {
    if shelf.contact(arm, arm.posture(end)) is some(contact) { return contact }
  }

  near = shelf.clearance + graze * arm.scale()
  var done = 0, length = ticks
  while done < ticks {
    decreases (ticks - done, length)

    span = Span { start: done, end: min(done + length, ticks) }
    length = span.end - span.start
    (middle, margins) = (arm.posture(span.middle(from, to)), drifts(arm, span.turns(from, to)))
    if first_doubt(arm, shelf, middle, margins) is some(Doubt { contact, part }) {
      if length == 1 or touches(part, shelf.boxes[contact.box], near) { return contact }
      length /= 2
    } else {
      (done, length) = (span.end, 2 * length)
    }
  }

  none
}

// True if one of a few poses on a leg touches the shelf. Most blocked swings go well into a box,
// and this finds that far sooner than `leg_contact`, which has to creep up to the first touch.
pub fn is_plainly_blocked(arm: Arm, shelf: Shelf, from: [F64], to: [F64]) -> Bool {
  require from.size == arm.links.size, to.size == arm.links.size

  var widest = 0.0
  for i, angle in from { widest = max(widest, (to[i] - angle).abs()) }
  for pieces in [2, 4, 8, 16, 32, 64] {
    if widest / F64(pieces) < least_spacing { break }
    for end in 1..pieces by 2 {
      pose = part_way(from, to, F64(end) / F64(pieces))
      if shelf.contact(arm, arm.posture(pose)) is not none { return true }
    }
  }

  false
}

// A link that may touch a box within a span, and where the part in question is in its middle.
data Doubt { contact: Contact, part: Capsule }

fn first_doubt(arm: Arm, shelf: Shelf, posture: Posture, margins: [F64]) -> Doubt? {
  require posture.links.size == arm.links.size, margins.size == arm.links.size

  claim if result is none { clears_by(arm, shelf, posture, margins) }
  claim if result is some(doubt) { 0 <= doubt.contact.box < shelf.boxes.size }

  for link, frame in reverse posture.links {
    invariant every i in link..arm.links.size {
      body_clears(arm.links[i].body, posture.links[i], shelf.boxes, shelf.clearance + margins[i])
    }

    room = shelf.clearance + margins[link]
    for _done, own in arm.links[link].body {
      invariant body_clears(arm.links[link].body[.._done], frame, shelf.boxes, room)

      part = own.placed(frame)
      if shelf.boxes.find_where(box => touches(part, box, room)) is some(box) {
        return Doubt { contact: Contact { link, box }, part }
      }
    }
  }

  none
}

fn Span.middle(self, from: [F64], to: [F64]) -> List<F64> {
  require from.size == to.size

  claim result.size == from.size

  part_way(from, to, F64(@start + @end) / F64(2 * ticks))
}

// Returns how far each joint gets from its angle in the middle, allowing for that angle's rounding.
fn Span.turns(self, from: [F64], to: [F64]) -> List<F64> {
  require from.size == to.size

  claim result.size == from.size

  half = F64(@end - @start) / F64(2 * ticks)
  List.filled_by(from.size, i => {
    half * (to[i] - from[i]).abs() + 4.0 * F64.epsilon() * max(from[i].abs(), to[i].abs())
  })
}

// Returns the angles once a share of a leg's time has passed.
pub fn part_way(from: [F64], to: [F64], share: F64) -> List<F64> {
  require from.size == to.size

  claim result.size == from.size

  List.filled_by(from.size, i => from[i] + (to[i] - from[i]) * share)
}

// Returns how far any of each link's parts can move, from any pose, if no joint turns by more than
// its entry in `turns`.
pub fn drifts(arm: Arm, turns: [F64]) -> List<F64> {
  require turns.size == arm.links.size

  claim result.size == arm.links.size

  var margins = List<F64>(), joint = 0.0, tilt = 0.0
  margins.reserve(turns.size)
  for i, link in arm.links {
    // No turn moves a point further than across its circle.
    play = Play { joint, tilt, axis: link.axis, turn: min(turns[i], 2.0) }
    var most = 0.0
    for part in link.body {
      most = max(most, max(play.drift(part.from), play.drift(part.to)))
    }

    margins.push(most)

    if arm.links.get(i + 1) is some(next) { joint = play.drift(next.mount.at) }
    tilt += play.turn
  }

  margins
}

// The most that the joints before a link can move its joint and tilt it, and that it turns itself.
data Play { joint: F64, tilt: F64, axis: Point, turn: F64 }

// Returns the most that a point in the link's frame can move.
fn Play.drift(self, point: Point) -> F64 {
  @joint + @tilt * gap_length(point) + @turn * gap_length(@axis.cross(point))
}
