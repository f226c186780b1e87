// The shelf, and the plain test of whether an arm touches it.
import extra/space
import ./arm { Arm, Posture }
import ./geometry { Capsule, Point, Pose }

part proofs/shelf

// A box from its `low` corner to its `high` one, with its sides along the axes.
pub type Bounds = space.Bounds<F64>

pub type ShelfError = bad_box(Int) | bad_clearance

ShelfError is Shown {
  fn text(self) -> Text {
    match self {
      :bad_box(i) => "box {i} needs finite corners, with `low` nowhere above `high`"
      :bad_clearance => "the clearance has to be finite and not negative"
    }
  }
}

pub type Shelf { pub readonly boxes: List<Bounds>, pub readonly clearance: F64 }
  claim every box in @boxes { is_well_formed(box) }
  claim @clearance.is_finite() and @clearance >= 0.0

// The arm has to stay more than `clearance` away from every box.
pub fn Shelf.new(boxes: [Bounds], clearance: F64 = 0.0) -> Shelf fails ShelfError {
  claim succeeds
    == (0.0 <= clearance < F64.infinity() and every box in boxes { is_well_formed(box) })
  claim if succeeds {
    identical(result.boxes, boxes) and result.clearance == clearance
  }

  // A box that's inside out would hold no points, so the arm would be sent through it.
  if boxes.find_where(box => not is_well_formed(box)) is some(i) { fail :bad_box(i) }
  if not (clearance.is_finite() and clearance >= 0.0) { fail :bad_clearance }
  Shelf { boxes, clearance }
}

pub fn is_well_formed(box: Bounds) -> Bool {
  box.low.is_finite()
    and box.high.is_finite()
    and box.low.x <= box.high.x
    and box.low.y <= box.high.y
    and box.low.z <= box.high.z
}

// The indexes of a link and of a box that it's too close to.
pub data Contact { link: Int, box: Int }

// No part of a link touches any box, when that link is at `frame`.
pub spec fn Shelf.is_clear_of(self, body: [Capsule], frame: Pose) -> Bool {
  every part in body {
    every box in @boxes { not touches(part.placed(frame), box, @clearance) }
  }
}

// Returns none if the whole arm clears the shelf. It starts at the hand, which is likeliest to hit.
pub fn Shelf.contact(self, arm: Arm, posture: Posture) -> Contact? {
  require posture.links.size == arm.links.size

  // No link, part or box is skipped.
  claim (result is none) == every i, link in arm.links { @is_clear_of(link.body, posture.links[i]) }

  // A contact names a link and a box that do touch.
  claim if result is some(contact) {
    0 <= contact.link < arm.links.size
      and 0 <= contact.box < @boxes.size
      and any part in arm.links[contact.link].body {
        touches(part.placed(posture.links[contact.link]), @boxes[contact.box], @clearance)
      }
  }

  for link, frame in reverse posture.links {
    for _done, part in arm.links[link].body {
      invariant @is_clear_of(arm.links[link].body[.._done], frame)

      placed = part.placed(frame)
      if @boxes.find_where(box => touches(placed, box, @clearance)) is some(box) {
        return Contact { link, box }
      }
    }
  }

  none
}

pub inline fn touches(part: Capsule, box: Bounds, clearance: F64) -> Bool {
  padded = Capsule { ..part, radius: part.radius + clearance }
  not is_beside(padded, box) and not clears(padded, box)
}

// A quick test that settles most pairs. Both ends have to pass it, so an end that has overflowed to
// a NaN is never taken to be out of the way. Routes spend much of their time here, so it's inlined,
// and stops as soon as it has its answer.
pub inline fn is_beside(part: Capsule, box: Bounds) -> Bool {
  (from, to, radius) = (part.from, part.to, part.radius)
  are_apart(from.x, to.x, radius, box.low.x, box.high.x)
    or are_apart(from.y, to.y, radius, box.low.y, box.high.y)
    or are_apart(from.z, to.z, radius, box.low.z, box.high.z)
}

fn are_apart(from: F64, to: F64, radius: F64, low: F64, high: F64) -> Bool {
  (from + radius < low and to + radius < low) or (high < from - radius and high < to - radius)
}

// The box lies behind the plane through `on_box` that faces `outward`, so a capsule clears it if
// both of its ends do. That holds whatever point `nearest_point` returns, so an error there can't
// hide a collision, even for a capsule with no thickness.
pub fn clears(part: Capsule, box: Bounds) -> Bool {
  claim result == clears_from(part, bracketed_point(part.from, part.to, box), box)

  point = nearest_point(part.from, part.to, box)
  on_box = box.closest_point(point)
  if not is_measurable(point - on_box) { return false }
  outward = (point - on_box).normalize() else return false
  outward.dot(part.from - on_box) > part.radius and outward.dot(part.to - on_box) > part.radius
}

// A smaller gap's square has too few digits for `normalize` to give it length 1.
pub inline fn is_measurable(gap: Point) -> Bool { gap.length_squared() > 1e-300 }

// Returns the point of a segment that's nearest to a box. Along the segment, the slope of the
// squared distance never falls, and is linear between the places where it crosses the plane of a
// face. So this narrows the range to the piece in which the slope reaches zero, and solves that.
fn nearest_point(from: Point, to: Point, box: Bounds) -> Point {
  claim identical(result, bracketed_point(from, to, box))

  along = to - from
  var low = 0.0, low_slope = slope(from, along, box)
  var high = 1.0, high_slope = slope(to, along, box)
  if low_slope >= 0.0 { return from }
  if high_slope <= 0.0 { return to }

  for _side, corner in [box.low, box.high] {
    invariant identical(
      Bracket { low, low_slope, high, high_slope },
      bracket_after(from, to, box, 3 * _side),
    )

    // A segment that's parallel to a face gives an infinity or a NaN, which is never in range.
    crossings = (corner - from) / along
    for _axis, t in [crossings.x, crossings.y, crossings.z] {
      invariant identical(
        Bracket { low, low_slope, high, high_slope },
        bracket_after(from, to, box, 3 * _side + _axis),
      )

      if not (low < t < high) { continue }
      here = slope(from + along * t, along, box)
      if here < 0.0 { (low, low_slope) = (t, here) } else { (high, high_slope) = (t, here) }
    }
  }

  from + along * (low + (high - low) * low_slope / (low_slope - high_slope))
}

fn slope(point: Point, along: Point, box: Bounds) -> F64 {
  along.dot(point - box.closest_point(point))
}
