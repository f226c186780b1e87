// A grasp leaves little doubt about where the end of the arm is, whatever the joints' angles. If
// that end is well inside a box, then every pose that reaches the grasp is blocked, and by the same
// contact. One search that arrives then gives the same outcome as all of them would.
import ./arm { Arm }
import ./geometry { Capsule, Point }
import ./goal { Tolerance }
import ./group { Frames, Members, members_where }
import ./group_contact { Obstacles, Part, Scratch, around, clearing, nearest_points }

// A share of the lengths involved. The plain test is right about any capsule that's further than
// this from just touching, as its error is at worst about the square root of an F64's rounding.
const rounding = 1e-6

// A capsule in the hand's frame. In every pose that reaches a grasp, the part that it stands for
// touches any box that's within `inner` of this one's segment, and none that's beyond its radius.
type Piece { capsule: Capsule, inner: F64 }

// The first few parts that `Shelf.contact` tests, in its order.
pub type Wrist { pieces: List<Piece> }

pub fn Wrist.new(arm: Arm, clearance: F64, tolerance: Tolerance) -> Wrist {
  last = arm.links[arm.links.size - 1]
  to_hand = arm.hand.inverse()
  size = arm.links[0].mount.at.length() + arm.scale()
  var wrist = Wrist { pieces: [] }

  for part in last.body {
    if not wrist.add(part.placed(to_hand), 0.0, size, clearance, tolerance) { return wrist }
  }

  // The last joint's angle is unknown, but that hardly matters to a part that lies along its axis.
  if arm.links.size == 1 { return wrist }
  for part in arm.links[arm.links.size - 2].body {
    Capsule { from, to, radius } = part.placed(last.mount.inverse())
    on_axis = Capsule {
      from: last.axis * last.axis.dot(from),
      to: last.axis * last.axis.dot(to),
      radius,
    }

    wobble = max((from - on_axis.from).length(), (to - on_axis.to).length())
    if not wrist.add(on_axis.placed(to_hand), wobble, size, clearance, tolerance) { return wrist }
  }

  wrist
}

// Adds a part that's within `wobble` of `part` when the hand is exactly on a grasp. Returns false
// if too little can be said of where it is.
fn Wrist.add(
  edit self,
  part: Capsule,
  wobble: F64,
  arm_size: F64,
  clearance: F64,
  tolerance: Tolerance,
) -> Bool {
  radius = part.radius + clearance
  lever = max(part.from.length(), part.to.length()) + wobble
  size = arm_size + lever + radius
  doubt = wobble + tolerance.distance + lever * tolerance.angle + rounding * size

  // At other sizes, a squared length could overflow or be lost.
  if not (doubt < radius and 1e-100 < size < 1e100) { return false }
  @pieces.push(Piece { capsule: Capsule { ..part, radius: radius + doubt }, inner: radius - doubt })
  true
}

// Returns the members for which every pose on target has a contact, and the same first one.
pub simd fn Wrist.always_blocked(
  self,
  obstacles: Obstacles,
  targets: Frames,
  members: Members,
  edit scratch: Scratch,
) -> Members {
  if @pieces.is_empty() { return 0 }
  scratch.parts.grow_to(@pieces.size, Part {})
  var widest = 0.0
  for i, piece in @pieces {
    scratch.parts[i].place(piece.capsule, targets)
    widest = max(widest, piece.capsule.radius)
  }

  obstacles.find_nearby(around(scratch.parts[..@pieces.size], members, widest), edit scratch.nearby)

  // A member is settled by the first box that it may touch, whether or not it surely does.
  var open = members, blocked: Members = 0
  for i, piece in @pieces {
    for index in scratch.nearby {
      box = obstacles.shelf.boxes[index]
      near = open & scratch.parts[i].near(piece.capsule.radius, box)
      if near == 0 { continue }

      nearest = nearest_points(scratch.parts[i], box)
      settled = near & ~clearing(scratch.parts[i], nearest, piece.capsule.radius, box)
      blocked |= settled & members_where(k => {
        (nearest.get(k) - box.closest_point(nearest.get(k))).length_squared()
          < piece.inner * piece.inner
      })

      open &= ~settled
      if open == 0 { return blocked }
    }
  }

  blocked
}
