// An arm is a chain of links, each of which turns on one joint. This module has the plain forward
// calculation, which every answer is checked by.
import math { tau }
import ./geometry {
  Capsule, Point, Pose, direction_of, is_direction, is_rigid, normalized, rotation_about,
}

pub data Link {
  // Where the joint is at angle 0, in the frame of the link before. For the first link, that's the
  // frame of the shelf and the grasps.
  mount: Pose,
  // What the joint turns about, in this link's frame. It may have any length but zero.
  axis: Point,
  // The joint's limits, which are themselves allowed. They're infinite if it can turn forever.
  low: F64,
  high: F64,
  // The joint's top speed, in radians a second.
  speed: F64,
  // The parts that mustn't touch the shelf, in this link's frame. The last link's include the hand.
  body: List<Capsule>,
}

// True if the joint can point in every direction, so that its limits never keep it from a pose.
pub fn Link.turns_fully(self) -> Bool { @high - @low >= tau }

// Of the allowed angles that point the link as `angle` does, returns the nearest to `from`. If the
// joint can't make a full turn, `angle` should be within its limits, apart from rounding. If it
// can, an angle that's past a limit by no more than `slack` stops at that limit, and doesn't go
// round.
pub fn Link.nearest_turn(self, angle: F64, from: F64, slack: F64 = 0.0) -> F64 {
  claim if @low <= @high { @low <= result <= @high }

  var nearest = angle
  if @turns_fully() {
    nearest += tau * ((from.clamp(@low, @high) - angle) / tau).round()
    if nearest > @high + slack { nearest -= tau } else if nearest < @low - slack { nearest += tau }
  }

  @limited(nearest)
}

// Unlike `clamp`, this sends a NaN to a limit, so nothing that a search proposes can get past it.
pub inline fn Link.limited(self, angle: F64) -> F64 {
  if angle > @high { @high } else if angle >= @low { angle } else { @low }
}

// What's wrong with an arm's description. A number is the index of a link.
pub type ArmError =
  | no_links
  | bad_mount(Int)
  | bad_axis(Int)
  | bad_limits(Int)
  | bad_speed(Int)
  | bad_body(Int)
  | bad_hand

ArmError is Shown {
  fn text(self) -> Text {
    match self {
      :no_links => "an arm needs at least one link"
      :bad_mount(i) => "link {i}'s mount needs finite numbers and a quaternion that isn't zero"
      :bad_axis(i) => "link {i}'s axis has to be finite and not zero"
      :bad_limits(i) => "link {i}'s limits allow no angle"
      :bad_speed(i) => "link {i}'s speed has to be finite and above zero"
      :bad_body(i) => "link {i}'s body needs finite numbers and no negative radius"
      :bad_hand => "the hand needs finite numbers and a quaternion that isn't zero"
    }
  }
}

pub type Arm { pub readonly links: List<Link>, pub readonly hand: Pose } where links.size > 0
  claim every link in @links { is_direction(link.axis) and is_rigid(link.mount.turn, 1e-14) }
  claim is_rigid(@hand.turn, 1e-14)
  claim every link in @links { link.low <= link.high }
  claim every link in @links {
    every part in link.body { part.is_well_formed() }
  }
  claim every link in @links { link.speed.is_finite() and link.speed > 0.0 }

// `hand` is the frame that has to meet a grasp, given in the last link's frame.
pub fn Arm.new(links: [Link], hand: Pose) -> Arm fails ArmError {
  // Only a description that makes no sense is refused.
  claim succeeds
    == (links.size > 0
      and normalized(hand) is not none
      and every link in links { makes_sense(link) })

  // The limits that a move keeps, and the bodies that clear the shelf, are the caller's own.
  claim if succeeds {
    result.links.size == links.size and every i, link in result.links {
      identical(link, Link { ..links[i], mount: link.mount, axis: link.axis })
    }
  }

  // So is the arm's shape, once its quaternions and axes are scaled to length 1.
  claim if succeeds {
    identical(normalized(hand), some(result.hand))
      and result.links.size == links.size
      and every i, link in result.links {
        identical(normalized(links[i].mount), some(link.mount))
          and identical(direction_of(links[i].axis), some(link.axis))
      }
  }

  if links.is_empty() { fail :no_links }

  var checked = List<Link>()
  for i, link in links {
    mount = normalized(link.mount) else fail :bad_mount(i)
    axis = direction_of(link.axis) else fail :bad_axis(i)
    if not allows_an_angle(link.low, link.high) { fail :bad_limits(i) }
    if not (link.speed.is_finite() and link.speed > 0.0) { fail :bad_speed(i) }
    if not link.body.all(part => part.is_well_formed()) { fail :bad_body(i) }
    checked.push(Link { ..link, mount, axis })
  }

  Arm { links: checked, hand: normalized(hand) else fail :bad_hand }
}

spec fn makes_sense(link: Link) -> Bool {
  normalized(link.mount) is not none
    and link.axis.is_finite()
    and (link.axis.x != 0.0 or link.axis.y != 0.0 or link.axis.z != 0.0)
    and (link.low < link.high or (link.low == link.high and link.low.is_finite()))
    and 0.0 < link.speed < F64.infinity()
    and every part in link.body {
      part.from.is_finite() and part.to.is_finite() and 0.0 <= part.radius < F64.infinity()
    }
}

fn allows_an_angle(low: F64, high: F64) -> Bool {
  low <= high and low < F64.infinity() and high > -F64.infinity()
}

// Returns the length that a search measures distances in, so that it works alike in any unit.
pub fn Arm.scale(self) -> F64 {
  length = @links[1..].sum(link => link.mount.at.length()) + @hand.at.length()
  if length > 0.0 { length } else { 1.0 }
}

// Where each part of an arm is, in the shelf's frame.
pub data Posture { links: List<Pose>, hand: Pose }

// The frame at the end of the first `count` links.
pub spec fn frame_after(arm: Arm, angles: [F64], count: Int) -> Pose {
  if not (0 < count <= min(arm.links.size, angles.size)) { return Pose.identity() }
  link = arm.links[count - 1]
  joint = frame_after(arm, angles, count - 1).times(link.mount)
  Pose { ..joint, turn: joint.turn.times(rotation_about(link.axis, angles[count - 1])) }
}

// The plain forward calculation.
pub fn Arm.posture(self, angles: [F64]) -> Posture {
  require angles.size == @links.size

  claim result.links.size == @links.size
  claim every i, frame in result.links { identical(frame, frame_after(self, angles, i + 1)) }
  claim identical(result.hand, frame_after(self, angles, @links.size).times(@hand))

  var frame = Pose.identity(), frames = List<Pose>()
  frames.reserve(@links.size)
  for i, link in @links {
    invariant identical(frame, frame_after(self, angles, i))

    frame = frame.times(link.mount)
    frame.turn = frame.turn.times(rotation_about(link.axis, angles[i]))
    frames.push(frame)
  }

  Posture { links: frames, hand: frame.times(@hand) }
}

// There's an angle for each joint, and it's one that the joint allows.
pub spec fn keeps_limits(arm: Arm, angles: [F64]) -> Bool {
  angles.size == arm.links.size
    and every i, link in arm.links { link.low <= angles[i] <= link.high }
}

pub fn Arm.is_within_limits(self, angles: [F64]) -> Bool {
  claim result == keeps_limits(self, angles)

  if angles.size != @links.size { return false }
  for i, link in @links {
    if not (link.low <= angles[i] <= link.high) { return false }
  }

  true
}

// Returns the seconds that a move takes if all the joints turn at once, each at its top speed.
pub fn Arm.travel_time(self, from: [F64], to: [F64]) -> F64 {
  require from.size == @links.size, to.size == @links.size

  // No joint would have to go faster than it can.
  claim every i, link in @links { not (result < (to[i] - from[i]).abs() / link.speed) }

  spec has_numbers = every i in 0..@links.size { from[i].is_finite() and not to[i].is_nan() }
  claim if has_numbers { is_travel_time(self, from, to, result) }

  var slowest = 0.0
  for i, link in @links {
    invariant if i == 0 { slowest == 0.0 }
    invariant if has_numbers and i > 0 {
      every j in 0..i { slowest >= (to[j] - from[j]).abs() / @links[j].speed }
        and any j in 0..i { slowest == (to[j] - from[j]).abs() / @links[j].speed }
    }

    slowest = max(slowest, (to[i] - from[i]).abs() / link.speed)
  }

  slowest
}

// Every joint can make the move in this time, and the slowest needs all of it.
pub spec fn is_travel_time(arm: Arm, from: [F64], to: [F64], seconds: F64) -> Bool {
  from.size == arm.links.size
    and to.size == arm.links.size
    and every i, link in arm.links { seconds >= (to[i] - from[i]).abs() / link.speed }
    and any i, link in arm.links { seconds == (to[i] - from[i]).abs() / link.speed }
}
