// An arm, restated so that the lanes have the least to do and F32 is precise enough for it:
// - The first joint is at the origin, and the arm is 1 long.
// - Every joint turns about its frame's z axis.
// - Every angle is measured from a center, and stays within half a turn of it.
import math { tau }
import vectors { Vec3 }
import extra/space { Quat }
import ./arm { Arm, Link }
import ./geometry { Point, Pose, Rotation, rotation_about, turn_from_z }

pub type LanePose = space.Pose<F32>

// At an angle a, the joint's frame is turned by `by_cos * cos(a / 2) + by_sin * sin(a / 2)`, and
// its limits are `-limit` and `limit`. `next` is where the next joint, or the hand, is in that
// frame.
pub data Joint { by_cos: Quat<F32>, by_sin: Quat<F32>, limit: F32, next: Vec3<F32> }

pub inline fn Joint.turns_fully(self) -> Bool { @limit == F32(tau) }

pub type Chain {
  pub readonly joints: List<Joint>,
  centers: List<F64>,
  origin: Point,
  scale: F64,
  // Turns the hand's frame into the last joint's.
  hand_to_joint: Rotation,
} where centers.size == joints.size

// A joint that turns fully is centered on its angle in `present`.
pub fn Chain.new(arm: Arm, present: [F64]) -> Chain {
  require present.size == arm.links.size

  claim result.joints.size == arm.links.size

  scale = arm.scale()
  var joints = List<Joint>(), centers = List<F64>()

  // Turns z onto a link's axis. Each link's mount begins by undoing that of the link before.
  var upright = Rotation.identity()
  for i, link in arm.links {
    center = if link.turns_fully() { present[i] } else { link.low + half_range(link) }
    mount = upright.inverse().times(link.mount.turn).times(rotation_about(link.axis, center))
    upright = turn_from_z(link.axis)
    by_cos = mount.times(upright)
    next = if i + 1 < arm.links.size { arm.links[i + 1].mount.at } else { arm.hand.at }

    centers.push(center)
    joints.push(Joint {
      by_cos: by_cos.to_f32(),
      by_sin: by_cos.times(Rotation { parts: [0.0, 0.0, 1.0, 0.0] }).to_f32(),
      limit: lane_limit(link),
      next: (upright.inverse().rotate(next) / scale).to_f32(),
    })
  }

  origin = arm.links[0].mount.at
  Chain { joints, centers, origin, scale, hand_to_joint: arm.hand.turn.inverse().times(upright) }
}

fn half_range(link: Link) -> F64 { (link.high - link.low) / 2.0 }

// The lanes wrap an angle at half a turn, so it's never left at a limit of a whole one. A real
// limit is rounded outward, so that a joint that's left at it is still there when it's back in F64.
fn lane_limit(link: Link) -> F32 {
  F32(if link.turns_fully() { tau } else { half_range(link) * (1.0 + F64(F32.epsilon())) })
}

// Returns where the hand has to be, and which way the last joint's frame has to face.
pub fn Chain.lane_target(self, target: Pose) -> LanePose {
  Pose { turn: target.turn.times(@hand_to_joint), at: (target.at - @origin) / @scale }.to_f32()
}

pub fn Chain.lane_angle(self, joint: Int, angle: F64) -> F32 {
  require 0 <= joint < @joints.size

  turned = angle - @centers[joint]
  F32(if @joints[joint].turns_fully() { turned - tau * (turned / tau).round() } else { turned })
}

// The result may be past a limit by a rounding, or by whole turns. `Link.nearest_turn` undoes both.
pub fn Chain.arm_angle(self, joint: Int, angle: F32) -> F64 {
  require 0 <= joint < @joints.size

  @centers[joint] + F64(angle)
}
