// A shift of picks, as a warehouse would ask for them. Lengths are in meters, the rack is ahead
// along x, and z is up.
import math { pi, tau }
import random { Rng }
import reach { Arm, Bounds, Capsule, Link, Point, Pose, Rotation, Shelf, offset }
import vectors { vec3 }

const x_axis = vec3(1.0, 0.0, 0.0)
const y_axis = vec3(0.0, 1.0, 0.0)
const z_axis = vec3(0.0, 0.0, 1.0)

// Where each bin's left side and floor are. A bin is 0.48 wide and 0.38 high.
const bin_sides = [-0.74, -0.24, 0.26]
const bin_floors = [0.22, 0.62, 1.02]

// A waist, a shoulder, an elbow and a wrist with three joints. The hand points along x.
pub fn six_joint_arm() -> Arm {
  Arm.new(
    [
      link(offset(0.0, 0.0, 0.3), z_axis, -170.0, 170.0, 2.0, [rod(z_axis * 0.2, 0.09)]),
      link(offset(0.05, 0.0, 0.2), y_axis, -100.0, 120.0, 2.0, [
        rod(z_axis * 0.55, 0.06),
        across(y_axis * 0.08, 0.08),
      ]),
      link(offset(0.0, 0.0, 0.55), y_axis, -110.0, 80.0, 2.5, [
        rod(x_axis * 0.2, 0.05),
        across(y_axis * 0.06, 0.06),
      ]),
      link(offset(0.2, 0.0, 0.03), x_axis, -190.0, 190.0, 4.0, [
        rod(x_axis * 0.35, 0.04),
        Capsule { from: vec3(0.0, 0.0, 0.05), to: vec3(0.25, 0.0, 0.05), radius: 0.015 },
      ]),
      link(offset(0.35, 0.0, 0.0), y_axis, -120.0, 120.0, 4.0, [rod(x_axis * 0.08, 0.04)]),
      link(offset(0.08, 0.0, 0.0), x_axis, -360.0, 360.0, 6.0, gripper(x_axis)),
    ],
    offset(0.16, 0.0, 0.0),
  )
}

// Seven joints that roll and bend in turn. It stands straight up at angle 0.
pub fn seven_joint_arm() -> Arm {
  Arm.new(
    [
      link(offset(0.0, 0.0, 0.35), z_axis, -170.0, 170.0, 1.7, [rod(z_axis * 0.2, 0.08)]),
      link(offset(0.0, 0.0, 0.2), y_axis, -120.0, 120.0, 1.7, [
        rod(z_axis * 0.25, 0.07),
        across(y_axis * 0.07, 0.07),
      ]),
      link(offset(0.0, 0.0, 0.25), z_axis, -170.0, 170.0, 1.8, [rod(z_axis * 0.27, 0.06)]),
      link(offset(0.04, 0.0, 0.27), y_axis, -20.0, 150.0, 2.3, [
        rod(z_axis * 0.22, 0.05),
        across(y_axis * 0.06, 0.06),
      ]),
      link(offset(-0.04, 0.0, 0.22), z_axis, -170.0, 170.0, 2.4, [
        rod(z_axis * 0.26, 0.04),
        Capsule { from: vec3(0.0, 0.05, 0.05), to: vec3(0.0, 0.05, 0.22), radius: 0.02 },
      ]),
      link(offset(0.0, 0.0, 0.26), y_axis, -120.0, 120.0, 3.1, [
        rod(z_axis * 0.08, 0.04),
        across(y_axis * 0.03, 0.04),
      ]),
      link(offset(0.0, 0.0, 0.08), z_axis, -175.0, 175.0, 3.1, gripper(z_axis)),
    ],
    Pose { turn: about(y_axis, -pi / 2.0), at: z_axis * 0.16 },
  )
}

// The limits are in degrees.
fn link(mount: Pose, axis: Point, low: F64, high: F64, speed: F64, body: [Capsule]) -> Link {
  Link { mount, axis, low: low.to_radians(), high: high.to_radians(), speed, body }
}

fn rod(end: Point, radius: F64) -> Capsule { Capsule { from: Point.zero(), to: end, radius } }

fn across(end: Point, radius: F64) -> Capsule { Capsule { from: -end, to: end, radius } }

// A palm and two fingers.
fn gripper(ahead: Point) -> List<Capsule> {
  [rod(ahead * 0.08, 0.035)] + [-0.035, 0.035].map(y => {
    Capsule { from: ahead * 0.08 + y_axis * y, to: ahead * 0.16 + y_axis * y, radius: 0.008 }
  })
}

fn about(axis: Point, angle: F64) -> Rotation { Rotation.from_rotation_vector(axis * angle) }

// The floor, a rack with three rows of three bins, and the stock in them: 40 boxes in all.
pub fn rack() -> Shelf {
  var boxes: List<Bounds> = [
    Bounds { low: vec3(-2.0, -2.0, -0.1), high: vec3(2.0, 2.0, 0.0) },
    Bounds { low: vec3(1.2, -0.76, 0.0), high: vec3(1.22, 0.76, 1.42) },
  ]

  for z in [0.2, 0.6, 1.0, 1.4] {
    boxes.push(Bounds { low: vec3(0.75, -0.76, z), high: vec3(1.2, 0.76, z + 0.02) })
  }

  for y in [-0.76, -0.26, 0.24, 0.74] {
    boxes.push(Bounds { low: vec3(0.75, y, 0.0), high: vec3(1.2, y + 0.02, 1.42) })
  }

  var rng = random.new(1)
  for floor in bin_floors {
    for side in bin_sides {
      spots = [
        vec3(0.8, 0.01, 0.0),
        vec3(0.84, 0.39, 0.0),
        vec3(1.1, 0.1, 0.0),
        vec3(1.1, 0.3, 0.0),
      ]
      for spot in spots[..if side == -0.24 { 4 } else { 3 }] {
        low = spot + vec3(0.0, side, floor)
        boxes.push(Bounds { low, high: low + vec3(0.09, 0.08, between(edit rng, 0.06, 0.2)) })
      }
    }
  }

  Shelf.new(boxes, clearance: 0.005)
}

// Small boxes all over the rack, as a depth camera would report them.
pub fn voxels(edit rng: Rng, count: Size) -> Shelf {
  Shelf.new(List.filled_by(count, _ => {
    low = vec3(0.9 + rng.float(), 3.0 * rng.float() - 1.5, 2.0 * rng.float())
    Bounds { low, high: low + 0.01 }
  }))
}

pub fn between(edit rng: Rng, low: F64, high: F64) -> F64 { low + (high - low) * rng.float() }

// Returns angles from the middle half of each joint's range.
pub fn present_pose(edit rng: Rng, arm: Arm) -> List<F64> {
  arm.links.map(link => link.low + (link.high - link.low) * between(edit rng, 0.25, 0.75))
}

// Returns 50 grasps for each item, which lean in 10 ways and roll in 5.
pub fn grasps(edit rng: Rng, items: Int = 10) -> List<Pose> {
  var poses = List<Pose>()
  for _ in 0..items {
    at = vec3(
      between(edit rng, 0.8, 1.06),
      bin_sides[rng.below(3)] + between(edit rng, 0.12, 0.36),
      bin_floors[rng.below(3)] + between(edit rng, 0.04, 0.16),
    )

    first_roll = between(edit rng, 0.0, tau)
    rolls = List.filled_by(5, i => about(x_axis, first_roll + F64(i) * tau / 5.0))
    for _ in 0..10 {
      lean = about(z_axis, between(edit rng, -0.7, 0.7))
        .times(about(y_axis, between(edit rng, -0.2, 0.9)))
      for roll in rolls { poses.push(Pose { turn: lean.times(roll), at }) }
    }
  }

  poses
}
