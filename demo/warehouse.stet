// An arm, a shelf and some grasps, measured in meters. The shelf is ahead along x, and z is up.
import reach { Arm, Bounds, Capsule, Link, Point, Pose, Rotation, Shelf, offset }
import vectors { vec3 }

const x_axis = vec3(1.0, 0.0, 0.0)
const y_axis = vec3(0.0, 1.0, 0.0)
const z_axis = vec3(0.0, 0.0, 1.0)

// The joints' angles when the arm is folded back from the shelf.
pub const resting = [0.0, -0.6, 0.6, 0.0, 0.5, 0.0]

// The hand comes straight at a grasp from 20 cm behind it.
pub const approach = x_axis * 0.2

// A waist, a shoulder, an elbow and a wrist with three joints, on a pedestal.
pub fn arm() -> Arm {
  Arm.new(
    [
      link(offset(0.0, 0.0, 0.3), z_axis, 170.0, 2.0, z_axis * 0.2, 0.09),
      link(offset(0.0, 0.0, 0.2), y_axis, 110.0, 2.0, z_axis * 0.55, 0.06),
      link(offset(0.0, 0.0, 0.55), y_axis, 100.0, 2.5, x_axis * 0.2, 0.05),
      link(offset(0.2, 0.0, 0.0), x_axis, 190.0, 4.0, x_axis * 0.35, 0.04),
      link(offset(0.35, 0.0, 0.0), y_axis, 120.0, 4.0, x_axis * 0.08, 0.04),
      link(offset(0.08, 0.0, 0.0), x_axis, 360.0, 6.0, x_axis * 0.1, 0.03),
    ],
    offset(0.15, 0.0, 0.0),
  )
}

// A link whose joint turns by `degrees` each way, and whose body runs from the joint to `end`.
fn link(mount: Pose, axis: Point, degrees: F64, speed: F64, end: Point, radius: F64) -> Link {
  limit = degrees.to_radians()
  body = Capsule { from: Point.zero(), to: end, radius }
  Link { mount, axis, low: -limit, high: limit, speed, body: [body] }
}

// The floor, and a rack with three rows of three bins. The arm keeps 5 mm away from them.
pub fn shelf() -> Shelf {
  var boxes: List<Bounds> = [
    Bounds { low: vec3(-2.0, -2.0, -0.1), high: vec3(2.0, 2.0, 0.0) },
    Bounds { low: vec3(1.2, -0.76, 0.0), high: vec3(1.22, 0.76, 1.42) },
  ]

  for z in [0.2, 0.6, 1.0, 1.4] {
    boxes.push(Bounds { low: vec3(0.75, -0.76, z), high: vec3(1.2, 0.76, z + 0.02) })
  }

  for y in [-0.76, -0.26, 0.24, 0.74] {
    boxes.push(Bounds { low: vec3(0.75, y, 0.0), high: vec3(1.2, y + 0.02, 1.42) })
  }

  Shelf.new(boxes, clearance: 0.005)
}

// Returns 140 ways to grip an item: from 7 sides, at 5 slopes, with 4 turns of the hand.
pub fn grasps_of(item: Point) -> List<Pose> {
  var grasps = List<Pose>()
  for side in -3..=3 {
    for slope in -1..=3 {
      for roll in 0..4 {
        turn =
          about(z_axis, 30 * side).times(about(y_axis, 30 * slope)).times(about(x_axis, 90 * roll))
        grasps.push(Pose { turn, at: item })
      }
    }
  }

  grasps
}

fn about(axis: Point, degrees: Int) -> Rotation {
  Rotation.from_rotation_vector(axis * F64(degrees).to_radians())
}

// The same product is in three bins, and any one of them will do.
pub fn grasps() -> List<Pose> {
  [vec3(0.85, 0.05, 0.7), vec3(0.88, -0.45, 0.3), vec3(0.9, 0.4, 1.1)].flat_map(
    item => grasps_of(item)
  )
}
