// The arm of README.md's example, and the poses and boxes that the tests try it with.
import reach { Arm, Bounds, Capsule, Link, Options, Shelf, offset }
import vectors { vec3 }

pub const start = [0.5, -1.0, 0.5]
pub const ahead = [offset(1.0, 0.0, 0.0)]
pub const forward = vec3(0.2, 0.0, 0.0)
pub const no_approach = vec3(0.0, 0.0, 0.0)
pub const hundredths = Options { resolution: 0.01 }

pub fn link(after: F64, low: F64 = -2.5, high: F64 = 2.5) -> Link {
  body = Capsule { from: vec3(0.0, 0.0, 0.0), to: vec3(0.4, 0.0, 0.0), radius: 0.03 }
  Link {
    mount: offset(after, 0.0, 0.0),
    axis: vec3(0.0, 0.0, 1.0),
    low,
    high,
    speed: 2.0,
    body: [body],
  }
}

pub fn arm_of(links: [Link] = [link(0.0), link(0.4), link(0.4)]) -> Arm {
  Arm.new(links, offset(0.4, 0.0, 0.0))
}

pub fn box(x1: F64, y1: F64, x2: F64, y2: F64) -> Bounds {
  Bounds { low: vec3(x1, y1, -1.0), high: vec3(x2, y2, 1.0) }
}

// From this pose, `in_the_way` blocks the direct swing to `ahead`.
pub const raised = [1.5, 0.0, 0.0]

pub fn in_the_way() -> Shelf { Shelf.new([box(0.5, 0.8, 0.6, 0.9)]) }

// The hand fits into this at (1, 0.3), with 1 cm to spare on each side.
pub fn slot() -> Shelf {
  Shelf.new([box(0.9, 0.34, 1.2, 0.4), box(0.9, 0.2, 1.2, 0.26)])
}
