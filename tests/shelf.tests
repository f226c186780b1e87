import math { pi }
import random
import vectors { vec3 }
import ../solver/arm { Arm, Link }
import ../solver/geometry { Capsule, Point, Pose }
import ../solver/shelf { Bounds, Contact, Shelf }
import ./helpers/samples { any_angles, any_boxes, any_links, any_point, flat_arm, flat_link, post }
import ./model

const cube = Bounds { low: vec3(0.0, 0.0, 0.0), high: vec3(1.0, 1.0, 1.0) }

fn link_of(from: Point, to: Point, radius: F64) -> Link {
  Link { ..flat_link(0.0), body: [Capsule { from, to, radius }] }
}

fn touches(link: Link, box: Bounds, clearance: F64 = 0.0) -> Bool {
  arm = Arm.new([link], Pose.identity())
  Shelf.new([box], clearance).contact(arm, arm.posture([0.0])) is not none
}

test "a contact names the link and the box" {
  arm = flat_arm()
  shelf = Shelf.new([post(0.0, 2.0), post(-2.0, 0.0), post(1.5, 0.0)])
  expect shelf.contact(arm, arm.posture([0.0, 0.0, 0.0])) == Contact { link: 1, box: 2 }
  expect shelf.contact(arm, arm.posture([-1.0, 0.0, 0.0])) is none
}

test "just touching is a contact" {
  (from, to) = (vec3(-1.0, 0.5, 1.25), vec3(2.0, 0.5, 1.25))
  expect touches(link_of(from, to, 0.25), cube)
  expect touches(link_of(from, to, 0.125), cube, clearance: 0.125)
  expect not touches(link_of(from, to, 0.125), cube, clearance: 0.1249)
}

test "a capsule is round where it passes an edge, and a ball where it meets a corner" {
  (from, to) = (vec3(3.0, 0.0, 0.5), vec3(0.0, 3.0, 0.5))
  expect not touches(link_of(from, to, 0.707), cube)
  expect touches(link_of(from, to, 0.708), cube)

  center = vec3(2.0, 2.0, 2.0)
  expect not touches(link_of(center, center, 1.732), cube)
  expect touches(link_of(center, center, 1.733), cube)
}

test "a link that's wholly inside a box touches it" {
  expect touches(link_of(vec3(0.4, 0.5, 0.5), vec3(0.6, 0.5, 0.5), 0.01), cube)
}

test "a part so long that its end overflows still touches a box that it runs through" {
  (near, far) = (vec3(0.0, 0.0, 0.0), vec3(F64.max_value(), 0.0, 0.0))
  arm = Arm.new([each(link_of(near, far, 0.1), link_of(far, near, 0.1))], Pose.identity())
  expect Shelf.new([post(0.0, 2.0)]).contact(arm, arm.posture([pi / 2.0])) is not none
}

test "a ball so small that its squared gap loses digits still touches a box that it overlaps" {
  center = vec3(-2.6e-162, -2.6e-162, 0.5)
  expect touches(link_of(center, center, 3.9e-162), cube)
}

test "a wire can't slip through a sheet" (seed: u32) {
  var rng = random.new(seed)
  sheet = Bounds { low: vec3(-2.0, -2.0, 0.1), high: vec3(2.0, 2.0, 0.1) }
  above = any_point(edit rng, 1.0) + vec3(0.0, 0.0, 1.2)
  below = any_point(edit rng, 1.0) - vec3(0.0, 0.0, 1.0)
  expect touches(link_of(above, below, 0.0), sheet)
}

test "a capsule touches a box at just the radius that the model finds" (seed: u32) {
  var rng = random.new(seed)
  for _ in 0..10 {
    from = any_point(edit rng, 3.0)
    far = any_point(edit rng, 3.0)

    // Many of the segments are parallel to a face or an edge.
    to = vec3(
      if rng.chance(0.3) { from.x } else { far.x },
      if rng.chance(0.3) { from.y } else { far.y },
      far.z,
    )
    room = model.gap(link_of(from, to, 0.0), model.matrix_of(Pose.identity()), cube)
    expect touches(link_of(from, to, room + 1e-8), cube)
    if room > 1e-4 { expect not touches(link_of(from, to, room - 1e-8), cube) }
  }
}

test "a capsule that overlaps a box touches it in every unit" (seed: u32) {
  var rng = random.new(seed)
  (from, to) = (any_point(edit rng, 3.0), any_point(edit rng, 3.0))
  radius = model.gap(link_of(from, to, 0.0), model.matrix_of(Pose.identity()), cube) + 1e-8
  for power in -307..=307 {
    unit = 10.0.pow(F64(power))
    box = Bounds { low: cube.low * unit, high: cube.high * unit }
    expect touches(link_of(from * unit, to * unit, radius * unit), box)
  }
}

test "a whole arm touches a shelf just when the model says so" (seed: u32) {
  var rng = random.new(seed)
  links = any_links(edit rng)
  angles = any_angles(edit rng, links)
  boxes = any_boxes(edit rng)
  clearance = 0.1 * rng.float()

  arm = Arm.new(links, Pose.identity())
  frames = model.frames(links, Pose.identity(), angles)
  if Shelf.new(boxes, clearance).contact(arm, arm.posture(angles)) is some(contact) {
    expect model.gap(links[contact.link], frames[contact.link], boxes[contact.box]) <= clearance
  } else {
    expect model.least_gap(links, frames, boxes) > clearance
  }
}

test "a shelf that makes no sense is refused" {
  expect Shelf.new([cube, Bounds { low: cube.high, high: cube.low }]) fails :bad_box(1)
  for bad in [-0.1, F64.nan(), F64.infinity()] {
    expect Shelf.new([Bounds { ..cube, high: vec3(1.0, 1.0, bad) }]) fails :bad_box(0)
    expect Shelf.new([cube], bad) fails :bad_clearance
  }
}
