// A leg is only clear if the arm clears the shelf at every moment of it.
import random
import vectors { vec3 }
import ../solver/arm { Arm, Link }
import ../solver/geometry { Capsule, Point, offset }
import ../solver/leg { drifts, leg_contact }
import ../solver/shelf { Bounds, Contact, Shelf }
import ./helpers/samples {
  any_angles, any_boxes, any_links, any_pose, between, flat_arm, flat_link, nearby, post,
}
import ./model

// One endless joint, whose body is a point that's 1 from its axis.
fn needle() -> Arm {
  tip = Capsule { from: vec3(1.0, 0.0, 0.0), to: vec3(1.0, 0.0, 0.0), radius: 0.0 }
  Arm.new(
    [Link { ..flat_link(0.0, -F64.infinity(), F64.infinity()), body: [tip] }],
    offset(1.0, 0.0, 0.0),
  )
}

// A box with no thickness, along the x axis.
fn sheet(from: F64, clearance: F64 = 0.0) -> Shelf {
  Shelf.new([Bounds { low: vec3(from, 0.0, -1.0), high: vec3(2.0, 0.0, 1.0) }], clearance)
}

test "a point can't slip through a sheet, at any moment of a leg" (seed: u32) {
  var rng = random.new(seed)
  (from, to) = (-(10.0.pow(between(edit rng, -9.0, 1.0))), 10.0.pow(between(edit rng, -9.0, 1.0)))
  edge = each(0.5, 1.0 - 1e-12)
  expect leg_contact(needle(), sheet(edge), [from], [to]) == Contact { link: 0, box: 0 }
}

test "a part can't slip through a sheet because its squared length is too large or small" {
  size = each(1e-200, 1e200)
  tip = Capsule { from: vec3(size, 0.0, 0.0), to: vec3(size, 0.0, 0.0), radius: 0.0 }
  arm = Arm.new([Link { ..flat_link(0.0), body: [tip] }], offset(1.0, 0.0, 0.0))
  box = Bounds { low: vec3(0.5, 0.0, -1.0) * size, high: vec3(2.0, 0.0, 1.0) * size }
  expect leg_contact(arm, Shelf.new([box]), [-0.7], [1.0]) is not none
}

test "a leg keeps the clearance, and is clear if it has a thousandth to spare" {
  expect leg_contact(needle(), sheet(1.1, 0.1 + 1e-9), [-0.7], [1.0]) is not none
  expect leg_contact(needle(), sheet(1.1, 0.1 - 1e-3), [-0.7], [1.0]) is none
}

test "a leg that goes nowhere is as clear as its pose" {
  expect leg_contact(needle(), sheet(0.5), [0.0], [0.0]) is not none
  expect leg_contact(needle(), sheet(0.5), [0.1], [0.1]) is none
}

test "an arm can slide just above a table" {
  table = Bounds { low: vec3(-9.0, -9.0, -1.0), high: vec3(9.0, 9.0, -0.0531) }
  expect leg_contact(flat_arm(), Shelf.new([table]), [-3.0, 1.0, 2.0], [3.0, -1.0, 0.0]) is none
}

test "a leg of whole turns isn't taken for one that goes nowhere" {
  expect leg_contact(needle(), sheet(0.5), [1.0], [1.0 + 4.0 * 3.141592653589793]) is not none
  expect leg_contact(needle(), sheet(1.002), [1.0], [1000.0]) is none
}

test "a leg of countless turns gets an answer" {
  far = each(1e9, 1e15, 1e17, F64.max_value())
  expect leg_contact(needle(), sheet(0.5), [-far], [far]) is not none
  expect leg_contact(needle(), Shelf.new([]), [-far], [far]) is none

  // Beyond 2e16 radians, the plain check can't place the arm, and so takes it to touch any box.
  expect (leg_contact(needle(), Shelf.new([post(9.0, 0.0)]), [far], [0.0]) is none) == (far < 2e16)
}

test "no part moves further than its link's drift, by the model" (seed: u32) {
  var rng = random.new(seed)
  links = any_links(edit rng)
  arm = Arm.new(links, any_pose(edit rng, 0.2))
  from = any_angles(edit rng, links)
  to = nearby(edit rng, from)
  most = drifts(arm, List.filled_by(links.size, i => (to[i] - from[i]).abs()))
  (before, after) = (model.frames(links, arm.hand, from), model.frames(links, arm.hand, to))
  for i, link in links {
    for end in link.body.flat_map(part => [part.from, part.to]) {
      expect model.distance(model.moved(before[i], end), model.moved(after[i], end))
        <= most[i] + 1e-12
    }
  }
}

test "a speck that a crooked arm passes through blocks its leg" (seed: u32) {
  var rng = random.new(seed)
  links = any_links(edit rng).map(link => {
    Link { ..link, body: link.body.map(part => Capsule { ..part, radius: 0.0 }) }
  })

  arm = Arm.new(links, any_pose(edit rng, 0.2))
  (from, to) = (any_angles(edit rng, links), any_angles(edit rng, links))
  frames = model.frames(links, arm.hand, model.moments(from, to, 997)[rng.below(998)])
  for i, link in links {
    for part in link.body {
      placed = model.moved(frames[i], part.from.mix(part.to, F64(rng.below(3)) / 2.0))
      speck = Point { x: placed[0][3], y: placed[1][3], z: placed[2][3] }
      shelf = Shelf.new([Bounds { low: speck, high: speck }], 1e-9)
      expect leg_contact(arm, shelf, from, to) is not none
    }
  }
}

test "a crooked arm's leg is only blocked by a box that the named link comes near" (seed: u32) {
  set_time_limit(120s)

  var rng = random.new(seed)
  links = any_links(edit rng)
  (arm, boxes) = (Arm.new(links, any_pose(edit rng, 0.2)), any_boxes(edit rng))
  from = any_angles(edit rng, links)
  to = nearby(edit rng, from)
  Contact { link, box } = leg_contact(arm, Shelf.new(boxes, 0.01), from, to) else return

  // The model only sees some moments, and the link may come this much nearer between them.
  unseen = drifts(arm, List.filled_by(links.size, i => (to[i] - from[i]).abs() / 1000.0))[link]
  expect model.moments(from, to, 500).any(angles => {
    frame = model.frames(links, arm.hand, angles)[link]
    model.gap(links[link], frame, boxes[box]) < 0.01 + 1e-3 * arm.scale() + unseen
  })
}
