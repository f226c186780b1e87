// A group's members get exactly the answers of the plain check.
import math { pi }
import random { Rng }
import ../solver/arm { Arm }
import ../solver/geometry { Pose }
import ../solver/goal { miss }
import ../solver/group { Frames, Members, group_size, has_member, numbers_by }
import ../solver/group_contact { Obstacles, Scratch }
import ../solver/group_posture { misses, place_links }
import ../solver/shelf { Bounds, Contact, Shelf }
import ./helpers/samples {
  any_angles, any_boxes, any_links, any_point, any_pose, grid_arm, grid_boxes,
}

fn bits_of(pose: Pose) -> List<u64> {
  pose.turn.parts.map(part => part.bits()) + [pose.at.x, pose.at.y, pose.at.z].map(x => x.bits())
}

fn expect_plain_check(edit rng: Rng, arm: Arm, shelf: Shelf, poses: [List<F64>]) {
  var frames = List.filled(arm.links.size + 1, Frames {}), targets = Frames {}
  place_links(arm, List.filled_by(arm.links.size, j => numbers_by(k => poses[k][j])), edit frames)
  for k in 0..group_size { targets.put(k, any_pose(edit rng, 1.0)) }
  off_by = misses(frames[arm.links.size], targets)

  members = Members(rng.below(256) | rng.below(256))
  var scratch = Scratch {}, contacts = [Contact { link: 0, box: 0 }; group_size]
  touching = Obstacles.new(shelf).find_contacts(arm, frames, members, edit scratch, edit contacts)

  for k in 0..group_size {
    posture = arm.posture(poses[k])
    expect frames.map(frame => bits_of(frame.get(k)))
      == (posture.links + [posture.hand]).map(bits_of)

    expected = miss(posture.hand, targets.get(k))
    expect off_by.get(k).distance.bits() == expected.distance.bits()
    expect off_by.get(k).angle.bits() == expected.angle.bits()

    contact = if has_member(members, k) { shelf.contact(arm, posture) } else { none }
    expect has_member(touching, k) == (contact is not none)
    if contact is some(plain) { expect contacts[k] == plain }
  }
}

test "crooked arms among a few boxes, or among many small ones" (seed: u32) {
  var rng = random.new(seed)
  arm = Arm.new(any_links(edit rng), any_pose(edit rng, 0.2))
  specks = List.filled_by([0, 0, 8, 63, 64, 150][rng.below(6)], _ => {
    low = any_point(edit rng, 1.0)
    Bounds { low, high: low + 0.02 }
  })

  shelf = Shelf.new(specks + any_boxes(edit rng), 0.05 * rng.float())
  poses = List.filled_by(group_size, _ => any_angles(edit rng, arm.links))
  expect_plain_check(edit rng, arm, shelf, poses)
}

test "arms on a grid, whose parts lie along boxes and just touch them" (seed: u32) {
  var rng = random.new(seed)
  arm = grid_arm(edit rng)
  poses = List.filled_by(group_size, _ => arm.links.map(_ => [0.0, 0.0, 0.0, pi][rng.below(4)]))
  shelf = Shelf.new(grid_boxes(edit rng))
  expect_plain_check(edit rng, arm, shelf, poses)
}

test "parts and angles so large that they overflow" (seed: u32) {
  var rng = random.new(seed)
  sizes = [1.0, 1.0, 1.0, 1e-200, 1e160, F64.max_value()]
  var links = any_links(edit rng)
  for edit link in links {
    for edit part in link.body {
      part.to = any_point(edit rng, 1.0) * sizes[rng.below(6)]
      if rng.chance(0.1) { part.radius = sizes[rng.below(6)] }
    }
  }

  var poses = List.filled_by(group_size, _ => any_angles(edit rng, links))
  poses[rng.below(group_size)][0] = 1e17
  shelf = Shelf.new(any_boxes(edit rng), if rng.chance(0.1) { F64.max_value() } else { 0.0 })
  expect_plain_check(edit rng, Arm.new(links, Pose.identity()), shelf, poses)
}
