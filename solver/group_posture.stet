// The plain forward calculation, for a group of poses at once. Each member gets the same F64
// operations in the same order as in arm.stet and goal.stet, so its answers are exactly theirs.
import ./arm { Arm }
import ./geometry { Rotation }
import ./goal { Miss }
import ./group { Frames, Member, Numbers, Turns, group_size, numbers_by, product }

// Works out each link's frame, and then the hand's, from the angles of each link.
pub simd fn place_links(arm: Arm, angles: [Numbers], edit frames: [Frames]) {
  require angles.size == arm.links.size, frames.size == angles.size + 1

  for i, link in arm.links {
    half = numbers_by(k => angles[i][k] / 2.0)
    (sin, cos) = (numbers_by(k => half[k].sin()), numbers_by(k => half[k].cos()))
    for k in 0..group_size { frames[i].turn.axis.put(k, link.axis * sin[k]) }
    frames[i].turn.w = cos
  }

  var frame = Frames {}
  for i, link in arm.links {
    frame.carry(link.mount)
    for k in 0..group_size {
      frame.turn.put(k, product(frame.turn.get(k), frames[i].turn.get(k)))
    }

    for k in 0..group_size { frames[i].put(k, frame.get(k)) }
  }

  frame.carry(arm.hand)
  for k in 0..group_size { frames[arm.links.size].put(k, frame.get(k)) }
}

// How far each member's hand is from its target, and the turn that's between them.
pub type Misses { distance: Numbers, turn: Turns }

pub simd fn misses(hands: Frames, targets: Frames) -> Misses {
  var turn = Turns {}
  for k in 0..group_size {
    [x, y, z, w] = hands.turn.get(k).parts
    turn.put(k, product(targets.turn.get(k), Rotation { parts: [-x, -y, -z, w] }))
  }

  Misses { distance: numbers_by(k => (targets.at.get(k) - hands.at.get(k)).length()), turn }
}

pub fn Misses.get(self, k: Member) -> Miss {
  Miss { distance: @distance[k], angle: @turn.get(k).to_rotation_vector().length() }
}
