// The plain forward calculation, for a group of poses at once. Each member gets the same F64
// operations in the same order as in arm.stet and goal.stet, so its answers are exactly theirs.
import ./arm { Arm, frame_after }
import ./geometry { Rotation, rotation_about }
import ./goal { Miss, gap_length, miss }
import ./group { Frames, Member, Numbers, Turns, group_size, numbers_by, product }

// One member's angle for each link.
pub spec fn angles_of(angles: [Numbers], k: Member) -> [F64] { angles.map(row => row[k]) }

// Works out each link's frame, and then the hand's, from the angles of each link.
pub simd fn place_links(arm: Arm, angles: [Numbers], edit frames: [Frames]) {
  require angles.size == arm.links.size, frames.size == angles.size + 1

  claim every k in 0..group_size {
    every i in 0..angles.size {
      identical(frames[i].get(k), frame_after(arm, angles_of(angles, k), i + 1))
    }
  }

  claim every k in 0..group_size {
    identical(
      frames[angles.size].get(k),
      frame_after(arm, angles_of(angles, k), angles.size).times(arm.hand),
    )
  }

  for i, link in arm.links {
    invariant every j in 0..i {
      every k in 0..group_size {
        identical(frames[j].turn.get(k), rotation_about(arm.links[j].axis, angles[j][k]))
      }
    }

    half = numbers_by(k => angles[i][k] / 2.0)
    (sin, cos) = (numbers_by(k => half[k].sin()), numbers_by(k => half[k].cos()))
    for k in 0..group_size { frames[i].turn.axis.put(k, link.axis * sin[k]) }
    frames[i].turn.w = cos
  }

  var frame = Frames {}
  for i, link in arm.links {
    invariant every j in i..angles.size {
      every k in 0..group_size {
        identical(frames[j].turn.get(k), rotation_about(arm.links[j].axis, angles[j][k]))
      }
    }

    invariant every k in 0..group_size {
      identical(frame.get(k), frame_after(arm, angles_of(angles, k), i))
    }

    invariant every k in 0..group_size {
      every j in 0..i {
        identical(frames[j].get(k), frame_after(arm, angles_of(angles, k), j + 1))
      }
    }

    frame.carry(link.mount)
    for k in 0..group_size {
      frame.turn.put(k, product(frame.turn.get(k), frames[i].turn.get(k)))
    }

    for k in 0..group_size { frames[i].put(k, frame.get(k)) }
  }

  frame.carry(arm.hand)
  for k in 0..group_size { frames[arm.links.size].put(k, frame.get(k)) }
}

// How far each member's hand is from its target, and the turn that's between them.
pub type Misses { distance: Numbers, turn: Turns }

pub simd fn misses(hands: Frames, targets: Frames) -> Misses {
  claim every k in 0..group_size { identical(result.get(k), miss(hands.get(k), targets.get(k))) }

  var turn = Turns {}
  for k in 0..group_size {
    [x, y, z, w] = hands.turn.get(k).parts
    turn.put(k, product(targets.turn.get(k), Rotation { parts: [-x, -y, -z, w] }))
  }

  Misses { distance: numbers_by(k => gap_length(targets.at.get(k) - hands.at.get(k))), turn }
}

pub fn Misses.get(self, k: Member) -> Miss {
  Miss { distance: @distance[k], angle: gap_length(@turn.get(k).to_rotation_vector()) }
}
