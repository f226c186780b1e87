// Checks an approach as it will be driven: with its joints at their chosen turns, and on steps.
// Other modules only propose approaches, and none is used unless it passes here.
import ./arm { Arm }
import ./corridor { Corridor }
import ./leg { is_clear_leg, leg_contact }
import ./path { Path }
import ./shelf { Contact, Shelf }

pub type Verdict =
  // It holds the path that was checked, so a route's safety doesn't rest on how it's looked up.
  | clear(Path)
  | blocked(Contact)
  | off_course

pub spec fn is_clear_approach(arm: Arm, shelf: Shelf, corridor: Corridor, path: Path) -> Bool {
  corridor.is_followed(arm, path.poses, 0)
    and every i in 1..path.poses.size { is_clear_leg(arm, shelf, path.poses[i - 1], path.poses[i]) }
}

pub fn check_approach(arm: Arm, shelf: Shelf, corridor: Corridor, path: Path) -> Verdict {
  proved require path.fits(arm)

  claim if result is :clear(checked) {
    identical(checked, path) and is_clear_approach(arm, shelf, corridor, checked)
  }

  poses = path.poses
  for i in 1..poses.size {
    if leg_contact(arm, shelf, poses[i - 1], poses[i]) is some(contact) { return :blocked(contact) }
  }

  if corridor.is_on_course(arm, path) { :clear(path) } else { :off_course }
}
