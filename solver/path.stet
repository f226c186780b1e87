// The poses of an approach, from the one at the stand-off to the one at the grasp.
import ./arm { Arm, keeps_limits }

pub data Path { poses: List<List<F64>> }

pub spec fn Path.fits(self, arm: Arm) -> Bool {
  @poses.size > 0 and every pose in @poses { pose.size == arm.links.size }
}

pub spec fn Path.keeps_limits(self, arm: Arm) -> Bool {
  @fits(arm) and every pose in @poses { keeps_limits(arm, pose) }
}

pub fn Path.end(self) -> [F64] {
  proved require @poses.size > 0

  @poses[@poses.size - 1]
}
