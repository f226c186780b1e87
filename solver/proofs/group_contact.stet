part of group_contact

pub spec fn Part.is_placed(self, capsule: Capsule, frames: Frames) -> Bool {
  every k in 0..group_size {
    identical(@capsule(k, capsule.radius), capsule.placed(frames.get(k)))
  }
}

// Every box that a part touches, in any of `members`, is in `nearby`.
spec fn Obstacles.lists_all_near(
  self,
  nearby: [Size],
  part: Part,
  radius: F64,
  members: Members,
) -> Bool {
  every k in 0..group_size {
    every index, box in @shelf.boxes {
      if has_member(members, k) and touches(part.capsule(k, radius), box, @shelf.clearance) {
        nearby.has(index)
      }
    }
  }
}

spec fn Obstacles.is_ready(
  self,
  scratch: Scratch,
  body: [Capsule],
  frames: Frames,
  members: Members,
) -> Bool {
  scratch.parts.size >= body.size
    and every index in scratch.nearby { index < @shelf.boxes.size }
    and every i, capsule in body {
      scratch.parts[i].is_placed(capsule, frames)
        and @lists_all_near(scratch.nearby, scratch.parts[i], capsule.radius, members)
    }
}

spec fn Extent.has_numbers(self, k: Member) -> Bool {
  not @low[k].is_nan() and not @high[k].is_nan()
}

spec fn Extent.holds(self, k: Member, from: F64, to: F64) -> Bool {
  @low[k] <= from <= @high[k] and @low[k] <= to <= @high[k]
}

// A region is either endless or has room for a capsule, along each axis.
pub spec fn covers(region: Bounds, part: Capsule) -> Bool {
  spans(region.low.x, region.high.x, part.from.x, part.to.x, part.radius)
    and spans(region.low.y, region.high.y, part.from.y, part.to.y, part.radius)
    and spans(region.low.z, region.high.z, part.from.z, part.to.z, part.radius)
}

spec fn spans(low: F64, high: F64, from: F64, to: F64, radius: F64) -> Bool {
  (low == -F64.infinity() and high == F64.infinity())
    or (low <= from - radius
      and low <= to - radius
      and from + radius <= high
      and to + radius <= high)
}

proof fn extent_spans(extent: Extent, members: Members, radius: F64) {
  require every k in 0..group_size { extent.has_numbers(k) }

  claim every k in 0..group_size {
    every from: F64 {
      every to: F64 {
        if has_member(members, k) and extent.holds(k, from, to) and radius.is_finite() {
          spans(extent.least(members) - radius, extent.most(members) + radius, from, to, radius)
        }
      }
    }
  }
}

// A box that's outside the region around a capsule is beside that capsule, and any thinner one.
proof fn outside_is_beside(region: Bounds, part: Capsule, widest: F64, box: Bounds) {
  require covers(region, Capsule { ..part, radius: widest }), 0.0 <= part.radius <= widest
  require is_well_formed(box), not meet(region, box)

  claim is_beside(part, box)
}

proof fn region_lists_all_near(
  obstacles: Obstacles,
  region: Bounds,
  nearby: [Size],
  part: Part,
  radius: F64,
  widest: F64,
  members: Members,
) {
  shelf = obstacles.shelf

  require 0.0 <= radius <= widest, obstacles.has_listed(region, nearby, shelf.boxes.size)
  require every k in 0..group_size {
    if has_member(members, k) { covers(region, part.capsule(k, widest + shelf.clearance)) }
  }

  claim obstacles.lists_all_near(nearby, part, radius, members)

  prove 0.0 <= radius + shelf.clearance <= widest + shelf.clearance
  prove every k in 0..group_size {
    every box in shelf.boxes {
      if has_member(members, k) and not meet(region, box) {
        is_beside(part.capsule(k, radius + shelf.clearance), box)
      }
    }
  } by {
    outside_is_beside(
      region,
      part.capsule(k, radius + shelf.clearance),
      widest + shelf.clearance,
      box,
    )
  }
}
