// The plain collision test, for a group of poses at once. Where a member's capsule is near a box,
// it gets the same F64 operations in the same order as in shelf.stet, so its answer is exactly the
// same.
import vectors { vec3 }
import ./arm { Arm }
import ./geometry { Capsule, Point }
import ./group {
  Frames, Member, Members, Numbers, Places, across, greater, lesser, group_size, has_member,
  members_where, numbers_by,
}
import ./shelf {
  Bounds, Bracket, Contact, Shelf, bracket_after, bracketed_point, clears, crossing, is_beside,
}

// Eight boxes, or a box for each member.
data Boxes { low: Places = Places {}, high: Places = Places {} }

inline fn Boxes.get(self, k: Member) -> Bounds { Bounds { low: @low.get(k), high: @high.get(k) } }

// A shelf, with its boxes also laid out to be tested eight at a time.
pub type Obstacles { pub readonly shelf: read Shelf, eights: List<Boxes> }

pub fn Obstacles.new(shelf: Shelf) -> Obstacles {
  var eights = List.filled(shelf.boxes.size.ceil_div(group_size), Boxes {})
  for i, box in shelf.boxes {
    eights[i / group_size].low.put(i % group_size, box.low)
    eights[i / group_size].high.put(i % group_size, box.high)
  }

  Obstacles { shelf, eights }
}

// The ends of a capsule in every member.
pub data Part { from: Places = Places {}, to: Places = Places {} }

pub inline fn Part.capsule(self, k: Member, radius: F64) -> Capsule {
  Capsule { from: @from.get(k), to: @to.get(k), radius }
}

pub inline fn Part.place(edit self, capsule: Capsule, frames: Frames) {
  claim every k in 0..group_size {
    identical(@capsule(k, capsule.radius), capsule.placed(frames.get(k)))
  }

  for k in 0..group_size { @from.put(k, frames.get(k).transform_point(capsule.from)) }
  for k in 0..group_size { @to.put(k, frames.get(k).transform_point(capsule.to)) }
}

// Returns the members in which the box around the capsule meets `box`.
pub inline fn Part.near(self, radius: F64, box: Bounds) -> Members {
  claim every k in 0..group_size { has_member(result, k) != is_beside(@capsule(k, radius), box) }

  members_where(k => {
    (from, to) = (@from.get(k), @to.get(k))
    not (are_apart(from.x, to.x, radius, box.low.x, box.high.x)
      | are_apart(from.y, to.y, radius, box.low.y, box.high.y)
      | are_apart(from.z, to.z, radius, box.low.z, box.high.z))
  })
}

inline fn are_apart(from: F64, to: F64, radius: F64, low: F64, high: F64) -> Bool {
  ((from + radius < low) & (to + radius < low)) | ((high < from - radius) & (high < to - radius))
}

// Space that `find_contacts` uses again for each link and each group.
pub data Scratch { parts: List<Part> = [], nearby: List<Size> = [] }

// Finds the first contact of each of `members`, and returns those that have one.
pub simd fn Obstacles.find_contacts(
  self,
  arm: Arm,
  frames: [Frames],
  members: Members,
  edit scratch: Scratch,
  edit contacts: [Contact; group_size],
) -> Members {
  if members == 0 { return 0 }
  var open = members
  for link in reverse 0..arm.links.size {
    body = arm.links[link].body[..]
    if body.is_empty() { continue }
    scratch.parts.grow_to(body.size, Part {})
    var widest = 0.0
    for i, capsule in body {
      scratch.parts[i].place(capsule, frames[link])
      if capsule.radius > widest { widest = capsule.radius }
    }

    @find_nearby(
      around(scratch.parts[..body.size], open, widest + @shelf.clearance),
      edit scratch.nearby,
    )
    for i, capsule in body {
      radius = capsule.radius + @shelf.clearance
      for index in scratch.nearby {
        box = @shelf.boxes[index]
        near = open & scratch.parts[i].near(radius, box)
        if near == 0 { continue }

        nearest = nearest_points(scratch.parts[i], box)
        var touching = near & ~clearing(scratch.parts[i], nearest, radius, box)
        open &= ~touching
        while touching != 0 {
          contacts[touching.trailing_zeros()] = Contact { link, box: index }
          touching &= touching - 1
        }

        if open == 0 { return members }
      }
    }
  }

  members & ~open
}

// Lists the boxes that meet `region`, in order.
pub inline fn Obstacles.find_nearby(self, region: Bounds, edit nearby: List<Size>) {
  nearby.clear()
  for first in 0..@eights.size by 8 {
    var found: u64 = 0
    for i, eight in @eights[first..min(first + 8, @eights.size)] {
      found |= u64(members_where(k => meet(region, eight.get(k)))) << (i * group_size)
    }

    while found != 0 {
      index = first * group_size + found.trailing_zeros()
      found &= found - 1
      if index < @shelf.boxes.size { nearby.push(index) }
    }
  }
}

inline fn meet(a: Bounds, b: Bounds) -> Bool {
  (a.high.x >= b.low.x)
    & (a.high.y >= b.low.y)
    & (a.high.z >= b.low.z)
    & (b.high.x >= a.low.x)
    & (b.high.y >= a.low.y)
    & (b.high.z >= a.low.z)
}

// Returns a box around all that's within `radius` of some members' parts.
pub inline fn around(parts: [Part], members: Members, radius: F64) -> Bounds {
  var x = Extent {}, y = Extent {}, z = Extent {}, total = [0.0; group_size]
  for part in parts {
    x.include(part.from.x, part.to.x)
    y.include(part.from.y, part.to.y)
    z.include(part.from.z, part.to.z)
    for k in 0..group_size {
      sum = part.from.get(k) + part.to.get(k)
      total[k] += sum.x + sum.y + sum.z
    }
  }

  // An extent would lose a NaN, which the plain test takes to be near anything.
  if members & members_where(k => not (total[k].abs() + radius < F64.infinity())) != 0 {
    return Bounds { low: Point.zero(), high: Point.zero() }.expand(F64.infinity())
  }

  low = vec3(x.least(members), y.least(members), z.least(members))
  Bounds { low, high: vec3(x.most(members), y.most(members), z.most(members)) }.expand(radius)
}

// The least and the most that each member has had along one axis.
type Extent {
  low: Numbers = [F64.infinity(); group_size],
  high: Numbers = [-F64.infinity(); group_size],
}

inline fn Extent.include(edit self, from: Numbers, to: Numbers) {
  for k in 0..group_size { @low[k] = lesser(lesser(from[k], to[k]), @low[k]) }
  for k in 0..group_size { @high[k] = greater(greater(from[k], to[k]), @high[k]) }
}

inline fn Extent.least(self, members: Members) -> F64 {
  across(numbers_by(k => if has_member(members, k) { @low[k] } else { F64.infinity() }), lesser)
}

inline fn Extent.most(self, members: Members) -> F64 {
  across(numbers_by(k => if has_member(members, k) { @high[k] } else { -F64.infinity() }), greater)
}

inline fn slope(point: Point, along: Point, box: Bounds) -> F64 {
  along.dot(point - box.closest_point(point))
}

// This is `nearest_point`, with its branches turned into choices.
pub inline fn nearest_points(part: Part, box: Bounds) -> Places {
  claim every k in 0..group_size {
    identical(result.get(k), bracketed_point(part.from.get(k), part.to.get(k), box))
  }

  var along = Places {}
  for k in 0..group_size { along.put(k, part.to.get(k) - part.from.get(k)) }
  from_slope = numbers_by(k => slope(part.from.get(k), along.get(k), box))
  to_slope = numbers_by(k => slope(part.to.get(k), along.get(k), box))

  crossings = [
    numbers_by(k => (box.low.x - part.from.x[k]) / along.x[k]),
    numbers_by(k => (box.low.y - part.from.y[k]) / along.y[k]),
    numbers_by(k => (box.low.z - part.from.z[k]) / along.z[k]),
    numbers_by(k => (box.high.x - part.from.x[k]) / along.x[k]),
    numbers_by(k => (box.high.y - part.from.y[k]) / along.y[k]),
    numbers_by(k => (box.high.z - part.from.z[k]) / along.z[k]),
  ]

  prove every k in 0..group_size { identical(along.get(k), part.to.get(k) - part.from.get(k)) }
  prove every i in 0..6 {
    every k in 0..group_size {
      identical(crossings[i][k], crossing(part.from.get(k), part.to.get(k), box, i))
    }
  }

  var low = [0.0; group_size], low_slope = copy from_slope
  var high = [1.0; group_size], high_slope = copy to_slope
  for i in 0..6 {
    invariant every m in 0..group_size {
      identical(
        Bracket { low: low[m], low_slope: low_slope[m], high: high[m], high_slope: high_slope[m] },
        bracket_after(part.from.get(m), part.to.get(m), box, i),
      )
    }

    for k in 0..group_size {
      invariant every m in 0..group_size {
        identical(
          Bracket {
            low: low[m],
            low_slope: low_slope[m],
            high: high[m],
            high_slope: high_slope[m],
          },
          bracket_after(part.from.get(m), part.to.get(m), box, if m < k { i + 1 } else { i }),
        )
      }

      t = crossings[i][k]
      here = slope(part.from.get(k) + along.get(k) * t, along.get(k), box)
      is_inside = (low[k] < t) & (t < high[k])
      (raises, lowers) = (is_inside & (here < 0.0), is_inside & (not (here < 0.0)))
      low[k] = if raises { t } else { low[k] }
      low_slope[k] = if raises { here } else { low_slope[k] }
      high[k] = if lowers { t } else { high[k] }
      high_slope[k] = if lowers { here } else { high_slope[k] }
    }
  }

  var point = Places {}
  for k in 0..group_size {
    invariant every m in 0..k {
      identical(point.get(m), bracketed_point(part.from.get(m), part.to.get(m), box))
    }

    proof unfold bracketed_point(part.from.get(k), part.to.get(k), box)
    t = low[k] + (high[k] - low[k]) * low_slope[k] / (low_slope[k] - high_slope[k])
    between = part.from.get(k) + along.get(k) * t
    point.put(
      k,
      if from_slope[k] >= 0.0 {
        part.from.get(k)
      } else if to_slope[k] <= 0.0 {
        part.to.get(k)
      } else {
        between
      },
    )
  }

  point
}

// Returns the members for which `clears` is true, given their points that are nearest to the box.
pub inline fn clearing(part: Part, nearest: Places, radius: F64, box: Bounds) -> Members {
  claim every k in 0..group_size {
    if radius >= 0.0
        and identical(nearest.get(k), bracketed_point(part.from.get(k), part.to.get(k), box)) {
      has_member(result, k) == clears(part.capsule(k, radius), box)
    }
  }

  members_where(k => ends_clear(part.capsule(k, radius), nearest.get(k), box))
}

inline fn ends_clear(part: Capsule, nearest: Point, box: Bounds) -> Bool {
  claim if part.radius >= 0.0 and identical(nearest, bracketed_point(part.from, part.to, box)) {
    result == clears(part, box)
  }

  on_box = box.closest_point(nearest)
  outward = (nearest - on_box).normalize_or_zero()
  prove if (nearest - on_box).normalize() is some(unit) { identical(outward, unit) }
  prove if (nearest - on_box).normalize() is none { identical(outward, Point.zero()) }
  prove not (Point.zero().dot(part.from - on_box) > 0.0)
  (outward.dot(part.from - on_box) > part.radius) & (outward.dot(part.to - on_box) > part.radius)
}
