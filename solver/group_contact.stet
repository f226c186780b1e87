// The plain collision test, for a group of poses at once. Where a member's capsule is near a box,
// it gets the same F64 operations in the same order as in shelf.stet, so its answer is exactly the
// same.
import vectors { vec3 }
import ./arm { Arm }
import ./geometry { Capsule, Point }
import ./group {
  Frames, Member, Members, Numbers, Places, across, greater, lesser, group_size, has_member,
  members_where, numbers_by,
}
import ./shelf {
  Bounds, Bracket, Contact, Shelf, bracket_after, bracketed_point, clears, clears_from, crossing,
  is_beside, is_measurable, is_well_formed, touches,
}

part proofs/group_contact

// Eight boxes, or a box for each member.
data Boxes { low: Places = Places {}, high: Places = Places {} }

inline fn Boxes.get(self, k: Member) -> Bounds { Bounds { low: @low.get(k), high: @high.get(k) } }

// A shelf, with its boxes also laid out to be tested eight at a time.
pub type Obstacles { pub readonly shelf: read Shelf, eights: List<Boxes> }
  claim @eights.size * group_size >= @shelf.boxes.size
  claim every i, box in @shelf.boxes {
    @eights.get(i / group_size) is some(eight) and identical(eight.get(i % group_size), box)
  }

pub fn Obstacles.new(shelf: Shelf) -> Obstacles {
  claim identical(result.shelf, shelf)

  var eights = List.filled(shelf.boxes.size.ceil_div(group_size), Boxes {})
  for i, box in shelf.boxes {
    eights[i / group_size].low.put(i % group_size, box.low)
    eights[i / group_size].high.put(i % group_size, box.high)
  }

  Obstacles { shelf, eights }
}

// The ends of a capsule in every member.
pub data Part { from: Places = Places {}, to: Places = Places {} }

pub inline fn Part.capsule(self, k: Member, radius: F64) -> Capsule {
  Capsule { from: @from.get(k), to: @to.get(k), radius }
}

pub inline fn Part.place(edit self, capsule: Capsule, frames: Frames) {
  claim @is_placed(capsule, frames)

  for k in 0..group_size { @from.put(k, frames.get(k).transform_point(capsule.from)) }
  for k in 0..group_size { @to.put(k, frames.get(k).transform_point(capsule.to)) }
}

// Returns the members in which the box around the capsule meets `box`.
pub inline fn Part.near(self, radius: F64, box: Bounds) -> Members {
  claim every k in 0..group_size { has_member(result, k) != is_beside(@capsule(k, radius), box) }

  members_where(k => {
    (from, to) = (@from.get(k), @to.get(k))
    not (are_apart(from.x, to.x, radius, box.low.x, box.high.x)
      | are_apart(from.y, to.y, radius, box.low.y, box.high.y)
      | are_apart(from.z, to.z, radius, box.low.z, box.high.z))
  })
}

inline fn are_apart(from: F64, to: F64, radius: F64, low: F64, high: F64) -> Bool {
  ((from + radius < low) & (to + radius < low)) | ((high < from - radius) & (high < to - radius))
}

// Space that `find_contacts` uses again for each link and each group.
pub data Scratch { parts: List<Part> = [], nearby: List<Size> = [] }

// Finds the first contact of each of `members`, and returns those that have one.
pub simd fn Obstacles.find_contacts(
  self,
  arm: Arm,
  frames: [Frames],
  members: Members,
  edit scratch: Scratch,
  edit contacts: [Contact; group_size],
) -> Members {
  require frames.size >= arm.links.size

  // A member that isn't returned clears the shelf, by the plain test.
  claim every k in 0..group_size {
    if has_member(members, k) and not has_member(result, k) {
      every i, link in arm.links { @shelf.is_clear_of(link.body, frames[i].get(k)) }
    }
  }

  var open = members
  for link in reverse 0..arm.links.size {
    invariant every k in 0..group_size {
      if has_member(open, k) {
        every i in link..arm.links.size { @shelf.is_clear_of(arm.links[i].body, frames[i].get(k)) }
      }
    }

    if open == 0 { return members }
    body = arm.links[link].body[..]
    if body.is_empty() { continue }
    @place_body(body, frames[link], open, edit scratch)
    open = @test_body(link, body, proof_only(frames[link]), open, scratch, edit contacts)
  }

  members & ~open
}

// Places a link's capsules, and lists the boxes that they may touch in any of `members`.
inline fn Obstacles.place_body(
  self,
  body: [Capsule],
  frames: Frames,
  members: Members,
  edit scratch: Scratch,
) {
  proved require every capsule in body { capsule.is_well_formed() }

  claim @is_ready(scratch, body, frames, members)

  scratch.parts.grow_to(body.size, Part {})
  var widest = 0.0
  for i, capsule in body {
    invariant scratch.parts.size >= body.size
    invariant widest >= 0.0 and every j in 0..i { body[j].radius <= widest }
    invariant every j in 0..i { scratch.parts[j].is_placed(body[j], frames) }

    scratch.parts[i].place(capsule, frames)
    if capsule.radius > widest { widest = capsule.radius }
  }

  radius = widest + @shelf.clearance
  region = around(scratch.parts[..body.size], members, radius)
  @find_nearby(region, edit scratch.nearby)
  prove every i in 0..body.size {
    @lists_all_near(scratch.nearby, scratch.parts[i], body[i].radius, members)
  } by {
    region_lists_all_near(
      self,
      region,
      scratch.nearby,
      scratch.parts[i],
      body[i].radius,
      widest,
      members,
    )
  }
}

// Notes the first contact that a placed link has in each of `members`, and returns those with none.
inline fn Obstacles.test_body(
  self,
  link: Int,
  body: [Capsule],
  frames: ProofOnly<Frames>,
  members: Members,
  scratch: Scratch,
  edit contacts: [Contact; group_size],
) -> Members {
  proved require every capsule in body { capsule.is_well_formed() }
  proved require @is_ready(scratch, body, frames, members)

  claim every k in 0..group_size {
    if has_member(result, k) {
      has_member(members, k) and @shelf.is_clear_of(body, frames.get(k))
    }
  }

  var open = members
  for i, capsule in body {
    invariant every k in 0..group_size {
      if has_member(open, k) {
        has_member(members, k) and @shelf.is_clear_of(body[..i], frames.get(k))
      }
    }

    open = @test_part(link, scratch.parts[i], capsule.radius, open, scratch.nearby, edit contacts)
    if open == 0 { return 0 }
  }

  open
}

inline fn Obstacles.test_part(
  self,
  link: Int,
  part: Part,
  radius: F64,
  members: Members,
  nearby: [Size],
  edit contacts: [Contact; group_size],
) -> Members {
  proved require radius >= 0.0, @lists_all_near(nearby, part, radius, members)
  proved require every index in nearby { index < @shelf.boxes.size }

  claim every k in 0..group_size {
    if has_member(result, k) {
      has_member(members, k) and every box in @shelf.boxes {
        not touches(part.capsule(k, radius), box, @shelf.clearance)
      }
    }
  }

  var open = members
  for _done, index in nearby {
    invariant every k in 0..group_size {
      if has_member(open, k) {
        has_member(members, k) and every i in 0.._done {
          not touches(part.capsule(k, radius), @shelf.boxes[nearby[i]], @shelf.clearance)
        }
      }
    }

    var touching = part.touching(radius, @shelf.boxes[index], @shelf.clearance, open)
    if touching == 0 { continue }
    open &= ~touching
    while touching != 0 {
      contacts[touching.trailing_zeros()] = Contact { link, box: index }
      touching &= touching - 1
    }

    if open == 0 { return 0 }
  }

  open
}

// Returns those of `members` in which the capsule touches a box.
inline fn Part.touching(
  self,
  radius: F64,
  box: Bounds,
  clearance: F64,
  members: Members,
) -> Members {
  proved require radius >= 0.0, clearance >= 0.0

  claim every k in 0..group_size {
    has_member(result, k)
      == (has_member(members, k) and touches(@capsule(k, radius), box, clearance))
  }

  padded = radius + clearance
  near = members & @near(padded, box)
  if near == 0 { return 0 }
  near & ~clearing(self, nearest_points(self, box), padded, box)
}

// Lists the boxes that meet `region`, in order.
pub inline fn Obstacles.find_nearby(self, region: Bounds, edit nearby: List<Size>) {
  claim every index in nearby { index < @shelf.boxes.size }
  claim @has_listed(region, nearby, @shelf.boxes.size)

  nearby.clear()
  for word in 0..@eights.size.ceil_div(8) {
    invariant @has_listed(region, nearby, 64 * word)

    first = 8 * word
    var found = boxes_meeting(region, @eights[first..min(first + 8, @eights.size)])
    while found != 0 {
      invariant every i, box in @shelf.boxes {
        if i < 64 * word + 64 and meet(region, box) {
          nearby.has(i) or has_bit(found, i - 64 * word)
        }
      }

      index = first * group_size + found.trailing_zeros()
      found &= found - 1
      if index < @shelf.boxes.size { nearby.push(index) }
    }
  }
}

// Of the first `count` boxes, each one that meets `region` is in `nearby`.
spec fn Obstacles.has_listed(self, region: Bounds, nearby: [Size], count: Int) -> Bool {
  every i, box in @shelf.boxes {
    if i < count and meet(region, box) { nearby.has(i) }
  }
}

// Returns a bit for each of up to 64 boxes.
inline fn boxes_meeting(region: Bounds, eights: [Boxes]) -> u64 {
  require eights.size <= 8

  claim every bit in 0..group_size * eights.size {
    if meet(region, eights[bit / group_size].get(bit % group_size)) { has_bit(result, bit) }
  }

  var found: u64 = 0
  for i, eight in eights { found |= u64(eight.meeting(region)) << (i * group_size) }

  found
}

inline fn Boxes.meeting(self, region: Bounds) -> Members {
  claim every k in 0..group_size { has_member(result, k) == meet(region, @get(k)) }

  members_where(k => meet(region, @get(k)))
}

inline fn meet(a: Bounds, b: Bounds) -> Bool {
  (a.high.x >= b.low.x)
    & (a.high.y >= b.low.y)
    & (a.high.z >= b.low.z)
    & (b.high.x >= a.low.x)
    & (b.high.y >= a.low.y)
    & (b.high.z >= a.low.z)
}

// Returns a box around all that's within `radius` of some members' parts.
pub inline fn around(parts: [Part], members: Members, radius: F64) -> Bounds {
  claim every part in parts {
    every k in 0..group_size {
      if has_member(members, k) and radius >= 0.0 { covers(result, part.capsule(k, radius)) }
    }
  }

  var x = Extent {}, y = Extent {}, z = Extent {}, total = [0.0; group_size]
  for _done, part in parts {
    invariant every k in 0..group_size {
      x.has_numbers(k) and y.has_numbers(k) and z.has_numbers(k)
    }

    invariant every i in 0.._done {
      every k in 0..group_size {
        (from, to) = (parts[i].from.get(k), parts[i].to.get(k))
        if total[k].is_finite() {
          from.is_finite()
            and to.is_finite()
            and x.holds(k, from.x, to.x)
            and y.holds(k, from.y, to.y)
            and z.holds(k, from.z, to.z)
        }
      }
    }

    x.include(part.from.x, part.to.x)
    y.include(part.from.y, part.to.y)
    z.include(part.from.z, part.to.z)
    add_up(edit total, part)
  }

  // An extent would lose a NaN, which the plain test takes to be near anything.
  if members & members_where(k => not (total[k].abs() + radius < F64.infinity())) != 0 {
    return Bounds { low: Point.zero(), high: Point.zero() }.expand(F64.infinity())
  }

  prove every k in 0..group_size {
    if has_member(members, k) { total[k].abs() + radius < F64.infinity() }
  }

  prove every k in 0..group_size {
    if has_member(members, k) and radius >= 0.0 { total[k].is_finite() and radius.is_finite() }
  }

  proof {
    extent_spans(x, members, radius)
    extent_spans(y, members, radius)
    extent_spans(z, members, radius)
  }

  low = vec3(x.least(members), y.least(members), z.least(members))
  Bounds { low, high: vec3(x.most(members), y.most(members), z.most(members)) }.expand(radius)
}

// Adds all of a part's numbers to a total, which is a quick way to find one that isn't finite.
inline fn add_up(edit total: Numbers, part: Part) {
  claim every k in 0..group_size {
    if total[k].is_finite() {
      (old total)[k].is_finite() and part.from.get(k).is_finite() and part.to.get(k).is_finite()
    }
  }

  for k in 0..group_size {
    sum = part.from.get(k) + part.to.get(k)
    total[k] += sum.x + sum.y + sum.z
  }
}

// The least and the most that each member has had along one axis.
type Extent {
  low: Numbers = [F64.infinity(); group_size],
  high: Numbers = [-F64.infinity(); group_size],
}

inline fn Extent.include(edit self, from: Numbers, to: Numbers) {
  claim every k in 0..group_size {
    if (old self).has_numbers(k) { @low[k] <= (old @low)[k] and @high[k] >= (old @high)[k] }
  }

  claim every k in 0..group_size {
    if (old self).has_numbers(k) and from[k].is_finite() and to[k].is_finite() {
      @holds(k, from[k], to[k])
    }
  }

  for k in 0..group_size { @low[k] = lesser(lesser(from[k], to[k]), @low[k]) }
  for k in 0..group_size { @high[k] = greater(greater(from[k], to[k]), @high[k]) }
}

inline fn Extent.least(self, members: Members) -> F64 {
  proved require every k in 0..group_size { @has_numbers(k) }

  claim every k in 0..group_size {
    if has_member(members, k) { result <= @low[k] }
  }

  across(numbers_by(k => if has_member(members, k) { @low[k] } else { F64.infinity() }), lesser)
}

inline fn Extent.most(self, members: Members) -> F64 {
  proved require every k in 0..group_size { @has_numbers(k) }

  claim every k in 0..group_size {
    if has_member(members, k) { result >= @high[k] }
  }

  across(numbers_by(k => if has_member(members, k) { @high[k] } else { -F64.infinity() }), greater)
}

inline fn slope(point: Point, along: Point, box: Bounds) -> F64 {
  along.dot(point - box.closest_point(point))
}

// This is `nearest_point`, with its branches turned into choices.
pub inline fn nearest_points(part: Part, box: Bounds) -> Places {
  claim every k in 0..group_size {
    identical(result.get(k), bracketed_point(part.from.get(k), part.to.get(k), box))
  }

  var along = Places {}
  for k in 0..group_size { along.put(k, part.to.get(k) - part.from.get(k)) }
  from_slope = numbers_by(k => slope(part.from.get(k), along.get(k), box))
  to_slope = numbers_by(k => slope(part.to.get(k), along.get(k), box))

  crossings = [
    numbers_by(k => (box.low.x - part.from.x[k]) / along.x[k]),
    numbers_by(k => (box.low.y - part.from.y[k]) / along.y[k]),
    numbers_by(k => (box.low.z - part.from.z[k]) / along.z[k]),
    numbers_by(k => (box.high.x - part.from.x[k]) / along.x[k]),
    numbers_by(k => (box.high.y - part.from.y[k]) / along.y[k]),
    numbers_by(k => (box.high.z - part.from.z[k]) / along.z[k]),
  ]

  prove every i in 0..6 {
    every k in 0..group_size {
      identical(crossings[i][k], crossing(part.from.get(k), part.to.get(k), box, i))
    }
  }

  var low = [0.0; group_size], low_slope = copy from_slope
  var high = [1.0; group_size], high_slope = copy to_slope
  for i in 0..6 {
    invariant every m in 0..group_size {
      identical(
        Bracket { low: low[m], low_slope: low_slope[m], high: high[m], high_slope: high_slope[m] },
        bracket_after(part.from.get(m), part.to.get(m), box, i),
      )
    }

    for k in 0..group_size {
      invariant every m in 0..group_size {
        identical(
          Bracket {
            low: low[m],
            low_slope: low_slope[m],
            high: high[m],
            high_slope: high_slope[m],
          },
          bracket_after(part.from.get(m), part.to.get(m), box, if m < k { i + 1 } else { i }),
        )
      }

      t = crossings[i][k]
      here = slope(part.from.get(k) + along.get(k) * t, along.get(k), box)
      is_inside = (low[k] < t) & (t < high[k])
      (raises, lowers) = (is_inside & (here < 0.0), is_inside & (not (here < 0.0)))
      low[k] = if raises { t } else { low[k] }
      low_slope[k] = if raises { here } else { low_slope[k] }
      high[k] = if lowers { t } else { high[k] }
      high_slope[k] = if lowers { here } else { high_slope[k] }
    }
  }

  var point = Places {}
  for k in 0..group_size {
    t = low[k] + (high[k] - low[k]) * low_slope[k] / (low_slope[k] - high_slope[k])
    between = part.from.get(k) + along.get(k) * t
    point.put(
      k,
      if from_slope[k] >= 0.0 {
        part.from.get(k)
      } else if to_slope[k] <= 0.0 {
        part.to.get(k)
      } else {
        between
      },
    )
  }

  point
}

// Returns the members for which `clears` is true, given their points that are nearest to the box.
pub inline fn clearing(part: Part, nearest: Places, radius: F64, box: Bounds) -> Members {
  claim every k in 0..group_size {
    if radius >= 0.0
        and identical(nearest.get(k), bracketed_point(part.from.get(k), part.to.get(k), box)) {
      has_member(result, k) == clears(part.capsule(k, radius), box)
    }
  }

  members_where(k => ends_clear(part.capsule(k, radius), nearest.get(k), box))
}

inline fn ends_clear(part: Capsule, nearest: Point, box: Bounds) -> Bool {
  claim if part.radius >= 0.0 { result == clears_from(part, nearest, box) }

  on_box = box.closest_point(nearest)
  outward = (nearest - on_box).normalize_or_zero()
  prove not (Point.zero().dot(part.from - on_box) > 0.0)
  is_measurable(nearest - on_box)
    & (outward.dot(part.from - on_box) > part.radius)
    & (outward.dot(part.to - on_box) > part.radius)
}
