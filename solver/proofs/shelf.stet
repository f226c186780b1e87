part of shelf

// The piece of a segment that its nearest point to a box is in, and the slopes at that piece's
// ends.
pub spec data Bracket { low: F64, low_slope: F64, high: F64, high_slope: F64 }

// How far along a segment it crosses the plane of one of a box's six faces.
pub spec fn crossing(from: Point, to: Point, box: Bounds, face: Int) -> F64 {
  crossings = ((if face < 3 { box.low } else { box.high }) - from) / (to - from)
  match face {
    0 | 3 => crossings.x
    1 | 4 => crossings.y
    else => crossings.z
  }
}

// What `nearest_point` has narrowed its range to, once it has tried some of the faces.
pub spec fn bracket_after(from: Point, to: Point, box: Bounds, faces: Int) -> Bracket {
  along = to - from
  if faces <= 0 {
    return Bracket {
      low: 0.0,
      low_slope: slope(from, along, box),
      high: 1.0,
      high_slope: slope(to, along, box),
    }
  }

  wider = bracket_after(from, to, box, faces - 1)
  t = crossing(from, to, box, faces - 1)
  if not (wider.low < t < wider.high) { return wider }
  here = slope(from + along * t, along, box)
  if here < 0.0 {
    Bracket { ..wider, low: t, low_slope: here }
  } else {
    Bracket { ..wider, high: t, high_slope: here }
  }
}

// `nearest_point` without its loops, which a group's version is proved against too.
pub spec fn bracketed_point(from: Point, to: Point, box: Bounds) -> Point {
  opaque

  along = to - from
  if slope(from, along, box) >= 0.0 { return from }
  if slope(to, along, box) <= 0.0 { return to }
  Bracket { low, low_slope, high, high_slope } = bracket_after(from, to, box, 6)
  from + along * (low + (high - low) * low_slope / (low_slope - high_slope))
}

// What `clears` decides, given the capsule's nearest point.
pub spec fn clears_from(part: Capsule, point: Point, box: Bounds) -> Bool {
  opaque

  on_box = box.closest_point(point)
  is_measurable(point - on_box)
    and (point - on_box).normalize() is some(outward)
    and outward.dot(part.from - on_box) > part.radius
    and outward.dot(part.to - on_box) > part.radius
}
