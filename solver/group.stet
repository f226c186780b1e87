// F64 geometry for a group of eight poses, laid out so that a loop over the members becomes vector
// instructions.
import vectors { vec3 }
import ./geometry { Point, Pose, Rotation }

part proofs/group

pub const group_size = 8

pub type Member = Int where 0 <= it < group_size

// A bit for each member.
pub type Members = u8

// A number for each member.
pub type Numbers = [F64; group_size]

pub inline fn members_where(test: fn(Member) -> Bool) -> Members {
  var found: u64 = 0
  for k in 0..group_size {
    found |= if test(k) { u64(1) << k } else { 0 }
  }

  u8.wrap(found)
}

pub inline fn has_member(members: Members, k: Member) -> Bool { (u64(members) >> k) & 1 == 1 }

pub inline fn numbers_by(value: fn(Member) -> F64) -> Numbers {
  var numbers = [0.0; group_size]
  for k in 0..group_size { numbers[k] = value(k) }
  numbers
}

// Joins all the members' numbers into one.
pub inline fn across(numbers: Numbers, join: fn(F64, F64) -> F64) -> F64 {
  var half = [0.0; 4]
  for k in 0..4 { half[k] = join(numbers[k], numbers[k + 4]) }
  join(join(half[0], half[2]), join(half[1], half[3]))
}

// These are one instruction each, where `min` and `max` take several to look after NaNs.
pub inline fn lesser(a: F64, b: F64) -> F64 {
  if a < b { a } else { b }
}

pub inline fn greater(a: F64, b: F64) -> F64 {
  if a > b { a } else { b }
}

pub data Places {
  x: Numbers = [0.0; group_size],
  y: Numbers = [0.0; group_size],
  z: Numbers = [0.0; group_size],
}

pub inline fn Places.get(self, k: Member) -> Point { vec3(@x[k], @y[k], @z[k]) }

pub inline fn Places.put(edit self, k: Member, point: Point) {
  (@x[k], @y[k], @z[k]) = (point.x, point.y, point.z)
}

pub data Turns { axis: Places = Places {}, w: Numbers = [1.0; group_size] }

pub inline fn Turns.get(self, k: Member) -> Rotation {
  Rotation { parts: [@axis.x[k], @axis.y[k], @axis.z[k], @w[k]] }
}

pub inline fn Turns.put(edit self, k: Member, turn: Rotation) {
  [x, y, z, w] = turn.parts
  (@axis.x[k], @axis.y[k], @axis.z[k], @w[k]) = (x, y, z, w)
}

pub data Frames { turn: Turns = Turns {}, at: Places = Places {} }

pub inline fn Frames.get(self, k: Member) -> Pose { Pose { turn: @turn.get(k), at: @at.get(k) } }

pub inline fn Frames.put(edit self, k: Member, pose: Pose) {
  @turn.put(k, pose.turn)
  @at.put(k, pose.at)
}

// Gives the first few members a pose each.
pub inline fn Frames.put_all(edit self, poses: [Pose]) {
  require poses.size <= group_size

  claim every k, pose in poses { identical(@get(k), pose) }

  for k, pose in poses { @put(k, pose) }
}

// Multiplies each member's frame by `pose`, as `Pose.times` does.
pub inline fn Frames.carry(edit self, pose: Pose) {
  claim every k in 0..group_size { identical(@get(k), (old self).get(k).times(pose)) }

  for k in 0..group_size { @at.put(k, @get(k).transform_point(pose.at)) }
  for k in 0..group_size { @turn.put(k, product(@turn.get(k), pose.turn)) }
}

// This is `Rotation.times`, whose own loop over the parts would keep the members from being
// vectorized.
pub inline fn product(a: Rotation, b: Rotation) -> Rotation {
  claim identical(result, a.times(b)) by { parts_of_product(a, b) }

  [ax, ay, az, aw] = a.parts
  [bx, by, bz, bw] = b.parts
  Rotation {
    parts: [
      aw * bx + ax * bw + ay * bz - az * by,
      aw * by - ax * bz + ay * bw + az * bx,
      aw * bz + ax * by - ay * bx + az * bw,
      aw * bw - ax * bx - ay * by - az * bz,
    ],
  }
}
