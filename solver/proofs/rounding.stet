// Facts of geometry that still hold in F64, each with a bound on what rounding can do to it.
//
// The prover can't find the triangle inequality, so these measure a point by its shadow on a
// direction, which is a dot product. Shadows simply add, and none is longer than its point. Every
// error is a share of one `size`, which no length exceeds.
import vectors { vec3 }
import ../geometry { Point, Rotation, has_small_parts, is_rigid, squared_size }

// The sizes that these facts cover.
pub spec fn is_ordinary(size: F64) -> Bool { 1e-6 <= size <= 1e12 }

pub spec fn fits(point: Point, most: F64) -> Bool {
  point.x.abs() <= most and point.y.abs() <= most and point.z.abs() <= most
}

// A point is no longer than 1, apart from rounding.
pub spec fn is_short(point: Point, error: F64) -> Bool {
  fits(point, 1.01) and point.length_squared() <= 1.0 + error
}

// The prover only follows rounding where each number has a range, so this adds those to `is_rigid`.
pub spec fn is_turn(turn: Rotation, error: F64) -> Bool {
  has_small_parts(turn) and is_rigid(turn, error)
}

pub proof fn rigid_is_turn(turn: Rotation) {
  require is_rigid(turn, 1e-11)

  claim is_turn(turn, 1e-11)
}

proof fn short_fits(point: Point) {
  require point.length_squared() <= 1.0 + 1e-9

  claim fits(point, 1.01)
}

pub proof fn product_is_rigid(a: Rotation, b: Rotation) {
  require is_turn(a, 1e-11), is_turn(b, 1e-14)

  claim (squared_size(a.times(b)) - squared_size(a)).abs() <= 7.2e-14

  prove (squared_size(a.times(b)) - squared_size(a) * squared_size(b)).abs() <= 5.9e-14
  prove (squared_size(a) * squared_size(b) - squared_size(a)).abs() <= 1.2e-14
}

proof fn finite_length_fits(point: Point) {
  require point.length() <= 1e13

  claim fits(point, 2e13)
}

proof fn scaled_is_short(point: Point, length: F64) {
  require 1e-20 <= length <= 1e13, fits(point, 2e13), point.length() <= length

  claim (point / length).length_squared() <= 1.0 + 1e-14
}

pub proof fn length_bounds_parts(point: Point, length: F64) {
  require 1e-20 <= length <= 1e13, point.length() <= length

  claim is_short(point / length, 1e-14) and fits(point, 1.02 * length)

  finite_length_fits(point)
  scaled_is_short(point, length)
  short_fits(point / length)
}

proof fn shadow_scales(way: Point, point: Point, length: F64) {
  require 1e-20 <= length <= 1e13, fits(way, 1.01), fits(point, 1.02 * length)
  require way.dot(point / length) <= 1.0 + 6e-11

  claim way.dot(point) <= length * (1.0 + 7e-11)
}

proof fn padding_is_small(length: F64, size: F64) {
  padded = length + 1e-13 * size

  require is_ordinary(size), 0.0 <= length <= 1.01 * size

  claim 1e-20 <= padded <= 1e13 and length <= padded and 1.02 * padded <= 1.1 * size
  claim padded * (1.0 + 7e-11) <= length * (1.0 + 8e-11) + 2e-13 * size
}

// This is the Cauchy-Schwarz inequality.
pub proof fn shadow_is_shorter(way: Point, point: Point, length: F64, size: F64) {
  padded = length + 1e-13 * size

  require is_ordinary(size),
    is_short(way, 1e-10),
    point.length() <= length,
    0.0 <= length <= 1.01 * size

  claim way.dot(point) <= length * (1.0 + 8e-11) + 2e-13 * size
  claim fits(point, 1.1 * size)

  padding_is_small(length, size)
  length_bounds_parts(point, padded)

  // Multiplied out, this says that the dot product of two short points is at most 1.
  prove (way - point / padded).length_squared() >= 0.0
  shadow_scales(way, point, padded)
}

// A point's shadow on its own direction is its length.
pub proof fn own_shadow(point: Point) {
  way = point / point.length()

  require fits(point, 1e16), point.length() >= 1e-19

  claim is_short(way, 1e-14) and way.dot(point) >= point.length() * (1.0 - 1e-14)

  prove way.dot(point) >= point.length() * (1.0 - 1e-14)
  prove way.length_squared() <= 1.0 + 1e-14
  short_fits(way)
}

// Turning a point gives it the same shadow as turning the direction back.
pub proof fn turn_moves_across(turn: Rotation, point: Point, way: Point, size: F64) {
  require is_ordinary(size), has_small_parts(turn), fits(way, 1.01), fits(point, 1.1 * size)

  claim (way.dot(turn.rotate(point)) - turn.inverse().rotate(way).dot(point)).abs() <= 2e-13 * size
}

pub proof fn turned_back_is_short(turn: Rotation, way: Point) {
  require is_turn(turn, 3e-12), is_short(way, 1e-14)

  claim is_short(turn.inverse().rotate(way), 1e-10)

  prove turn.inverse().rotate(way).length_squared() <= 1.0 + 1e-10
}

proof fn near_is_bounded(near: F64, shadow: F64, length: F64, size: F64) {
  require is_ordinary(size), 0.0 <= length <= size, near.abs() <= 1e15, shadow.abs() <= 1e15
  require (near - shadow).abs() <= 2e-13 * size, shadow <= length * (1.0 + 8e-11) + 2e-13 * size

  claim near <= length * (1.0 + 8e-11) + 5e-13 * size
}

pub proof fn turned_shadow_is_shorter(turn: Rotation, point: Point, way: Point, size: F64) {
  back = turn.inverse().rotate(way)

  require is_ordinary(size),
    is_turn(turn, 3e-12),
    is_short(way, 1e-14),
    0.0 <= point.length() <= size

  claim way.dot(turn.rotate(point)) <= point.length() * (1.0 + 8e-11) + 5e-13 * size

  turned_back_is_short(turn, way)
  shadow_is_shorter(back, point, point.length(), size)
  turn_moves_across(turn, point, way, size)
  near_is_bounded(way.dot(turn.rotate(point)), back.dot(point), point.length(), size)
}

pub proof fn turned_fits(turn: Rotation, point: Point, size: F64) {
  require is_ordinary(size), has_small_parts(turn), fits(point, 1.1 * size)

  claim fits(turn.rotate(point), 20.0 * size)
}

pub proof fn turn_is_undone(turn: Rotation, way: Point) {
  require is_turn(turn, 1e-14), fits(way, 1.01)

  claim fits(turn.rotate(turn.inverse().rotate(way)) - way, 1e-12)
}

// How much it matters whether two turns are undone at once, or one after the other.
pub spec fn composing_error(a: Rotation, b: Rotation, way: Point) -> Point {
  a.times(b).inverse().rotate(way) - b.inverse().rotate(a.inverse().rotate(way))
}

pub proof fn turns_compose(a: Rotation, b: Rotation, way: Point) {
  require is_turn(a, 3e-12), is_turn(b, 1e-14), fits(way, 1.01)

  claim fits(composing_error(a, b, way), 9e-11)

  // The search only gets through one axis in each lemma.
  turns_compose_in_x(a, b, way)
  turns_compose_in_y(a, b, way)
  turns_compose_in_z(a, b, way)
}

proof fn turns_compose_in_x(a: Rotation, b: Rotation, way: Point) {
  require is_turn(a, 3e-12), is_turn(b, 1e-14), fits(way, 1.01)

  claim composing_error(a, b, way).x.abs() <= 9e-11
}

proof fn turns_compose_in_y(a: Rotation, b: Rotation, way: Point) {
  require is_turn(a, 3e-12), is_turn(b, 1e-14), fits(way, 1.01)

  claim composing_error(a, b, way).y.abs() <= 9e-11
}

proof fn turns_compose_in_z(a: Rotation, b: Rotation, way: Point) {
  require is_turn(a, 3e-12), is_turn(b, 1e-14), fits(way, 1.01)

  claim composing_error(a, b, way).z.abs() <= 9e-11

  prove composing_error(a, b, way).z <= 9e-11
  prove composing_error(a, b, way).z >= -9e-11
}

pub proof fn near_ways_agree(a: Point, b: Point, point: Point, size: F64) {
  require is_ordinary(size), fits(b, 1.01), fits(a - b, 9e-11), fits(point, 1.1 * size)

  claim (a.dot(point) - b.dot(point)).abs() <= 3e-10 * size
  claim if fits(a - b, 1e-12) { (a.dot(point) - b.dot(point)).abs() <= 4e-12 * size }

  prove fits(a, 1.1)
}

// A point's parts are its shadows on the axes.
pub proof fn turned_fits_closely(turn: Rotation, point: Point, size: F64) {
  require is_ordinary(size), is_turn(turn, 3e-12), 0.0 <= point.length() <= size

  claim fits(turn.rotate(point), 1.1 * size) and fits(point, 1.1 * size)

  shadow_is_shorter(vec3(1.0, 0.0, 0.0), point, point.length(), size)
  turned_fits(turn, point, size)
  turned_shadow_is_shorter(turn, point, vec3(1.0, 0.0, 0.0), size)
  turned_shadow_is_shorter(turn, point, vec3(0.0, 1.0, 0.0), size)
  turned_shadow_is_shorter(turn, point, vec3(0.0, 0.0, 1.0), size)
  turned_shadow_is_shorter(turn, point, vec3(-1.0, 0.0, 0.0), size)
  turned_shadow_is_shorter(turn, point, vec3(0.0, -1.0, 0.0), size)
  turned_shadow_is_shorter(turn, point, vec3(0.0, 0.0, -1.0), size)
  axes_bound_parts(turn.rotate(point), point.length(), size)
}

proof fn axes_bound_parts(point: Point, length: F64, size: F64) {
  most = length * (1.0 + 8e-11) + 5e-13 * size

  require is_ordinary(size), 0.0 <= length <= size, fits(point, 20.0 * size)
  require vec3(1.0, 0.0, 0.0).dot(point) <= most, vec3(-1.0, 0.0, 0.0).dot(point) <= most
  require vec3(0.0, 1.0, 0.0).dot(point) <= most, vec3(0.0, -1.0, 0.0).dot(point) <= most
  require vec3(0.0, 0.0, 1.0).dot(point) <= most, vec3(0.0, 0.0, -1.0).dot(point) <= most

  claim fits(point, 1.1 * size)
}

pub proof fn inverse_is_turn(turn: Rotation) {
  require is_turn(turn, 1e-14)

  claim is_turn(turn.inverse(), 3e-12) and identical(turn.inverse().inverse(), turn)
}

pub proof fn turned_back_fits(turn: Rotation, way: Point) {
  require is_turn(turn, 1e-11), is_short(way, 1e-10)

  claim fits(turn.inverse().rotate(way), 1.01)

  prove turn.inverse().rotate(way).length_squared() <= 1.0 + 1e-9
}

pub proof fn opposite_shadow(way: Point, point: Point, size: F64) {
  require is_ordinary(size), fits(way, 1.01), fits(point, 1.1 * size)

  claim (way.dot(point) + way.dot(-point)).abs() <= 2e-13 * size
  claim way.dot(point).abs() <= 4.0 * size and way.dot(-point).abs() <= 4.0 * size
}
