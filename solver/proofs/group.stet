part of group

// Where `product` subtracts a term, `Rotation.times` adds the term times -1, which rounds alike.
proof fn parts_of_product(a: Rotation, b: Rotation) {
  (ax, ay, az, aw) = (a.parts[0], a.parts[1], a.parts[2], a.parts[3])
  (bx, by, bz, bw) = (b.parts[0], b.parts[1], b.parts[2], b.parts[3])
  parts = a.times(b).parts

  claim identical(parts[0], aw * bx + ax * bw + ay * bz - az * by)
  claim identical(parts[1], aw * by - ax * bz + ay * bw + az * bx)
  claim identical(parts[2], aw * bz + ax * by - ay * bx + az * bw)
  claim identical(parts[3], aw * bw - ax * bx - ay * by - az * bz)

  signs_round_alike(aw * bx, ax * bw, ay * bz, az * by)
  signs_round_alike(aw * by, ax * bz, ay * bw, az * bx)
  signs_round_alike(aw * bz, ax * by, ay * bx, az * bw)
  signs_round_alike(aw * bw, ax * bx, ay * by, az * bz)
}

proof fn signs_round_alike(a: F64, b: F64, c: F64, d: F64) {
  claim identical(a + b * 1.0 + c * 1.0 + d * -1.0, a + b + c - d)
  claim identical(a + b * -1.0 + c * 1.0 + d * 1.0, a - b + c + d)
  claim identical(a + b * 1.0 + c * -1.0 + d * 1.0, a + b - c + d)
  claim identical(a + b * -1.0 + c * -1.0 + d * -1.0, a - b - c - d)
}
