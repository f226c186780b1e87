// Rounding a pose to whole steps.
import random
import ../solver/arm { Arm }
import ../solver/geometry { offset }
import ../solver/rounding/pose { nearest_steps }
import ./helpers/checks { expect_on_steps }
import ./helpers/samples { between, flat_link }

fn rounded(angle: F64, step: F64, limit: F64 = F64.infinity()) -> F64 {
  arm = Arm.new([flat_link(0.0, -limit, limit)], offset(1.0, 0.0, 0.0))
  angles = nearest_steps(arm, [angle], step) else panic("zero is always a step")
  expect_on_steps(angles, step)
  angles[0]
}

test "an angle goes to the nearest step, of any size" (seed: u32) {
  var rng = random.new(seed)
  angle = between(edit rng, -9.0, 9.0)
  for step in [10.0.pow(between(edit rng, -18.0, 2.0)), 0.01, 5e-324, F64.max_value()] {
    expect (rounded(angle, step) - angle).abs() <= step / 2.0 + 4e-15
    expect rounded(0.0, step) == 0.0
  }
}

test "an angle whose nearest step is past a limit takes the one before" {
  side = each(1.0, -1.0)
  expect rounded(side * 1.006, 0.01, limit: 1.007) == side
}

test "a limit that's on a step is allowed, whatever the last digit of their product" {
  side = each(1.0, -1.0)
  expect 70.0 * 0.01 > 0.7 and rounded(side * 0.699, 0.01, limit: 0.7) == side * 0.7
  for degrees in 1..=360 {
    limit = F64(degrees).to_radians()
    angle = rounded(side * limit, 0.01.to_radians(), limit)
    expect angle.abs() <= limit and angle.is_near(side * limit, 1e-14)
  }
}

test "a joint whose limits are between two steps has none" {
  arm = Arm.new([flat_link(0.0, 0.503, each(0.503, 0.509))], offset(1.0, 0.0, 0.0))
  expect nearest_steps(arm, [0.503], 0.01) is none
}
