// Counts how often the search misses what's known to be there. README.md has the results.
import random { Rng }
import reach { Arm, Options, Point, Pose, Rotation, Shelf, Tolerance, offset, solve }
import vectors { vec3 }
import ../demo/warehouse
import ./picks { between }

const draws = 10_000

fn any_direction(edit rng: Rng) -> Point {
  vec3(rng.normal(), rng.normal(), rng.normal()).normalize_or_zero()
}

// Each grasp is a pose of the hand, moved by `distance` and turned by `angle`.
fn missed_grasps(arm: Arm, tolerance: Tolerance, distance: F64, angle: F64) -> Text {
  var rng = random.new(1)
  grasps = List.filled_by(draws, _ => {
    hand = arm.posture(arm.links.map(link => between(edit rng, link.low, link.high))).hand
    tilt = Rotation.from_rotation_vector(any_direction(edit rng) * angle)
    Pose { turn: tilt.times(hand.turn), at: hand.at + any_direction(edit rng) * distance }
  })

  start = Clock.monotonic()
  from = warehouse.resting[..arm.links.size]
  plan = solve(arm, Shelf.new([]), from, grasps, Options { tolerance })
  "{plan.failures.size} in {(Clock.monotonic() - start).ms()} ms"
}

// Each grasp is at most 0.1 s away, with the wrist nearly straight and `joints` near their limits.
fn long_moves(joints: [Int]) -> Int {
  arm = warehouse.arm()
  var rng = random.new(2), count = 0
  for _ in 0..10 * draws {
    var to = arm.links.map(link => between(edit rng, link.low, link.high))
    to[4] = between(edit rng, -1.0, 1.0) * [0.0, 0.003, 0.02][rng.below(3)]
    for j in joints {
      to[j] = (arm.links[j].high - 0.1 * rng.float()) * [1.0, -1.0][rng.below(2)]
    }

    from = List.filled_by(to.size, j => arm.links[j].limited(to[j] + between(edit rng, -0.2, 0.2)))
    plan = solve(arm, Shelf.new([]), from, [arm.posture(to).hand])
    if not plan.moves.any(move => move.seconds <= 0.2) { count += 1 }
  }

  count
}

fn main() {
  six = warehouse.arm()
  arms = [
    Arm.new(six.links[..3], offset(0.78, 0.0, 0.0)),
    Arm.new(six.links[..4], offset(0.58, 0.0, 0.0)),
    Arm.new(six.links[..5], offset(0.23, 0.0, 0.0)),
    six,
  ]

  cases = [
    ("default, exact", Tolerance {}, 0.0, 0.0),
    ("default, 99% of both", Tolerance {}, 0.99e-4, 0.99e-3),
    ("0.1 radians, exact", Tolerance { angle: 0.1 }, 0.0, 0.0),
    ("0.1 radians, half", Tolerance { angle: 0.1 }, 0.0, 0.05),
    ("0.1 radians, 99% of both", Tolerance { angle: 0.1 }, 0.99e-4, 0.099),
    ("2 cm, half", Tolerance { distance: 0.02 }, 0.01, 0.0),
    ("any way, 3 radians", Tolerance { angle: 3.2 }, 0.0, 3.0),
  ]

  Console.print("Grasps with no move, of {draws}, for 3, 4, 5 and 6 joints:")
  for (name, tolerance, distance, angle) in cases {
    counts = arms.map(arm => missed_grasps(arm, tolerance, distance, angle).pad_start(16))
    Console.print(name.pad_end(26) + counts.join(""))
  }

  Console.print("Short moves that took over 0.2 s, of {10 * draws}:")
  Console.print("{long_moves([3])} at joint 3's limits, {long_moves([5])} at joint 5's")
  Console.print("{long_moves([3, 5])} at both")
}
