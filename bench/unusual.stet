// Times requests that aren't like the shift's, so that tuning for one doesn't slow the others.
import random { Rng }
import reach { Arm, Link, Options, Shelf, Tolerance, offset, solve }
import vectors { vec3 }
import ./picks
import ./tally { Tally }

fn time(
  name: Str,
  arm: Arm,
  shelf: Shelf,
  count: Size,
  rounds: Int,
  options: Options = Options {},
) {
  var rng = random.new(1), tally = Tally {}, solving = 0s
  for _ in 0..rounds {
    (from, grasps) = (picks.present_pose(edit rng, arm), picks.grasps(edit rng, count.ceil_div(50)))
    start = Clock.monotonic()
    plan = solve(arm, shelf, from, grasps[..count], options)
    solving += Clock.monotonic() - start
    tally.add(plan)
  }

  micros = solving.float_seconds() * 1e6 / F64(rounds)
  Console.print("{micros.to_fixed(1).pad_start(10)} us | {name.pad_end(26)} | {tally}")
}

// An arm that's 1.6 long, whose joints turn about any axis.
fn snake(edit rng: Rng, joints: Size) -> Arm {
  like = picks.six_joint_arm().links[4]
  length = 1.6 / F64(joints)
  links = List.filled_by(joints, i => Link {
    ..like,
    mount: if i == 0 { offset(0.0, 0.0, 0.6) } else { offset(length, 0.0, 0.0) },
    axis: vec3(rng.normal(), rng.normal(), rng.normal()),
  })

  Arm.new(links, offset(length, 0.0, 0.0))
}

fn main() {
  var rng = random.new(2)
  (six, seven, rack) = (picks.six_joint_arm(), picks.seven_joint_arm(), picks.rack())
  fine = Tolerance { distance: 1e-9, angle: 1e-9 }
  loose = Tolerance { distance: 0.02, angle: 0.3 }

  time("no grasps", six, rack, 0, 5000)
  time("one grasp", six, rack, 1, 5000)
  time("one grasp, one start", six, rack, 1, 5000, Options { starts: 1 })
  time("one grasp, 1,000 starts", seven, rack, 1, 200, Options { starts: 1000 })
  time("20 grasps", seven, rack, 20, 1000)
  time("500 grasps, one start", seven, rack, 500, 200, Options { starts: 1 })
  time("500 grasps, 3 steps", seven, rack, 500, 200, Options { max_steps: 3 })
  time("500 grasps, to a nanometer", seven, rack, 500, 40, Options { tolerance: fine })
  time("500 grasps, to 2 cm", seven, rack, 500, 100, Options { tolerance: loose })
  time("500 grasps, no boxes", seven, Shelf.new([]), 500, 100)
  time("500 grasps, 5,000 boxes", seven, picks.voxels(edit rng, 5000), 500, 10)
  time("one grasp, 5,000 boxes", seven, picks.voxels(edit rng, 5000), 1, 500)
  time("500 grasps, 3 joints", snake(edit rng, 3), rack, 500, 100)
  time("500 grasps, 100 joints", snake(edit rng, 100), rack, 500, 5)
  time("200,000 grasps", six, rack, 200_000, 1)
  time("200,000 grasps, in steps", six, rack, 200_000, 1, Options { resolution: 0.01.to_radians() })
}
