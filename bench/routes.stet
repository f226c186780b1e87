// Times `plan_routes` on the demo's request, and on others that aren't like it.
import random
import reach { Arm, Options, Pose, Shelf, Sway, Tolerance, plan_routes }
import ../demo/warehouse
import ./picks
import ./tally { summary }

data Scene { arm: Arm, shelf: Shelf, from: List<F64>, grasps: List<Pose> }

fn time(
  name: Str,
  scene: Scene,
  via: [List<F64>] = [],
  sway: Sway = Sway {},
  options: Options = Options {},
) {
  Scene { arm, shelf, from, grasps } = scene
  start = Clock.monotonic()
  plan = plan_routes(arm, shelf, from, grasps, warehouse.approach, via, sway, options)
  millis = (Clock.monotonic() - start).float_seconds() * 1e3
  Console.print("{millis.to_fixed(1).pad_start(8)} ms | {name.pad_end(26)} | {summary(plan)}")
}

fn main() {
  var rng = random.new(3)
  demo = Scene {
    arm: warehouse.arm(),
    shelf: warehouse.shelf(),
    from: warehouse.resting,
    grasps: warehouse.grasps(),
  }

  time("the demo", demo)
  time("ten via poses", demo, List.filled_by(10, _ => picks.present_pose(edit rng, demo.arm)))
  time("no boxes", Scene { ..demo, shelf: Shelf.new([]) })

  loose = Tolerance { distance: 0.02, angle: 0.3 }
  time("to 2 cm", demo, options: Options { tolerance: loose })
  fine = Options { tolerance: Tolerance { distance: 1e-6, angle: 1e-6 } }
  time(
    "to a micron, sway included",
    demo,
    sway: Sway { distance: 1e-6, angle: 1e-6 },
    options: fine,
  )

  time("steps of 0.01 degrees", demo, options: Options { resolution: 0.01.to_radians() })

  seven = Scene {
    arm: picks.seven_joint_arm(),
    shelf: picks.rack(),
    from: [0.0, -0.5, 0.0, 1.6, 0.0, 0.5, 0.0],
    grasps: picks.grasps(edit rng),
  }

  time("seven joints, 40 boxes", seven)
  cluttered = Scene { ..seven, shelf: picks.voxels(edit rng, 5000), grasps: seven.grasps[..50] }
  time("50 grasps, 5,000 boxes", cluttered)
}
