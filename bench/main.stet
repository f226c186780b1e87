// Times the plain search, the lanes and a whole `solve`, on the demo's arm and its 420 grasps.
import reach { Options, solve }
import extra/timing
import ../demo/warehouse
import ../solver/descent { descend }
import ../solver/lanes { Searcher }
import ../solver/starts { starting_poses }

const options = Options {}

fn main() {
  (arm, shelf, grasps) = (warehouse.arm(), warehouse.shelf(), warehouse.grasps())
  start_lists = timing.inputs(
    List.filled_by(4, seed => starting_poses(arm, warehouse.resting, options.starts, seed))
  )

  report = timing.run((edit bench) => {
    bench.time("plain search", start_lists, starts => grasps.flat_map(grasp => {
      starts.map(start => descend(arm, grasp, options.tolerance, start, options.max_steps))
    }))

    bench.time("lanes", start_lists, starts => {
      Searcher.new(arm, options.tolerance, starts, options.max_steps).search(grasps)
    })

    bench.time("solve", timing.inputs([0, 1, 2, 3]), seed => {
      solve(arm, shelf, warehouse.resting, grasps, Options { seed })
    })
  })

  Console.print(report.comparison_text("plain search"))
}
