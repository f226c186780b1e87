// Times a shift of 2,000 picks with 500 grasps each, half of them for each of two arms.
import random
import reach { solve }
import ./picks
import ./tally { Tally }

fn main() {
  (arms, rack) = ([picks.six_joint_arm(), picks.seven_joint_arm()], picks.rack())
  var rng = random.new(2027), tally = Tally {}, solving = 0s
  for pick in 0..2000 {
    arm = arms[pick % 2]
    (from, grasps) = (picks.present_pose(edit rng, arm), picks.grasps(edit rng))

    start = Clock.monotonic()
    plan = solve(arm, rack, from, grasps)
    solving += Clock.monotonic() - start
    tally.add(plan)
  }

  Console.print("{tally}")
  Log.line("{solving.ms()} ms in solve")
}
