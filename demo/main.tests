import system { FakeLog, FakeStdout }

test "the demo finds moves and routes, and accounts for the other grasps" {
  set_time_limit(120s)

  var stdout = FakeStdout.new()
  code = with Console = edit stdout, Log = FakeLog.new() { main() }
  expect code == 0

  // The quickest three only differ in the hand's turn, so they tie, and rounding sets their order.
  printed = stdout.out.utf8_lossy()
  var lines = printed.lines()
  lines[1..4].sort()
  expect lines == [
    "172 of 420 grasps have a move. The quickest are:",
    "  grasp 68 in 0.43 s, at 4 15 8 -28 8 30 degrees",
    "  grasp 69 in 0.43 s, at 4 15 8 -28 8 120 degrees",
    "  grasp 71 in 0.43 s, at 4 15 8 -28 8 -60 degrees",
    "The others:",
    "  156 blocked by the shelf",
    "  92 stalled, but may be reachable",
    "",
    "80 of 420 grasps have a route.",
    "The quickest is to grasp 71, in 0.43 s:",
    "  swing to 6 -6 20 -18 17 -70 degrees",
    "  approach to 5 0 17 -20 14 -68 degrees",
    "  approach to 5 5 14 -22 12 -65 degrees",
    "  approach to 5 10 11 -25 10 -63 degrees",
    "  approach to 4 15 8 -28 8 -60 degrees",
    "The others:",
    "  248 with no move",
    "  84 blocked in the approach",
    "  8 stalled in the approach, but may have a route",
  ]
}
