# reach
A Stet package that finds a robot arm's joint angles for hundreds of candidate grasps at once. You describe the arm, the shelf as boxes, and the poses that the hand could grip from. It returns the valid moves, quickest first, and a reason for each grasp that has none.

## Using it
Add this folder to your project with `stet add DIR robots/reach`.

```stet
import robots/reach { Arm, Bounds, Capsule, Link, Shelf, offset, solve }
import vectors { vec3 }

// A link that's 0.4 m long and turns about z. Its joint is `after` meters from the one before.
fn link(after: F64) -> Link {
  Link {
    mount: offset(after, 0.0, 0.0),
    axis: vec3(0.0, 0.0, 1.0),
    low: -2.5,
    high: 2.5,
    speed: 2.0,
    body: [Capsule { from: vec3(0.0, 0.0, 0.0), to: vec3(0.4, 0.0, 0.0), radius: 0.03 }],
  }
}

fn main() {
  arm = Arm.new([link(0.0), link(0.4), link(0.4)], hand: offset(0.4, 0.0, 0.0))
  post = Bounds { low: vec3(0.7, -0.4, -1.0), high: vec3(0.8, -0.3, 1.0) }
  shelf = Shelf.new([post], clearance: 0.01)
  grasps = [offset(1.0, 0.3, 0.0), offset(0.9, -0.35, 0.0), offset(1.1, 0.0, 0.0)]

  plan = solve(arm, shelf, from: [0.0, 0.0, 0.0], grasps: grasps)
  for move in plan.moves { Console.print("grasp {move.grasp}: {move.seconds.to_fixed(2)} s") }
  for failure in plan.failures { Console.print("grasp {failure.grasp}: {failure.reason}") }
}
```
```text
grasp 2: 0.51 s
grasp 0: 0.58 s
grasp 1: blocked, as link 2 is too close to box 0
```

A move's `angles` has one angle for each link. A grasp is a `Pose { at, turn }`, whose turn is a quaternion in the order x, y, z, w, and `offset` makes one that isn't turned. Angles are in radians, and lengths are in any one unit. solver/arm.stet explains a link's fields.

**Only the final pose is checked against the shelf.** The way there isn't, and nor is the arm against itself.

| A failure's reason | What it means |
|-|-|
| `:out_of_reach(distance)` | The arm is too short, by at least that much. This is the only reason that rules a grasp out. |
| `:blocked(contact)` | The hand arrived, but only in poses that touch the shelf. It names a link and a box. Another pose may still clear it. |
| `:stalled(stall)` | No search arrived. It says how far off the nearest one ended, and which joints were at a limit. The grasp may still be reachable. |
| `:bad_pose` | The grasp has a number that isn't finite, or a quaternion that's zero. |

`solve` takes an `Options` last. To try harder at a grasp that stalled or was blocked, give it more starts or another seed.

| Option | Default | What it sets |
|-|-|-|
| `tolerance` | `Tolerance { distance: 1e-4, angle: 1e-3 }` | How far the hand may be from a grasp |
| `starts` | 16 | How many poses each grasp's search starts from |
| `max_steps` | 60 | How many times a lane adjusts the joints from each start |
| `seed` | 0 | Which starts are tried, besides the arm's present pose |

demo/ has a six-joint arm that chooses among 420 grasps in a rack. Start from its warehouse.stet to describe your own.
```sh
stet build demo/main.stet -o tmp/demo && tmp/demo
```

## How it works
Sixteen SIMD lanes each run damped least squares in F32 from their own start, and take the next search as soon as theirs arrives or stalls. They only propose poses. Those that arrived are checked in F64 by the plain forward calculation, quickest first, and the first that passes is the grasp's move.

For the demo's 420 grasps, with 16 starts each, on one core of a Xeon server:

| | AVX-512 | AVX2 |
|-|-:|-:|
| A whole `solve` | 3 ms | 5 ms |
| Its searches, in the lanes | 1.7 ms | 3.8 ms |
| The same searches, one at a time in F64 | 55 ms | 51 ms |

```sh
stet build bench/main.stet -o tmp/bench && tmp/bench
```
Time and memory grow with grasps times starts. A million grasps took 9 s and 1.6 GB.

## What's proved, and what's tested
**Proved,** for every call of `solve` that returns:
- Each grasp gets exactly one outcome. A whole request is only refused for a bad `from` or tolerance.
- Every move has passed the plain check, which runs on every call. Its angles are within the limits that you gave, the forward calculation puts its hand within the tolerance of its own grasp, and the collision test finds every part of every link clear of every box.
- `:out_of_reach` only comes from the test of the arm's length, and never from a search.
- No move is quicker than the one before it, and no joint needs longer than its move's time.

**Only tested:**
- That the geometry behind those checks is right. The forward calculation, the hand's distance from a grasp and the collision test are compared with a separate model that uses matrices, on random crooked arms.
- That the test of the arm's length never rules out a grasp that some angles reach.
- That a move's time is no longer than its slowest joint needs, and that a grasp gets the quickest valid pose that was found.
- That the search finds poses. It finds at least 99 in 100 reachable grasps for three arms with six or seven joints, and the lanes arrive about as often as the plain search does.
- That `solve` ends, and doesn't panic, even on extreme numbers. Some indexes are checked at run time.
