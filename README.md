# reach
A warehouse robot sees many ways to grip an item, and has to choose one quickly. This Stet package finds the arm's joint angles for hundreds of candidate grasps at once. You describe the arm, the shelf as boxes, and the poses that the hand could grip from. Then you make one of two calls:

- `solve` finds a *move* for each grasp, which is a final pose that meets the grasp and clears the shelf.
- `plan_routes` finds a *route*, which is a way there that clears the shelf at every moment.

Both return their answers quickest first, with a reason for each grasp that has none. Read the [limits](#limits) before you drive an arm with them.

## An example
Add this folder to your project with `stet add DIR robots/reach`. That checks the package's proofs, which can take several minutes the first time. Then this program runs as it is:

```stet
import robots/reach { Arm, Bounds, Capsule, Link, Shelf, offset, plan_routes, solve }
import vectors { vec3 }

// A link that's 0.4 m long and turns about z. Its joint is `after` meters from the one before.
fn link(after: F64) -> Link {
  Link {
    mount: offset(after, 0.0, 0.0),
    axis: vec3(0.0, 0.0, 1.0),
    low: -2.5,
    high: 2.5,
    speed: 2.0,
    body: [Capsule { from: vec3(0.0, 0.0, 0.0), to: vec3(0.4, 0.0, 0.0), radius: 0.03 }],
  }
}

fn main() {
  arm = Arm.new([link(0.0), link(0.4), link(0.4)], hand: offset(0.4, 0.0, 0.0))
  post = Bounds { low: vec3(0.7, -0.4, -1.0), high: vec3(0.8, -0.3, 1.0) }
  shelf = Shelf.new([post], clearance: 0.01)
  from = [0.0, 0.0, 0.0]
  grasps = [offset(1.0, 0.3, 0.0), offset(0.9, -0.35, 0.0), offset(1.1, 0.0, 0.0)]

  plan = solve(arm, shelf, from, grasps)
  for move in plan.moves { Console.print("move to {move.grasp}: {move.seconds.to_fixed(2)} s") }
  for failure in plan.failures { Console.print("no move to {failure.grasp}: {failure.reason}") }

  routed = plan_routes(arm, shelf, from, grasps, approach: vec3(0.2, 0.0, 0.0))
  for route in routed.routes {
    Console.print("route to {route.grasp}: {route.poses.size} legs, {route.seconds.to_fixed(2)} s")
  }

  for failure in routed.failures { Console.print("no route to {failure.grasp}: {failure.reason}") }
}
```
```text
move to 2: 0.51 s
move to 0: 0.58 s
no move to 1: blocked, as link 2 is too close to box 0
route to 0: 5 legs, 1.22 s
route to 2: 2 legs, 1.29 s
no route to 1: blocked, as link 2 is too close to box 0
```

`from` is the arm's present pose. A grasp is a `Pose { at, turn }`, whose turn is a quaternion in the order x, y, z, w, and `offset` makes one that isn't turned. Angles are in radians, and lengths are in any one unit. solver/arm.stet explains a link's fields.

The demo has a six-joint arm that chooses among 420 grasps in a rack. Start from demo/warehouse.stet to describe your own.
```sh
stet build demo/main.stet -o tmp/demo && tmp/demo
```

## Moves
A move's `angles` has one angle for each link. Its `seconds` is what the slowest joint needs at its top speed. A grasp that has no move gets one of these reasons:

| Reason | What it means |
|-|-|
| `:out_of_reach(distance)` | The arm is too short, by at least that much. This is the only reason that rules a grasp out. |
| `:blocked(contact)` | The hand arrived, but only in poses that touch the shelf. It names a link and a box. Another pose may still clear it. |
| `:stalled(stall)` | No search arrived, or none that could be rounded to your resolution. It says how far off the nearest one ended, and which joints were at a limit. |
| `:bad_pose` | The grasp has a number that isn't finite, or a quaternion that's zero. |

## Routes
The *approach* is the hand's last straight travel, in the grasp's own frame, and it may be zero. The *stand-off* is the grasp moved back by the approach, facing the same way. A route *swings* to the stand-off, and then follows the segment from there to the grasp.

Drive through a route's `poses` in order, starting from the present pose, which isn't among them. The way from one pose to the next is a *leg*, and a route's time is the sum of its legs'. **On each leg, all joints have to turn evenly, and start and end together,** since that's the path that was checked.

`poses[route.stand_off]` meets the stand-off. You can stop there and ask again, and going straight in is then one of the routes that are tried.

`plan_routes` has two optional arguments of its own:
- `via` is a list of poses that you've taught the arm. A swing may go through one of them. If it does, `route.via` is its index, and it's the first of the route's poses.
- `sway` is how much further than the tolerance the hand may stray from the segment, and from the grasp's turn. The default is `Sway { distance: 0.001, angle: 0.01 }`, and more gives fewer legs.

| Reason | What it means |
|-|-|
| `:no_move(reason)` | `solve` has no move for the grasp, for this reason. |
| `:swing_blocked(contact)` | An approach is clear, but no swing to it is. A via pose may help. |
| `:approach_blocked(contact)` | Every approach that the search could follow touches the shelf. |
| `:approach_stalled` | The search couldn't follow the segment, or the stand-off is too far away, whether or not a box is in the way too. A route may still exist. |

## Options
Both calls take `options` last, as in `options: Options { starts: 64 }`. To try harder at a grasp that stalled or was blocked, give it more starts or another seed.

| Option | Default | What it does |
|-|-|-|
| `tolerance` | `Tolerance { distance: 1e-4, angle: 1e-3 }` | The hand may be this far from a grasp. Each is a limit of its own, and an angle of π or more lets the hand face any way. |
| `starts` | 16 | Each grasp's search starts from this many poses. |
| `max_steps` | 60 | A search adjusts the joints at most this many times. Each retry gets as many again. |
| `seed` | 0 | It picks the starts, other than the present pose. |
| `resolution` | None | Every joint only takes whole steps of this many radians from zero. |

With a resolution, it's the rounded angles that are checked and timed, so you can send them as they come. They're still in radians, and may be off in their last digit, so to count the steps, divide and round. A via pose is rounded too, and keeps its index. The present pose isn't, and times are measured from it as you gave it.

## Refusals
A call fails with a `SolveError` or a `RouteError` if the whole request makes no sense. `from` needs a finite angle for each link. The tolerances and any resolution have to be finite and above zero, and each joint's limits have to allow a step. reach.stet lists the cases of both errors.

For routes, the approach also has to be finite, and the sways finite and above zero. Each via pose needs a finite angle within each joint's limits, and the present pose mustn't touch the shelf.

## Limits
The *arm's length* is the sum of the distances from each joint to the next, and from the last to the hand.

- **`solve` only checks the final pose.** The way there may hit the shelf.
- **The arm is never checked against itself.** Your joint limits have to keep the links apart.
- Every joint turns, and none slides. Links are made of capsules, and boxes have their sides along the axes. Times leave out acceleration.
- A search may miss a pose or a route that exists, and it doesn't steer round boxes.
- A move may use nearly all of both tolerances, so allow only what your gripper can take.
- A grasp that has no move gets no route, even from its own stand-off with a clear way in.
- A leg that clears by less than a thousandth of the arm's length may be called blocked. One that clears by more isn't, unless a part could travel over 30,000 arm lengths on it.
- An arm with a spare joint has many straight ways in, and only the one that turns its joints least is tried.
- If a swing is blocked, one joint may go the other way round, but never two at once. A route that needs two is missed, unless a via pose leads there.
- Coarse steps need a tolerance to match, of about as much as one step moves the hand. They may also block an approach that has little room.
- Routes are slow among many small boxes. With the demo's rack cut into 18,333 boxes of 2 cm, they take about 1.2 s on four cores.
- A `must not panic` of your own doesn't yet accept a call of `solve`, so write `must only panic explicitly`.

## What's proved, and what's only tested
The claims are at the top of the two calls, in reach.stet. They go by the *plain check*, which is the simple F64 code that places the arm, measures the hand's miss and looks for a touch: `Arm.posture`, `miss` and `Shelf.contact`.

### Proved
- **Every grasp is answered.** Both calls end, and don't panic unless memory runs out. They refuse just the requests that are listed above, going by the package's own test of whether a joint has a step. Otherwise each grasp gets exactly one outcome, and `solve` never calls a sensible one a bad pose.
- **Every pose is valid.** It's within your limits, clears every box, and is on whole steps, to 15 digits, if there's a resolution. A move, or a route's last pose, meets its own grasp within the tolerance.
- **Every leg has been checked** against the shelf, with no moment, part or box skipped. A route goes through any via pose that it names, as rounded, and meets the stand-off. Each leg after that has also passed the check that the hand stays on course.
- **The times and the order are right.** A move's time is its slowest joint's, and a route's is the sum of its legs'. The quickest come first, and ties and failures keep the order of their grasps.
- **Out of reach means out of reach.** That reason only comes from comparing the grasp with the arm's length, and never from a search. On two conditions, no angles meet such a grasp within the tolerance. The first is that the arm has at most 20 joints, and that its length, tolerances and distance from the origin add up to roughly between 1e-6 and 1e12. Other arms are only tested. The second condition is the trigonometry below.
- **The arm and the shelf are yours.** `Arm.new` and `Shelf.new` keep the limits, bodies and boxes that you gave, and only refuse a description that makes no sense.

The proofs assume the claims of Stet's own libraries, and that work on several cores has a plain loop's result.

### Only tested
- **The geometry** is compared with tests/model.tests, a separate model that uses matrices. That covers the plain check, the scaling of quaternions and axes, and where the stand-off is. It also covers whether a leg's two checks catch every touch and every stray between its poses.
- **The trigonometry** that the proof about reach assumes is that a joint's turn stretches nothing, to 14 digits, and that a chord is no longer than its arc, to 10. The prover can't follow a sine.
- **Finding anything** isn't proved, since a solver that always stalled would keep every claim. The tests ask for moves to 99 in 100 reachable grasps, and to 98 in 100 of those that need the tolerance. They ask for 98 in 100 of the routes that a slow search finds, and for 99 in 100 moves to survive steps of 0.01 degrees.
- **Not calling a clear way blocked** is tested on legs with a thousandth of the arm's length to spare, and on straight approaches with two thousandths. An arm with a spare joint only has to pass 95 in 100 of those approaches.
- **Which move or route a grasp gets** is tested, and so is its independence of the other grasps. `solve` has to give exactly the plan of tests/plain.tests, which takes one grasp and one start at a time, though the two share their starts, their F64 search and their rounding. Routes are compared with a model that tries every turn, and with creeping in from a stand-off.
- **Rounding** is tested to pick the nearest step, in a via pose too, and to refuse just the joints that have none. On steps, another via pose or very fine steps may cost about 0.01 s at most.
- **What a reason or a refusal says** is tested, including which one is given, and any link, box, joint, via pose or distance in it.
- **The built code** has to give the benchmarks the same answers to the last bit, on one core and on four, with and without AVX-512.

## Measurements
These are from four cores of an AMD EPYC server. Extra cores only help if they're really free, and `STET_CORES` limits how many are used. The benchmarks in bench/ are built and run like the demo.

| Call | Request | Time | Memory |
|-|-|-:|-:|
| `solve` | One grasp | 6 µs | |
| | 2,000 picks of 500 grasps, among 40 boxes | 0.57 s | 3.5 MB |
| | The same on one core | 1.9 s | |
| | The same on four cores without AVX-512 | 1.15 s | |
| | 500 grasps, allowed 2 cm and 0.3 radians | 6.5 ms | |
| | A million grasps | 0.6 s | 190 MB |
| | A million grasps that may face any way | 15 s | 200 MB |
| `plan_routes` | The demo | 13 ms | |
| | The demo with ten via poses | 17 ms | |
| | The demo with a tolerance and a sway of 1e-6 | 0.2 s | |
| | One grasp with both at 1e-12 | 5 s | 210 MB |
| | Seven joints, 500 grasps and 40 boxes | 41 ms | |
| | Six joints that turn fully, 50 grasps, 1,000 starts and 200 via poses | 7 s | 350 MB |
| | A million of the demo's grasps | 32 s | 260 MB |

A tolerance that's finer than about 1e-5 arm lengths makes `solve` about four times slower, and a loose one about 20 times. Steps of 0.01 degrees make a call up to twice as slow, and steps that are too coarse for every grasp make `solve` about 30 times slower.

The demo has 172 moves and 80 routes. It keeps them all with steps of 0.01 degrees, 149 and 63 with 0.02 degrees, and none with 0.1.

bench/misses.stet asks for 10,000 grasps that can all be met, by the demo's arm or its first few links. This is how many got no move:

| Tolerance | The grasps are off by | 4 joints | 5 joints | 6 joints |
|-|-|-:|-:|-:|
| The default | Nothing | 87 | 89 | 8 |
| The default | 99% of both tolerances | 171 | 97 | 7 |
| 0.1 radians | 0.05 radians | 89 | 61 | 0 |
| 2 cm | 1 cm | 86 | 75 | 0 |
| 3.2 radians | 3 radians | 9 | 0 | 0 |

It also draws 100,000 moves of at most 0.1 s that leave the wrist nearly straight. Under 30 took over 0.2 s with one wrist joint near a limit, and 138 with both.

## Finding your way in the code
Searches only propose poses, and proved checks decide. These files are in solver/, and each begins by saying what it's for.

- **A move** starts in move_outcomes.stet, which deals the grasps into batches. lanes.stet runs damped least squares in F32, from one start in each SIMD lane. batch.stet checks the arrivals in F64, eight at a time, and leaves the hard ones to choice.stet.
- **A route** starts in route_outcomes.stet. router.stet proposes approaches, candidate.stet says which swings to them are tried, and selection.stet tries those. judge.stet, leg.stet and corridor.stet have the checks.
- **Both** use turns.stet to choose a joint's turn, and rounding/ to put angles on steps. A *step* is always the controller's, except in the option `max_steps`.

The tests are in tests/, and what they share is in tests/helpers/. A change has to pass `stet prove --thorough` and `stet test --thorough --scripts`.
