# reach
A Stet package that finds a robot arm's joint angles for hundreds of candidate grasps at once. You describe the arm, the shelf as boxes, and the poses that the hand could grip from. It returns the valid moves, quickest first, and a reason for each grasp that has none. A second call plans a clear route to each grasp.

## Using it
Add this folder to your project with `stet add DIR robots/reach`.

```stet
import robots/reach { Arm, Bounds, Capsule, Link, Shelf, offset, solve }
import vectors { vec3 }

// A link that's 0.4 m long and turns about z. Its joint is `after` meters from the one before.
fn link(after: F64) -> Link {
  Link {
    mount: offset(after, 0.0, 0.0),
    axis: vec3(0.0, 0.0, 1.0),
    low: -2.5,
    high: 2.5,
    speed: 2.0,
    body: [Capsule { from: vec3(0.0, 0.0, 0.0), to: vec3(0.4, 0.0, 0.0), radius: 0.03 }],
  }
}

fn main() {
  arm = Arm.new([link(0.0), link(0.4), link(0.4)], hand: offset(0.4, 0.0, 0.0))
  post = Bounds { low: vec3(0.7, -0.4, -1.0), high: vec3(0.8, -0.3, 1.0) }
  shelf = Shelf.new([post], clearance: 0.01)
  grasps = [offset(1.0, 0.3, 0.0), offset(0.9, -0.35, 0.0), offset(1.1, 0.0, 0.0)]

  plan = solve(arm, shelf, from: [0.0, 0.0, 0.0], grasps: grasps)
  for move in plan.moves { Console.print("grasp {move.grasp}: {move.seconds.to_fixed(2)} s") }
  for failure in plan.failures { Console.print("grasp {failure.grasp}: {failure.reason}") }
}
```
```text
grasp 2: 0.51 s
grasp 0: 0.58 s
grasp 1: blocked, as link 2 is too close to box 0
```

A move's `angles` has one angle for each link. A grasp is a `Pose { at, turn }`, whose turn is a quaternion in the order x, y, z, w, and `offset` makes one that isn't turned. Angles are in radians, and lengths are in any one unit. solver/arm.stet explains a link's fields.

**`solve` only checks the final pose against the shelf.** For the way there, use [`plan_routes`](#planning-routes). Neither checks the arm against itself.

| A failure's reason | What it means |
|-|-|
| `:out_of_reach(distance)` | The arm is too short, by at least that much. This is the only reason that rules a grasp out. |
| `:blocked(contact)` | The hand arrived, but only in poses that touch the shelf. It names a link and a box. Another pose may still clear it. |
| `:stalled(stall)` | No search arrived, or none that could be rounded to your resolution. It says how far off the nearest one ended, and which joints were at a limit. The grasp may still be reachable. |
| `:bad_pose` | The grasp has a number that isn't finite, or a quaternion that's zero. |

`solve` takes an `Options` last. To try harder at a grasp that stalled or was blocked, give it more starts or another seed.

| Option | Default | What it sets |
|-|-|-|
| `tolerance` | `Tolerance { distance: 1e-4, angle: 1e-3 }` | How far the hand may be from a grasp. Each is a limit of its own, and an angle of π or more lets the hand face any way |
| `starts` | 16 | How many poses each grasp's search starts from |
| `max_steps` | 60 | How many times a lane adjusts the joints from each start. Each retry gets as many again |
| `seed` | 0 | Which starts are tried, besides the arm's present pose |
| `resolution` | None | The size of your controller's [step](#angles-in-whole-steps), in radians |

Where the arm can't meet a grasp exactly, the search gives up the hand's turn for its position, or its position for its turn. Such a move may use nearly all of both tolerances, so allow only what your gripper can take.

demo/ has a six-joint arm that chooses among 420 grasps in a rack, and shows its quickest route. Start from its warehouse.stet to describe your own.
```sh
stet build demo/main.stet -o tmp/demo && tmp/demo
```

## Planning routes
`plan_routes` takes what `solve` does, and the *approach*: the hand's last straight travel, in the grasp's own frame. The arm *swings* to the *stand-off*, which is the grasp moved back by the approach, and then follows the segment from there to the grasp. It keeps the clearance at every moment. Import it, and add this to the example:
```stet
  approach = vec3(0.2, 0.0, 0.0)
  routed = plan_routes(arm, shelf, [0.0, 0.0, 0.0], grasps, approach)
  for route in routed.routes {
    Console.print("grasp {route.grasp}: {route.poses.size} legs, {route.seconds.to_fixed(2)} s")
  }

  for failure in routed.failures { Console.print("grasp {failure.grasp}: {failure.reason}") }
```
```text
grasp 0: 5 legs, 1.22 s
grasp 2: 2 legs, 1.29 s
grasp 1: blocked, as link 2 is too close to box 0
```

Drive through a route's `poses` in order, starting from the present pose, which isn't among them. **On each leg, all joints have to turn evenly, and start and end together,** since that's the path that was checked. `poses[route.stand_off]` meets the stand-off. If the swing goes through a via pose, `route.via` is its index, and it's the first of the poses.

| After `approach` | Default | What it sets |
|-|-|-|
| `via` | None | Poses that you've taught the arm. A swing may go through one of them |
| `sway` | `Sway { distance: 0.001, angle: 0.01 }` | How much further than the tolerance the hand may stray from the segment, and from the grasp's turn |
| `options` | As for `solve` | The tolerance, the resolution, and the searches for the grasp's own poses |

The sway and the tolerance only say how far the hand *may* stray. More of them gives fewer, longer legs, but if those would touch the shelf, the hand goes straight in by shorter ones. So an approach isn't called blocked if going straight in to the same last pose would clear by two thousandths of the arm's length. An arm with a spare joint has many such ways, and only the one that turns its joints least is tried.

**You can stop at a stand-off, and ask again.** If the present pose is within the limits and meets the stand-off, going straight in from there is one of that grasp's routes. Its first pose is the present one, rounded if there's a resolution.

A joint that can make a full turn swings to its nearest one. If that swing is blocked, each such joint is tried going the other way round, where its limits allow. **Two joints are never sent the other way at once,** so a route that needs that is missed, unless a via pose leads there.

| A failure's reason | What it means |
|-|-|
| `:no_move(reason)` | `solve` has no move for the grasp, for this reason. |
| `:swing_blocked(contact)` | An approach is clear, but no swing to it is. It names a link and a box from the direct swing to the nearest turns. A via pose may help. |
| `:approach_blocked(contact)` | Every approach that the search could follow touches the shelf. |
| `:approach_stalled` | The search couldn't follow the segment, or the stand-off is too far away, whether or not a box is in the way too. A route may still exist. |

A leg that clears by less than a thousandth of the arm's length may be called blocked. So may a clear leg on which a part could travel over 30,000 arm lengths. Besides what `solve` refuses, a request is refused if the present pose touches the shelf, or if a via pose, the approach or the sway makes no sense.

**The demo's routes take 13 ms to plan on four cores.** 80 of its 420 grasps get one. These times are from an AMD EPYC server, on four cores:

| Request | Time |
|-|-:|
| The demo | 13 ms |
| With ten via poses | 17 ms |
| With a tolerance and a sway of 1e-6 | 0.2 s |
| Seven joints, 500 grasps and 40 boxes | 41 ms |
| Seven joints, 50 grasps and 5,000 boxes | 29 ms |
| Six joints that turn fully, 50 grasps, 1,000 starts and 200 via poses, in 900 MB | 16 s |
| A million of the demo's grasps, in 260 MB | 32 s |

```sh
stet build bench/routes.stet -o tmp/routes && tmp/routes
```
If the tolerance and the sway are both a hundred times finer, an approach needs ten times the legs. The demo's have 4 on average, and at 1e-12 one grasp took 131,072 legs and 5 s.

## Angles in whole steps
If your controller only takes whole steps, give either call a `resolution`: the size of one step in radians, the same for every joint. Import `Options`, and add this to the example:
```stet
  options = Options { resolution: 0.01.to_radians() }
  stepped = solve(arm, shelf, [0.0, 0.0, 0.0], grasps, options)
  stepped_routes = plan_routes(arm, shelf, [0.0, 0.0, 0.0], grasps, approach, options: options)
```
Each angle of a move or a route is then rounded to the nearest whole number of steps from zero. It's still in radians, and may be off in its last digit, so to count its steps, divide and round. A via pose is rounded too, and keeps its index. The present pose isn't, and times are measured from it as you gave it. A resolution that isn't finite and above zero is refused, as `:bad_resolution`. So is one for which a joint's limits allow no step at all, as `:no_step(joint)`, which names the first such joint.

**It's the rounded angles that are checked and timed,** so you can send them as they come. Where the nearest steps won't do, you get others, or a failure:

| If the nearest steps would | What's tried instead | If that fails too |
|-|-|-|
| Pass a joint's limit | The step before it | The request is refused |
| Miss the tolerance | Steps nearby, and then the grasp's other poses | `:stalled` |
| Take an approach off course | Steps nearby, shorter legs, and the grasp's other routes | `:approach_stalled` |
| Touch the shelf | The grasp's other poses, or its other routes | `:blocked`, `:swing_blocked` or `:approach_blocked` |

Putting an approach on steps can change its course. Of the routes that are found for a grasp, you get one that's within 0.01 s of the quickest on steps.

**Coarse steps need a tolerance to match.** Allow about as much as one step moves the hand. With the default tolerance, the demo keeps all 172 moves and 80 routes with steps of 0.01 degrees, 149 and 63 with 0.02 degrees, and none with 0.1. At 0.01 degrees, a call takes up to twice as long as with no resolution. Steps that are too coarse for every grasp make `solve` about 30 times slower.

## How it works
`solve` deals the grasps into batches, and solves those on all the cores. A plan is the same on any number of cores, and `STET_CORES` limits how many are used.

In a batch, SIMD lanes each run damped least squares in F32 from their own start, and take the next search as soon as theirs arrives or stalls. They only propose poses. Those that arrived are checked in F64, quickest first, and the first that passes is the grasp's move. The check does the plain forward calculation's own operations on eight poses at once. If a grasp puts the end of the arm well inside a box, its searches stop once one has arrived, since the rest couldn't change its outcome.

Two things are left to a search in plain F64. A lane that stalls near its grasp is retried there, counting only the part of each miss that's beyond its tolerance. And a pose that has a joint past a limit is tried with it at the limit, before it's sent a whole turn round, so that a straight wrist's other joint can make the rest of the turn.

`plan_routes` starts from every clear pose that a grasp's searches find, and backs the hand out to the stand-off in F64, halving a leg until the hand stays on course. If that approach touches the shelf, it's followed again in short legs, which are halved beside a box. To check a leg against the shelf, it covers the leg with spans. The pose in the middle of each has to clear every box by as much as the arm can move within that span.

A shift of 2,000 picks, with 500 grasps each, two arms and 40 boxes, takes `solve` this long on an AMD EPYC server, in about 3.5 MB:

| | AVX-512 | AVX2 |
|-|-:|-:|
| Four cores | 0.57 s | 1.15 s |
| One core | 1.9 s | 4.2 s |

```sh
stet build bench/shift.stet -o tmp/shift && tmp/shift
```
A pick is so short that the extra cores only help if they're really free. On a virtual machine whose host was busy, four were no quicker than one.

bench/unusual.stet times other kinds of request, and bench/main.stet compares the lanes with a search in plain F64. One grasp takes 6 µs, and a million in one call took 0.6 s and 190 MB. A tolerance that's finer than about 1e-5 arm lengths takes about four times as long, since its poses are finished one at a time in F64.

A loose tolerance takes longer too, since more lanes are retried. Picks from the rack that are allowed 2 cm and 0.3 radians take 6.5 ms for 500 grasps on four cores. That's about 20 times as long as the default tolerance takes. A million grasps that could face any way took 15 s and 200 MB, and the next table has other cases.

## How often it misses
bench/misses.stet draws 10,000 poses of the demo's arm, or of its first few links, and moves and turns each hand pose by a set amount in a drawn direction. So every grasp can be met within the tolerance. This is how many got no move, and the time for all 10,000 on four cores:

| Tolerance | The grasps are off by | 4 joints | 5 joints | 6 joints |
|-|-|-:|-:|-:|
| The default | Nothing | 87 in 4 ms | 89 in 5 ms | 8 in 6 ms |
| The default | 99% of both tolerances | 171 in 14 ms | 97 in 10 ms | 7 in 6 ms |
| 0.1 radians | Nothing | 87 in 16 ms | 62 in 37 ms | 0 in 38 ms |
| 0.1 radians | 0.05 radians | 89 in 100 ms | 61 in 94 ms | 0 in 44 ms |
| 0.1 radians | 99% of both tolerances | 89 in 111 ms | 71 in 111 ms | 3 in 53 ms |
| 2 cm | 1 cm | 86 in 58 ms | 75 in 57 ms | 0 in 24 ms |
| 3.2 radians | 3 radians | 9 in 199 ms | 0 in 220 ms | 0 in 213 ms |

It also draws moves of at most 0.1 s that leave the demo's wrist nearly straight, and within 0.1 radians of a limit. Of 100,000, under 30 took more than 0.2 s with one wrist joint near a limit, and 138 with both. Nearly all of those had the elbow almost straight as well.
```sh
stet build bench/misses.stet -o tmp/misses && tmp/misses
```

## What's proved, and what's tested
The *plain check* is the simple F64 code that says where the arm is, how far the hand is from a grasp, and whether a part touches a box: `Arm.posture`, `miss` and `Shelf.contact`.

**Proved,** for every call of `solve`:
- It ends, and doesn't panic, unless memory runs out.
- Each grasp gets exactly one outcome. A whole request is only refused for a bad `from`, tolerance or resolution, or a joint for which no step is found. A grasp that makes sense is never a `:bad_pose`.
- Every move's angles are within the limits that you gave.
- With a resolution, each angle is a whole number times it, to 15 digits. All else in this list holds of the rounded angles.
- Every move puts the hand within the tolerance of its own grasp, and every part of the arm clears every box, by the plain check. That covers the version for eight poses, and the dealing of grasps among the cores.
- `:out_of_reach` only comes from the test of the arm's length, and never from a search.
- A move's time is exactly what its slowest joint needs, and the moves come quickest first. Those with equal times keep the order of their grasps, and so do the failures.

**Proved, on two conditions:** no angles put the hand within the tolerance of a grasp that's called `:out_of_reach`, by the plain check and with all its rounding.
- The arm has at most 20 joints, and its size is from 1e-6 to 1e12 in your unit. That's roughly its length, plus the tolerances and its distance from the origin. Other arms are only tested.
- Two facts of trigonometry hold in F64. A joint's turn stretches nothing, to 14 digits, and a chord is no longer than its arc, to 10. The prover can't follow a sine or an arctangent, so those are only tested.

**Proved,** for every call of `plan_routes`:
- It ends, and doesn't panic, unless memory runs out. It refuses just the requests that are listed above, going by the same test as `solve` for whether a joint has a step.
- Each grasp gets exactly one outcome. `:out_of_reach` only comes from the test of the arm's length on the grasp itself, so the proof above covers it.
- Every pose is within the limits and clears the shelf. One meets the stand-off and the last meets the grasp, within the tolerance, all by the plain check.
- A route that names a via pose goes through it, or through its rounded pose if there's a resolution. That rounding keeps it near the pose that you taught is only tested.
- With a resolution, each angle of every pose is a whole number times it, to 15 digits. All else in this list holds of the rounded poses.
- Every leg, from the present pose on, has passed the check against the shelf, with no moment, part or box skipped. That this check catches every touch between two poses is only tested.
- Every leg of an approach has passed the check that the hand stays on course. That this check is right is only tested, and so is where the stand-off is put.
- A route's time is the sum of its legs', and the routes come quickest first. Those with equal times keep the order of their grasps, and so do the failures.

It's also proved that `Arm.new` and `Shelf.new` keep the limits, bodies and boxes that you gave, and only refuse a description that makes no sense.

The proofs take the claims of Stet's own libraries as given, and that work on several cores has a plain loop's result. test/answers.sh checks the built code's answers on one core and on four.

`stet add` proves that the package can't panic, which can take seven minutes the first time, and then has nothing to warn of. But a `must not panic` of your own doesn't yet accept a call of `solve`, so write `must only panic explicitly`.

**Only tested:**
- That the geometry behind the plain check is right. The forward calculation, the hand's distance from a grasp and the collision test are compared with a separate model that uses matrices, on random crooked arms. So is scaling your quaternions and axes to length 1.
- That the search finds poses. A solver that called every grasp stalled or blocked would keep all that's proved. This one finds at least 99 in 100 reachable grasps for three arms with six or seven joints. With five or six, it finds at least 98 in 100 that are off by half of a loose distance or angle. The lanes arrive about as often as the search in plain F64 does.
- That `solve` gives exactly the plan of the plain solver in tests/plain.tests, which takes one grasp and one start at a time and skips nothing. So a grasp gets the quickest valid pose that its searches end at, give or take what finishing one in F64 changes. The two share their starts, the search in F64 that finishes and retries, and the rounding of one pose.
- That an angle goes to its nearest step, in a via pose too, and that grasps keep their moves and routes once they're rounded. With steps of 0.01 degrees, at least 99 in 100 moves do, for the demo's arm with five or six joints.
- That a joint is refused just if its limits allow no step, that it's the first such joint, and that other refusals come first.
- That on steps, another via pose costs at most 0.01 s, and that steps of 1e-6 or finer cost about that at most. Both are tested on the demo's arm, with its hand free to face any way. Coarse steps may cost more.
- That the benchmarks' answers stay the same, to the last bit.
- That a grasp that's a short move away gets a short move, even at a joint's limit or the edge of the tolerance. That's tested on flat arms, on two joints in line, and on the demo's wrist when it's nearly straight.
- What a failure's reason holds: a blocked grasp's contact (even that its link and box exist), how near a stall came, and how far a grasp is out of reach.
- That the two checks of a leg are right about where the arm goes between its poses, so that no part touches the shelf, and the hand stays within the tolerance plus the sway. Both rest on sines, which the prover can't follow. They're compared with the model on crooked arms, and tried on sheets and specks with no thickness.
- That routes are found, and that a leg with a thousandth to spare isn't called blocked. A planner that gave no routes would keep all that's proved. For two arms, this one finds at least 98 in 100 of the routes that a slow search shows to exist.
- That no sway or tolerance blocks a straight approach with two thousandths to spare. That's tested among drawn specks, for three arms with no spare joint. A seven-joint arm has to get through 95 in 100, since its elbow may take another way.
- That an arm at a stand-off gets a route about as quick as creeping straight in, if the grasp has a move.
- Which route is chosen, which turn a joint takes, and that no grasp's outcome depends on the others. The long ways round are compared with a model that tries every turn, on arms with two links.
- Which reason a grasp with no route is given, that it's `solve`'s if there's no move, and which link, box or via pose a reason or a refusal names.
