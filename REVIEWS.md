# Reviews
The three bugs below have since been fixed, and so have the points about a joint that's locked between two steps, and about wider limits.

## 2027-01-08, at 00878e5
One bug, which costs time. No unsafe pose, angle off its steps or panic was seen.

### Bug: with a resolution, an unused via pose can make a route four times slower
**Input.** Call `plan_routes` with `arm()`, `resting` and `approach` from demo/warehouse.stet, no boxes, the default sway, and:
- the grasp `offset(0.2, -0.2, 0.4)`
- the via pose `[0.0, 0.0, 0.0, 0.0, 0.0, 5.0]`
- `Options { tolerance: Tolerance { angle: 3.2 }, resolution: 1e-6 }`

**The right answer** takes at most 0.778 s. Without the via pose, the same call gives a direct route of 0.7774 s on those steps, and that route is just as valid with it. NOTES.md says that a grasp gets the quickest route that its searches find. With the via pose and no resolution, the route has 4 poses and takes 0.524 s.

**What it did.** It gave a route of 21 poses that takes **2.956 s**, and doesn't use the via pose. The waist swings to its limit of -2.967 radians and comes back during the approach, where the unrounded route never takes it past -0.169. NOTES.md lets routes be chosen by their times before rounding, but this route is no rounding of the one that was timed, nor "steps nearby": it's 2.8 million steps from it. The route is timed truly, so the grasp also drops in the ranking.

**Other cases,** with the same arm, start and approach:

| Request | It could take | It took |
|-|-|-|
| As above, at 0.01 degrees | 0.777 s, as without the via pose | 2.954 s |
| The same via pose, the default tolerance, 0.01 degrees, and the grasp `offset(0.6, 0.0, 1.0)` | 0.287 s, as without the via pose | 0.298 s, turning the wrist 0.22 radians out and back |
| No via pose, the demo's shelf and its grasp 332, an angle of 3.2, and steps of 1e-6 | 0.875 s, as with steps of 1e-5, which are on these steps too | 1.317 s |

Of 5,060 routes to unturned grasps on a 10 cm grid, with an angle of 3.2 and steps of 0.01 degrees, that via pose made 182 over a tenth slower. With the default tolerance, none of 2,904 lost that much.

### For the owner to decide
README.md or NOTES.md allows each of these, but they could hurt a user.
- **Coarse steps lose grasps that are exactly on steps.** Give README.md's first link limits of ±6, start from 0, and ask for the hand's pose at 4 with steps of 0.01. It stalls, though from 3 it gets the move to 4. Of 2,000 grasps made from the demo arm's poses on those steps, 931 got a move, against 1,998 with no resolution. At 0.01 degrees none was lost.
- **A joint that's locked between two steps stalls every grasp, and the reason hides why.** With README.md's elbow locked at 1.5708 and steps of 0.01 degrees, a grasp "stalled" 3e-7 away and 6e-7 radians off, which is well within the tolerance. The request could be refused instead.
- **A resolution can cost far more than the doubling that README.md gives for the demo.** With a sway of 1e-6, steps of 0.01 degrees take its routes from 0.1 s to 0.67 s with ten via poses, and from 0.45 s to 13 s with 200.
- **The arm can be sent through itself.** README.md's arm gets the move (0, 2.4, 2.4) from (0, 2, 2), in which its last link crosses its first.

### What else was tried
- 6,000 drawn requests for the demo's arm, crooked arms and arms on a grid, with steps from 1e-10 to 0.1, and various tolerances, sways, boxes and via poses. Those that started by touching a box were skipped. At sampled moments of the 24,816 routes, the matrix model found no touch and no straying. Every angle was on a step, and a grasp with no move kept `solve`'s reason.
- Each of those again with no resolution, and with no via poses, to compare answers and times.
- Steps of 5e-324, a whole turn and 1e308, a nearly straight elbow, a start past a limit, and grasps at the present pose.
- A joint locked at each hundredth of a degree, with the limit and the step each converted to radians in three ways. None lost its move.

## 2027-01-08, at 51b341c
This second review looked at calls with no resolution. It found two bugs, which both lose clear routes. Nothing panicked.

### Bug: allowing more sway, or more tolerance, blocks a clear approach
**Input.** Call `plan_routes` with README.md's arm, from (1.5, -2, 0.5), and:
- the grasp `offset(1.0, 0.3, 0.0)`, with the approach (0.2, 0, 0)
- a slot between two boxes, from (0.9, 0.34, -1) to (1.2, 0.4, 1) and from (0.9, 0.2, -1) to (1.2, 0.26, 1), with no clearance
- `Sway { distance: 0.02 }`

**The right answer** is the route of 0.443 s that the default sway gets. By the matrix model, its approach clears the slot by 9.3 mm, which is nearly eight thousandths of the arm's length. The sway only says how far the hand *may* stray, so that route is just as valid with more. NOTES.md says that the sway is only used where the arm can't travel by just the approach.

**What it did.** It said "approach blocked, as link 2 comes too close to box 0", with 1,000 starts too.

**Other cases.** With a sway of 1.5 cm, or a tolerance of 1 cm, the demo loses 8 of its 80 routes: grasps 364 to 371. The two of those that I measured only clear by 1.1 mm, so test with the slot. In bench/picks.stet's rack, a sway of 2 cm loses 32 of the six-joint arm's 1,929 routes.

### Bug: an arm that's at its own route's stand-off may be told that it can't go on
**Input.** Plan the demo's grasp 53 with `Tolerance { angle: 3.2 }`. Then make the same call again from `route.poses[route.stand_off]`, as a robot would that stops there for a closer look.

**The right answer** is a route about as quick as the rest of the first one. That takes 0.138 s, needs no swing, and has 5 cm more than the clearance by the matrix model. README.md lets a search miss some routes, but this one goes straight ahead from where the arm is.

**What it did.** It said "approach blocked, as link 4 comes too close to box 4". For grasp 94, whose first route has 0.122 s left, it gave one of **1.690 s**, which swings the waist half a turn and reaches back over the shoulder.

| The demo's tolerance | Routes | Lost when asked again | Over 1.5 times as long |
|-|-:|-:|-:|
| The default | 80 | 0 | 0 |
| 5 mm and 0.05 radians | 83 | 3 | 0 |
| 2 cm and 0.3 radians | 92 | 0 | 1 |
| 3.2 radians | 213 | 51 | 37 |

**With the default options** it's rare. Start bench/picks.stet's seven-joint arm from (-120, 0, -150, 120, 120, 120, 30) degrees, with no boxes. Ask for its hand's pose moved 0.1 along its own x, with that as the approach. Going straight there takes 0.056 s, but the route takes 1.007 s, and turns the waist 47 degrees away and back.

### For the owner to decide
README.md or NOTES.md allows each of these, but they could hurt a user.
- **Wider limits can block a swing.** Take README.md's first link, from 2 to its hand's pose at -2, with no approach and a box from (-0.5, -1, -1) to (-0.3, 1, 1). With limits of ±2.5 it gets a route of 2 s. With ±6.3 the swing is blocked, as only the nearest turn is tried. A via pose at 0 gets the route back.
- **Routes are slow among many small boxes.** With the demo's rack cut into 18,921 boxes of 2 cm, as a camera might give it, `solve` takes 2 ms. `plan_routes` takes 4 s on four cores, and 55 s with 50 via poses. With the rack's ten boxes, those take 0.02 s and 0.1 s.
- **More starts can give a slower move.** Send the demo's arm, with no boxes, from (-45, -90, 90, 180, -45, -225) degrees to its hand's pose at (45, 0, 90, 90, 45, 225). That takes 0.280 s with 1 or 16 starts, and 0.387 s with 64. Of 660,000 grasps, 17 lost over 0.01 s with 50 starts.

### What else was tried
- Eleven arms with three to seven joints, including ones with an offset wrist, and limits of ±π, ±3.14, ±2π, 0 to 2π, and none. Each started at the stand-off of a known straight approach, at drawn angles and at multiples of 30 degrees. Of 58,869 such grasps, 2 got no route, and 48 took over twice the known time plus 0.1 s.
- 66,000 grasps for those arms, with no boxes. A zero approach never cost over 0.01 s more than `solve`'s move, reversing the grasps changed no time, and via poses never slowed a route.
- The demo in millimeters, in kilometers and 5,000 km from the origin, with its boxes reversed. The same grasps had routes, with the same times to 0.005 s.
- The demo with 1 to 1,000 starts, five other seeds, the extremes of `max_steps`, tolerances from 1e-9, and sways from 1e-12 to 10. README.md's arm with approaches from 5e-324 to 1e308.
