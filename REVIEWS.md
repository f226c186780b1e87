# Reviews

## 2027-01-08, at 00878e5
One bug, which costs time. No unsafe pose, angle off its steps or panic was seen.

### Bug: with a resolution, an unused via pose can make a route four times slower
**Input.** Call `plan_routes` with `arm()`, `resting` and `approach` from demo/warehouse.stet, no boxes, the default sway, and:
- the grasp `offset(0.2, -0.2, 0.4)`
- the via pose `[0.0, 0.0, 0.0, 0.0, 0.0, 5.0]`
- `Options { tolerance: Tolerance { angle: 3.2 }, resolution: 1e-6 }`

**The right answer** takes at most 0.778 s. Without the via pose, the same call gives a direct route of 0.7774 s on those steps, and that route is just as valid with it. NOTES.md says that a grasp gets the quickest route that its searches find. With the via pose and no resolution, the route has 4 poses and takes 0.524 s.

**What it did.** It gave a route of 21 poses that takes **2.956 s**, and doesn't use the via pose. The waist swings to its limit of -2.967 radians and comes back during the approach, where the unrounded route never takes it past -0.169. NOTES.md lets routes be chosen by their times before rounding, but this route is no rounding of the one that was timed, nor "steps nearby": it's 2.8 million steps from it. The route is timed truly, so the grasp also drops in the ranking.

**Other cases,** with the same arm, start and approach:

| Request | It could take | It took |
|-|-|-|
| As above, at 0.01 degrees | 0.777 s, as without the via pose | 2.954 s |
| The same via pose, the default tolerance, 0.01 degrees, and the grasp `offset(0.6, 0.0, 1.0)` | 0.287 s, as without the via pose | 0.298 s, turning the wrist 0.22 radians out and back |
| No via pose, the demo's shelf and its grasp 332, an angle of 3.2, and steps of 1e-6 | 0.875 s, as with steps of 1e-5, which are on these steps too | 1.317 s |

Of 5,060 routes to unturned grasps on a 10 cm grid, with an angle of 3.2 and steps of 0.01 degrees, that via pose made 182 over a tenth slower. With the default tolerance, none of 2,904 lost that much.

### For the owner to decide
README.md or NOTES.md allows each of these, but they could hurt a user.
- **Coarse steps lose grasps that are exactly on steps.** Give README.md's first link limits of ±6, start from 0, and ask for the hand's pose at 4 with steps of 0.01. It stalls, though from 3 it gets the move to 4. Of 2,000 grasps made from the demo arm's poses on those steps, 931 got a move, against 1,998 with no resolution. At 0.01 degrees none was lost.
- **A joint that's locked between two steps stalls every grasp, and the reason hides why.** With README.md's elbow locked at 1.5708 and steps of 0.01 degrees, a grasp "stalled" 3e-7 away and 6e-7 radians off, which is well within the tolerance. The request could be refused instead.
- **A resolution can cost far more than the doubling that README.md gives for the demo.** With a sway of 1e-6, steps of 0.01 degrees take its routes from 0.1 s to 0.67 s with ten via poses, and from 0.45 s to 13 s with 200.
- **The arm can be sent through itself.** README.md's arm gets the move (0, 2.4, 2.4) from (0, 2, 2), in which its last link crosses its first.

### What else was tried
- 6,000 drawn requests for the demo's arm, crooked arms and arms on a grid, with steps from 1e-10 to 0.1, and various tolerances, sways, boxes and via poses. Those that started by touching a box were skipped. At sampled moments of the 24,816 routes, the matrix model found no touch and no straying. Every angle was on a step, and a grasp with no move kept `solve`'s reason.
- Each of those again with no resolution, and with no via poses, to compare answers and times.
- Steps of 5e-324, a whole turn and 1e308, a nearly straight elbow, a start past a limit, and grasps at the present pose.
- A joint locked at each hundredth of a degree, with the limit and the step each converted to radians in three ways. None lost its move.
