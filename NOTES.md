# Notes

## Rules that must always hold
1. I'm never given a pose that takes a joint past its limits.
2. I'm never given a pose in which any part of the arm touches the shelf. Nor does any part touch it at any moment of a route, however thin a box or brief a graze.
3. A move, or a route's last pose, puts the hand within both my distance and my angle of its grasp, by a plain forward calculation. Slack in one never excuses a miss in the other.
4. Each grasp that I ask about gets exactly one outcome: a move or a route, or a reason why there's none.
5. I'm only told that a grasp is out of reach if no angles could meet it within my tolerance. A search that stalls never says so, and nor does a stand-off that's too far away.
6. The moves, or the routes, come quickest first, each with its true travel time.
7. Whatever my sway and tolerance, an approach isn't called blocked if going straight in to the same last pose would clear by two thousandths of the arm's length.
   - With a spare joint, "straight in" is the way that turns the joints least. The elbow isn't steered round a box, so an approach may be called blocked though another straight way is clear.
   - With a resolution, the straight way has to clear the shelf on steps too. So steps that move the arm by more than its room may block it.

## Other rules
These are the rules that neither SPEC.md nor README.md gives.

### Both calls
- **Refusals.** A request is refused for the first of these that's wrong: the present pose's angles, the tolerance, the resolution, the approach, the sway, each via pose in turn, a present pose that touches the shelf, and the first joint with no step. A via pose is judged as it was given, before any rounding. The present pose may be past a limit, and travel time is still measured from it.
- **Ties.** Grasps with equal times keep their order, as failures do. Among one grasp's routes, times within a billionth of each other are a tie, which a direct swing wins, and then the earlier via pose.
- **Independence.** A grasp's outcome doesn't depend on the other grasps, and the same request always gets the same plan, on any number of cores.
- **The nearest turn.** A joint that can make a full turn takes the allowed turn that's nearest to the pose that it moves or swings from. In a route, a turn is only allowed if it keeps the whole approach within the limits, so a joint never unwinds on the way in. If the swing to the nearest turns is blocked, from the present pose or a via pose, the allowed swings with any one joint going the other way round count too.
- **Just past a limit.** A joint may be exactly at a limit. If one that turns fully would be past it, in a move or during an approach, it's also tried at that limit, with the other joints making up for it, which may use the tolerance. For a move's search from the present pose, that covers any distance. For a move's other searches, and for the other way round, it covers 0.01 radians plus four times the tolerances.
- **Clearance.** An arm that's exactly the clearance away from a box is blocked, apart from rounding in the last digit.

### Moves
- A loose tolerance isn't used just to save time. A search only gives up the hand's turn for its position, or its position for its turn, once it has stalled short of the exact grasp. It does so with any number of joints, and may end at the edge of the tolerance even if a nearer pose exists.
- Any search that ends within the tolerance counts as arrived. If all such poses touch the shelf, the grasp is blocked and not stalled, and it names a contact of the quickest.
- A pose that still has to be brought to a limit, or retried, may be passed over if it would save less than a thousandth of the travel time.

### Routes
- A grasp gets the quickest route to any clear pose that its searches find. A via pose that touches the shelf, once it's rounded to any resolution, is passed over.
- An approach's legs are as long as the tolerance and the sway allow. If those touch the shelf, it goes as straight as the arm can, in more legs.
- Through an approach, the hand keeps whatever miss it has at the grasp, and so travels by just the approach. It only uses the tolerance and the sway to find a pose where the arm can't do that.
- A route only goes straight in from the present pose if that's within the limits. Its first pose is the present one, rounded to any resolution, and the hand keeps the miss that it has there. If that way stalls or is blocked, the grasp's reason comes from its other poses.
- An approach stalls if it would need a leg that's under about a millionth of its length. `max_steps` doesn't apply to its search.
- If a grasp has a move but no route, its reason is the first of these that holds for any of its poses: swing blocked, approach blocked, and approach stalled.
- A blocked leg names a link and a box that touch on it, or that come within a thousandth of the arm's length. They may not be the first to touch. A blocked swing names those of the direct swing to the nearest turns.

### With a resolution
- An angle goes to the nearest step that its joint's limits allow, and one that's halfway may go either way. A limit that's on a step, apart from its last digit, allows that step.
- If a rounded pose misses the tolerance, or a rounded approach strays, steps nearby are tried, and so are shorter legs. If those fail, or the arm touches the shelf, the grasp's other poses are tried. Not all steps are, so some that would do may be missed. The tolerance is never widened.
- A grasp that has no move before rounding keeps its reason. One that loses its move to rounding is blocked if any rounded pose met the tolerance, and otherwise stalls, with the miss of its rounded move. An approach whose rounded poses can't meet the stand-off, or stay on course, is stalled.
- A grasp's move or route, and the turn that each joint takes, are chosen by their times before rounding. But a via pose has to save time after rounding too. And if that route is over 0.01 s slower on steps than the grasp's quickest on steps, it gets the quickest.
- Two poses in a row of a route may round to the same steps. That leg takes no time.

### Extreme numbers
- The search measures in arm lengths, and a length of zero counts as 1. Reachable grasps stall if the length is over 1e154, under 1e-162, or lost in the rounding of the arm's own position. They also stall, with a miss that's NaN, if an endless joint's present angle is about 1e17 or more.
- A grasp stalls, and isn't called out of reach, if its place relative to the arm overflows an F64, or if it's too far by less than 1e-300.
- A part may be called blocked by a box that it doesn't touch if its position overflows an F64, or if its segment is under 1e-150 or over 1e154 from that box.
- For a route, a present angle beyond about 2e16 radians can't be placed, so it counts as touching the shelf if there's any box.
