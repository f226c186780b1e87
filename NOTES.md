# Notes

## Open questions
- **Which way is "straight in" for an arm with a spare joint?** It has many straight ways to one last pose. Today it's the one that backs out from that pose with the joints turning as little as they can. The elbow isn't steered round a box, so an approach may be called blocked though another of those ways is clear.

## Rules that must always hold
1. I'm never given a pose that takes a joint past its limits.
2. I'm never given a pose in which any part of the arm touches the shelf. Nor does any part touch it at any moment of a route, however thin a box or brief a graze.
3. A move, or a route's last pose, puts the hand within both my distance and my angle of its grasp, by a plain forward calculation. Slack in one never excuses a miss in the other.
4. Each grasp that I ask about gets exactly one outcome: a move or a route, or a reason why there's none.
5. I'm only told that a grasp is out of reach if no angles could meet it within my tolerance. A search that stalls never says so, and nor does a stand-off that's too far away.
6. The moves, or the routes, come quickest first, each with its true travel time.
7. Whatever my sway and tolerance, an approach isn't called blocked if going straight in to the same last pose would clear by two thousandths of the arm's length.

## Other rules
- Every joint turns, and none slides. A link's body is made of capsules, and the shelf's boxes have their sides along the axes.
- `solve` answers for the final pose, and not for the way there. `plan_routes` answers for both.
- The arm isn't checked against itself. The joint limits have to keep the links apart.
- All joints move at once, each at its top speed, so travel time is what the slowest one takes. Acceleration is left out.
- A joint may be exactly at a limit, but an arm that's exactly the clearance away from a box is blocked, apart from rounding in the last digit.
- A part may be called blocked by a box that it doesn't touch if its position overflows an F64, or if its segment is under 1e-150 or over 1e154 from that box.
- A grasp stalls, and isn't called out of reach, if its place relative to the arm overflows an F64, or if it's too far by less than 1e-300.
- The search measures in arm lengths, so reachable grasps stall if that length is over 1e154, under 1e-162, or lost in the rounding of the arm's own position. They also stall, with a miss that's NaN, if an endless joint's present angle is about 1e17 or more.
- A joint that can make a full turn takes the allowed turn that's nearest to its present angle. If a search leaves it past a limit, it's also tried at that limit, with the other joints making up for it. That covers any distance for the search from the present pose, and 0.01 radians plus four times the tolerances for the others.
- A pose that still has to be brought to a limit, or retried, may be passed over if it would save less than a thousandth of the travel time.
- The arm's present pose may be past a limit, and for `solve` it may touch the shelf. Travel time is still measured from it.
- Moves with equal times keep the order of their grasps, and so do the failures.
- A grasp's outcome doesn't depend on the other grasps, and the same request always gets the same plan.
- A blocked grasp names a contact of the quickest pose that arrived.
- A search may give up the hand's turn for its position, or its position for its turn, as far as the tolerance allows, with any number of joints. An angle of π or more lets the hand face any way.
- A loose tolerance isn't used just to save time. A search only gives up one for the other once it has stalled short of the exact grasp. Its move may then use nearly all of both tolerances, even if a nearer pose exists.
- Any search that ends within the tolerance counts as arrived, so if all such poses touch the shelf, the grasp is blocked and not stalled. A search doesn't steer around boxes.

## Other rules for routes
- The approach is the hand's last straight travel, in the grasp's own frame, and may be zero. The stand-off is the grasp moved back by it, facing the same way.
- A route swings to a pose that meets the stand-off within the tolerance, directly or through one via pose, and then approaches in as many legs as it needs. All through the approach, the hand stays within the tolerance plus the sway of the segment from stand-off to grasp, and of the grasp's turn.
- On a leg, all joints turn evenly, and start and end together. A leg takes what its slowest joint needs, and a route takes the sum of its legs.
- A leg may be called blocked if it clears by less than a thousandth of the arm's length, but not if it clears by more. The exception is a leg on which a part could travel over 30,000 arm lengths, which may be called blocked though it's clear.
- An approach's legs are as long as the tolerance and the sway allow. If those touch the shelf, it goes as straight as the arm can, in more legs.
- An approach that both stalls and hits a box is stalled.
- A grasp gets the quickest route to any clear pose that its searches find. On a tie, a direct swing wins, and then the earlier via pose. A via pose that touches the shelf is passed over.
- If the present pose is within the limits and meets a grasp's stand-off within the tolerance, going straight in from there is one of that grasp's routes, unless it has no move. Its first pose is the present one, rounded to any resolution, and the hand keeps the miss that it has there. If that way stalls or is blocked, the grasp's reason comes from its other poses.
- A joint that can make a full turn takes, of the turns that keep the whole approach within its limits, the nearest to the pose that it swings from. It never unwinds during the approach.
- If the swing to those turns is blocked, from the present pose or a via pose, the swings with any one joint going the other way round count too. That joint has to keep its limits for the whole approach. If it would be just past one, it's tried at that limit, which may use the tolerance.
- Routes with equal times keep the order of their grasps, and so do the failures. No grasp's outcome depends on the others.
- A grasp that has no move keeps `solve`'s reason. Otherwise its reason is the first of these that holds for any of its poses: swing blocked, which names a contact of the direct swing to the nearest turns, approach blocked, and approach stalled.
- A request is refused for `solve`'s reasons, or if the present pose touches the shelf, a via pose lacks a finite angle within each joint's limits, the approach isn't finite, or either sway isn't finite and above zero.
- The arm's length is the sum of the distances from each joint to the next, and from the last to the hand. It counts as 1 if that's zero.
- A blocked leg names a link and a box that touch on it, or that come within that thousandth. They may not be the first to touch.
- Times within a billionth of each other are a tie when one grasp's routes are compared, so a via pose never wins by a rounding.
- Through an approach, the hand keeps whatever miss it has at the grasp, and so travels by just the approach. It only uses the tolerance and the sway to find a pose where the arm can't do that.
- If an approach would take a joint that turns fully past a limit, it's also tried with the joint kept at that limit and the others making up for it, as a move is. That may use the tolerance.
- An approach stalls if it would need a leg that's under about a millionth of its length. `max_steps` doesn't apply to its search.
- A present angle beyond about 2e16 radians can't be placed, so it counts as touching the shelf if there's any box.

## Other rules for a resolution
- Every angle of a move or a route is a whole number of steps from zero, apart from the last digit. It's the nearest such angle that its joint's limits allow, and one that's halfway may go either way.
- If the nearest steps would break a rule that must always hold, the rule wins: the grasp gets other steps or another pose, or else it fails. The tolerance isn't widened to make up for that.
- Every check and every time is of the rounded angles. The present pose isn't rounded.
- A via pose is rounded in the same way, and keeps its index. It's refused if it's past a limit as it was given, and passed over if it touches the shelf once it's rounded.
- A grasp's move or route, and the turn that each joint takes, are chosen by their times before rounding. But a via pose has to save time after rounding too. And if that route is over 0.01 s slower on steps than the grasp's quickest on steps, it gets the quickest.
- If a rounded pose misses the tolerance, or a rounded approach strays, steps nearby are tried. If those fail, or the arm touches the shelf, the grasp's other poses are tried. Not all steps are, so some that would do may be missed.
- A grasp that has no move without a resolution has none with one, for the same reason. One that loses its move to rounding is blocked if any rounded pose met the tolerance, and otherwise stalls, with the miss of its rounded move.
- A straight approach has to clear the shelf on steps too, so steps that move the arm by more than its room may block it.
- Two poses in a row of a route may round to the same steps. That leg takes no time.
- An approach whose rounded poses can't meet the stand-off, or stay on course, is stalled.
- Both calls refuse a resolution that isn't finite and above zero.
- They also refuse a request in which a joint's limits allow no step, and name the first such joint. Every other reason for refusing comes first. A limit that's on a step, apart from its last digit, allows that step.
