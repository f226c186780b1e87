# Notes

## Open questions
- **Does the way to a pose have to clear the shelf too?** The spec asks it only of the returned pose, so only that pose is checked. The caller's motion planner has to check the way there. It matters: 118 of the demo's 172 moves would touch the shelf if the joints turned straight to them, and a detour takes longer than the travel time that they're ranked by.
- **Should the arm be checked against itself?** The spec names only the shelf, so it isn't. The joint limits have to keep the links apart.
- **What is travel time?** The spec doesn't say. Here all joints move at once, each at its top speed, so it's the time that the slowest one takes. Acceleration is left out.
- **Should a loose angle let the search give up the hand's turn for its position?** The spec doesn't say, and today it doesn't. That hurts arms with fewer than six joints: one with five, allowed 0.1 radians, found 15 of 1,000 grasps that it could meet within 0.05. The rest stalled. Weighing the search's error by the tolerances should find more, but would change the plans of callers who set their own.

## Rules that must always hold
1. I'm never given a pose that takes a joint past its limits.
2. I'm never given a pose in which any part of the arm touches the shelf.
3. A pose that I'm given puts the hand on its grasp, by a plain forward calculation.
4. Each grasp that I ask about gets exactly one outcome: a move, or a reason why there's none.
5. I'm only told that a grasp is out of reach if no angles could reach it. A search that stalls never says so.
6. The moves come quickest first, each with its true travel time.

## Other rules
- Every joint turns, and none slides. A link's body is made of capsules, and the shelf's boxes have their sides along the axes.
- A joint may be exactly at a limit, but an arm that's exactly the clearance away from a box is blocked, apart from rounding in the last digit.
- A part may be called blocked by a box that it doesn't touch if its position overflows an F64, or if its segment is under 1e-150 or over 1e154 from that box.
- A grasp stalls, and isn't called out of reach, if its place relative to the arm overflows an F64, or if it's too far by less than 1e-300.
- The search measures in arm lengths, so reachable grasps stall if that length is over 1e154, under 1e-162, or lost in the rounding of the arm's own position. They also stall, with a miss that's NaN, if an endless joint's present angle is about 1e17 or more.
- A joint that can make a full turn takes the allowed turn that's nearest to its present angle. If a search leaves it just past a limit, it's also tried at that limit. That covers 0.01 radians plus four times the tolerances, so near a singular pose it may still be sent the long way round.
- The arm's present pose may be past a limit, or touch the shelf. Travel time is still measured from it.
- Moves with equal times keep the order of their grasps, and so do the failures.
- A grasp's outcome doesn't depend on the other grasps, and the same request always gets the same plan.
- A blocked grasp names a contact of the quickest pose that arrived.
- A search aims at the exact grasp, and the tolerance only says when it may stop. Any search that ends within the tolerance counts as arrived. It doesn't steer around boxes.
