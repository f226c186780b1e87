# Notes

## Open questions
- **Should a loose tolerance also be used just to save time?** Today it isn't, so a search that can meet a grasp exactly goes all the way. Of grasps that were 0.1 s away within the tolerance, the demo's arm took over 0.3 s for 4 in 100 when it was allowed 0.1 radians, and for 28 in 100 when it could face any way. Changing that would change plans for grasps that are met exactly.

## Rules that must always hold
1. I'm never given a pose that takes a joint past its limits.
2. I'm never given a pose in which any part of the arm touches the shelf.
3. A pose that I'm given puts the hand within both my distance and my angle of its grasp, by a plain forward calculation. Slack in one never excuses a miss in the other.
4. Each grasp that I ask about gets exactly one outcome: a move, or a reason why there's none.
5. I'm only told that a grasp is out of reach if no angles could meet it within my tolerance. A search that stalls never says so.
6. The moves come quickest first, each with its true travel time.

## Other rules
- Every joint turns, and none slides. A link's body is made of capsules, and the shelf's boxes have their sides along the axes.
- `solve` answers for the final pose, and not for the way there. The caller's motion planner has to check that.
- The arm isn't checked against itself. The joint limits have to keep the links apart.
- All joints move at once, each at its top speed, so travel time is what the slowest one takes. Acceleration is left out.
- A joint may be exactly at a limit, but an arm that's exactly the clearance away from a box is blocked, apart from rounding in the last digit.
- A part may be called blocked by a box that it doesn't touch if its position overflows an F64, or if its segment is under 1e-150 or over 1e154 from that box.
- A grasp stalls, and isn't called out of reach, if its place relative to the arm overflows an F64, or if it's too far by less than 1e-300.
- The search measures in arm lengths, so reachable grasps stall if that length is over 1e154, under 1e-162, or lost in the rounding of the arm's own position. They also stall, with a miss that's NaN, if an endless joint's present angle is about 1e17 or more.
- A joint that can make a full turn takes the allowed turn that's nearest to its present angle. If a search leaves it past a limit, it's also tried at that limit, with the other joints making up for it. That covers any distance for the search from the present pose, and 0.01 radians plus four times the tolerances for the others.
- A pose that still has to be brought to a limit, or retried, may be passed over if it would save less than a thousandth of the travel time.
- The arm's present pose may be past a limit, or touch the shelf. Travel time is still measured from it.
- Moves with equal times keep the order of their grasps, and so do the failures.
- A grasp's outcome doesn't depend on the other grasps, and the same request always gets the same plan.
- A blocked grasp names a contact of the quickest pose that arrived.
- A search may give up the hand's turn for its position, or its position for its turn, as far as the tolerance allows, with any number of joints. An angle of π or more lets the hand face any way.
- It only does so once it has stalled short of the exact grasp, so it doesn't use the tolerance just to save time. Its move may then use nearly all of both tolerances, even if a nearer pose exists.
- Any search that ends within the tolerance counts as arrived, so if all such poses touch the shelf, the grasp is blocked and not stalled. A search doesn't steer around boxes.
