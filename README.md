# reach
A package that finds a robot arm's joint angles for hundreds of candidate grasps at once. SPEC.md describes it.
