// Finds a robot arm's joint angles for many candidate grasps at once, and ranks the valid ones by
// how long the arm takes to get there.
//
// Describe the arm with `Arm.new` and the shelf with `Shelf.new`. Then call `solve` for final
// poses, or `plan_routes` for clear ways to them. Lengths are in any one unit, angles in radians
// and times in seconds.

pub module

// A robot acts on these claims, so none of them may be left to tests.
must be proved
must not panic
must terminate

import ./solver/arm as arms { is_travel_time, keeps_limits }
import ./solver/batch { Request }
import ./solver/choice { is_valid }
import ./solver/corridor as corridors { Corridor }
import ./solver/envelope { Envelope, is_ordinary_arm, no_angles_reach, too_far_is_unreachable }
import ./solver/geometry { normalized }
import ./solver/goal
import ./solver/move_outcomes { find_moves }
import ./solver/plan { mentions }
import ./solver/ranking { rank_moves, rank_routes }
import ./solver/rounding/pose as rounding { allows_a_step, is_on_steps }
import ./solver/route as routes { answers, has_clear_legs, time_of_legs }
import ./solver/route_outcomes { find_routes }
import ./solver/router { Router }
import ./solver/shelf as shelves

pub type Point = geometry.Point
pub type Rotation = geometry.Rotation
pub type Pose = geometry.Pose
pub type Capsule = geometry.Capsule
pub type Link = arms.Link
pub type Arm = arms.Arm
pub type ArmError = arms.ArmError
pub type Posture = arms.Posture
pub type Bounds = shelves.Bounds
pub type Shelf = shelves.Shelf
pub type ShelfError = shelves.ShelfError
pub type Contact = shelves.Contact
pub type Tolerance = goal.Tolerance
pub type Miss = goal.Miss
pub type Stall = choice.Stall
pub type Move = plan.Move
pub type Failure = plan.Failure
pub type Reason = plan.Reason
pub type Plan = plan.Plan
pub type Sway = corridors.Sway
pub type Route = routes.Route
pub type RouteFailure = routes.RouteFailure
pub type RouteReason = routes.RouteReason
pub type RoutePlan = routes.RoutePlan

pub type Count = Int where it >= 1

pub data Options {
  tolerance: Tolerance = Tolerance {},
  // How many poses each grasp's search starts from. The first is the one that the arm is in.
  starts: Count = 16,
  // How many times the joints are adjusted from each start, at most. A search that stalls near its
  // grasp is retried up to twice, with as many adjustments again each time.
  max_steps: Count = 60,
  // Picks the other starts, so a grasp that stalled can be tried again with another.
  seed: Int = 0,
  // The size of one step, in radians, if every angle has to be a whole number of them from zero.
  resolution: F64? = none,
}

// The number is the index of the first joint whose limits allow no step.
pub type SolveError = bad_from | bad_tolerance | bad_resolution | no_step(Int)

SolveError is Shown {
  fn text(self) -> Text {
    match self {
      :bad_from => "`from` needs one finite angle for each link"
      :bad_tolerance => "both tolerances have to be finite and above zero"
      :bad_resolution => "the resolution has to be finite and above zero"
      :no_step(i) => "joint {i}'s limits allow no whole number of steps"
    }
  }
}

// A number is the index of a via pose, or for `no_step`, of a joint.
pub type RouteError =
  | bad_from
  | bad_tolerance
  | bad_resolution
  | bad_approach
  | bad_sway
  | bad_via(Int)
  | via_past_limit(Int)
  | from_touches(Contact)
  | no_step(Int)

RouteError is Shown {
  fn text(self) -> Text {
    match self {
      :bad_from => "{SolveError.bad_from}"
      :bad_tolerance => "{SolveError.bad_tolerance}"
      :bad_resolution => "{SolveError.bad_resolution}"
      :bad_approach => "the approach has to be finite"
      :bad_sway => "both sways have to be finite and above zero"
      :bad_via(i) => "via pose {i} needs one finite angle for each link"
      :via_past_limit(i) => "via pose {i} is past a joint's limit"
      :from_touches(contact) =>
        "in the present pose, link {contact.link} is too close to box {contact.box}"
      :no_step(i) => "{SolveError.no_step(i)}"
    }
  }
}

// Returns the pose at a point, facing as the frame that it's given in does.
pub fn offset(x: F64, y: F64, z: F64) -> Pose { geometry.offset(x, y, z) }

// Finds the quickest valid move that it can for each grasp. `from` has the joints' present angles,
// and a grasp is a pose for the hand, in the shelf's frame.
pub fn solve(
  arm: Arm,
  shelf: Shelf,
  from: [F64],
  grasps: [Pose],
  options: Options = Options {},
) -> Plan fails SolveError {
  claim never panics
  claim terminates

  // Only a request that makes no sense is refused. A bad grasp never spoils the others.
  claim succeeds
    == (from.size == arm.links.size
      and from.all(angle => angle.is_finite())
      and 0.0 < options.tolerance.distance < F64.infinity()
      and 0.0 < options.tolerance.angle < F64.infinity()
      and (if options.resolution is some(step) {
        0.0 < step < F64.infinity() and every link in arm.links { allows_a_step(link, step) }
      }))

  claim if succeeds {
    // Each grasp has exactly one outcome, and there are no others.
    result.moves.size + result.failures.size == grasps.size
      and every grasp in 0..grasps.size { mentions(result.moves, result.failures, grasp) == 1 }
  }

  // Every move keeps the joints' limits.
  claim if succeeds {
    every move in result.moves {
      move.angles.size == arm.links.size
        and every i, link in arm.links { link.low <= move.angles[i] <= link.high }
    }
  }

  // With a resolution, every angle is a whole number of steps.
  claim if succeeds {
    every move in result.moves { is_on_steps(move.angles, options.resolution) }
  }

  // Every move also reaches its own grasp and clears the shelf.
  claim if succeeds {
    every move in result.moves {
      0 <= move.grasp < grasps.size
        and normalized(grasps[move.grasp]) is some(target)
        and is_valid(arm, shelf, target, options.tolerance, move.angles)
    }
  }

  // A grasp is only called out of reach on grounds that no search has a part in.
  claim if succeeds {
    every failure in result.failures {
      if failure.reason is :out_of_reach(_) {
        0 <= failure.grasp < grasps.size
          and normalized(grasps[failure.grasp]) is some(target)
          and Envelope.new(arm, options.tolerance).shortfall(target) is not none
      }
    }
  }

  // No angles reach such a grasp, even past the limits. envelope.stet explains the two conditions.
  claim if succeeds and is_ordinary_arm(arm, options.tolerance) {
    every failure in result.failures {
      if failure.reason is :out_of_reach(_) {
        0 <= failure.grasp < grasps.size
          and normalized(grasps[failure.grasp]) is some(target)
          and no_angles_reach(arm, options.tolerance, target)
      }
    }
  }

  // A grasp that makes sense is never called a bad pose.
  claim if succeeds {
    every failure in result.failures {
      if failure.reason is :bad_pose {
        0 <= failure.grasp < grasps.size and normalized(grasps[failure.grasp]) is none
      }
    }
  }

  // Each move's time is just what its slowest joint needs.
  claim if succeeds {
    every move in result.moves {
      is_travel_time(arm, from, move.angles, move.seconds)
        and identical(move.seconds, arm.travel_time(from, move.angles))
    }
  }

  // The moves come quickest first, and those that tie keep the order of their grasps.
  claim if succeeds {
    every i in 1..result.moves.size {
      (earlier, later) = (result.moves[i - 1], result.moves[i])
      earlier.seconds < later.seconds
        or (earlier.seconds == later.seconds and earlier.grasp < later.grasp)
    }
  }

  // The failures keep the order of their grasps.
  claim if succeeds {
    every i in 1..result.failures.size { result.failures[i - 1].grasp < result.failures[i].grasp }
  }

  if not has_an_angle_each(arm, from) { fail :bad_from }
  if not options.tolerance.is_well_formed() { fail :bad_tolerance }
  if is_bad_resolution(options.resolution) { fail :bad_resolution }
  if joint_with_no_step(arm, options.resolution) is some(i) { fail :no_step(i) }
  if grasps.is_empty() { return Plan { moves: [], failures: [] } }

  proof too_far_is_unreachable(arm, options.tolerance)
  rank_moves(find_moves(request_for(arm, shelf, from, options), grasps, options.resolution))
}

// Finds the quickest route that it can to each grasp, on which the arm clears the shelf at every
// moment. `approach` is the hand's last straight travel, in the grasp's own frame. A swing may go
// through one of the `via` poses, each of which has an angle for every joint.
pub fn plan_routes(
  arm: Arm,
  shelf: Shelf,
  from: [F64],
  grasps: [Pose],
  approach: Point,
  via: [List<F64>] = [],
  sway: Sway = Sway {},
  options: Options = Options {},
) -> RoutePlan fails RouteError {
  claim never panics
  claim terminates

  // Only a request that makes no sense, or that starts by touching the shelf, is refused.
  claim succeeds
    == (from.size == arm.links.size
      and from.all(angle => angle.is_finite())
      and 0.0 < options.tolerance.distance < F64.infinity()
      and 0.0 < options.tolerance.angle < F64.infinity()
      and (if options.resolution is some(step) {
        0.0 < step < F64.infinity() and every link in arm.links { allows_a_step(link, step) }
      })
      and approach.is_finite()
      and 0.0 < sway.distance < F64.infinity()
      and 0.0 < sway.angle < F64.infinity()
      and every pose in via {
        pose.all(angle => angle.is_finite()) and keeps_limits(arm, pose)
      }
      and shelf.contact(arm, arm.posture(from)) is none)

  // Each grasp has exactly one outcome, and there are no others.
  claim if succeeds {
    result.routes.size + result.failures.size == grasps.size
      and every grasp in 0..grasps.size { answers(result.routes, result.failures, grasp) == 1 }
  }

  // Every pose keeps the joints' limits.
  claim if succeeds {
    every route in result.routes {
      every pose in route.poses { keeps_limits(arm, pose) }
    }
  }

  // With a resolution, every angle is a whole number of steps.
  claim if succeeds {
    every route in result.routes {
      every pose in route.poses { is_on_steps(pose, options.resolution) }
    }
  }

  // Every leg is clear, from the present pose on.
  claim if succeeds {
    every route in result.routes { has_clear_legs(arm, shelf, from, route.poses) }
  }

  // A route swings directly, or through the via pose that it names, rounded to any resolution.
  claim if succeeds {
    every route in result.routes { route.swings_through(arm, via, options.resolution) }
  }

  // It then meets the stand-off, stays on course, and ends within the tolerance of its own grasp.
  claim if succeeds {
    every route in result.routes {
      0 <= route.grasp < grasps.size
        and normalized(grasps[route.grasp]) is some(grasp)
        and Corridor { grasp, approach, tolerance: options.tolerance, sway }.is_followed(
          arm, route.poses, route.stand_off,
        )
    }
  }

  // A route's time is the sum of its legs'.
  claim if succeeds {
    every route in result.routes {
      identical(route.seconds, time_of_legs(arm, from, route.poses, route.poses.size))
    }
  }

  // Only the grasp itself is called out of reach, and on the same grounds as in `solve`.
  claim if succeeds {
    every failure in result.failures {
      if failure.reason is :no_move(:out_of_reach(_)) {
        0 <= failure.grasp < grasps.size
          and normalized(grasps[failure.grasp]) is some(target)
          and Envelope.new(arm, options.tolerance).shortfall(target) is not none
          and (if is_ordinary_arm(arm, options.tolerance) {
            no_angles_reach(arm, options.tolerance, target)
          })
      }
    }
  }

  // The routes come quickest first, and those that tie keep the order of their grasps.
  claim if succeeds {
    every i in 1..result.routes.size {
      (earlier, later) = (result.routes[i - 1], result.routes[i])
      not (later.seconds < earlier.seconds)
        and (if earlier.seconds == later.seconds { earlier.grasp < later.grasp })
    }
  }

  // The failures keep the order of their grasps.
  claim if succeeds {
    every i in 1..result.failures.size { result.failures[i - 1].grasp < result.failures[i].grasp }
  }

  (tolerance, resolution) = (options.tolerance, options.resolution)
  if not has_an_angle_each(arm, from) { fail :bad_from }
  if not tolerance.is_well_formed() { fail :bad_tolerance }
  if is_bad_resolution(resolution) { fail :bad_resolution }
  if not approach.is_finite() { fail :bad_approach }
  if not sway.is_well_formed() { fail :bad_sway }
  for i, pose in via {
    if not has_an_angle_each(arm, pose) { fail :bad_via(i) }
    if not arm.is_within_limits(pose) { fail :via_past_limit(i) }
  }

  if shelf.contact(arm, arm.posture(from)) is some(contact) { fail :from_touches(contact) }
  if joint_with_no_step(arm, resolution) is some(i) { fail :no_step(i) }

  proof too_far_is_unreachable(arm, tolerance)
  router = Router.new(arm, shelf, from, via, resolution)
  rank_routes(find_routes(request_for(arm, shelf, from, options), router, grasps, approach, sway))
}

fn request_for(arm: Arm, shelf: Shelf, from: [F64], options: Options) -> Request {
  proved require from.size == arm.links.size

  Request.new(arm, shelf, from, options.tolerance, options.starts, options.seed, options.max_steps)
}

fn has_an_angle_each(arm: Arm, angles: [F64]) -> Bool {
  angles.size == arm.links.size and angles.all(angle => angle.is_finite())
}

fn is_bad_resolution(resolution: F64?) -> Bool {
  resolution is some(step) and not (step.is_finite() and step > 0.0)
}

fn joint_with_no_step(arm: Arm, resolution: F64?) -> Int? {
  step = try resolution
  arm.links.find_where(link => not allows_a_step(link, step))
}
