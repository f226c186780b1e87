// A request that a test writes once, to plan its routes and to drive them through the model.
import math { pi, tau }
import reach {
  Arm, Link, Options, Plan, Point, Pose, Route, RoutePlan, Shelf, Sway, plan_routes, solve,
}
import ../../demo/warehouse
import ../../solver/leg { leg_contact }
import ../model
import ./checks { expect_on_steps }

pub data Request {
  arm: Arm,
  shelf: Shelf,
  from: List<F64>,
  grasps: List<Pose>,
  approach: Point,
  via: List<List<F64>> = [],
  sway: Sway = Sway {},
  options: Options = Options {},
}

pub fn Request.solve(self) -> Plan { solve(@arm, @shelf, @from, @grasps, @options) }

pub fn Request.plan_routes(self) -> RoutePlan {
  plan_routes(@arm, @shelf, @from, @grasps, @approach, @via, @sway, @options)
}

pub fn demo_request(options: Options = Options {}) -> Request {
  Request {
    arm: warehouse.arm(),
    shelf: warehouse.shelf(),
    from: warehouse.resting,
    grasps: warehouse.grasps(),
    approach: warehouse.approach,
    options,
  }
}

// Checks every rule of a route, looking at each leg in this many places.
pub fn Request.drive(self, route: Route, count: Int) {
  (links, hand) = (@arm.links, @arm.hand)
  Options { tolerance, resolution, .. } = @options
  grasp = model.matrix_of(@grasps[route.grasp])
  stand_off = model.moved(grasp, -@approach)
  expect route.stand_off == if route.via is none { 0 } else { 1 }
  if resolution is some(step) {
    for pose in route.poses { expect_on_steps(pose, step) }
    if route.via is some(i) { expect_nearest_steps(links, route.poses[0], @via[i], step) }
  } else if route.via is some(i) {
    expect route.poses[0] == @via[i]
  }

  for (at, goal) in [(route.stand_off, stand_off), (route.poses.size - 1, grasp)] {
    reached = model.frames(links, hand, route.poses[at])[links.size]
    expect model.distance(reached, goal) <= tolerance.distance + 1e-12
    expect model.angle(reached, goal) <= tolerance.angle + 1e-12
  }

  var before = @from, seconds = 0.0
  for leg, pose in route.poses {
    var slowest = 0.0
    for i, link in links {
      expect link.low <= pose[i] <= link.high
      slowest = max(slowest, (pose[i] - before[i]).abs() / link.speed)
    }

    for angles in model.moments(before, pose, count) {
      frames = model.frames(links, hand, angles)
      expect model.least_gap(links, frames, @shelf.boxes) > @shelf.clearance
      if leg <= route.stand_off { continue }
      expect model.distance_to_segment(frames[links.size], stand_off, grasp)
        <= tolerance.distance + @sway.distance
      expect model.angle(frames[links.size], grasp) <= tolerance.angle + @sway.angle
    }

    (before, seconds) = (pose, seconds + slowest)
  }

  expect route.seconds == seconds
  origin = if route.via is none { @from } else { route.poses[0] }
  @expect_nearest_turns(origin, route, resolution else 0.0)
}

// Neither of the next steps is both allowed, and nearer to the angle that was given.
fn expect_nearest_steps(links: [Link], pose: [F64], given: [F64], step: F64) {
  for i, link in links {
    for other in [pose[i] - step, pose[i] + step] {
      if link.low <= other <= link.high {
        expect (pose[i] - given[i]).abs() <= (other - given[i]).abs() + 1e-14
      }
    }
  }
}

// No other turn of a joint both fits the whole approach, and starts nearer to `origin`, apart from
// rounding to a step. One joint is let off if the swing to its nearer turn is blocked.
fn Request.expect_nearest_turns(self, origin: [F64], route: Route, step: F64) {
  (approach, slack) = (route.poses[route.stand_off..], 1e-9 + step)
  var long_ways = 0
  for i, link in @arm.links {
    for turn in [-tau, tau] {
      var other = approach[0]
      other[i] += turn
      if approach.all(pose => link.low + slack <= pose[i] + turn <= link.high - slack)
          and (approach[0][i] - origin[i]).abs() > max(pi + slack, (other[i] - origin[i]).abs()) {
        // The swing that was blocked had steps of its own.
        padded = Shelf.new(@shelf.boxes, @shelf.clearance + slack * @arm.scale())
        expect leg_contact(@arm, padded, origin, other) is not none
        long_ways += 1
      }
    }
  }

  expect long_ways <= 1
}
