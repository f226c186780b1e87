// A joint may be exactly at a limit, and a search that ends there mustn't be sent the long way
// round.
import reach { Arm, Options, Shelf, offset, solve }
import ./samples { flat_link }

test "a joint whose limits are pi to eight places stops at the near one" {
  limit = 3.14159265
  links = [flat_link(0.0, -limit, limit), flat_link(1.0), flat_link(1.0)]
  arm = Arm.new(links, offset(1.0, 0.0, 0.0))
  elbow = each(1.0, -1.0)
  grasp = arm.posture([limit, elbow, 0.0]).hand
  plan =
    solve(arm, Shelf.new([]), [limit, elbow + each(0.1, -0.1), 0.0], [grasp], Options { starts: 1 })
  expect plan.moves.map(move => move.seconds.round_to(2)) == [0.1]
}
