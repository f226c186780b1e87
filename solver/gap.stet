// A search in F64 has two gaps to close: one in the hand's position, and one in its turn. Each may
// have some leeway, and only what's beyond that counts as an error.
import ./geometry { Point }

// `whole` leads from the hand to the grasp.
pub data Gap { whole: Point, leeway: F64 }

// Returns the least change of the hand that brings the gap within its leeway.
pub fn Gap.excess(self) -> Point { @whole * @excess_share() }

// Returns how much a small change of the hand counts in an adjustment's equations, going by how it
// curves the squared excess. Within the leeway, that's not at all. Beyond it, a change toward the
// grasp counts in full, and one sideways counts less as the leeway gets nearer.
pub fn Gap.weigh(self, change: Point) -> Point {
  share = @excess_share()
  if share == 0.0 or share == 1.0 { return change * share }
  toward = @whole * (@whole.dot(change) / @whole.length_squared())
  toward + (change - toward) * share.sqrt()
}

fn Gap.excess_share(self) -> F64 {
  if @leeway == 0.0 { 1.0 } else { max(1.0 - @leeway / @whole.length(), 0.0) }
}
