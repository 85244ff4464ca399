// How a drag becomes a press. A frog is pulled back like a slingshot, and goes the opposite way.
import ./frogs { Frog, Name }
import ./game { Game }
import ./hops { Angle, Strength }
import ./pond
import ./vector { Vector }

// A pull is at full strength this far from the frog's middle.
pub const longest_pull = 156.0

// A finger is wider than a frog on a small screen, so it only has to come this near.
const grab_radius = 56.0

// The frog that someone means by this point: the top one there, or else one that's close by.
pub fn frog_at(game: Game, point: Vector) -> Name? {
  near = game.frogs.filter(frog => distance(frog, point) < grab_radius)
  under = near.filter(frog => distance(frog, point) <= F64(pond.frog_radius))
  if under.max_by(frog => frog.layer) is some(top) { return top.name }
  near.filter(frog => game.may_hop(frog.name)).min_by(frog => distance(frog, point))?.name
}

fn distance(frog: Frog, point: Vector) -> F64 {
  ((frog.spot() else return F64.infinity()).point() - point).length()
}

// It's none while the pointer is still over the frog, which is how a person changes their mind.
pub fn pull(frog: Vector, pointer: Vector) -> (Angle, Strength)? {
  offset = frog - pointer
  past_rim = offset.length() - F64(pond.frog_radius)
  if past_rim <= 0.0 { return none }
  percent = 100.0 * past_rim / (longest_pull - F64(pond.frog_radius))
  (hops.nearest_angle(offset.bearing()), hops.nearest_strength(percent))
}

expect pull(Vector {}, Vector { y: 36.0 }) is none
expect pull(Vector {}, Vector { y: 96.0 }) == (0, 50)
expect pull(Vector {}, Vector { x: 900.0 }) == (-90, 100)
