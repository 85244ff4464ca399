// How a drag becomes an aim. A frog is pulled back like a slingshot, and goes the opposite way.
import ./frogs { Frog, Name }
import ./game { Game }
import ./hops { Angle, Strength }
import ./pond
import ./vector { Vector }

// A pull is at full strength this far from the frog's middle, if the picture has room for that.
const longest_pull = 156.0

// A finger is wider than a frog on a small screen, so it only has to come this near.
const grab_radius = 56.0

// The frog that someone means by this point: the top one there, or else one that's close by.
pub fn frog_at(game: Game, point: Vector) -> Name? {
  near = game.frogs.filter(frog => not frog.is_home() and distance(frog, point) < grab_radius)
  under = near.filter(frog => distance(frog, point) <= F64(pond.frog_radius))
  if under.max_by(frog => frog.layer) is some(top) { return top.name }
  near.filter(frog => game.may_hop(frog.name)).min_by(frog => distance(frog, point))?.name
}

fn distance(frog: Frog, point: Vector) -> F64 { (frog.spot_in_water().point() - point).length() }

// How far from its middle a frog has to be pulled, to go along this bearing at full strength.
pub fn full_length(frog: Vector, bearing: F64) -> F64 {
  min(longest_pull, pond.room_ahead(frog, -Vector.toward(bearing)))
}

// It's none while the pointer is still over the frog, which is how a person changes their mind.
pub fn pull(frog: Vector, pointer: Vector) -> (Angle, Strength)? {
  offset = frog - pointer
  past_rim = offset.length() - F64(pond.frog_radius)
  if past_rim <= 0.0 { return none }
  bearing = offset.bearing()
  percent = 100.0 * past_rim / (full_length(frog, bearing) - F64(pond.frog_radius))
  (hops.nearest_angle(bearing), hops.nearest_strength(percent))
}

expect pull(Vector { x: 400.0, y: 400.0 }, Vector { x: 400.0, y: 436.0 }) is none
expect pull(Vector { x: 400.0, y: 400.0 }, Vector { x: 400.0, y: 496.0 }) == (0, 50)
expect pull(Vector { x: 400.0, y: 400.0 }, Vector { x: 1300.0, y: 400.0 }) == (-90, 100)
