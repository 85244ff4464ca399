// The pond's measurements. x runs to the right and y runs down, as they do in the picture.
import json { Json }
import ./plain
import ./vector { Vector }

pub const width = 960
pub const height = 800
pub const frog_radius = 36

// A flop washes the frogs whose middles are nearer than this.
pub const splash_reach = 120

// A frog's middle never comes nearer than this to the picture's edge, so it stays off the bank.
pub const margin = 64

// The log is everything within `log_radius` of a level line, so it has round ends.
pub const log_x = 480
pub const log_y = 140
pub const log_half_length = 100
pub const log_radius = 38

pub type Across = Int where margin <= it <= width - margin
pub type Down = Int where margin <= it <= height - margin

// Where a frog's middle rests. These are whole numbers, so whether two frogs overlap is exact.
pub data Spot { x: Across, y: Down }
pub Spot is Json

pub fn Spot.point(self) -> Vector { Vector { x: F64(@x), y: F64(@y) } }

// A slide is worked out in offsets from here. A float rounds just as its negative does, so the two
// halves of the pond then get exactly the same answers, which they wouldn't in the picture's x.
pub const log_middle = Vector { x: F64(log_x), y: F64(log_y) }

pub fn Spot.offset(self) -> Vector { @point() - log_middle }

pub fn nearest_spot(offset: Vector) -> Spot {
  Spot {
    x: log_x + offset.x.round().to_int_clamped(margin - log_x, width - margin - log_x),
    y: log_y + offset.y.round().to_int_clamped(margin - log_y, height - margin - log_y),
  }
}

// The cosine of a right angle comes out a hair from 0, so a heading that leans toward something by
// less than this runs alongside it.
pub const least_lean = 1e-9

// How far a point can go along a heading of length 1, and stay `gap` from the picture's edge.
pub fn room_ahead(from: Vector, heading: Vector, gap: F64 = 0.0) -> F64 {
  across = room_along(from.x - gap, F64(width) - gap - from.x, heading.x)
  down = room_along(from.y - gap, F64(height) - gap - from.y, heading.y)
  min(across, down)
}

// The same for two opposite edges. `lean` is the part of the heading that's toward the second.
fn room_along(to_first: F64, to_second: F64, lean: F64) -> F64 {
  if lean < -least_lean { return to_first / -lean }
  if lean > least_lean { return to_second / lean }
  F64.infinity()
}

// The step out to an offset from the nearest point on the line down the middle of the log.
pub fn out_from_core(offset: Vector) -> Vector {
  offset - Vector { x: offset.x.clamp(-F64(log_half_length), F64(log_half_length)) }
}

// The nearest point on that line.
pub fn log_core(point: Vector) -> Vector { point - out_from_core(point - log_middle) }

pub fn bearing_to_log(from: Vector) -> F64 { (log_core(from) - from).bearing() }

// How far a point is from the log's bark. It's negative for a point on the log.
pub fn distance_to_log(point: Vector) -> F64 {
  out_from_core(point - log_middle).length() - F64(log_radius)
}

// Whether a frog's middle is on the log. The very edge of the bark counts.
pub fn Spot.is_on_log(self) -> Bool {
  claim result == plain.is_within_bark(@x, @y)

  past_end = max((Int(@x) - log_x).abs() - log_half_length, 0)
  down = Int(@y) - log_y
  past_end * past_end + down * down <= log_radius * log_radius
}

// This spot, moved outward if need be until it's off the log.
pub fn Spot.off_the_log(self) -> Spot {
  claim terminates
  claim not result.is_on_log()
  claim if not @is_on_log() { result == self }

  across = if @x < log_x - log_half_length {
    -1
  } else if @x > log_x + log_half_length {
    1
  } else {
    0
  }

  down = if @y < log_y { -1 } else { 1 }
  var spot = self
  while spot.is_on_log() {
    decreases log_radius - down * (spot.y - log_y)

    spot = Spot { x: spot.x + across, y: spot.y + down }
  }

  spot
}

pub fn Spot.distance_squared(self, other: Spot) -> Int {
  across = Int(@x) - other.x
  down = Int(@y) - other.y
  across * across + down * down
}

// Whether frogs at these two spots overlap. Rims that only touch don't.
pub fn Spot.overlaps(self, other: Spot) -> Bool {
  @distance_squared(other) < 4 * frog_radius * frog_radius
}

pub proof fn overlapping_is_mutual(a: Spot, b: Spot) { claim a.overlaps(b) == b.overlaps(a) }

expect Spot { x: 100, y: 100 }.overlaps(Spot { x: 171, y: 100 })
expect not Spot { x: 100, y: 100 }.overlaps(Spot { x: 172, y: 100 })
expect Spot { x: 100, y: 100 }.overlaps(Spot { x: 150, y: 150 })
expect not Spot { x: 100, y: 100 }.overlaps(Spot { x: 151, y: 151 })
