// Where to draw a frog at each moment of its hop, and where it sits once it's home.
import ./frogs { Frog, Side }
import ./game { Game }
import ./hops { Hop, Wash }
import ./pond
import ./vector { Vector }

// Frogs on the log are drawn at this size, so that all twelve fit.
pub const seated_size = 0.5

// Each side fills its own half of the log in two rows, from the end toward the middle.
fn seat(side: Side, arrival: Int) -> Vector {
  from_middle = 102.0 - 40.0 * F64(arrival / 2)
  Vector {
    x: F64(pond.log_x) + (if side == :green { -from_middle } else { from_middle }),
    y: F64(pond.log_y) + (if arrival % 2 == 0 { -18.0 } else { 19.0 }),
  }
}

pub fn resting_point(game: Game, frog: Frog) -> Vector {
  if frog.spot() is some(spot) { return spot.point() }
  side = frog.name.side
  seat(
    side,
    game.frogs.count(
      other => other.name.side == side and other.is_home() and other.layer < frog.layer
    ),
  )
}

// `lift` is the height above the water, on the scale of `Hop.height`.
pub data Frame { at: Vector, lift: F64 = 0.0, size: F64 = 1.0 }

pub fn flight_seconds(hop: Hop) -> F64 { 0.28 + 0.5 * hop.height }

// A flopper lies still while its splash spreads, and the frogs that it washes slide.
const splash_seconds = 0.7

fn slide_seconds(hop: Hop) -> F64 {
  if hop.makes_splash() { splash_seconds } else { 0.1 + 0.075 * F64(hop.slide.size).sqrt() }
}

fn seating_seconds(hop: Hop) -> F64 {
  if hop.end.is_on_log() { 0.45 } else { 0.0 }
}

pub fn seconds(hop: Hop) -> F64 {
  flight_seconds(hop) + slide_seconds(hop) + seating_seconds(hop)
}

// The frog when it has made `share` of its flight.
fn in_flight(hop: Hop, share: F64) -> Frame {
  Frame {
    at: hop.start.part_way(hop.touchdown.point(), share),
    lift: hop.height * 4.0 * share * (1.0 - share),
  }
}

const trail_spacing = 17.0

// Evenly spaced frames along the first `share` of a hop's length. They begin beyond the frog's rim.
pub fn trail(hop: Hop, share: F64) -> List<Frame> {
  flight = (hop.touchdown.point() - hop.start).length()
  last = hop.slide.size - 1
  var frames = List<Frame>(), distance = share * (flight + hops.step_length * F64(last))
  while distance > F64(pond.frog_radius) {
    if distance < flight {
      frames.push(in_flight(hop, distance / flight))
    } else {
      step = (distance - flight) / hops.step_length
      frames.push(Frame { at: hop.slide[step.round().to_int_clamped(0, last)] })
    }

    distance -= trail_spacing
  }

  frames.reversed()
}

// `rest` is where the frog is drawn once the hop is over.
pub fn frame_at(hop: Hop, rest: Vector, elapsed: F64) -> Frame {
  if elapsed < flight_seconds(hop) { return in_flight(hop, elapsed / flight_seconds(hop)) }

  sliding = elapsed - flight_seconds(hop)
  if sliding < slide_seconds(hop) {
    return Frame { at: part_way_along(hop.slide, ease_out(sliding / slide_seconds(hop))) }
  }

  if not hop.end.is_on_log() { return Frame { at: rest } }
  share = ease_out(min((sliding - slide_seconds(hop)) / seating_seconds(hop), 1.0))
  Frame { at: hop.stop().part_way(rest, share), size: 1.0 - (1.0 - seated_size) * share }
}

fn part_way_along(slide: [Vector], share: F64) -> Vector {
  last = slide.size - 1
  slide[(share * F64(last)).round().to_int_clamped(0, last)]
}

// How far a flop's splash has got, from 0 as the frog comes down to 1 when all is still.
pub fn splash_share(hop: Hop, elapsed: F64) -> F64 {
  ease_out(((elapsed - flight_seconds(hop)) / splash_seconds).clamp(0.0, 1.0))
}

pub fn washed_point(wash: Wash, hop: Hop, elapsed: F64) -> Vector {
  part_way_along(wash.slide, splash_share(hop, elapsed))
}

// Steady friction gives this curve.
fn ease_out(share: F64) -> F64 { 1.0 - (1.0 - share) * (1.0 - share) }
