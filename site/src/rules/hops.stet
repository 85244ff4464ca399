// Where an aim sends a frog: it flies, lands, and slides to a stop. There's no luck in it.
import ./flops
import ./frogs { Frog, Name }
import ./game { Game }
import ./plain
import ./pond { Spot, least_lean }
import ./vector { Vector }

// How near the rim's edge the frog is pressed. The very edge throws it up, and further in shoots it
// forward. A flop lands flat, and makes a splash. The distances are for full strength, with a
// slide over open water.
pub table Press | title: Str | flight: F64 | slide: F64 | height: F64 {
  lob           | "Lob"      | 180.0       | 16.0       | 1.0
  leap          | "Leap"     | 190.0       | 60.0       | 0.6
  skim          | "Skim"     | 110.0       | 170.0      | 0.2
  flop          | "Flop"     | 180.0       | 0.0        | 0.8
}

// Where round the rim the frog is pressed, in degrees clockwise from the bottom. It goes the
// opposite way, so this is its bearing too.
pub type Angle = Int where -180 <= it <= 180
pub type Strength = Int where 1 <= it <= 100

// All that decides a hop, apart from the frog that makes it.
pub data Aim { angle: Angle, press: Press, strength: Strength }
pub data Move { name: Name, aim: Aim }

pub fn nearest_angle(degrees: F64) -> Angle {
  ((degrees + 180.0).floor_mod(360.0) - 180.0).round().to_int_clamped(-180, 180)
}

pub fn nearest_strength(percent: F64) -> Strength { percent.round().to_int_clamped(1, 100) }

pub data Hop {
  name: Name,
  press: Press,
  start: Vector,
  // The way that the frog faces. A flight can be too short to tell that by.
  angle: Angle,
  // The top of the flight, where a lob at full strength is 1.
  height: F64,
  touchdown: Spot,
  // The first of these points is the touchdown, and the frog stops at the last.
  slide: List<Vector>,
  // Where it comes to rest, which is home if that's on the log.
  end: Spot,
}

pub fn Hop.stop(self) -> Vector { @slide[@slide.size - 1] }

pub fn Hop.makes_splash(self) -> Bool { @press == :flop and not @end.is_on_log() }

// A frog's slide away from a splash, from where it was to where it stops.
pub data Wash { key name: Name, slide: List<Vector>, end: Spot }

const wash_length = 90.0

// The points of a slide are this far apart.
pub const step_length = 2.0

// A frog's back slows a slide this many times as much as water or wet bark does.
const back_grip = 3.0

// The share of its slide that a frog keeps when it bounces off something.
const bounce = 0.5

// The hop that an aim would give. It's none if the frog isn't in the water.
pub fn trace(game: Game, name: Name, aim: Aim) -> Hop? {
  claim (result is none) == game.frog(name).is_home()

  // A frog has to come down on the log to score.
  claim if result is some(hop) and plain.is_within_bark(hop.end.x, hop.end.y) {
    plain.is_within_bark(hop.touchdown.x, hop.touchdown.y)
  }

  // Every other frog in the water has a back that the slide can meet, whoever's it is.
  claim before slide_from(_, backs) {
    every spot: Spot {
      backs.has(spot)
        == any other in game.frogs { other.name != name and other.place == :water(spot) }
    }
  }

  from = try game.frog(name).spot()
  heading = Vector.toward(F64(aim.angle))
  force = F64(aim.strength) / 100.0

  // A frog that's thrown at a bank keeps its line, and drops where that meets the bank.
  room = pond.room_ahead(from.point(), heading, gap: F64(pond.margin))
  touchdown = pond.nearest_spot(from.offset() + heading * min(aim.press.flight * force, room))
  others = game.frogs.filter(frog => frog.name != name).filter_map(frog => frog.spot())
  path =
    slide_from(Slider { at: touchdown.offset(), heading, run: aim.press.slide * force }, others)

  // Rounding mustn't lift a frog onto the log from just beside it.
  stop = pond.nearest_spot(path[path.size - 1])
  end = if touchdown.is_on_log() { stop } else { stop.off_the_log() }
  slide = path.map(offset => pond.log_middle + offset)
  height = aim.press.height * force
  Hop {
    name,
    press: aim.press,
    start: from.point(),
    angle: aim.angle,
    height,
    touchdown,
    slide,
    end,
  }
}

// What a hop's splash does to other frogs, in the order that they'll lie in, from the bottom up.
pub fn washes(game: Game, hop: Hop) -> List<Wash> {
  // No back slows a washed frog, and no splash puts one on the log.
  claim before slide_from(_, backs) { backs.is_empty() }
  claim every it in result { not plain.is_within_bark(it.end.x, it.end.y) }
  claim if hop.press == :flop {
    result.map(it => it.name) == flops.washed_by(game, hop.name, hop.end).map(frog => frog.name)
  }

  if not hop.makes_splash() { return [] }
  flops.washed_by(game, hop.name, hop.end).map(frog => wash(frog, hop))
}

fn wash(frog: Frog, hop: Hop) -> Wash {
  from = frog.spot_in_water()
  away = from.offset() - hop.end.offset()
  heading = if from == hop.end { Vector.toward(F64(hop.angle)) } else { away / away.length() }
  path = slide_from(Slider { at: from.offset(), heading, run: wash_length }, [])
  Wash {
    name: frog.name,
    slide: path.map(offset => pond.log_middle + offset),
    end: pond.nearest_spot(path[path.size - 1]).off_the_log(),
  }
}

// Makes a hop that was traced in this game. Returns false if the rules refuse it.
pub fn Hop.play(self, edit game: Game) -> Bool {
  match @press {
    :lob | :leap => game.lob_or_leap(@name, @end)
    :skim => game.skim(@name, @end)
    :flop => {
      stops = washes(game, self).map(it => it.end)
      game.flop(@name, @end, stops)
    }
  }
}

// `at` is an offset from the log's middle, and `run` is how much further the frog would go over
// open water.
type Slider { at: Vector, heading: Vector, run: F64 }

fn slide_from(landing: Slider, others: [Spot]) -> List<Vector> {
  var slider = landing
  var path: List<Vector> = [slider.at]
  while slider.run > 0.0 {
    // In a corner there are two banks to bounce off.
    while slider.obstacle() is some(outward) { slider.bounce_off(outward) }
    here = pond.nearest_spot(slider.at)
    is_on_frog = others.any(other => other.overlaps(here)) and slider.gap_to_log() > 0.0
    slider.advance(if is_on_frog { back_grip } else { 1.0 })
    path.push(slider.at)
  }

  path
}

fn Slider.advance(edit self, grip: F64) {
  @at += @heading * min(step_length, @run / grip)
  @run -= step_length * grip
}

fn Slider.gap_to_log(self) -> F64 { pond.out_from_core(@at).length() - F64(pond.log_radius) }

const top_left = Spot { x: pond.margin, y: pond.margin }.offset()
const bottom_right = Spot { x: pond.width - pond.margin, y: pond.height - pond.margin }.offset()

// If the frog is running into the log or a bank, this is the direction straight out from it.
fn Slider.obstacle(self) -> Vector? {
  if @at.x <= top_left.x and @heading.x < -least_lean { return Vector { x: 1.0 } }
  if @at.x >= bottom_right.x and @heading.x > least_lean { return Vector { x: -1.0 } }
  if @at.y <= top_left.y and @heading.y < -least_lean { return Vector { y: 1.0 } }
  if @at.y >= bottom_right.y and @heading.y > least_lean { return Vector { y: -1.0 } }

  // The log stands out of the water, so a frog can slide off it but never onto it.
  if not (0.0 < @gap_to_log() < F64(pond.frog_radius)) { return none }
  out = pond.out_from_core(@at)
  outward = out / out.length()
  if @heading.along(outward) < -least_lean { outward } else { none }
}

fn Slider.bounce_off(edit self, outward: Vector) {
  @heading -= outward * (2.0 * @heading.along(outward))
  @run *= bounce
}
