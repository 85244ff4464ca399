// The hop that a person is lining up.
import ../rules/frogs { Frog, Name }
import ../rules/game { Game }
import ../rules/hops { Aim, Angle, Move, Press, Strength }
import ../rules/pond
import ./play
import ./players
import ./sound

const first_strength = 70

// This lasts from turn to turn unless it's a flop, and the rest of the aim starts afresh.
pub var press = Press.leap

// The presses that can be chosen now. A flop is only ever chosen for the turn that's being played.
pub live presses = Press.all.filter(
  it => it != :flop or (players.awaits_person and play.current.flops_left(play.current.turn()) > 0)
)

data Line { name: Name, angle: Angle, strength: Strength }

var chosen: Line? = none

// A pull's aim only covers the chosen one, so there's nothing to put back when it's called off.
var pulled: Line? = none

// While this holds, letting go makes a hop.
pub live is_pulled = @pulled is not none

live line: Line? = if not players.awaits_person {
  none
} else {
  @pulled else @chosen else suggestion(play.current)
}

// It's none while no person can hop.
pub live move: Move? = @line.map(it => Move {
  name: it.name,
  aim: Aim { angle: it.angle, press: @press, strength: it.strength },
})

task forget_after_each_turn {
  restart on play.current, play.switch_count

  @chosen = none
  @pulled = none
  if @press == :flop { @press = :leap }
}

// The frog that's nearest to the log, of those that may hop.
fn suggestion(game: Game) -> Line? {
  game.frogs
    .filter(frog => game.may_hop(frog.name))
    .min_by(frog => pond.distance_to_log(frog.spot_in_water().point()))
    .map(toward_log)
}

fn toward_log(frog: Frog) -> Line {
  bearing = pond.bearing_to_log(frog.spot_in_water().point())
  Line { name: frog.name, angle: hops.nearest_angle(bearing), strength: first_strength }
}

pub fn pick(name: Name) {
  if not players.awaits_person or not play.current.may_hop(name) or @line?.name == name { return }
  @chosen = toward_log(play.current.frog(name))
  @pulled = none
}

pub fn pick_next() {
  free = Name.all.filter(name => play.current.may_hop(name))
  position = free.find((@line else return).name) else return
  pick(free[(position + 1) % free.size])
}

pub fn set_press(to: Press) {
  if @presses.has(to) { @press = to }
}

pub fn next_press() {
  position = @presses.find(@press) else return
  @press = @presses[(position + 1) % @presses.size]
}

pub fn set_angle(angle: Angle) { adjust(Line { ..(@line else return), angle }) }

pub fn set_strength(strength: Strength) { adjust(Line { ..(@line else return), strength }) }

// During a pull, a key or a slider changes the pull's aim.
fn adjust(to: Line) {
  if @is_pulled { @pulled = to } else { @chosen = to }
}

// Sets the aim by a frog and a pull on it, until `slacken` is called.
pub fn pull(name: Name, angle: Angle, strength: Strength) {
  @pulled = Line { name, angle, strength }
}

pub fn slacken() { @pulled = none }

pub fn release() {
  sound.wake()
  play.snap(@move else return)
}
