import ./examples {
  after_move, arranged, at, idle_until, last_frog, mid_log, played, tower, with_home,
}
import ./pond { Spot }

fn chosen(game: Game, skill: Skill, edit rng: Rng) -> Move {
  choose(game, skill, edit rng) else panic("the page found no move")
}

// Plays a whole game, and gives its start and the position after each turn. It fails if the page
// ever chooses a hop that the rules refuse.
fn positions(first: Side, green: Skill, orange: Skill, seed: Int) -> List<Game> {
  var game = Game(first), rng = random.new(seed), turns: List<Game> = [Game(first)]
  while not game.is_over() {
    if game.pass() {
      turns.push(copy game)
      continue
    }

    skill = if game.turn() == :green { green } else { orange }
    game = after_move(game, chosen(game, skill, edit rng))
    turns.push(copy game)
  }

  turns
}

fn play_out(first: Side, green: Skill, orange: Skill, seed: Int) -> Game {
  positions(first, green, orange, seed).last() else panic("a game has a start")
}

// The game after the best player has made its move.
fn after_reply(game: Game) -> Game {
  var rng = random.new(1)
  after_move(game, chosen(game, :bullfrog, edit rng))
}

test "the page plays a whole game by the rules" (
  first: Side,
  green: Skill,
  orange: Skill,
  seed: u8,
) {
  set_time_limit(2m)
  expect play_out(first, green, orange, seed).is_over()
}

test "the page hops onto the log when it's near" {
  expect after_reply(played([(:amber, at(480, 260)), (:basil, at(80, 720))])).score(:orange) == 1
}

test "the page sits on two rivals that are about to score" {
  game = played([(:basil, at(440, 250)), (:amber, at(480, 420)), (:dill, at(520, 250))])
  expect after_reply(game).pinned_count(:green) == 2
}

// What an opponent does in this position, over fifty games.
fn choices(game: Game, skill: Skill) -> List<Move> {
  var rng = random.new(1), moves = List<Move>()
  for _ in 0..50 { moves.push(chosen(game, skill, edit rng)) }

  moves
}

// Tango and Rusty are Orange's last frogs in the water, and Sage is Green's. It's Orange's turn.
fn last_three(tango: Spot, rusty: Spot, sage: Spot, turns_taken: Int) -> Game {
  var game = idle_until(with_home(9), turns_taken - 4)
  for (name, to) in [
    (Name.tango, tango),
    (Name.sage, sage),
    (Name.rusty, rusty),
    (Name.sage, sage),
  ] {
    if not game.lob_or_leap(name, to) { panic("{name.title} may not hop") }
  }

  game
}

test "the page prefers the press that would still score if its hand slipped" {
  // From here a leap would score too, but it comes down only 2 inside the bark.
  game = last_three(at(480, 290), at(880, 720), at(80, 720), 31)
  expect choices(game, :bullfrog).all(move => move.name == :tango and move.aim.press == :lob)
}

test "of two moves that are as good as each other, the page sometimes makes either" {
  game = last_three(at(440, 250), at(520, 250), at(480, 720), 31)
  expect 10 < choices(game, :bullfrog).count(move => move.name == :tango) < 40
}

test "Bullfrog stops a rival from scoring, where Tadpole would sooner score itself" {
  // Tango can score, or Rusty can sit on Sage, who would score with Green's last turn.
  game = last_three(at(660, 200), at(110, 410), at(300, 240), 29)
  expect choices(game, :bullfrog).all(move => move.name == :rusty)
  expect choices(game, :tadpole).all(move => move.name == :tango)
}

// The mean of the values, and their standard deviation.
fn mean_and_spread(values: [F64]) -> (F64, F64) {
  mean = values.sum() / F64(values.size)
  (mean, (values.sum(value => (value - mean).powi(2)) / F64(values.size)).sqrt())
}

// The usual errors are written out here, so that a slip in Skill's table shows too.
test "each opponent's hand shakes by its own amount, to either side of its best aim" {
  (skill, degrees, share) =
    each((Skill.tadpole, 12.0, 0.24), (Skill.treefrog, 6.0, 0.12), (Skill.bullfrog, 2.0, 0.04))

  game = last_frog()
  var rng = random.new(1), angles = List<F64>(), lengths = List<F64>()
  for _ in 0..1000 {
    aim = chosen(game, skill, edit rng).aim
    angles.push(F64(aim.angle))
    lengths.push(F64(aim.strength) / 100.0 * (aim.press.flight + aim.press.slide) / 110.0)
  }

  (mean_angle, angle_spread) = mean_and_spread(angles)
  (mean_length, length_spread) = mean_and_spread(lengths)
  expect mean_angle.is_near(0.0, 0.1 * degrees) and angle_spread.is_near(degrees, 0.1 * degrees)
  expect mean_length.is_near(1.0, 0.02) and length_spread.is_near(share, 0.1 * share)
}

test "the page has no move when all its frogs are pinned" {
  var rng = random.new(1)
  expect choose(tower(), :bullfrog, edit rng) is none
}

test "Bullfrog usually beats Tadpole, even when it goes second" {
  winners = List.filled_by(10, seed => play_out(:green, :tadpole, :bullfrog, seed).leader())
  expect winners.count(winner => winner == :orange) >= 8
}

// Whether this turn was a flop that freed a friend, other than one that the flopper had been on.
fn is_rescue(before: Game, after: Game) -> Bool {
  side = before.turn()
  if after.flops_left(side) == before.flops_left(side) { return false }
  flopper = after.frogs.max_by(frog => frog.layer) else panic("no frogs")
  others = before.frogs.filter(frog => frog.name != flopper.name)
  others.any(frog => frog.name.side == side and frog.is_pinned(others) and after.is_free(frog.name))
}

fn has_rescue(turns: [Game]) -> Bool {
  for i in 1..turns.size {
    if is_rescue(turns[i - 1], turns[i]) { return true }
  }

  false
}

test "in at least half of Tree frog's games against itself, a flop frees a friend" {
  set_time_limit(2m)
  games = List.filled_by(20, seed => positions(Side.all[seed % 2], :treefrog, :treefrog, seed))
  expect games.count(turns => has_rescue(turns)) >= 10
}

// Amber pins Basil and Dill. Clover is near enough to wash her off, and has no other rival to sit
// on.
const standoff = [
  (Name.basil, at(180, 250)),
  (Name.dill, at(280, 250)),
  (Name.amber, at(230, 250)),
  (Name.clover, at(230, 490)),
]

test "every opponent flops to make a rescue, with its usual shaky hand" {
  skill = each(Skill.all)

  // It's halfway through the game. Earlier, Tadpole would as soon keep the flop, since it may miss.
  moves = choices(idle_until(arranged(standoff), 16), skill)
  expect moves.all(move => move.name == :clover and move.aim.press == :flop)
  (_, spread) = mean_and_spread(moves.map(move => F64(move.aim.angle)))
  expect spread.is_near(skill.angle_error, 0.3 * skill.angle_error)
}

test "no opponent spends a flop that gains it little" {
  game = arranged([(:amber, at(560, 560)), (:clover, at(420, 600))])
  expect not flops(game).is_empty()
  expect choices(game, each(Skill.all)).all(move => move.aim.press != :flop)
}

test "the page doesn't try to flop once it has none left" {
  var game = Game(:green)
  expect game.flop(:sage, mid_log, []) and game.lob_or_leap(:tango, mid_log)
  expect game.flop(:fern, mid_log, []) and game.lob_or_leap(:rusty, mid_log)
  for (name, to) in [
    standoff[0],
    (Name.mango, mid_log),
    standoff[1],
    standoff[2],
    standoff[3],
    (Name.peach, mid_log),
  ] {
    expect game.lob_or_leap(name, to)
  }

  expect choices(game, :bullfrog).all(move => move.aim.press != :flop)
}

test "the page skims under two friends to sit on a rival, where a leap would pin them both" {
  gate: List<(Name, Spot)> = [(:amber, at(480, 360)), (:basil, at(420, 400)), (:dill, at(540, 400))]
  game = idle_until(arranged(gate + [(:clover, at(480, 600))]), 9)
  moves = choices(game, each(Skill.treefrog, Skill.bullfrog))
  expect moves.all(move => move.name == :clover and move.aim.press == :skim)

  after = after_reply(game)
  expect after.is_free(:basil) and after.is_free(:dill) and not after.is_free(:amber)
}
