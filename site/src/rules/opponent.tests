import ./examples { at, last_frog, played, tower }

// Plays a whole game, and fails if the page ever chooses a hop that the rules refuse.
fn play_out(first: Side, green: Skill, orange: Skill, seed: Int) -> Game {
  var game = Game(first), rng = random.new(seed)
  while not game.is_over() {
    if game.pass() { continue }
    skill = if game.turn() == :green { green } else { orange }
    move = choose(game, skill, edit rng) else panic("the page found no move")
    hop = hops.trace(game, move.name, move.press) else panic("the frog is home")
    if not game.hop(move.name, hop.end) { panic("the hop was refused") }
  }

  game
}

// The game after the best player has made its move.
fn after_reply(take game: Game) -> Game {
  var rng = random.new(1)
  move = choose(game, :bullfrog, edit rng) else panic("the page found no move")
  hop = hops.trace(game, move.name, move.press) else panic("the frog is home")
  _ = game.hop(move.name, hop.end)
  game
}

test "the page plays a whole game by the rules" (
  first: Side,
  green: Skill,
  orange: Skill,
  seed: u8,
) {
  set_time_limit(2m)
  expect play_out(first, green, orange, seed).is_over()
}

test "the page hops onto the log when it's near" {
  expect after_reply(played([(:amber, at(480, 260)), (:basil, at(80, 720))])).score(:orange) == 1
}

test "the page sits on two rivals that are about to score" {
  game = played([(:basil, at(440, 250)), (:amber, at(480, 420)), (:dill, at(520, 250))])
  expect after_reply(game).pinned_count(:green) == 2
}

// The mean of the values, and their standard deviation.
fn mean_and_spread(values: [F64]) -> (F64, F64) {
  mean = values.sum() / F64(values.size)
  (mean, (values.sum(value => (value - mean).powi(2)) / F64(values.size)).sqrt())
}

// The usual errors are written out here, so that a slip in Skill's table shows too.
test "each opponent's hand shakes by its own amount, to either side of its best press" {
  (skill, degrees, share) =
    each((Skill.tadpole, 12.0, 0.24), (Skill.treefrog, 6.0, 0.12), (Skill.bullfrog, 2.0, 0.04))

  game = last_frog()
  var rng = random.new(1), angles = List<F64>(), lengths = List<F64>()
  for _ in 0..1000 {
    press = (choose(game, skill, edit rng) else panic("the page found no move")).press
    angles.push(F64(press.angle))
    lengths.push(F64(press.strength) / 100.0 * (press.bite.flight + press.bite.slide) / 110.0)
  }

  (mean_angle, angle_spread) = mean_and_spread(angles)
  (mean_length, length_spread) = mean_and_spread(lengths)
  expect mean_angle.is_near(0.0, 0.1 * degrees) and angle_spread.is_near(degrees, 0.1 * degrees)
  expect mean_length.is_near(1.0, 0.02) and length_spread.is_near(share, 0.1 * share)
}

test "the page has no move when all its frogs are pinned" {
  var rng = random.new(1)
  expect choose(tower(), :bullfrog, edit rng) is none
}

test "Bullfrog usually beats Tadpole, even when it goes second" {
  winners = List.filled_by(10, seed => play_out(:green, :tadpole, :bullfrog, seed).leader())
  expect winners.count(winner => winner == :orange) >= 8
}
