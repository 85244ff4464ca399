import random { Rng }
import ./examples { arranged, at, mid_log }
import ./flops
import ./frogs { Name, Side }
import ./game { Game }
import ./motion
import ./piles
import ./pond { Spot }
import ./vector { Vector }

// Who pins whom, as in "Basil on Clover", in the order of the names.
fn who_is_on_whom(game: Game) -> List<Text> {
  game.frogs.flat_map(
    above => game.frogs
      .filter(below => above.holds(below))
      .map(below => "{above.name.title} on {below.name.title}")
  )
}

// The others hop to these spots in this order, and then Clover skims to 480 450.
fn after_skim(hops: [(Name, Spot)]) -> Game {
  var game = arranged(hops)
  if not game.skim(:clover, at(480, 450)) { panic("Clover may not skim") }
  game
}

test "a skimmer stays on top of a friend that its rival pins, since the layers can't make a cycle" {
  game = after_skim([(:basil, at(480, 400)), (:amber, at(480, 400))])
  expect who_is_on_whom(game) == ["Clover on Basil", "Clover on Amber", "Amber on Basil"]
}

test "a skimmer stays on top of a friend that its rival holds down by a chain that it doesn't touch" {
  game = after_skim([
    (:basil, at(430, 410)), (:dill, at(450, 350)), (:ginger, at(510, 350)), (:amber, at(530, 410)),
  ])
  expect who_is_on_whom(game)
    == ["Clover on Basil", "Clover on Amber", "Dill on Basil", "Amber on Ginger", "Ginger on Dill"]
}

test "a skimmer that stays on top of one friend still slips under its others" {
  game = after_skim([(:dill, at(480, 510)), (:basil, at(480, 400)), (:amber, at(480, 400))])
  expect who_is_on_whom(game)
    == ["Clover on Basil", "Clover on Amber", "Dill on Clover", "Amber on Basil"]
}

test "a skimmer slips under a friend that's pinned by a rival that it doesn't touch" {
  game = after_skim([(:basil, at(480, 400)), (:amber, at(480, 340))])
  expect who_is_on_whom(game) == ["Basil on Clover", "Amber on Basil"]
}

test "a skimmer goes between a friend and a rival that are both under a third frog" {
  game = after_skim([(:basil, at(430, 410)), (:amber, at(530, 410)), (:ginger, at(480, 370))])
  expect who_is_on_whom(game)
    == ["Basil on Clover", "Clover on Amber", "Ginger on Basil", "Ginger on Amber"]
}

test "a skimmer that's under a friend can't hop, and counts in the tie-break" {
  var game = after_skim([(:basil, at(480, 400))])
  expect game.pinned_count(:green) == 1 and game.leader() == :orange
  expect game.lob_or_leap(:tango, mid_log) and not game.skim(:clover, mid_log)
}

test "the pile that a skimmer joins is listed first, as the one that was landed on last" {
  game = after_skim([(:basil, at(480, 400)), (:dill, at(200, 300)), (:amber, at(200, 300))])
  expect piles.piles(game).map(pile => pile.perches.map(perch => perch.name))
    == [[Name.basil, :clover], [Name.amber, :dill]]
}

test "of two frogs that are as near to a splash, a skim only reorders one that it slipped under" {
  (stop, order) = each((at(300, 600), [Name.basil, :amber]), (at(350, 400), [Name.amber, :basil]))
  var game = arranged([(:basil, at(400, 400)), (:amber, at(560, 400))])
  expect game.skim(:clover, stop)
  expect flops.washed_by(game, :tango, at(480, 400)).map(frog => frog.name) == order
}

test "a skim onto the log takes the next seat, and no skim changes the others' seats" {
  var game = arranged([(:fern, mid_log), (:basil, mid_log)])
  expect game.skim(:kale, Name.dill.start) and game.lob_or_leap(:tango, mid_log)
  expect game.skim(:clover, mid_log) and game.score(:green) == 3
  expect [Name.fern, :basil, :clover].map(name => motion.resting_point(game, game.frog(name)))
    == [Vector { x: 378.0, y: 122.0 }, Vector { x: 378.0, y: 159.0 }, Vector { x: 418.0, y: 122.0 }]
}

// The model has no layers. It lists who is on whom, and never adds a pair that would make a cycle.
data Sitting { above: Name, below: Name }

fn leads_down(pairs: [Sitting], from: Name, to: Name) -> Bool {
  var reached = Set.of([from])
  for _ in Name.all {
    for pair in pairs {
      if reached.has(pair.above) { reached.add(pair.below) }
    }
  }

  reached.has(to)
}

fn land(edit pairs: List<Sitting>, name: Name, met: [Name], is_skim: Bool) {
  pairs.retain(pair => pair.above != name)
  for rival in met.filter(other => other.side != name.side) {
    pairs.push(Sitting { above: name, below: rival })
  }

  for friend in met.filter(other => other.side == name.side) {
    slips = is_skim and not leads_down(pairs, name, friend)
    pairs.push(
      if slips {
        Sitting { above: friend, below: name }
      } else {
        Sitting { above: name, below: friend }
      }
    )
  }
}

test "in a crowded pond, who is on whom matches the model after every skim" (
  first: Side,
  seed: u16,
) {
  // The frogs make one heap, or tangles, or chains.
  width = each(80, 160, 260)
  var rng = random.new(seed), game = Game(first), pairs = List<Sitting>()
  while not game.is_over() {
    ready = Name.all.filter(
      name => name.side == game.turn() and not pairs.any(pair => pair.below == name)
    )
    if ready.is_empty() {
      expect game.pass()
      continue
    }

    name = ready[rng.below(ready.size)]
    to = at(350 + rng.below(width), 220 + rng.below(width))
    is_skim = rng.below(3) > 0
    spots = game.frogs.map(frog => if frog.name == name { to } else { frog.spot() else mid_log })
    met = Name.all.filter(other => other != name and spots[Int(other)].overlaps(to))
    land(edit pairs, name, met, is_skim)

    expect if is_skim { game.skim(name, to) } else { game.lob_or_leap(name, to) }
    expect game.frogs.filter_map(frog => frog.spot()) == spots
    expect who_is_on_whom(game).sorted()
      == pairs.map(pair => "{pair.above.title} on {pair.below.title}").sorted()
  }
}
