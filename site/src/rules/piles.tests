import ./examples { at, on_turn, played, tower }

fn layout(game: Game) -> List<Text> {
  piles(game)
    .map(pile => pile.perches.map(it => "{it.name.title} {it.x.round()} {it.level}").join(", "))
}

expect piles(Game(:green)).is_empty()

test "a frog that lands across two others joins them in one pile" {
  game = played([(:basil, at(300, 300)), (:amber, at(400, 300)), (:dill, at(340, 300))])
  expect layout(game) == ["Dill 40 1, Basil 0 0, Amber 100 0"]
}

test "separate piles are listed newest first, each from where it's widest" {
  game = played([
    (:basil, at(300, 300)), (:amber, at(330, 340)), (:dill, at(600, 300)), (:mango, at(580, 300)),
  ])
  expect layout(game) == ["Mango 0 1, Dill 20 0", "Amber 50 1, Basil 0 0"]
}

test "in a straight tower, each frog holds all below it but rests on only the next" {
  game = tower()
  expect hostages(game, :tango).size == 11
  expect piles(game).map(pile => (pile.top_level(), pile.contacts(game).size)) == [(11, 11)]
}

test "a frog that bridges a tall pile and a lone frog rests on both" {
  game = played([
    (:basil, at(300, 300)), (:amber, at(300, 300)), (:dill, at(400, 300)), (:mango, at(350, 300)),
  ])
  pairs = piles(game)[0].contacts(game).map(((above, below)) => (above.name, below.name))
  expect pairs == [(:mango, :amber), (:mango, :dill), (:amber, :basil)]
}

test "every holder is drawn above its hostage, in the same pile, and no frog is hidden" (
  hops: List<(Name, u8, u8)>,
) {
  var game = Game(:green)
  for (wanted, x, y) in hops {
    _ = game.pass()
    _ = game.lob_or_leap(on_turn(game, wanted), at(300 + Int(x), 300 + Int(y)))
  }

  for frog in game.frogs {
    is_piled = game.frogs.any(other => other.name != frog.name and other.overlaps(frog))
    times_drawn = piles(game).sum(pile => pile.perches.count(perch => perch.name == frog.name))
    expect times_drawn == if is_piled { 1 } else { 0 }
  }

  for pile in piles(game) {
    for above in pile.perches {
      for held in hostages(game, above.name) {
        expect pile.perches.any(below => below.name == held and below.level < above.level)
      }

      expect pile.perches.count(it => it.level == above.level and (it.x - above.x).abs() < 71.9)
        == 1
    }
  }
}
