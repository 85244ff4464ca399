import ./examples {
  arranged, at, hostage, idle_until, last_sitter, mid_log, on_turn, played, tower, with_home,
}

test "the sides take turns, starting with either" {
  var game = Game(:orange)
  expect not game.lob_or_leap(:basil, mid_log) and not game.pass()
  expect game.lob_or_leap(:amber, at(300, 300))
  expect game.turn() == :green
  expect (game.turns_left(:orange), game.turns_left(:green)) == (15, 16)
}

test "a frog that's sent to the log is home, and one that's sent just beside it isn't" {
  game = played([(:basil, mid_log), (:amber, at(480, 179)), (:dill, at(480, 178))])
  expect (game.score(:green), game.score(:orange)) == (2, 0)
  expect game.frog(:amber).spot() == at(480, 179) and game.is_free(:amber)
}

test "a frog is pinned until every frog on it has left" {
  var game = played([
    (:basil, at(300, 300)), (:amber, at(250, 300)), (:dill, at(700, 300)), (:mango, at(350, 300)),
  ])
  expect not game.lob_or_leap(:basil, mid_log)
  expect game.lob_or_leap(:dill, mid_log) and game.lob_or_leap(:amber, mid_log)
  expect not game.lob_or_leap(:basil, mid_log)
  expect game.lob_or_leap(:fern, mid_log) and game.lob_or_leap(:mango, mid_log)
  expect game.lob_or_leap(:basil, mid_log)
}

test "pinning the frog on top doesn't free the one beneath" {
  game = played([(:basil, at(300, 300)), (:amber, at(350, 300)), (:dill, at(400, 300))])
  expect not game.is_free(:basil) and not game.is_free(:amber) and game.is_free(:dill)
}

test "a side with no free frog passes, and that uses up its turn" {
  var game = tower()
  expect game.must_pass() and not game.is_over()
  expect game.pass()
  expect game.turn() == :orange and game.turns_left(:green) == 9
  expect not game.pass()
}

test "the game ends when neither side can move" {
  expect with_home(11).turn() == :orange and not with_home(11).is_over()
  var game = with_home(12)
  expect game.is_over() and not game.is_sundown() and game.leader() is none
  expect not game.pass()
}

test "the game ends at sundown" {
  expect not idle_until(with_home(3), 31).is_over()
  var game = idle_until(with_home(3), 32)
  expect game.is_over() and not game.lob_or_leap(:sage, mid_log)
  expect (game.score(:green), game.score(:orange)) == (2, 1) and game.leader() == :green
}

test "pinned frogs break a tie, and never outweigh a frog on the log" {
  expect played([(:basil, at(300, 300)), (:amber, at(300, 300))]).leader() == :orange
  expect played([(:basil, mid_log), (:amber, Name.dill.start)]).leader() == :green
}

test "a frog that's pinned only by a friend counts against its side in a tie" {
  game = played([(:basil, at(300, 300)), (:amber, at(700, 300)), (:dill, at(300, 300))])
  expect (game.pinned_count(:green), game.pinned_count(:orange)) == (1, 0)
  expect game.leader() == :orange
}

test "a frog that's under two others counts once" {
  game = played([
    (:basil, at(300, 300)),
    (:amber, at(250, 300)),
    (:dill, Name.tango.start),
    (:mango, at(350, 300)),
  ])
  expect (game.pinned_count(:green), game.pinned_count(:orange)) == (1, 1)
  expect game.leader() is none
}

// The model has no layers. It lists who is on whom, and updates that at each hop.
test "who is free matches a list of who landed on whom" (hops: List<(Name, u8)>) {
  var game = Game(:green), sitting = List<(Name, Name)>()
  for (wanted, offset) in hops {
    _ = game.pass()
    name = on_turn(game, wanted)
    is_allowed = game.turns_taken < 32 and not sitting.any(((_, below)) => below == name)
    expect game.lob_or_leap(name, at(300 + Int(offset), 300)) == is_allowed
    if not is_allowed { continue }

    sitting.retain(((above, _)) => above != name)
    for other in game.frogs {
      if other.name != name and other.spot() is some(spot) and spot.y == 300 {
        if (spot.x - 300 - Int(offset)).abs() < 72 { sitting.push((name, other.name)) }
      }
    }
  }
}

fn washed_names(game: Game, flopper: Name, to: Spot) -> List<Name> {
  flops.washed_by(game, flopper, to).map(frog => frog.name)
}

test "a splash washes friends and rivals that are less than 120 away, and none from the log" {
  game = arranged([(:fern, at(361, 300)), (:amber, at(480, 200)), (:ginger, at(600, 300))])
  expect washed_names(game, :clover, at(480, 300)) == [:fern, :amber]
  expect washed_names(game, :clover, at(480, 179)) == [:amber]
  expect washed_names(game, :clover, at(480, 178)).is_empty()
}

test "who is covered is judged with the flopper in the air" {
  game = arranged([(:basil, at(400, 400)), (:amber, at(400, 400)), (:dill, at(400, 400))])
  expect washed_names(game, :clover, at(400, 400)) == [:dill]
  expect washed_names(game, :dill, at(400, 400)) == [:amber]
}

test "the nearer of two washed frogs ends higher, and two that were as near keep their order" {
  (left, right) = each((Name.amber, Name.ginger), (Name.ginger, Name.amber))
  game = arranged([(left, at(350, 400)), (right, at(450, 400))])
  expect washed_names(game, :clover, at(399, 400)) == [right, left]
  expect washed_names(game, :clover, at(400, 400)) == [left, right]
}

test "a washed rival misses its side's next turn, and still pins meanwhile" {
  var game = hostage()
  expect game.flop(:clover, at(440, 474), [Name.sage.start])
  expect game.dizzy == [:amber] and not game.may_hop(:amber) and not game.may_flop(:amber)
  expect (game.pinned_count(:green), game.pinned_count(:orange)) == (1, 0)
  expect game.lob_or_leap(:tango, mid_log) and game.dizzy.is_empty()
  expect game.lob_or_leap(:basil, mid_log) and game.may_hop(:amber)
}

test "a side whose free frogs are all dizzy passes, and that ends the dizziness" {
  var game = last_sitter()
  expect game.flop(:clover, at(440, 474), [at(440, 310)])
  expect not game.is_over() and game.pass() and game.dizzy.is_empty()
  expect game.lob_or_leap(:basil, mid_log) and game.may_hop(:tango)
}

test "each side has two flops, which count whatever they hit" {
  var game = Game(:green)
  expect game.flop(:basil, mid_log, []) and game.score(:green) == 1
  expect game.flop(:amber, at(700, 300), [])
  expect game.flop(:dill, at(200, 300), []) and game.lob_or_leap(:tango, mid_log)
  expect (game.flops_left(:green), game.flops_left(:orange)) == (0, 1)
  expect not game.flop(:fern, mid_log, []) and game.lob_or_leap(:fern, mid_log)
  expect game.flop(:amber, mid_log, [])
}
