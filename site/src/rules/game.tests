import ./examples { at, idle_until, mid_log, mirrored, on_turn, played, tower, with_home }

test "the sides take turns, starting with either" {
  var game = Game(:orange)
  expect not game.lob_or_leap(:basil, mid_log) and not game.pass()
  expect game.lob_or_leap(:amber, at(300, 300))
  expect game.turn() == :green
  expect (game.turns_left(:orange), game.turns_left(:green)) == (15, 16)
}

test "the camps start as mirror images in their layers too" {
  frogs = Game(:green).frogs.sorted_by(frog => frog.layer)
  expect frogs[..6].map(frog => mirrored(frog.name.start))
    == frogs[6..].map(frog => frog.name.start)
}

test "a frog that's sent to the log is home, and one that's sent just beside it isn't" {
  game = played([(:basil, mid_log), (:amber, at(480, 179)), (:dill, at(480, 178))])
  expect (game.score(:green), game.score(:orange)) == (2, 0)
  expect game.frog(:amber).spot() == at(480, 179) and game.is_free(:amber)
}

test "a frog is pinned until every frog on it has left" {
  var game = played([
    (:basil, at(300, 300)), (:amber, at(250, 300)), (:dill, at(700, 300)), (:mango, at(350, 300)),
  ])
  expect not game.lob_or_leap(:basil, mid_log)
  expect game.lob_or_leap(:dill, mid_log) and game.lob_or_leap(:amber, mid_log)
  expect not game.lob_or_leap(:basil, mid_log)
  expect game.lob_or_leap(:fern, mid_log) and game.lob_or_leap(:mango, mid_log)
  expect game.lob_or_leap(:basil, mid_log)
}

test "pinning the frog on top doesn't free the one beneath" {
  game = played([(:basil, at(300, 300)), (:amber, at(350, 300)), (:dill, at(400, 300))])
  expect not game.is_free(:basil) and not game.is_free(:amber) and game.is_free(:dill)
}

test "a side with no free frog passes, and that uses up its turn" {
  var game = tower()
  expect game.must_pass() and not game.is_over()
  expect game.pass()
  expect game.turn() == :orange and game.turns_left(:green) == 9
  expect not game.pass()
}

test "the game ends when neither side can move" {
  expect with_home(11).turn() == :orange and not with_home(11).is_over()
  var game = with_home(12)
  expect game.is_over() and not game.is_sundown() and game.leader() is none
  expect not game.pass()
}

test "the game ends at sundown" {
  expect not idle_until(with_home(3), 31).is_over()
  var game = idle_until(with_home(3), 32)
  expect game.is_over() and not game.lob_or_leap(:sage, mid_log)
  expect (game.score(:green), game.score(:orange)) == (2, 1) and game.leader() == :green
}

test "pinned frogs break a tie, and never outweigh a frog on the log" {
  expect played([(:basil, at(300, 300)), (:amber, at(300, 300))]).leader() == :orange
  expect played([(:basil, mid_log), (:amber, Name.dill.start)]).leader() == :green
}

test "a frog that's pinned only by a friend counts against its side in a tie" {
  game = played([(:basil, at(300, 300)), (:amber, at(700, 300)), (:dill, at(300, 300))])
  expect (game.pinned_count(:green), game.pinned_count(:orange)) == (1, 0)
  expect game.leader() == :orange
}

test "a frog that's under two others counts once" {
  game = played([
    (:basil, at(300, 300)),
    (:amber, at(250, 300)),
    (:dill, Name.tango.start),
    (:mango, at(350, 300)),
  ])
  expect (game.pinned_count(:green), game.pinned_count(:orange)) == (1, 1)
  expect game.leader() is none
}

// The model has no layers. It lists who is on whom, and updates that at each hop.
test "who is free matches a list of who landed on whom" (hops: List<(Name, u8)>) {
  var game = Game(:green), sitting = List<(Name, Name)>()
  for (wanted, offset) in hops {
    _ = game.pass()
    name = on_turn(game, wanted)
    is_allowed = game.turns_taken < 32 and not sitting.any(((_, below)) => below == name)
    expect game.lob_or_leap(name, at(300 + Int(offset), 300)) == is_allowed
    if not is_allowed { continue }

    sitting.retain(((above, _)) => above != name)
    for other in game.frogs {
      if other.name != name and other.spot() is some(spot) and spot.y == 300 {
        if (spot.x - 300 - Int(offset)).abs() < 72 { sitting.push((name, other.name)) }
      }
    }
  }
}
