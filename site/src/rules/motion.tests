import ./examples { at, mid_log, played, traced, with_home }
import ./hops { Aim }
import ./pond { Spot }

test "a hop is drawn from where the frog was to where it rests" (from: Spot, aim: Aim) {
  if from.is_on_log() { return }  // It's home, and has no hop.
  var game = played([(:basil, from)])

  // Basil may be on either, but not both.
  expect game.lob_or_leap(:amber, mid_log) or game.lob_or_leap(:tango, mid_log)
  hop = traced(game, :basil, aim)
  expect hop.play(edit game)
  rest = resting_point(game, game.frog(:basil))
  expect frame_at(hop, rest, 0.0) == Frame { at: from.point() }
  expect frame_at(hop, rest, flight_seconds(hop) / 2.0).lift.is_near(hop.height, 0.001)
  expect (frame_at(hop, rest, seconds(hop) + 0.001).at - rest).length() < 0.001
}

test "all twelve frogs have seats of their own on the log" {
  game = with_home(12)
  seats = game.frogs.map(frog => resting_point(game, frog))
  for i, here in seats {
    expect pond.distance_to_log(here) <= 0.0
    expect seats[..i].all(other => (other - here).length() >= 36.0)
  }
}

test "a frog keeps its seat as others come home" {
  for count in 1..12 {
    game = with_home(count)
    for frog in game.frogs.filter(frog => frog.is_home()) {
      expect resting_point(game, frog) == resting_point(with_home(12), frog)
    }
  }
}

test "a trail covers its share of the flight and the slide together" {
  aim = Aim { angle: 90, press: :skim, strength: 100 }
  hop = traced(played([(:basil, at(200, 300))]), :basil, aim)
  expect trail(hop, 0.5).map(frame => frame.at.x.round())
    == [238.0, 255.0, 272.0, 289.0, 306.0, 324.0, 340.0]
  expect trail(hop, 0.5).map(frame => frame.lift > 0.0).count(is_flying => is_flying) == 5
}
