import ./examples { played, with_home }
import ./hops { Press }
import ./pond { Spot }

test "a hop is drawn from where the frog was to where it rests" (from: Spot, press: Press) {
  var game = played([(:basil, :water(from))])
  expect game.hop(:amber, :log) or game.hop(:tango, :log)  // Basil may be on either, but not both.
  hop = hops.trace(game, :basil, press) else panic("no hop")
  expect game.hop(:basil, hop.end)
  rest = resting_point(game, game.frog(:basil))
  expect frame_at(hop, rest, 0.0) == Frame { at: from.point() }
  expect frame_at(hop, rest, flight_seconds(hop) / 2.0).lift.is_near(hop.height, 0.001)
  expect (frame_at(hop, rest, seconds(hop) + 0.001).at - rest).length() < 0.001
}

test "all twelve frogs have seats of their own on the log" {
  game = with_home(12)
  seats = game.frogs.map(frog => resting_point(game, frog))
  for i, here in seats {
    expect pond.is_on_log(here)
    expect seats[..i].all(other => (other - here).length() >= 36.0)
  }
}
