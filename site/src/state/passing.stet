// A side that has no hop to make passes by itself.
import ./flight
import ./news
import ./play
import ./sound

// The pause is for reading why the turn is lost.
task pass_when_stuck {
  run while flight.under_way is none and play.current.must_pass()

  await sleep(2s)
  side = play.current.turn()
  if not play.pass() { return }
  news.tell_of_pass(side)
  if play.current.is_over() { sound.make(:finale) }
}
