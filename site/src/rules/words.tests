import ./examples { at, hostage, idle_until, mid_log, played, with_home }
import ./pond { Spot }

expect listed([:basil]) == "Basil"
expect listed([:basil, :dill, :fern]) == "Basil, Dill and Fern"

fn news_of_last(hops: [(Name, Spot)]) -> Text {
  hop_news(played(hops[..hops.size - 1]), played(hops), hops[hops.size - 1].0)
}

test "the news says who is sat on, and who is let go" {
  var hops: List<(Name, Spot)> = [(:basil, at(300, 300)), (:amber, at(400, 300))]
  expect news_of_last(hops) == "Amber stops in open water."
  hops.push((:dill, at(350, 300)))
  expect news_of_last(hops) == "Dill sits on Basil and Amber."
  hops.extend([(:tango, mid_log), (:dill, mid_log)])
  expect news_of_last(hops) == "Dill reaches the log! Basil and Amber are free."
}

expect news_of_last([(:amber, mid_log), (:basil, at(480, 190))])
  == "Basil touches the log, but isn't on it."

test "a frog that's still under another isn't said to be free" {
  expect news_of_last([
    (:basil, at(300, 300)),
    (:amber, at(250, 300)),
    (:dill, at(350, 300)),
    (:amber, mid_log),
  ]) == "Amber reaches the log!"
}

test "a frog that gets over its dizziness isn't news, since it was never pinned" {
  var before = hostage()
  expect before.flop(:clover, at(440, 474), [at(440, 310)])
  var after = copy before
  expect after.lob_or_leap(:tango, mid_log)
  expect hop_news(before, after, :tango) == "Tango reaches the log!"
}

test "the result says why the game ended, and how it was decided" {
  expect explanation(idle_until(with_home(1), 32))
    == "The sun has set. Green has 1 frog on the log, and Orange has 0."
  expect explanation(with_home(12))
    == "Neither side can move. It's 6 each on the log, and 0 each pinned."
  drawn = played([(:basil, at(300, 300)), (:amber, at(300, 300)), (:dill, at(300, 300))])
  expect explanation(idle_until(drawn, 32))
    == "The sun has set. It's 0 each on the log, and 1 each pinned."
  tied = idle_until(played([(:basil, at(300, 300)), (:amber, at(300, 300))]), 32)
  expect explanation(tied)
    == "The sun has set. It's 0 each on the log, but Orange has fewer frogs pinned: 0 to 1."
}
