import test_tabs { css, open_tab, role, wait }
import ../rules/examples { at, before_last_pass, last_sitter, mid_log, played, tower, with_home }
import ../rules/frogs { Name }
import ../steps { hop, open_at }

with test_tabs

test "a side with no free frog is told so, and passes by itself" {
  tab = open_at(tower())
  expect tab.texts(css(".prompt")) == ["Green has no free frog, and passes."]
  expect tab.is_disabled("Basil, pinned") and tab.is_disabled("Strength")
  wait(2100ms)
  expect tab.texts(role(:status)) == ["Green had to pass. Orange's turn."]
  tab.reload()
  expect tab.is_enabled("Tango") and tab.is_disabled("Amber, pinned")
}

test "a side with all six frogs home is told that that's why it passes" {
  var game = with_home(11)
  expect game.lob_or_leap(:tango, at(480, 400))
  expect open_at(game).texts(css(".prompt")) == ["Green has every frog home, and passes."]
  expect open_at(played(Name.all[6..].flat_map(name => [
    (name, mid_log),
    (Name.sage, at(480, 400)),
  ]))).texts(css(".prompt")) == ["Orange has every frog home, and passes."]
}

test "a side whose only free frog is dizzy passes, and it can hop a round later" {
  tab = open_at(last_sitter())
  hop(tab, "Clover", "Flop", 0, 70)
  expect tab.texts(css(".prompt")) == ["Orange is too dizzy to hop, and passes."]
  wait(2100ms)
  expect tab.texts(role(:status)) == ["Orange had to pass. Green's turn."]
  hop(tab, "Basil", "Lob", -90, 50)
  expect tab.is_enabled("Tango")
}

test "a pass can be the last turn" {
  tab = open_at(before_last_pass())
  expect tab.texts(css(".prompt")) == ["Orange has no free frog, and passes."]
  wait(2100ms)
  expect tab.texts(css(".banner")) == ["Green wins!"]
}

test "when two tabs are stuck at once, the side passes just once" {
  tabs = [open_at(tower()), open_tab("/")]
  wait(10s)
  for tab in tabs {
    expect tab.texts(css(".round, .prompt")) == ["Round 7 of 16", "Orange's turn."]
  }
}
