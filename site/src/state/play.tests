import test_tabs { css, open_tab, wait }
import ../rules/examples { arranged, at, hostage }
import ../steps { hop, line_up, open_at, open_for_friends, pile_lines, position }

with test_tabs

test "a washed rival is dizzy for one turn, after a reload and in every tab" {
  set_time_limit(2m)
  first = open_at(hostage())
  second = open_tab("/")
  hop(first, "Clover", "Flop", 0, 70)
  first.reload()
  for tab in [first, second, open_tab("/")] {
    expect tab.texts(css(".flops")) == ["1 flop left", "2 flops left"]
    expect tab.is_disabled("Amber, dizzy") and position(tab, "amber") == "440 310"
    expect tab.texts(css(".board .dizzy, button .dizzy")) == ["A", "A"]
    expect tab.count(css(".stars")) == 2 and tab.count(css(".squashed")) == 0
  }

  // She was the nearest to the log, but she isn't suggested, and the key passes her by.
  for _ in 0..6 {
    expect second.is_enabled(css("#hop")) and not second.is_visible("Hop, Amber!")
    second.press("f")
  }

  hop(second, "Tango", "Lob", 0, 50)
  expect first.count(css(".dizzy, .stars")) == 0
  hop(first, "Basil", "Lob", -90, 50)
  hop(first, "Amber", "Lob", 90, 50)
  expect position(second, "amber") == "538 310"
}

test "a frog that's both pinned and dizzy looks both, and says so" {
  tab = open_at(arranged([(:amber, at(64, 400)), (:ginger, at(140, 400)), (:clover, at(360, 400))]))
  hop(tab, "Clover", "Flop", -90, 100)
  expect tab.is_disabled("Amber, pinned and dizzy") and tab.is_disabled("Ginger, dizzy")
  expect tab.texts(css(".board .dizzy")) == ["A", "G"]
    and tab.texts(css(".board .squashed")) == ["A"]
  expect pile_lines(tab) == ["Ginger pins Amber", "Clover pins Amber"]
}

test "two tabs share one game, in which the page answers just once" {
  first = open_tab("/")
  second = open_tab("/")
  hop(first, "Fern", "Leap", 0, 80)
  wait(10s)
  for tab in [first, second] {
    expect position(tab, "fern") == "253 386"
    expect tab.texts(css(".round, .prompt")) == ["Round 2 of 16", "Your turn."]
  }

  expect first.texts(css(".floating")) == second.texts(css(".floating"))
}

test "a hop in one tab takes the turn from an aim in the other" {
  first = open_for_friends()
  second = open_tab("/")
  line_up(first, "Fern", "Leap", 0, 80)
  line_up(second, "Dill", "Lob", 0, 100)
  first.click("Hop, Fern!")

  // Orange replies in the second tab while Fern is still in the air in the first.
  wait(100ms)
  hop(second, "Mango", "Leap", 0, 80)
  for tab in [first, second] {
    expect ["fern", "dill", "mango"].map(frog => position(tab, frog))
      == ["253 386", "181 637", "707 386"]
    expect tab.texts(css(".round, .prompt")) == ["Round 2 of 16", "Green's turn."]
  }
}
