import test_tabs { css, open_tab, role, wait }
import ../rules/examples { arranged, at, hostage, mid_log, played }
import ../steps { hop, line_up, open_at, open_for_friends, pile_lines, position }

with test_tabs

test "the pond opens with six frogs a side, each in its place" {
  tab = open_tab("/")
  expect tab.count(css(".board .frog.side-green")) == 6
  expect tab.count(css(".board .frog.side-orange")) == 6
  expect position(tab, "fern") == "253 586"
}

test "a frog that's landed on is drawn underneath, and can't be chosen until the top one leaves" {
  tab = open_for_friends()
  hop(tab, "Sage", "Leap", 90, 100)
  expect tab.texts(css(".floating")).last() == "S" and tab.texts(css(".board .squashed")) == ["A"]
  expect tab.is_disabled("Amber, pinned")
  hop(tab, "Tango", "Lob", 0, 50)
  hop(tab, "Sage", "Lob", 0, 100)
  expect tab.is_enabled("Amber") and tab.count(css(".board .squashed")) == 0
}

test "a pile is drawn from the bottom up, whichever side is on top" {
  tab = open_at(played([(:dill, at(300, 300)), (:amber, at(320, 300)), (:basil, at(340, 300))]))
  expect tab.texts(css(".floating"))[9..] == ["D", "A", "B"]
}

test "a frog in the air faces the way that it was aimed, however short its flight" {
  (from, angle, strength) = each(
    (at(100, 400), -45, 100),
    (at(64, 400), -30, 100),  // This drops where it is.
    (at(65, 400), -60, 100),
    (at(200, 400), 15, 1),
  )

  tab = open_at(played([(:basil, from), (:amber, mid_log)]))
  line_up(tab, "Basil", "Lob", angle, strength)
  tab.click("Hop, Basil!")
  expect tab.attribute(css(".hopping .frog > g"), "transform") == "rotate({angle})"
}

test "a frog that reaches the log takes a seat, and scores only once it has landed" {
  tab = open_for_friends()
  expect tab.texts(css(".round, .prompt")) == ["Round 1 of 16", "Green's turn."]
  hop(tab, "Clover", "Skim", 35, 100)
  expect tab.texts(role(:status)) == ["Clover stops in open water. Orange's turn."]
  hop(tab, "Tango", "Lob", 90, 1)
  line_up(tab, "Clover", "Lob", 25, 90)
  tab.click("Hop, Clover!")
  expect tab.texts(css(".score")) == ["0", "0"]
  wait(2s)
  expect tab.texts(css(".team")) == ["Green 1 home 2 flops left", "Orange 0 home 2 flops left"]
  expect tab.texts(css(".round, .news")) == ["Round 2 of 16", "Clover reaches the log!"]
  expect position(tab, "clover") == "378 122"
}

test "a splash spreads as a ring once the flopper is down, and the washed frog slides with it" {
  tab = open_at(hostage())
  line_up(tab, "Clover", "Flop", 0, 70)
  tab.click("Hop, Clover!")
  wait(400ms)
  expect tab.count(css(".splash")) == 0 and position(tab, "amber") == "440 400"

  var radius = 36.0, y = 400.0
  wait(150ms)
  for _ in 0..3 {
    wait(150ms)
    new_radius = tab.attribute(css(".splash"), "r")?.to_float() else panic("no ring")
    new_y = position(tab, "amber").strip_prefix("440 ")?.to_float() else panic("off her line")
    expect radius < new_radius < 120.0 and y > new_y > 310.0
    expect tab.count(css(".board .frog")) == 12
    (radius, y) = (new_radius, new_y)
  }

  wait(1s)
  expect tab.count(css(".splash")) == 0 and position(tab, "amber") == "440 310"
}

test "there's no ring for a flop onto the log, or for a lob" {
  (press, angle) = each(("Flop", 0), ("Lob", 90))
  tab = open_at(played([(:clover, at(480, 320)), (:amber, at(560, 220))]))
  line_up(tab, "Clover", press, angle, 100)
  tab.click("Hop, Clover!")
  for _ in 0..15 {
    wait(100ms)
    expect tab.count(css(".splash")) == 0 and position(tab, "amber") == "560 220"
  }
}

test "a frog that's both pinned and dizzy looks both, and says so" {
  tab = open_at(arranged([(:amber, at(64, 400)), (:ginger, at(140, 400)), (:clover, at(360, 400))]))
  hop(tab, "Clover", "Flop", -90, 100)
  expect tab.is_disabled("Amber, pinned and dizzy") and tab.is_disabled("Ginger, dizzy")
  expect tab.texts(css(".board .dizzy")) == ["A", "G"]
    and tab.texts(css(".board .squashed")) == ["A"]
  expect pile_lines(tab) == ["Ginger pins Amber", "Clover pins Amber"]
}
