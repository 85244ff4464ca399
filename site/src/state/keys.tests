import test_tabs { css, wait }
import ../rules/examples { at, played }
import ../steps { open_at, open_for_friends, position, reading }

with test_tabs

test "the keys choose a frog, aim it and hop, and skip a frog that's pinned" {
  tab = open_at(played([(:basil, at(480, 400)), (:amber, at(172, 534))]))
  expect tab.is_visible("Hop, Basil!") and reading(tab) == ["ahead", "70%"]
  tab.press("f")
  expect tab.is_visible("Hop, Dill!")
  for key in ["f", "f", "f", "f", "d", "d", "a", "w", "w", "s", "r"] { tab.press(key) }
  expect tab.is_visible("Hop, Basil!") and reading(tab) == ["2° right", "72%"]
  expect tab.attribute("Skim", "aria-pressed") == "true"
  for key in ["a", "s", "r", "r", "r", "h"] { tab.press(key) }
  wait(2s)
  expect position(tab, "basil") == "480 225"
}

test "holding a key that hops plays only one turn" {
  key = each("h", "enter")
  tab = open_for_friends()
  tab.focus(css("#hop"))
  tab.key_down(key)
  wait(3s)
  tab.key_repeat(key)
  wait(3s)
  expect tab.texts(css(".round, .prompt")) == ["Round 1 of 16", "Orange's turn."]
}

test "the keys do nothing while the help is open" {
  tab = open_for_friends()
  tab.click("How to play")
  expect tab.has_text(css("dialog"), "Next free frog")
  tab.press("h")
  tab.click("Got it")
  wait(3s)
  expect tab.texts(css(".prompt")) == ["Green's turn."] and tab.count(css("dialog")) == 0
}

test "the keys turn through straight back, and stop at the least and the most strength" {
  tab = open_for_friends()
  tab.type("Direction", "180")
  tab.type("Strength", "99")
  expect reading(tab) == ["back", "99%"]
  for (key, direction, strength) in [
    ("d", "178° left", "99%"),
    ("w", "178° left", "100%"),
    ("w", "178° left", "100%"),
    ("a", "back", "100%"),
    ("a", "178° right", "100%"),
  ] {
    tab.press(key)
    expect reading(tab) == [direction, strength]
  }

  tab.type("Strength", "2")
  for (key, strength) in [("s", "1%"), ("s", "1%"), ("w", "3%")] {
    tab.press(key)
    expect reading(tab) == ["178° right", strength]
  }
}
