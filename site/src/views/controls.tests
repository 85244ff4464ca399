import test_tabs { css, role, wait }
import ../steps { hop, line_up, open_for_friends, position, reading }

with test_tabs

test "the controls hop a frog, and then it's the other side's turn" {
  tab = open_for_friends()
  line_up(tab, "Fern", "Leap", -20, 80)
  expect reading(tab) == ["20° left", "80%"]
  hop(tab, "Fern", "Leap", 0, 80)
  expect position(tab, "fern") == "253 386"
  expect tab.is_enabled("Amber") and not tab.is_visible(role(:button, "Fern"))
}

test "a second press of Hop does nothing while the frog is in the air" {
  tab = open_for_friends()
  tab.focus(css("#hop"))
  tab.press("enter")
  wait(200ms)
  tab.press("enter")
  expect tab.count(css(".hopping")) == 1 and tab.is_disabled("Strength")
  wait(3s)
  expect tab.is_enabled("Amber") and tab.is_focused(css("#hop"))
}
