import test_tabs { BrowserTab, css, open_tab, wait }
import ../rules/examples { at, idle_until, mid_log }
import ../steps { chosen_press, hop, line_up, open_at, open_for_friends, reading }

with test_tabs

// What the key chooses, each time that it's pressed.
fn stepped_presses(tab: BrowserTab) -> List<Text> {
  var seen = List<Text>()
  for _ in 0..4 {
    tab.press("r")
    seen += chosen_press(tab)
  }

  seen
}

test "after a side's second flop neither the button nor the key chooses one, but its rival's do" {
  set_time_limit(2m)
  tab = open_for_friends()
  hop(tab, "Clover", "Flop", 0, 100)
  expect tab.texts(css(".flops")) == ["1 flop left", "2 flops left"]
    and chosen_press(tab) == ["Leap"]
  hop(tab, "Tango", "Leap", 0, 50)
  hop(tab, "Clover", "Flop", 0, 50)
  expect stepped_presses(tab) == ["Skim", "Flop", "Lob", "Leap"]
  hop(tab, "Tango", "Leap", 0, 50)
  for _ in 0..2 {
    expect tab.texts(css(".flops")) == ["0 flops left", "2 flops left"] and tab.is_disabled("Flop")
    expect stepped_presses(tab) == ["Skim", "Lob", "Leap", "Skim"]
    tab.reload()
  }

  hop(tab, "Clover", "Lob", 0, 50)
  expect tab.is_enabled("Flop") and chosen_press(tab) == ["Lob"]
}

test "Play again gives both sides two flops" {
  var game = Game(:green)
  expect game.flop(:basil, mid_log, []) and game.flop(:amber, mid_log, [])
  expect game.flop(:dill, at(200, 300), [])
  tab = open_at(idle_until(game, 32))
  expect tab.texts(css(".flops")) == ["0 flops left", "1 flop left"]
  tab.click("Play again")
  expect tab.texts(css(".flops")) == ["2 flops left", "2 flops left"]
}

test "Flop doesn't stay chosen into a new game, even one that's just like the last" {
  tab = open_tab("/")
  tab.click("Flop")
  expect chosen_press(tab) == ["Flop"]
  for button in ["New game", "Start"] { tab.click(button) }
  expect chosen_press(tab) == ["Leap"]
}

test "Flop doesn't stay chosen once another tab has played the turn" {
  first = open_for_friends()
  second = open_tab("/")
  first.click("Flop")
  hop(second, "Fern", "Lob", 0, 50)
  expect chosen_press(first) == ["Leap"]
}

test "Flop can't be chosen for the next turn while a frog is in the air, or the page is aiming" {
  tab = open_tab("/")
  line_up(tab, "Fern", "Lob", 0, 50)
  tab.click("Hop, Fern!")
  expect tab.is_disabled("Flop")
  wait(1500ms)
  expect tab.is_visible("Tree frog is taking aim…") and tab.is_disabled("Flop")
  wait(5s)
  expect tab.is_enabled("Flop")
}

test "the keys still work after a hop that was made with the focus on Flop" {
  tab = open_for_friends()
  tab.click("Flop")
  tab.press("h")
  wait(2s)
  tab.press("r")
  expect chosen_press(tab) == ["Skim"]
}

test "one side's aim isn't left over for the other" {
  tab = open_for_friends()
  hop(tab, "Fern", "Lob", -40, 20)
  expect tab.is_visible("Hop, Rusty!") and reading(tab) == ["28° left", "70%"]
}
