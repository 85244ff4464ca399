// The page as a whole. Each part's own tests are beside it, and steps.tests has what they share.
import test_tabs { css, open_tab, role, wait }
import ./rules/frogs { Side }
import ./steps { chosen_press, muted, reading }

with test_tabs

test "the first turn goes as README.md says" {
  tab = open_tab("/")
  expect tab.texts(css(".player")) == ["You", "Tree frog"]
  expect chosen_press(tab) == ["Leap"] and reading(tab) == ["28° right", "70%"]
  tab.type("Strength", "100")
  tab.click("Hop, Clover!")
  wait(1500ms)
  expect tab.texts(role(:status)) == ["Clover stops in open water. Tree frog is taking aim…"]
  wait(5s)
  expect tab.texts(css(".round, .prompt")) == ["Round 2 of 16", "Your turn."]
}

test "a whole game against the page ends, and the other side starts the next" {
  set_time_limit(2m)
  tab = muted(open_tab("/"))
  tab.set_frame_rate(4)
  for _ in 0..200 {
    if tab.is_visible("Play again") { break }
    tab.press_in(css("#hop"), "enter")
    wait(1s)
  }

  expect tab.texts(css("h2")).first() == "Tree frog wins!" and tab.is_visible("Sundown")
  expect tab.texts(css(".score"))
    == Side.all.map(side => "{tab.count(css(".seated .side-{side.name}"))}")
  tab.click("Play again")
  expect tab.texts(css(".score")) == ["0", "0"]
  expect tab.texts(css(".round, .prompt")) == ["Round 1 of 16", "Tree frog is taking aim…"]
}

test "clicking about at random breaks nothing" {
  set_time_limit(2m)
  open_tab("/").run_random_steps(60)
}
