import test_tabs
import ../rules/examples { idle_until }
import ../rules/game { Game }
import ../steps { open_at }

with test_tabs

test "New game opens with this game's opponent chosen and Green first, whoever began this one" {
  tab = open_at(idle_until(Game(each(Side.all)), 2), page_skill: "bullfrog")
  tab.click("New game")
  expect tab.is_checked("Bullfrog") and tab.value("First to hop") == "green"
}

test "New game only warns of ending a game that has begun and isn't over" {
  (turns, has_warning) = each((0, false), (2, true), (32, false))
  tab = open_at(idle_until(Game(:green), turns), page_skill: "bullfrog")
  tab.click("New game")
  expect tab.is_visible("This ends the game that you're playing.") == has_warning
}
