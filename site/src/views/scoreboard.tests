import test_tabs { css }
import ../rules/examples { idle_until }
import ../rules/game { Game }
import ../steps { open_at }

with test_tabs

test "a person who's playing the page is told when it's their last turn" {
  tab = open_at(idle_until(Game(:green), 30), page_skill: "tadpole")
  expect tab.texts(css(".round, .prompt")) == ["Round 16 of 16", "Your last turn!"]
}
