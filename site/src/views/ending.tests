import test_tabs { css, role }
import ../rules/examples { idle_until, with_home }
import ../rules/frogs { Side }
import ../rules/game { Game }
import ../steps { hop, open_at }

with test_tabs

test "the last turn is announced, and then the result" {
  tab = open_at(idle_until(with_home(3), 31))
  expect tab.texts(css(".round, .prompt")) == ["Round 16 of 16", "Orange's last turn!"]
  hop(tab, "Tango", "Lob", 0, 50)
  expect tab.texts(role(:region, "Result"))
    == ["Green wins! The sun has set. Green has 2 frogs on the log, and Orange has 1. Play again"]
  expect tab.texts(css(".cheering")) == ["B", "C"]
}

test "Play again keeps the opponent, and lets the other side go first" {
  (first, prompt) = each((Side.green, "Bullfrog is taking aim…"), (Side.orange, "Your turn."))
  tab = open_at(idle_until(Game(first), 32), page_skill: "bullfrog")
  tab.click("Play again")
  expect tab.texts(css(".round, .prompt")) == ["Round 1 of 16", prompt]
}

test "beating the page says so, and a draw has no winner" {
  expect open_at(idle_until(with_home(3), 32), page_skill: "tadpole")
    .has_text(css(".banner"), "You win!")
  tab = open_at(with_home(12))
  expect tab.texts(css(".banner")) == ["It's a draw!"] and tab.count(css(".cheering")) == 0
}
