import test_tabs { css, open_tab }
import ../rules/examples { idle_until }
import ../rules/game { Game }
import ../steps { open_at }

with test_tabs

test "the fireflies come out one by one toward sundown" {
  (turns, count) = each((22, 0), (23, 1), (30, 8), (32, 9))
  expect open_at(idle_until(Game(:green), turns)).count(css(".firefly")) == count
}

test "the log is drawn with the edge that the rules give it" {
  tab = open_tab("/")
  expect tab.attribute(css("g:has(> .bark)"), "transform") == "translate(480 140)"
  expect ["x", "y", "width", "height", "rx"].filter_map(name => tab.attribute(css(".bark"), name))
    == ["-138", "-38", "276", "76", "38"]
}
