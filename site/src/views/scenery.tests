import test_tabs { css }
import ../rules/examples { idle_until }
import ../rules/game { Game }
import ../steps { open_at }

with test_tabs

test "the fireflies come out one by one toward sundown" {
  (turns, count) = each((22, 0), (23, 1), (30, 8), (32, 9))
  expect open_at(idle_until(Game(:green), turns)).count(css(".firefly")) == count
}
