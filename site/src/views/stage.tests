import test_tabs { BrowserTab, becomes_true, css }
import ../pointers { lift, put_down }
import ../rules/game { Game }
import ../steps { hop, open_at, open_for_friends }

with test_tabs

fn advice(tab: BrowserTab) -> List<Text> { tab.texts(css(".advice b")) }

test "each side is told how to hop on its first turn, except while it holds a frog" {
  tab = open_for_friends()
  expect advice(tab) == ["Pull back any green frog, and let go."]
  put_down(tab, :mouse, 253.0, 586.0)
  expect advice(tab) == []
  lift(tab, :mouse)
  expect advice(tab) == ["Pull back any green frog, and let go."]
  hop(tab, "Fern", "Lob", 0, 50)
  expect advice(tab) == ["Pull back any orange frog, and let go."]
  hop(tab, "Tango", "Lob", 0, 50)
  expect advice(tab) == []
}

test "when the page goes first, there's no advice until its frog has stopped" {
  tab = open_at(Game(:orange), page_skill: "treefrog")
  expect tab.texts(css(".prompt")) == ["Tree frog is taking aim…"] and advice(tab) == []
  expect becomes_true(3s, () => tab.count(css(".hopping")) == 1) and advice(tab) == []
  expect becomes_true(3s, () => tab.count(css(".hopping")) == 0)
  expect advice(tab) == ["Pull back any green frog, and let go."]
}
