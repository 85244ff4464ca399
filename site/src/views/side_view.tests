import test_tabs { css }
import ../rules/examples { at, idle_until, played, played_in_turn, with_home }
import ../steps { hop, open_at, open_for_friends, pile_lines }

with test_tabs

test "the side view follows a pile as it grows and comes apart" {
  tab = open_for_friends()
  expect tab.count(css(".nobody")) == 1

  // Sage stops a little to the left of Amber, and Mango lands on both.
  hop(tab, "Sage", "Leap", 90, 89)
  expect pile_lines(tab) == ["Sage pins Amber"] and tab.count(css(".nobody")) == 0
  hop(tab, "Mango", "Lob", -107, 55)
  expect pile_lines(tab) == ["Mango pins Sage and Amber", "Sage pins Amber"]
  expect tab.texts(css(".tally")) == ["2"]
  expect tab.texts(css(".profile")) == ["A", "S", "M"]
  expect tab.texts(css(".profile.squashed")) == ["A", "S"] and tab.count(css(".arm")) == 2
  expect tab.attribute(css(".profile", text: "S"), "transform") == "translate(0 -31)"

  hop(tab, "Basil", "Lob", 0, 100)
  hop(tab, "Mango", "Lob", 0, 100)
  expect pile_lines(tab) == ["Sage pins Amber"]
  hop(tab, "Sage", "Lob", -45, 100)
  expect tab.count(css(".pile")) == 0 and tab.count(css(".nobody")) == 1
}

test "a frog that lies across two others is drawn between them, with an arm on each" {
  tab = open_at(played([(:basil, at(300, 300)), (:amber, at(400, 300)), (:dill, at(340, 300))]))
  places =
    ["B", "D", "A"].filter_map(letter => tab.attribute(css(".profile", text: letter), "transform"))
  expect places == ["translate(0 0)", "translate(40 -31)", "translate(100 0)"]
  for (arm, line) in [(1, "M 15 -26 L 25 -9 "), (2, "M 65 -26 L 75 -9 ")] {
    path = tab.attribute(css(".arm:nth-child({arm} of .arm) .edge"), "d") else panic("no arm")
    expect path.starts_with(line)
  }
}

test "the side view only invites a landing while the game is on" {
  tab = open_at(idle_until(with_home(3), 31))
  expect tab.has_text(css(".nobody"), "Land on another frog")
  hop(tab, "Tango", "Lob", 0, 50)
  expect tab.texts(css(".nobody p")) == ["Nobody. The game ended with no frog pinned."]
}

// This many frogs lie in a row, each on the edge of the one before.
fn chain(count: Size) -> Game {
  played_in_turn(List.filled_by(count, i => at(100 + 65 * i, 400)))
}

test "a wide pile has the panel's whole width, and a narrow one has its list beside it" {
  count = each(2, 3, 6, 12)
  tab = open_at(chain(count))
  for width in [390, 1280] {
    tab.resize(width, 800)
    row = tab.bounding_box(css(".pile"))
    picture = tab.bounding_box(css(".pile svg"))
    list = tab.bounding_box(css(".pile ul"))
    if count == 2 {
      expect list.x > picture.x + picture.width
    } else {
      expect picture.width.is_near(row.width, 1.0) and list.y > picture.y + picture.height
      expect tab.bounding_box(css(".pile .water")).width.is_near(row.width, 1.0)
    }
  }
}
