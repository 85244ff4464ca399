// That the pond and the scoreboard stay in sight on a small screen.
import test_tabs { BoundingBox, BrowserTab, css, open_blank_tab, wait }
import ./steps { position }

with test_tabs

data Screen { width: Int, height: Int }

const sideways = Screen { width: 844, height: 390 }
const least_sideways = Screen { width: 667, height: 360 }
const least_upright = Screen { width: 375, height: 553 }

fn open_on(screen: Screen) -> BrowserTab {
  tab = open_blank_tab()
  tab.resize(screen.width, screen.height)
  tab.visit("/")
  tab
}

fn Screen.holds(self, box: BoundingBox) -> Bool {
  0.0 <= box.x
    and box.x + box.width <= F64(@width)
    and 0.0 <= box.y
    and box.y + box.height <= F64(@height)
}

// The parts of the game that aren't wholly on the screen.
fn out_of_sight(tab: BrowserTab, screen: Screen) -> List<Text> {
  parts: List<Text> = [".board", `[aria-label="Score"]`]
  parts.filter(part => not screen.holds(tab.bounding_box(css(part))))
}

test "a phone opens with the whole pond and the scoreboard in view" {
  screen = each(sideways, least_sideways, Screen { width: 932, height: 430 }, least_upright)
  tab = open_on(screen)
  expect out_of_sight(tab, screen) == [] and not tab.overflows_horizontally(css("html"))
  expect tab.texts(css(".score, .round, .prompt")) == ["0", "Round 1 of 16", "0", "Your turn."]
  expect screen == least_upright or tab.bounding_box(css(".board")).height >= 280.0
}

test "a finger pulls a frog on a phone that's on its side" {
  tab = open_on(sideways)
  tab.finger_down(css(".board"), 253.0, 586.0)
  tab.finger_move(css(".board"), 253.0, 700.0)
  expect tab.texts(css(".reading")) == ["ahead", "65%"] and out_of_sight(tab, sideways) == []
  tab.finger_up()
  wait(1500ms)
  expect position(tab, "fern") == "253 424"
}
