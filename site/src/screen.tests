// That the page fits a small screen, and the pond and the scoreboard stay in sight there.
import random
import test_tabs { BoundingBox, BrowserTab, becomes_true, css, open_blank_tab, open_tab, wait }
import ./pointers { lift, move_to, put_down }
import ./rules/examples { before_last_pass, idle_until, tower }
import ./rules/game { Game }
import ./steps { open_at, position, reading }

with test_tabs

data Screen { width: Int, height: Int }

const sideways = Screen { width: 844, height: 390 }
const least_sideways = Screen { width: 667, height: 360 }
const least_upright = Screen { width: 375, height: 553 }

fn open_on(screen: Screen, game: Game = Game(:green)) -> BrowserTab {
  tab = open_at(game, page_skill: "treefrog")
  tab.resize(screen.width, screen.height)
  tab.visit("/")
  tab
}

fn Screen.holds(self, box: BoundingBox) -> Bool {
  0.0 <= box.x
    and box.x + box.width <= F64(@width)
    and 0.0 <= box.y
    and box.y + box.height <= F64(@height)
}

// The parts of the game that aren't wholly on the screen.
fn out_of_sight(tab: BrowserTab, screen: Screen) -> List<Text> {
  parts: List<Text> = [".board", `[aria-label="Score"]`]
  parts.filter(part => not screen.holds(tab.bounding_box(css(part))))
}

test "a phone opens with the whole pond and the scoreboard in view" {
  screen = each(sideways, least_sideways, Screen { width: 932, height: 430 }, least_upright)
  tab = open_on(screen)
  expect out_of_sight(tab, screen) == [] and not tab.overflows_horizontally(css("html"))
  expect tab.texts(css(".score, .round, .prompt")) == ["0", "Round 1 of 16", "0", "Your turn."]
  expect screen == least_upright or tab.bounding_box(css(".board")).height >= 280.0
}

test "a finger pulls a frog on a phone that's on its side" {
  tab = open_on(sideways)
  put_down(tab, :finger, 253.0, 586.0)
  move_to(tab, :finger, 253.0, 700.0)
  expect reading(tab) == ["ahead", "65%"] and out_of_sight(tab, sideways) == []
  lift(tab, :finger)
  wait(1500ms)
  expect position(tab, "fern") == "253 424"
}

// Screens within README.md's limits: the least ones, each side of every size at which the layout
// changes, and some that are drawn at random.
fn screens() -> List<Screen> {
  var rng = random.new(1)
  drawn =
    List.filled_by(60, _ => Screen { width: 375 + rng.below(1100), height: 360 + rng.below(700) })
  edges = [375, 552, 553, 639, 640, 667, 900, 901, 2560].flat_map(
    width => [360, 552, 553, 667, 668, 900, 1440].map(height => Screen { width, height })
  )

  (edges + drawn).filter(screen => {
    least = if screen.is_sideways() { least_sideways } else { least_upright }
    screen.width >= least.width and screen.height >= least.height
  })
}

fn Screen.is_sideways(self) -> Bool { @width > @height }

test "every screen within the limits shows the pond and the scoreboard, even with a warning" {
  set_time_limit(2m)
  tab = open_blank_tab()

  // A touch screen gets larger buttons, and a warning makes the scoreboard taller.
  (has_touch, has_warning) = each((false, false), (true, false), (true, true))
  if has_touch { tab.add_touch_screen() }
  tab.visit("/")
  if has_warning {
    tab.set_storage_full(true)
    tab.click("New game")
    tab.click("Start")
    expect tab.count(css(".warning")) == 1
  }

  for screen in screens() {
    tab.resize(screen.width, screen.height)
    expect (screen, out_of_sight(tab, screen)) == (screen, [])
    pond = tab.bounding_box(css(".board"))
    expect pond.height >= (if screen.is_sideways() { 280.0 } else { 240.0 })
    expect pond.width.is_near(pond.height * 1.2, 0.1)
    expect not pond.overlaps(tab.bounding_box(css(`[aria-label="Score"]`)))
    expect not tab.overflows_horizontally(css("html, .panel, .team"))
  }
}

fn hop_fern_by_finger(tab: BrowserTab) {
  put_down(tab, :finger, 253.0, 586.0)
  move_to(tab, :finger, 253.0, 700.0)
  lift(tab, :finger)
}

test "the end of a game leaves the pond and the scoreboard in view, and Enter plays again" {
  set_time_limit(2m)
  screen = each(sideways, least_upright)
  tab = open_on(screen, idle_until(Game(:green), 30))
  tab.set_frame_rate(10)
  hop_fern_by_finger(tab)
  wait(6s)
  expect out_of_sight(tab, screen) == [] and screen.holds(tab.bounding_box(css(".banner")))

  tab.press("enter")
  expect tab.texts(css(".round, .prompt")) == ["Round 1 of 16", "Tree frog is taking aim…"]
  expect becomes_true(3s, () => tab.count(css(".hopping")) == 1)
  expect out_of_sight(tab, screen) == []
}

test "Play again and Start bring the pond and the scoreboard back from the bottom of the page" {
  set_time_limit(2m)
  screen = each(sideways, least_upright)
  tab = open_on(screen, idle_until(Game(:green), 32))
  for buttons in [["Play again"][..], ["New game", "Start"][..]] {
    tab.scroll_by(css("main"), 0.0, 2000.0)
    expect out_of_sight(tab, screen) != []
    for button in buttons { tab.tap(button) }
    expect out_of_sight(tab, screen) == []
  }
}

type LastTurn = by_button | by_key | by_page | by_pass | in_another_tab

// The last turn is a person's, unless it's the page's or a pass.
fn before(last_turn: LastTurn) -> Game {
  match last_turn {
    :by_page => idle_until(Game(:green), 31)
    :by_pass => before_last_pass()
    else => idle_until(Game(:orange), 31)
  }
}

test "however a game ends, the page doesn't scroll down, and Enter begins the next in view" {
  set_time_limit(2m)
  last_turn = each(LastTurn.all)
  (screen, scroll) = each((least_sideways, 0.0), (least_upright, 30.0), (least_upright, 2000.0))
  tab = open_on(screen, before(last_turn))
  tab.set_frame_rate(4)
  if last_turn == :by_button { tab.focus(css("#hop")) }
  tab.scroll_by(css("main"), 0.0, -2000.0)
  tab.scroll_by(css("main"), 0.0, scroll)
  top = tab.bounding_box(css("header")).y
  match last_turn {
    :by_button => tab.press("enter")
    :by_key => tab.press("h")
    :in_another_tab => open_tab("/").press("h")
    :by_page | :by_pass => {}
  }

  wait(4s)
  expect tab.is_focused("Play again") and tab.bounding_box(css("header")).y >= top
  tab.press("enter")
  expect tab.texts(css(".round")) == ["Round 1 of 16"] and out_of_sight(tab, screen) == []
}

test "a finished game opens in view, and so does a game that's started from anywhere on the page" {
  set_time_limit(2m)
  screen = each(least_sideways, least_upright)
  tab = open_on(screen, idle_until(Game(:green), 32))
  expect out_of_sight(tab, screen) == [] and tab.is_focused("Play again")

  // The second of these games is just like the first.
  for scroll in [70.0, 2000.0] {
    tab.focus("New game")
    tab.scroll_by(css("main"), 0.0, scroll)
    tab.press("enter")
    expect out_of_sight(tab, screen) != []
    tab.click("Start")
    expect out_of_sight(tab, screen) == []
  }
}

test "a hop in another tab leaves the page where it was scrolled to" {
  tab = open_on(least_upright)
  tab.scroll_by(css("main"), 0.0, 100.0)
  other = open_tab("/")
  other.press("h")
  wait(100ms)
  expect tab.is_visible("Tree frog is taking aim…") and tab.bounding_box(css("header")).y == -92.0
}

test "the page fits a small phone, a tablet and a laptop, even with every frog in one pile" {
  tab = open_at(tower())
  for (width, height) in [(320, 640), (390, 800), (920, 700), (1280, 800)] {
    tab.resize(width, height)
    expect not tab.overflows_horizontally(css("html"))
  }
}

test "the four presses fit side by side on a phone, with their words inside them" {
  tab = open_tab("/")
  for width in [320, 390] {
    tab.resize(width, 800)
    buttons = tab.bounding_boxes(css(".presses button"))
    expect buttons.size == 4
    for i, label in tab.bounding_boxes(css(".presses small")) {
      button = buttons[i]
      expect button.y == buttons[0].y and button.width >= 44.0 and button.height >= 44.0
      expect button.x <= label.x and label.x + label.width <= button.x + button.width <= F64(width)
    }
  }
}
