import test_tabs { BrowserTab, css, open_tab, wait }
import ../rules/examples { at, last_frog, played }
import ../rules/frogs { Name, Side }
import ../steps { hop, open_at, position }

with test_tabs

// How many of a side's frogs aren't where they started.
fn moved_count(tab: BrowserTab, side: Side) -> Int {
  Name.all.count(
    name => name.side == side and position(tab, name.name) != "{name.start.x} {name.start.y}"
  )
}

test "the page answers a hop with one of its own, which a person can't steer" {
  tab = open_tab("/")
  hop(tab, "Fern", "Lob", 0, 50)
  expect tab.is_disabled("Amber") and tab.is_disabled("Strength")
  tab.press_in(css("#hop"), "enter")
  expect tab.count(css(".hopping")) == 0
  wait(10s)
  expect (moved_count(tab, :green), moved_count(tab, :orange)) == (1, 1)
  expect tab.is_enabled("Fern")
}

test "the page can go first" {
  tab = open_tab("/")
  tab.click("New game")
  tab.click("Bullfrog")
  tab.type("First to hop", "Orange")
  tab.click("Start")
  wait(5s)
  expect (moved_count(tab, :green), moved_count(tab, :orange)) == (0, 1)
  expect tab.texts(css(".player")) == ["You", "Bullfrog"]
}

test "the page makes the hop that it showed" {
  tab = open_at(played([(:basil, at(480, 600))]), page_skill: "tadpole")
  tab.click("Show landing")
  wait(700ms)
  landing = ["cx", "cy"].filter_map(name => tab.attribute(css(".landing"), name)).join(" ")
  wait(5s)
  expect Name.all.count(name => name.side == :orange and position(tab, name.name) == landing) == 1
}

test "the page flops to free its frogs, and the person's washed frog is dizzy" {
  game = played([
    (:amber, at(780, 250)), (:kale, at(80, 720)), (:mango, at(680, 250)), (:basil, at(730, 250)),
    (:rusty, at(730, 490)), (:kale, at(80, 720)),
  ])
  tab = open_at(game, page_skill: "bullfrog")
  wait(4s)
  expect tab.texts(css(".flops")) == ["2 flops left", "1 flop left"]
    and tab.is_disabled("Basil, dizzy")
  expect tab.has_text(css(".news"), "no longer pinned")
    and tab.attribute("Leap", "aria-pressed") == "true"
}

test "the opponent that was chosen is the one whose hand shakes, and differently each time" {
  set_time_limit(2m)
  (skill, low, high) = each(("tadpole", 6.0, 14.0), ("bullfrog", 0.5, 2.5))

  // The best aim is straight ahead, so any angle is an error.
  var errors = List<F64>()
  tab = open_at(last_frog(), page_skill: skill)
  for _ in 0..20 {
    wait(700ms)
    transform = tab.attribute(css(".press"), "transform") else panic("the page isn't aiming")
    angle = transform.strip_prefix("translate(480 250) rotate(")?.cut(')').0.to_float()
    errors.push((angle else panic("the transform has another form")).abs())
    tab.reload()
  }

  expect low < errors.sum() / 20.0 < high and errors.min() != errors.max()
}

test "a new game drops whatever was under way, at any moment of either side's hop" {
  delay = each(100ms, 1200ms, 1900ms, 2500ms)
  tab = open_tab("/")
  tab.click(css("#hop"))
  wait(delay)
  tab.click("New game")
  expect tab.is_visible("This ends the game that you're playing.")
  tab.click("Start")
  wait(5s)
  expect (moved_count(tab, :green), moved_count(tab, :orange)) == (0, 0)
}

test "canceling a new game keeps the game and its opponent" {
  tab = open_tab("/")
  hop(tab, "Fern", "Lob", 0, 50)
  tab.click("New game")
  tab.click("A friend")
  tab.click("Cancel")
  wait(5s)
  expect (moved_count(tab, :green), moved_count(tab, :orange)) == (1, 1)
}

test "the page waits to hop until it's being watched" {
  tab = open_tab("/")
  tab.click(css("#hop"))
  wait(1200ms)
  tab.hide()
  wait(1m)
  expect moved_count(tab, :orange) == 0
  tab.show()
  wait(5s)
  expect moved_count(tab, :orange) == 1
}
