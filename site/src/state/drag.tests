import test_tabs { BrowserTab, css, wait }
import ../rules/examples { at, mid_log, played }
import ../steps { hop, open_at, open_for_friends, position }

with test_tabs

// Fern is at 253 586, so this is a pull straight back at half strength.
fn pull_fern(tab: BrowserTab) {
  tab.point_at(css(".board"), 253.0, 586.0)
  tab.pointer_down()
  tab.point_at(css(".board"), 253.0, 682.0)
}

fn is_still_first_turn(tab: BrowserTab) -> Bool {
  wait(2s)
  position(tab, "fern") == "253 586" and tab.is_enabled("Fern")
}

test "a frog that's pulled back hops the other way when it's let go" {
  tab = open_for_friends()
  pull_fern(tab)
  expect tab.texts(css(".reading")) == ["ahead", "50%"]
  tab.pointer_up()
  wait(2s)
  expect position(tab, "fern") == "253 461"
}

test "a finger does the same on a phone" {
  tab = open_for_friends()
  tab.resize(390, 800)
  tab.finger_down(css(".board"), 253.0, 586.0)
  tab.finger_move(css(".board"), 253.0, 790.0)
  tab.finger_up()
  wait(2s)
  expect position(tab, "fern") == "253 336"
}

test "a tap on a frog or just beside it chooses it, and doesn't hop" {
  tab = open_for_friends()
  tab.point_at(css(".board"), 253.0, 538.0)
  tab.pointer_down()
  tab.point_at(css(".board"), 255.0, 536.0)
  tab.pointer_up()
  expect tab.is_visible("Hop, Fern!") and is_still_first_turn(tab)
}

test "a tap beside a frog doesn't hop on a phone, though the finger slips five pixels" {
  tab = open_for_friends()
  tab.resize(390, 800)
  tab.finger_down(css(".board"), 253.0, 546.0)
  tab.finger_move(css(".board"), 253.0, 533.0)
  tab.finger_up()
  expect is_still_first_turn(tab) and tab.is_visible("Hop, Fern!")
}

test "on any screen, a slip of ten pixels is a tap and a move of twenty is a pull" {
  set_time_limit(2m)
  (width, height) = each((320, 640), (800, 360), (1280, 800), (2560, 1440))
  tab = open_at(played([(:basil, at(480, 400)), (:amber, mid_log)]))
  tab.resize(width, height)
  pixel = 960.0 / tab.bounding_box(css(".board")).width

  // The finger comes down on Basil's middle, on his rim or beside him, and moves outward.
  for bearing in [0.0, 120.0, 240.0] {
    for distance in [0.0, 35.0, 50.0] {
      swipe(tab, bearing, distance, distance + 10.0 * pixel)
      expect tab.count(css(".hopping")) == 0
    }
  }

  swipe(tab, 180.0, 35.0, 35.0 + 20.0 * pixel)
  expect tab.count(css(".hopping")) == 1
}

// Moves a finger along a line out from 480 400, between these two distances, and lifts it.
fn swipe(tab: BrowserTab, bearing: F64, from: F64, to: F64) {
  outward = Vector.toward(bearing)
  tab.finger_down(css(".board"), 480.0 + outward.x * from, 400.0 + outward.y * from)
  tab.finger_move(css(".board"), 480.0 + outward.x * to, 400.0 + outward.y * to)
  tab.finger_up()
}

test "going back onto the frog calls the hop off" {
  tab = open_for_friends()
  pull_fern(tab)
  tab.point_at(css(".board"), 253.0, 590.0)
  tab.pointer_up()
  expect is_still_first_turn(tab)
}

test "Escape calls the hop off" {
  tab = open_for_friends()
  pull_fern(tab)
  tab.press("escape")
  tab.pointer_up()
  expect is_still_first_turn(tab)
}

test "a visit to another tab calls the hop off" {
  tab = open_for_friends()
  pull_fern(tab)
  tab.hide()
  tab.show()
  tab.pointer_up()
  expect is_still_first_turn(tab)
}

test "the browser's menu calls the hop off, so a later click doesn't make it" {
  tab = open_for_friends()
  pull_fern(tab)
  tab.fire_event(css(".board"), "contextmenu")

  // The menu swallows the release, so the next that the page hears is from a click elsewhere.
  tab.point_at(css(".board"), 500.0, 400.0)
  tab.pointer_up()
  expect is_still_first_turn(tab)
}

// A pointer that goes down again must have been let go, whatever kept that from the page.
test "after any sign that a pull has ended unheard, letting go makes no hop but a new pull does" {
  sign = each("pointerdown", "contextmenu", "pointercancel")
  tab = open_for_friends()
  pull_fern(tab)
  tab.fire_event(css(".board"), sign)
  expect tab.count(css(".dragging")) == 0
  tab.pointer_up()
  expect is_still_first_turn(tab)

  pull_fern(tab)
  expect tab.count(css(".dragging")) == 1
  tab.pointer_up()
  wait(2s)
  expect position(tab, "fern") == "253 461"
}

test "choosing the next frog during a pull calls the hop off" {
  tab = open_for_friends()
  pull_fern(tab)
  tab.press("f")
  tab.pointer_up()
  expect is_still_first_turn(tab) and tab.is_visible("Hop, Kale!")
}

test "whatever control is used during a pull, letting go hops the frog that's held or none" {
  set_time_limit(2m)
  (control, is_button, moved) = each(
    ("a", false, "fern"),
    ("d", false, "fern"),
    ("w", false, "fern"),
    ("s", false, "fern"),
    ("r", false, "fern"),
    ("h", false, "fern"),
    ("f", false, ""),
    ("Lob", true, "fern"),
    ("Fern", true, "fern"),
    ("Basil", true, ""),
  )

  tab = open_for_friends()
  pull_fern(tab)
  if is_button { tab.press_in(control, "enter") } else { tab.press(control) }
  tab.pointer_up()
  wait(2s)
  away = Name.all.filter(name => position(tab, name.name) != "{name.start.x} {name.start.y}")
  expect away.map(name => name.name).join(" ") == moved
}

test "a right click doesn't take hold of a frog" {
  tab = open_for_friends()
  expect tab.is_visible("Hop, Clover!")
  tab.point_at(css(".board"), 253.0, 586.0)
  tab.right_click(css(".board"))
  expect tab.is_visible("Hop, Clover!")
}

test "a second finger or an interrupted touch makes no hop" {
  tab = open_for_friends()
  tab.finger_down(css(".board"), 253.0, 586.0)
  tab.finger_move(css(".board"), 253.0, 682.0)
  tab.finger_down(css(".board"), 99.0, 578.0, finger: 2)
  tab.finger_move(css(".board"), 99.0, 700.0, finger: 2)
  tab.finger_up(finger: 2)
  expect tab.is_visible("Hop, Fern!")
  tab.cancel_touch()
  expect is_still_first_turn(tab)
}

test "a drag from a rival's frog or from open water does nothing" {
  x = each(707.0, 480.0)
  tab = open_for_friends()
  tab.point_at(css(".board"), x, 586.0)
  tab.pointer_down()
  tab.point_at(css(".board"), x, 700.0)
  tab.pointer_up()
  expect is_still_first_turn(tab)
}

test "a frog that can't be pulled says why" {
  tab = open_for_friends()
  hop(tab, "Sage", "Leap", 90, 100)
  tab.point_at(css(".board"), 645.0, 621.0)
  tab.pointer_down()
  tab.point_at(css(".board"), 645.0, 750.0)
  tab.pointer_up()
  expect tab.is_visible("Amber can't hop from under another frog.")
  tab.point_at(css(".board"), 253.0, 586.0)
  tab.pointer_down()
  expect tab.is_visible("Fern is green, and it's Orange's turn.")
  expect tab.count(css(".hopping")) == 0
}
