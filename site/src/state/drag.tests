import random
import test_tabs { BrowserTab, css, open_tab, wait }
import ../pointers { Pointer, lift, move_to, put_down }
import ../rules/examples { at, hostage, mid_log, played }
import ../rules/game { Game }
import ../steps { chosen_press, hop, line_up, open_at, open_for_friends, position, reading }

with test_tabs

// Fern is at 253 586, so this is a pull straight back at half strength.
fn start_pulling_fern(tab: BrowserTab) {
  put_down(tab, :mouse, 253.0, 586.0)
  move_to(tab, :mouse, 253.0, 682.0)
}

fn is_still_first_turn(tab: BrowserTab) -> Bool {
  wait(2s)
  position(tab, "fern") == "253 586" and tab.is_enabled("Fern")
}

test "a frog that's pulled back hops the other way when it's let go" {
  tab = open_for_friends()
  start_pulling_fern(tab)
  expect reading(tab) == ["ahead", "50%"]
  lift(tab, :mouse)
  wait(2s)
  expect position(tab, "fern") == "253 461"
}

test "on a phone, a frog that a finger pulls back hops the other way" {
  tab = open_for_friends()
  tab.resize(390, 800)
  put_down(tab, :finger, 253.0, 586.0)
  move_to(tab, :finger, 253.0, 790.0)
  lift(tab, :finger)
  wait(2s)
  expect position(tab, "fern") == "253 336"
}

// Opens a game with the pointer down on a frog's middle.
fn open_holding(game: Game, name: Name, pointer: Pointer, screen_width: Int) -> BrowserTab {
  tab = open_at(game)
  tab.resize(screen_width, 800)
  middle = (game.frog(name).spot() else panic("the frog is home")).point()
  put_down(tab, pointer, middle.x, middle.y)
  tab
}

test "a frog at the left bank is at full strength when it's pulled to the picture's edge" {
  set_time_limit(2m)
  pointer = each(Pointer.mouse, Pointer.finger)
  game = played([(:basil, at(64, 400)), (:amber, mid_log)])
  tab = open_holding(game, :basil, pointer, each(390, 1280))
  move_to(tab, pointer, 0.0, 400.0)
  expect reading(tab) == ["90° right", "100%"]
  move_to(tab, pointer, 14.0, 400.0)
  expect reading(tab) == ["90° right", "50%"]
  move_to(tab, pointer, 8.0, 442.0)
  expect reading(tab) == ["53° right", "77%"]
  move_to(tab, pointer, 160.0, 400.0)
  expect reading(tab) == ["90° left", "50%"]

  // This is his rim.
  move_to(tab, pointer, 28.0, 400.0)
  lift(tab, pointer)
  wait(2s)
  expect position(tab, "basil") == "64 400" and tab.is_enabled("Basil")
}

test "a pull is shorter toward the right, top and bottom edges, and the frog hops as it reads" {
  set_time_limit(2m)
  (pointer, screen_width) = each((Pointer.finger, 390), (Pointer.mouse, 1280))
  (from, x, y, direction, end) = each(
    (at(896, 400), 946.0, 400.0, "90° left", "771 400"),
    (at(200, 64), 200.0, 14.0, "back", "200 189"),
    (at(480, 736), 480.0, 786.0, "ahead", "480 611"),
  )

  tab = open_holding(played([(:basil, from), (:amber, mid_log)]), :basil, pointer, screen_width)
  move_to(tab, pointer, x, y)
  expect reading(tab) == [direction, "50%"]
  lift(tab, pointer)
  wait(2s)
  expect position(tab, "basil") == end
}

test "from where they start, Kale's pull back is shortened and Fern's isn't" {
  kale = open_holding(Game(:green), :kale, :mouse, 1280)
  move_to(kale, :mouse, 272.0, 800.0)
  expect reading(kale) == ["ahead", "100%"]
  move_to(kale, :mouse, 272.0, 759.0)
  expect reading(kale) == ["ahead", "51%"]
  kale.close()
  fern = open_holding(Game(:green), :fern, :mouse, 1280)
  move_to(fern, :mouse, 253.0, 682.0)
  expect reading(fern) == ["ahead", "50%"]
}

test "the track is as long as the pull can be, and the handle is at the pointer" {
  tab = open_holding(played([(:basil, at(64, 400)), (:amber, mid_log)]), :basil, :mouse, 1280)
  for (x, y, track, handle) in [
    (14.0, 400.0, 64.0, 50.0),
    (0.0, 400.0, 64.0, 64.0),
    (8.0, 442.0, 80.0, 70.0),
    (160.0, 400.0, 156.0, 96.0),
    (400.0, 400.0, 156.0, 156.0),
  ] {
    move_to(tab, :mouse, x, y)
    track_end = tab.attribute(css(".track"), "d")?.strip_prefix("M 0 36 V ")?.to_float()
    handle_at = tab.attribute(css(".band + .thumb"), "cy")?.to_float()
    expect (track_end?.round(), handle_at?.round()) == (some(track), some(handle))
  }
}

test "a tap on a frog or just beside it chooses it, and doesn't hop" {
  tab = open_for_friends()
  put_down(tab, :mouse, 253.0, 538.0)
  move_to(tab, :mouse, 255.0, 536.0)
  lift(tab, :mouse)
  expect tab.is_visible("Hop, Fern!") and is_still_first_turn(tab)
}

test "a tap beside a frog doesn't hop on a phone, though the finger slips five pixels" {
  tab = open_for_friends()
  tab.resize(390, 800)
  put_down(tab, :finger, 253.0, 546.0)
  move_to(tab, :finger, 253.0, 533.0)
  lift(tab, :finger)
  expect is_still_first_turn(tab) and tab.is_visible("Hop, Fern!")
}

test "on any screen, a slip of ten pixels is a tap and a move of twenty is a pull" {
  set_time_limit(2m)
  (width, height) = each((320, 640), (800, 360), (1280, 800), (2560, 1440))
  tab = open_at(played([(:basil, at(480, 400)), (:amber, mid_log)]))
  tab.resize(width, height)
  pixel = 960.0 / tab.bounding_box(css(".board")).width

  // The finger comes down on Basil's middle, on his rim or beside him, and moves outward.
  for bearing in [0.0, 120.0, 240.0] {
    for distance in [0.0, 35.0, 50.0] {
      swipe(tab, bearing, distance, distance + 10.0 * pixel)
      expect tab.count(css(".hopping")) == 0
    }
  }

  swipe(tab, 180.0, 35.0, 35.0 + 20.0 * pixel)
  expect tab.count(css(".hopping")) == 1
}

// Moves a finger along a line out from 480 400, between these two distances, and lifts it.
fn swipe(tab: BrowserTab, bearing: F64, from: F64, to: F64) {
  outward = Vector.toward(bearing)
  put_down(tab, :finger, 480.0 + outward.x * from, 400.0 + outward.y * from)
  move_to(tab, :finger, 480.0 + outward.x * to, 400.0 + outward.y * to)
  lift(tab, :finger)
}

test "a right click doesn't take hold of a frog" {
  tab = open_for_friends()
  expect tab.is_visible("Hop, Clover!")
  move_to(tab, :mouse, 253.0, 586.0)
  tab.right_click(css(".board"))
  expect tab.is_visible("Hop, Clover!")
}

test "a drag from a rival's frog or from open water does nothing" {
  x = each(707.0, 480.0)
  tab = open_for_friends()
  put_down(tab, :mouse, x, 586.0)
  move_to(tab, :mouse, x, 700.0)
  lift(tab, :mouse)
  expect is_still_first_turn(tab)
}

test "a frog that can't be pulled says why" {
  tab = open_for_friends()
  hop(tab, "Sage", "Leap", 90, 100)
  put_down(tab, :mouse, 645.0, 621.0)
  move_to(tab, :mouse, 645.0, 750.0)
  lift(tab, :mouse)
  expect tab.is_visible("Amber can't hop from under another frog.")
  put_down(tab, :mouse, 253.0, 586.0)
  expect tab.is_visible("Fern is green, and it's Orange's turn.")
  expect tab.count(css(".hopping")) == 0
}

test "a flop is pulled like any hop, and the frog that it makes dizzy can't be pulled" {
  tab = open_at(hostage())
  tab.click("Flop")
  put_down(tab, :mouse, 440.0, 600.0)
  move_to(tab, :mouse, 440.0, 720.0)
  lift(tab, :mouse)
  wait(2s)
  expect position(tab, "clover") == "440 474"
  put_down(tab, :mouse, 440.0, 310.0)
  move_to(tab, :mouse, 440.0, 420.0)
  lift(tab, :mouse)
  expect tab.is_visible("Amber is dizzy, and can't hop this turn.")
    and tab.count(css(".hopping")) == 0
}

// The rest of these tests are about calling a pull off.

type CallOff = by_escape | by_going_back | by_right_click | by_lost_touch | by_other_window

// Calls off the pull on a frog that's at this point, and lets go.
fn call_off(tab: BrowserTab, way: CallOff, frog: Vector) {
  match way {
    :by_escape => tab.press("escape")
    :by_going_back => move_to(tab, :mouse, frog.x, frog.y)
    :by_right_click => tab.fire_event(css(".board"), "contextmenu")
    :by_lost_touch => tab.fire_event(css(".board"), "pointercancel")
    :by_other_window => {
      tab.hide()
      tab.show()
    }
  }

  lift(tab, :mouse)
}

test "a pull makes no hop if it's called off, in any of the ways" {
  set_time_limit(2m)
  tab = open_for_friends()
  start_pulling_fern(tab)
  call_off(tab, each(CallOff.all), Vector { x: 253.0, y: 590.0 })
  expect is_still_first_turn(tab)
}

test "the browser's menu calls the hop off, so a later click doesn't make it" {
  tab = open_for_friends()
  start_pulling_fern(tab)
  tab.fire_event(css(".board"), "contextmenu")

  // The menu swallows the release, so the next that the page hears is from a click elsewhere.
  move_to(tab, :mouse, 500.0, 400.0)
  lift(tab, :mouse)
  expect is_still_first_turn(tab)
}

// A pointer that goes down again must have been let go, whatever kept that from the page.
test "after any sign that a pull has ended unheard, letting go makes no hop but a new pull does" {
  sign = each("pointerdown", "contextmenu", "pointercancel")
  tab = open_for_friends()
  start_pulling_fern(tab)
  tab.fire_event(css(".board"), sign)
  expect tab.count(css(".dragging")) == 0
  lift(tab, :mouse)
  expect is_still_first_turn(tab)

  start_pulling_fern(tab)
  expect tab.count(css(".dragging")) == 1
  lift(tab, :mouse)
  wait(2s)
  expect position(tab, "fern") == "253 461"
}

test "choosing the next frog during a pull calls the hop off" {
  tab = open_for_friends()
  start_pulling_fern(tab)
  tab.press("f")
  lift(tab, :mouse)
  expect is_still_first_turn(tab) and tab.is_visible("Hop, Kale!")
}

test "whatever control is used during a pull, letting go hops the frog that's held or none" {
  set_time_limit(2m)
  (control, is_button, moved) = each(
    ("a", false, "fern"),
    ("d", false, "fern"),
    ("w", false, "fern"),
    ("s", false, "fern"),
    ("r", false, "fern"),
    ("h", false, "fern"),
    ("f", false, ""),
    ("Lob", true, "fern"),
    ("Fern", true, "fern"),
    ("Basil", true, ""),
  )

  tab = open_for_friends()
  start_pulling_fern(tab)
  if is_button { tab.press_in(control, "enter") } else { tab.press(control) }
  lift(tab, :mouse)
  wait(2s)
  away = Name.all.filter(name => position(tab, name.name) != "{name.start.x} {name.start.y}")
  expect away.map(name => name.name).join(" ") == moved
}

test "a second finger or an interrupted touch makes no hop" {
  tab = open_for_friends()
  put_down(tab, :finger, 253.0, 586.0)
  move_to(tab, :finger, 253.0, 682.0)
  put_down(tab, :second_finger, 99.0, 578.0)
  move_to(tab, :second_finger, 99.0, 700.0)
  lift(tab, :second_finger)
  expect tab.is_visible("Hop, Fern!")
  tab.cancel_touch()
  expect is_still_first_turn(tab)
}

// Clover is aimed ahead at 83%, and then this frog is pulled 60 to the left and 80 back.
fn open_aimed_and_pull(name: Name) -> BrowserTab {
  tab = open_at(Game(:green))
  line_up(tab, "Clover", "Leap", 0, 83)
  put_down(tab, :mouse, F64(name.start.x), F64(name.start.y))
  move_to(tab, :mouse, F64(name.start.x - 60), F64(name.start.y + 80))
  expect reading(tab) == ["37° right", "53%"]
  tab
}

test "a pull that's called off gives the chosen frog her aim back" {
  set_time_limit(2m)
  tab = open_aimed_and_pull(:clover)
  call_off(tab, each(CallOff.all), Name.clover.start.point())
  expect reading(tab) == ["ahead", "83%"]
  expect tab.attribute(css(".dot:last-child"), "cx") == "172"
  tab.click("Hop, Clover!")
  wait(2s)
  expect position(tab, "clover") == "172 326"
}

test "a pull that's called off leaves another frog chosen, with her first aim" {
  tab = open_aimed_and_pull(:fern)
  call_off(tab, :by_escape, Name.fern.start.point())
  expect tab.is_visible("Hop, Fern!") and reading(tab) == ["16° right", "70%"]
}

test "a pull that goes back onto the frog and out again still hops" {
  tab = open_aimed_and_pull(:clover)
  move_to(tab, :mouse, 172.0, 534.0)
  move_to(tab, :mouse, 112.0, 614.0)
  lift(tab, :mouse)
  wait(2s)
  expect position(tab, "clover") == "252 429"
}

// The turn, and the aim as the controls and the pond show it.
fn aim_shown(tab: BrowserTab) -> List<Text> {
  tab.texts(css(".prompt, #hop, .reading"))
    + ["cx", "cy"].filter_map(name => tab.attribute(css(".landing"), name))
}

test "whatever a pull does, and however it's called off, it leaves just what a tap would have" {
  set_time_limit(2m)
  var rng = random.new(each(1, 2))
  pulled = open_tab("/")
  tapped = open_tab("/", browser: "another")
  for tab in [pulled, tapped] { tab.click("Show landing") }
  for round in 0..15 {
    // With so few frogs, the one that's held is often the one that was chosen.
    frogs = [Name.clover, :fern]
    if rng.below(3) > 0 {
      (aimed, angle, strength) = (frogs[rng.below(2)], rng.below(361) - 180, 1 + rng.below(100))
      for tab in [pulled, tapped] { line_up(tab, aimed.title, "Leap", angle, strength) }
    }

    frog = frogs[rng.below(2)].start.point()
    put_down(tapped, :mouse, frog.x, frog.y)
    lift(tapped, :mouse)

    put_down(pulled, :mouse, frog.x, frog.y)
    for _ in 0..=rng.below(3) {
      if rng.below(3) == 0 { move_to(pulled, :mouse, frog.x, frog.y) }
      away = frog + Vector.toward(360.0 * rng.float()) * (40.0 + 130.0 * rng.float())
      move_to(pulled, :mouse, away.x, away.y)
      if rng.below(2) == 0 { pulled.press(["a", "d", "w", "s"][rng.below(4)]) }
    }

    expect pulled.count(css(".band")) == 1
    call_off(pulled, CallOff.all[round % CallOff.all.size], frog)
    expect aim_shown(pulled) == aim_shown(tapped) and pulled.count(css(".hopping")) == 0
  }
}

test "during a pull, choosing another frog gives that one's first aim, and a key adjusts the pull" {
  tab = open_aimed_and_pull(:clover)
  tab.press("f")
  lift(tab, :mouse)
  expect tab.texts(css(".reading, #hop")) == ["22° right", "70%", "Hop, Dill!"]

  start_pulling_fern(tab)
  for _ in 0..5 { tab.press("w") }
  lift(tab, :mouse)
  wait(2s)
  expect position(tab, "fern") == "253 436"
}

test "a press that's chosen during a pull outlasts it, the turn and the game, but not a reload" {
  set_time_limit(2m)
  tab = open_aimed_and_pull(:clover)
  for key in ["r", "w"] { tab.press(key) }
  expect reading(tab) == ["37° right", "55%"]
  call_off(tab, :by_escape, Name.clover.start.point())
  expect chosen_press(tab) == ["Skim"] and reading(tab) == ["ahead", "83%"]
  tab.click("Hop, Clover!")
  wait(2s)
  expect position(tab, "clover") == "172 302"
  expect tab.texts(css(".prompt")) == ["Orange's turn."] and chosen_press(tab) == ["Skim"]
  for button in ["New game", "Start"] { tab.click(button) }
  expect chosen_press(tab) == ["Skim"]
  tab.reload()
  expect chosen_press(tab) == ["Leap"]
}
