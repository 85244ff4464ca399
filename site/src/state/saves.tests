import test_tabs { BrowserTab, css, open_tab, role, wait }
import ../rules/examples { at, idle_until, played, tower, with_home }
import ../steps {
  hop, line_up, open_at, open_for_friends, open_on_saved_text, pile_lines, position,
}

with test_tabs

fn says_save_was_lost(tab: BrowserTab) -> Bool {
  tab.has_text(role(:region, "Score"), "Your saved game couldn't be read, so this is a new one.")
}

// Basil is at 300 300, and it's Green's turn against a friend.
fn open_midgame() -> BrowserTab {
  open_at(played([(:basil, at(300, 300)), (:amber, at(400, 320))]))
}

fn saved_text(tab: BrowserTab) -> Text {
  tab.stored(:local, "match") else panic("nothing is saved")
}

fn reload_with(tab: BrowserTab, text: Str) {
  tab.store(:local, "match", text, is_heard: false)
  tab.reload()
}

test "a reload in mid-air doesn't take the hop back" {
  tab = open_for_friends()
  line_up(tab, "Fern", "Leap", 0, 80)
  tab.click("Show landing")
  tab.click("Hop, Fern!")
  tab.reload()
  expect position(tab, "fern") == "253 386"
  expect tab.texts(css(".prompt")) == ["Orange's turn."] and tab.is_checked("Show landing")
}

test "a new game and its opponent are saved before any hop, and other tabs follow" {
  first = open_at(with_home(2))
  second = open_tab("/")
  first.click("New game")
  first.click("Bullfrog")
  first.click("Start")
  first.reload()
  for tab in [first, second] {
    expect tab.texts(css(".team")) == ["You 0 home 2 flops left", "Bullfrog 0 home 2 flops left"]
  }
}

test "a saved game that breaks a rule is refused, and the player is told" {
  (sound, damaged) = each(
    (`"layer":13`, `"layer":12`),                      // Two frogs share a layer.
    (`"layer":13`, `"layer":14`),                      // The next frog to hop would share one.
    (`"x":310,"y":320`, `"x":480,"y":140`),            // A frog on the log isn't home.
    (`"x":310`, `"x":63`),                             // A frog is on the bank.
    (`"name":"amber"`, `"name":"dill"`),               // Green has seven frogs.
    (`"turns_taken":2`, `"turns_taken":33`),           // It's past sundown.
    (`"green_flops_left":2`, `"green_flops_left":3`),  // A side has three flops.
    (`"orange_flops_left":2`, `"orange_flops_left":3`),
    (`"dizzy":[]`, `"dizzy":["amber"]`),  // A frog is still dizzy after its side's turn.
  )

  tab = open_at(played([(:basil, at(300, 300)), (:amber, at(310, 320))]))
  expect position(tab, "basil") == "300 300"
  reload_with(tab, saved_text(tab).replace(sound, damaged))
  expect position(tab, "basil") == "99 578" and says_save_was_lost(tab)
}

test "a damaged save opens a new game that says so, until the first hop" {
  tab = open_midgame()
  reload_with(tab, each(saved_text(tab).replace(`"x":300`, `"x":3`), "frog"))
  expect says_save_was_lost(tab) and position(tab, "basil") == "99 578"
  expect tab.texts(css(".player, .round")) == ["You", "Round 1 of 16", "Tree frog"]

  hop(tab, "Fern", "Leap", 0, 80)
  expect not says_save_was_lost(tab)
  tab.reload()
  expect not says_save_was_lost(tab) and position(tab, "fern") == "253 386"
}

test "whatever is cut from a save, at a reload or during play, it's kept or the player is told" (
  start: u16,
  length: u8,
  is_reloaded: Bool,
) {
  set_time_limit(2m)
  tab = open_midgame()
  text = saved_text(tab)
  from = Int(start) % text.size
  damaged = text[..from] + text[min(from + length, text.size)..]
  if is_reloaded { reload_with(tab, damaged) } else { tab.store(:local, "match", damaged) }
  is_dropped = tab.texts(css(".round")) == ["Round 1 of 16"]
  expect says_save_was_lost(tab) == is_dropped
}

test "a player is told each time that a save can't be read, even if it's empty" {
  tab = open_tab("/")
  for text in ["", "null", "[]", `{}`, "[".repeat(100_000)] {
    reload_with(tab, text)
    expect says_save_was_lost(tab) and position(tab, "fern") == "253 586"
    hop(tab, "Fern", "Leap", 0, 80)
    expect not says_save_was_lost(tab)
  }
}

test "a game that's open when its save is damaged goes on, and is saved again at the next hop" {
  tab = open_midgame()
  tab.store(:local, "match", "frog")
  other = open_tab("/")
  expect not says_save_was_lost(tab) and says_save_was_lost(other)
  hop(tab, "Fern", "Leap", 0, 80)
  expect not says_save_was_lost(other)
  expect position(other, "basil") == "300 300" and position(other, "fern") == "253 386"
}

table Step      | ends_message: Bool {
  waiting       | false
  aiming        | false
  choosing      | false
  reloading     | false
  canceled_game | false
  first_hop     | true
  started_game  | true
}

test "only a hop or a new game ends a lost save's message, in either tab, even if it isn't saved" {
  set_time_limit(2m)
  step = each(Step.all)
  is_full = each(false, true)
  tab = open_tab("/")
  reload_with(tab, "frog")
  other = open_tab("/")
  tab.set_storage_full(is_full)
  match step {
    :waiting => {
      tab.hide()
      wait(1m)
      tab.show()
    }
    :aiming => line_up(tab, "Fern", "Lob", 10, 50)
    :choosing => for button in ["Sound", "Show landing"] { tab.click(button) }
    :reloading => tab.reload()
    :canceled_game => for button in ["New game", "Cancel"] { tab.click(button) }
    :first_hop => tab.click(css("#hop"))
    // This game is just like the one that stood in for the save.
    :started_game => for button in ["New game", "Start"] { tab.click(button) }
  }

  expect says_save_was_lost(tab) == not step.ends_message

  // The other tab only hears of what's saved.
  expect says_save_was_lost(other) == (is_full or not step.ends_message)
}

test "any new game takes a damaged save's place, in every tab and at the next visit" {
  set_time_limit(2m)
  (rival, first, prompt) = each(
    ("Tree frog", "Green", "Your turn."),
    ("Tree frog", "Orange", "Tree frog is taking aim…"),
    ("A friend", "Green", "Green's turn."),
  )

  tab = open_tab("/")
  reload_with(tab, "frog")
  other = open_tab("/")
  tab.click("New game")
  tab.click(rival)
  tab.type("First to hop", first)
  tab.click("Start")
  for seen in [tab, other, open_tab("/")] {
    expect not says_save_was_lost(seen) and seen.texts(css(".prompt")) == [prompt]
  }
}

test "no save is said to be lost on a first visit, or if it's sound, at any stage of a game" {
  tab = open_tab("/")
  expect not says_save_was_lost(tab)
  for (game, round) in [
    (Game(:orange), "Round 1 of 16"),
    (with_home(3), "Round 2 of 16"),
    (with_home(12), "Round 7 of 16"),
    (idle_until(with_home(3), 32), "Sundown"),
  ] {
    next = open_at(game)
    next.reload()
    expect next.texts(css(".round")) == [round]
    expect not says_save_was_lost(next) and not says_save_was_lost(tab)
  }
}

// This is written out, so that a change to the saved types can't change it too.
const earlier_save = """
  \{"game":\{"frogs":[
  \{"name":"basil","place":\{"water":\{"x":64,"y":400}},"layer":12},
  \{"name":"clover","place":\{"water":\{"x":172,"y":534}},"layer":1},
  \{"name":"dill","place":\{"water":\{"x":181,"y":637}},"layer":2},
  \{"name":"fern","place":\{"water":\{"x":253,"y":586}},"layer":3},
  \{"name":"kale","place":\{"water":\{"x":272,"y":681}},"layer":4},
  \{"name":"sage","place":\{"water":\{"x":342,"y":621}},"layer":5},
  \{"name":"amber","place":"log","layer":13},
  \{"name":"ginger","place":\{"water":\{"x":688,"y":681}},"layer":7},
  \{"name":"mango","place":\{"water":\{"x":707,"y":586}},"layer":8},
  \{"name":"peach","place":\{"water":\{"x":779,"y":637}},"layer":9},
  \{"name":"rusty","place":\{"water":\{"x":788,"y":534}},"layer":10},
  \{"name":"tango","place":\{"water":\{"x":861,"y":578}},"layer":11}
  ],"first":"green","turns_taken":2},"page_skill":"bullfrog"}
  """

test "a game that an earlier version saved still opens" {
  tab = open_on_saved_text(earlier_save)
  expect position(tab, "basil") == "64 400" and not says_save_was_lost(tab)
  expect tab.texts(css(".team")) == ["You 0 home 2 flops left", "Bullfrog 1 home 2 flops left"]
  expect tab.count(css(".dizzy")) == 0

  // It can be played on with a flop, and saved again.
  hop(tab, "Clover", "Flop", 0, 10)
  tab.reload()
  expect tab.texts(css(".flops")) == ["1 flop left", "2 flops left"] and not says_save_was_lost(tab)
}

test "a friend that was skimmed onto in an earlier version is still underneath" {
  on_dill = earlier_save.replace(`"x":64,"y":400`, `"x":170,"y":660`)
  tab = open_on_saved_text(on_dill)
  expect pile_lines(tab) == ["Basil pins Dill"]

  // A skim under another friend numbers the layers afresh, and leaves that pile as it was.
  hop(tab, "Clover", "Skim", 120, 12)
  tab.reload()
  expect pile_lines(tab) == ["Fern pins Clover", "Basil pins Dill"]
}

test "the game goes on when nothing can be saved" {
  tab = open_for_friends()
  tab.set_storage_full(true)
  hop(tab, "Fern", "Leap", 0, 80)
  hop(tab, "Mango", "Leap", 0, 80)
  expect position(tab, "fern") == "253 386" and position(tab, "mango") == "707 386"
}

test "a player is warned while the game can't be saved" {
  tab = open_for_friends()
  tab.set_storage_full(true)
  hop(tab, "Fern", "Leap", 0, 80)
  expect tab.texts(role(:alert)) == ["This game can't be saved, so a reload would lose it."]

  tab.set_storage_full(false)
  hop(tab, "Mango", "Leap", 0, 80)
  expect tab.count(role(:alert)) == 0
  tab.reload()
  expect position(tab, "fern") == "253 386" and position(tab, "mango") == "707 386"
}

type Change = person_hops | page_hops | pass | new_game | sound | landing

test "no change goes unsaved without a warning, and none that's saved gets one" {
  change = each(Change.all)
  is_full = each(false, true)
  tab = match change {
    :page_hops => open_at(with_home(1), page_skill: "tadpole")
    :pass => open_at(tower())
    else => open_at(with_home(2))
  }

  tab.set_storage_full(is_full)
  match change {
    :person_hops => tab.click(css("#hop"))
    :page_hops | :pass => wait(3s)
    :new_game => for button in ["New game", "Start"] { tab.click(button) }
    :sound => tab.click("Sound")
    :landing => tab.click("Show landing")
  }

  expect tab.count(role(:alert)) == if is_full { 1 } else { 0 }
}
