import test_tabs { BrowserTab, css, open_tab, role, wait }
import ../rules/examples { at, idle_until, played, tower, with_home }
import ../rules/frogs { Name }
import ../steps { hop, line_up, open_at, open_for_friends, position }

with test_tabs

test "a side with no free frog is told so, and passes by itself" {
  tab = open_at(tower())
  expect tab.texts(css(".prompt")) == ["Green has no free frog, and passes."]
  expect tab.is_disabled("Basil, pinned") and tab.is_disabled("Strength")
  wait(2100ms)
  expect tab.texts(role(:status)) == ["Green had to pass. Orange's turn."]
  tab.reload()
  expect tab.is_enabled("Tango") and tab.is_disabled("Amber, pinned")
}

test "the last turn is announced, and then the result" {
  tab = open_at(idle_until(with_home(3), 31))
  expect tab.texts(css(".round, .prompt")) == ["Round 16 of 16", "Orange's last turn!"]
  hop(tab, "Tango", "Lob", 0, 50)
  expect tab.texts(role(:region, "Result"))
    == ["Green wins! The sun has set. Green has 2 frogs on the log, and Orange has 1. Play again"]
  expect tab.texts(css(".cheering")) == ["B", "C"]
}

test "a pass can be the last turn" {
  // Sage lands on Tango, who is Orange's last frog in the water.
  var game = idle_until(with_home(10), 30)
  expect game.hop(:sage, Name.tango.start)
  tab = open_at(game)
  expect tab.texts(css(".prompt")) == ["Orange has no free frog, and passes."]
  wait(2100ms)
  expect tab.texts(css(".banner")) == ["Green wins!"]
}

test "Play again keeps the opponent, and lets the other side go first" {
  (first, prompt) = each((Side.green, "Bullfrog is taking aim…"), (Side.orange, "Your turn."))
  tab = open_at(idle_until(Game(first), 32), page_skill: "bullfrog")
  tab.click("Play again")
  expect tab.texts(css(".round, .prompt")) == ["Round 1 of 16", prompt]
}

test "beating the page says so, and a draw has no winner" {
  expect open_at(idle_until(with_home(3), 32), page_skill: "tadpole")
    .has_text(css(".banner"), "You win!")
  tab = open_at(with_home(12))
  expect tab.texts(css(".banner")) == ["It's a draw!"] and tab.count(css(".cheering")) == 0
}

test "a reload in mid-air doesn't take the hop back" {
  tab = open_for_friends()
  line_up(tab, "Fern", "Leap", 0, 80)
  tab.click("Show landing")
  tab.click("Hop, Fern!")
  tab.reload()
  expect position(tab, "fern") == "253 386"
  expect tab.texts(css(".prompt")) == ["Orange's turn."] and tab.is_checked("Show landing")
}

test "two tabs share one game, in which the page answers just once" {
  first = open_tab("/")
  second = open_tab("/")
  hop(first, "Fern", "Leap", 0, 80)
  wait(10s)
  for tab in [first, second] {
    expect position(tab, "fern") == "253 386"
    expect tab.texts(css(".round, .prompt")) == ["Round 2 of 16", "Your turn."]
  }

  expect first.texts(css(".floating")) == second.texts(css(".floating"))
}

test "a new game and its opponent are saved before any hop, and other tabs follow" {
  first = open_at(with_home(2))
  second = open_tab("/")
  first.click("New game")
  first.click("Bullfrog")
  first.click("Start")
  first.reload()
  for tab in [first, second] {
    expect tab.texts(css(".team")) == ["You 0 home", "Bullfrog 0 home"]
  }
}

test "when two tabs are stuck at once, the side passes just once" {
  tabs = [open_at(tower()), open_tab("/")]
  wait(10s)
  for tab in tabs {
    expect tab.texts(css(".round, .prompt")) == ["Round 7 of 16", "Orange's turn."]
  }
}

test "a hop in one tab takes the turn from an aim in the other" {
  first = open_for_friends()
  second = open_tab("/")
  line_up(first, "Fern", "Leap", 0, 80)
  line_up(second, "Dill", "Lob", 0, 100)
  first.click("Hop, Fern!")

  // Orange replies in the second tab while Fern is still in the air in the first.
  wait(100ms)
  hop(second, "Mango", "Leap", 0, 80)
  for tab in [first, second] {
    expect ["fern", "dill", "mango"].map(frog => position(tab, frog))
      == ["253 386", "181 637", "707 386"]
    expect tab.texts(css(".round, .prompt")) == ["Round 2 of 16", "Green's turn."]
  }
}

test "a saved game that breaks a rule is refused" {
  (sound, damaged) = each(
    (`"layer":13`, `"layer":12`),             // Two frogs share a layer.
    (`"layer":13`, `"layer":14`),             // The next frog to hop would share one.
    (`"x":310,"y":320`, `"x":480,"y":140`),   // A frog on the log isn't home.
    (`"x":310`, `"x":63`),                    // A frog is on the bank.
    (`"name":"amber"`, `"name":"dill"`),      // Green has seven frogs.
    (`"turns_taken":2`, `"turns_taken":33`),  // It's past sundown.
  )

  tab = open_at(played([(:basil, at(300, 300)), (:amber, at(310, 320))]))
  expect position(tab, "basil") == "300 300"
  text = tab.stored(:local, "match") else panic("nothing is saved")
  tab.store(:local, "match", text.replace(sound, damaged), is_heard: false)
  tab.reload()
  expect position(tab, "basil") == "99 578"
}

fn says_save_was_lost(tab: BrowserTab) -> Bool {
  tab.has_text(role(:region, "Score"), "Your saved game couldn't be read, so this is a new one.")
}

// Basil is at 300 300, and it's Green's turn against a friend.
fn open_midgame() -> BrowserTab {
  open_at(played([(:basil, at(300, 300)), (:amber, at(400, 320))]))
}

fn saved_text(tab: BrowserTab) -> Text {
  tab.stored(:local, "match") else panic("nothing is saved")
}

fn reload_with(tab: BrowserTab, text: Str) {
  tab.store(:local, "match", text, is_heard: false)
  tab.reload()
}

test "a damaged save opens a new game that says so, until the first hop" {
  tab = open_midgame()
  reload_with(tab, each(saved_text(tab).replace(`"x":300`, `"x":3`), "frog"))
  expect says_save_was_lost(tab) and position(tab, "basil") == "99 578"
  expect tab.texts(css(".player, .round")) == ["You", "Round 1 of 16", "Tree frog"]

  hop(tab, "Fern", "Leap", 0, 80)
  expect not says_save_was_lost(tab)
  tab.reload()
  expect not says_save_was_lost(tab) and position(tab, "fern") == "253 386"
}

test "the game goes on when nothing can be saved" {
  tab = open_for_friends()
  tab.set_storage_full(true)
  hop(tab, "Fern", "Leap", 0, 80)
  hop(tab, "Mango", "Leap", 0, 80)
  expect position(tab, "fern") == "253 386" and position(tab, "mango") == "707 386"
}

test "a player is warned while the game can't be saved" {
  tab = open_for_friends()
  tab.set_storage_full(true)
  hop(tab, "Fern", "Leap", 0, 80)
  expect tab.texts(role(:alert)) == ["This game can't be saved, so a reload would lose it."]

  tab.set_storage_full(false)
  hop(tab, "Mango", "Leap", 0, 80)
  expect tab.count(role(:alert)) == 0
  tab.reload()
  expect position(tab, "fern") == "253 386" and position(tab, "mango") == "707 386"
}

type Change = person_hops | page_hops | pass | new_game | sound | landing

test "no change goes unsaved without a warning, and none that's saved gets one" {
  change = each(Change.all)
  is_full = each(false, true)
  tab = match change {
    :page_hops => open_at(with_home(1), page_skill: "tadpole")
    :pass => open_at(tower())
    else => open_at(with_home(2))
  }

  tab.set_storage_full(is_full)
  match change {
    :person_hops => tab.click(css("#hop"))
    :page_hops | :pass => wait(3s)
    :new_game => for button in ["New game", "Start"] { tab.click(button) }
    :sound => tab.click("Sound")
    :landing => tab.click("Show landing")
  }

  expect tab.count(role(:alert)) == if is_full { 1 } else { 0 }
}
