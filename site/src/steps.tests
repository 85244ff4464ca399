// Steps and readings that the page tests share.
import json
import test_tabs { BrowserTab, css, open_blank_tab, open_tab, wait }
import ./rules/game { Game }

pub fn open_on_saved_text(text: Str) -> BrowserTab {
  tab = open_blank_tab()
  tab.store(:local, "match", text)
  tab.visit("/")
  tab
}

// Opens the page on a saved game. Orange is played by a friend, unless the page's skill is named.
pub fn open_at(game: Game, page_skill: Text? = none) -> BrowserTab {
  open_on_saved_text("\{\"game\":{json.encode(game)},\"page_skill\":{json.encode(page_skill)}}")
}

// Without sound, a test can hop in the simulated browser, which is quicker.
pub fn muted(tab: BrowserTab) -> BrowserTab {
  tab.click("Sound")
  tab
}

pub fn open_for_friends() -> BrowserTab {
  tab = open_tab("/")
  tab.click("New game")
  tab.click("A friend")
  tab.click("Start")
  tab
}

// Sets up a hop with the buttons and sliders.
pub fn line_up(tab: BrowserTab, frog: Str, press: Str, angle: Int, strength: Int) {
  tab.click(frog)
  tab.click(press)
  tab.type("Direction", "{angle}")
  tab.type("Strength", "{strength}")
}

// Makes a hop, and waits for the frog to stop.
pub fn hop(tab: BrowserTab, frog: Str, press: Str, angle: Int, strength: Int) {
  line_up(tab, frog, press, angle, strength)
  tab.click("Hop, {frog}!")
  wait(1800ms)
}

// Where a frog is drawn, as in "253 586".
pub fn position(tab: BrowserTab, frog: Str) -> Text {
  transform = tab.attribute(css("#{frog}"), "transform") else panic("the frog has no transform")
  (transform.strip_prefix("translate(") else panic("the transform has another form")).cut(')').0
}

pub fn chosen_press(tab: BrowserTab) -> List<Text> {
  tab.texts(css(`.presses [aria-pressed="true"] b`))
}

// What the side view says, as in "Basil pins Clover".
pub fn pile_lines(tab: BrowserTab) -> List<Text> { tab.texts(css(".pile li")) }

// The direction and the strength, as the controls show them.
pub fn reading(tab: BrowserTab) -> List<Text> { tab.texts(css(".reading")) }
