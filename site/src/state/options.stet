// A person's choices, which last from one visit to the next.
import json { Json }
import storage

data Options { shows_landing: Bool = false, has_sound: Bool = true }
Options is Json

live saved = storage.slot("options", Options {}, on.outside_change: adopt_saved())

var options = @saved.value

// Another tab has made a choice, which this one's next save mustn't undo.
fn adopt_saved() { @options = @saved.value }

pub live shows_landing = @options.shows_landing
pub live has_sound = @options.has_sound

pub fn set_shows_landing(is_on: Bool) {
  @options.shows_landing = is_on
  @saved.set(@options)
}

pub fn toggle_sound() {
  @options.has_sound = not @options.has_sound
  @saved.set(@options)
}
