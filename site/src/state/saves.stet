// The game as the browser keeps it, for the next visit and for other tabs.
import json { Json }
import storage
import ../rules/game { Game }
import ../rules/opponent { Skill }
import ./play

// `page_skill` is how well the page plays Orange. It's none when a friend does.
pub data Match { game: Game, page_skill: Skill? }
Match is Json

live slot = storage.slot(
  "match",
  Match { game: Game(:green), page_skill: Skill.treefrog },
  shows_notice: false,
  on.outside_change: play.follow_other_tab(),
)

pub live latest = @slot.value

// The scoreboard says so. Stet's own notice would cover a phone's controls.
pub live has_failed = @slot.has_failed

// Whether `latest` only stands in for a save that couldn't be read. A hop or a new game gives the
// slot a game of its own, even if that can't be saved.
pub live is_lost = @slot.is_unreadable and @slot.found is none

pub fn save(game: Game, page_skill: Skill?) { @slot.set(Match { game, page_skill }) }

// A slot won't save over unreadable text with a value that equals its own, as a new game may. So
// it's given a different one first, or other tabs and the next visit would still find that text.
pub fn save_new(game: Game, page_skill: Skill?) {
  if @slot.is_unreadable { save(Game(game.first.rival()), page_skill) }
  save(game, page_skill)
}
