// The game that's being played, and the ways in which it changes.
import ../rules/frogs { Side }
import ../rules/game { Game, turns_each }
import ../rules/hops { Move }
import ../rules/opponent { Skill }
import ./flight { Flight }
import ./news
import ./saves

// These are kept apart from the save, so that a browser that can't save can still play.
pub var current = saves.latest.game
pub var page_skill = saves.latest.page_skill

// This tells a new game from the one before, even if nobody had hopped in that.
pub var switch_count = 0

// The page shows the game as it was until the frog stops.
pub live shown = flight.under_way?.before else @current

// This goes from 0 at the start to 1 at sundown.
pub live lateness = F64(@shown.turns_taken) / F64(2 * turns_each)

pub fn start(page_skill: Skill?, first: Side) {
  switch_to(Game(first), page_skill)
  saves.save_new(@current, page_skill)
}

pub fn follow_other_tab() { switch_to(saves.latest.game, saves.latest.page_skill) }

fn switch_to(game: Game, page_skill: Skill?) {
  @switch_count += 1
  @current = game
  @page_skill = page_skill
  flight.cancel()
  news.clear()
}

// Makes a hop, unless the rules refuse it or another is in the air.
pub fn snap(move: Move) {
  // Whoever is playing, the frog goes where the physics sends it.
  claim before Game.lob_or_leap(position, name, to) {
    name == move.name
      and last hops.trace(position, name, move.aim) returned some(traced)
      and traced.end == to
      and move.aim.press is :lob | :leap
  }

  // Only a skim slips under friends.
  claim before Game.skim(position, name, to) {
    name == move.name
      and last hops.trace(position, name, move.aim) returned some(traced)
      and traced.end == to
      and move.aim.press == :skim
  }

  // Only a flop moves other frogs, and they too go where the physics sends them.
  claim before Game.flop(position, name, to, stops) {
    name == move.name
      and move.aim.press == :flop
      and last hops.trace(position, name, move.aim) returned some(traced)
      and traced.end == to
      and last hops.washes(position, traced) returned washes
      and stops == washes.map(wash => wash.end)
  }

  if flight.under_way is not none { return }
  before = copy @current
  hop = hops.trace(before, move.name, move.aim) else return
  if not hop.play(edit @current) { return }
  flight.begin(Flight { before, after: @current, hop, washes: hops.washes(before, hop) })
  saves.save(@current, @page_skill)
}

// Returns false unless the side whose turn it is has to pass.
pub fn pass() -> Bool {
  if not @current.pass() { return false }
  saves.save(@current, @page_skill)
  true
}
