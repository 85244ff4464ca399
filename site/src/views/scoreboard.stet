// The score, the time that's left, and what has just happened.
import ../rules/frogs { Side }
import ../rules/game { turns_each }
import ../rules/vector { Vector }
import ../rules/words
import ../state/news
import ../state/play
import ../state/players
import ../state/saves

pub view Scoreboard() {
  <section class="panel" aria-label="Score">
    <div class="scores">
      <Team side={:green}/>
      <Sun/>
      <Team side={:orange}/>
    </div>
    <div class="story side-{play.shown.turn().name}" role="status">
      <p class="news">
        if play.shown.turns_taken == 0 {
          "Get the most frogs home by sundown."
        } else {
          {news.latest}
        }
      </p>
      <p class="prompt">{prompt()}</p>
    </div>
    if saves.is_lost {
      <p class="warning" role="alert">"Your saved game couldn't be read, so this is a new one."</p>
    }
    if saves.has_failed {
      <p class="warning" role="alert">"This game can't be saved, so a reload would lose it."</p>
    }
  </section>
}

fn prompt() -> Text {
  side = play.shown.turn()
  if play.shown.is_over() { return "The game is over." }
  if play.shown.must_pass() { return words.pass_notice(play.shown) }
  if players.is_page(side) { return "{players.name(side)} is taking aim…" }
  owner = if play.page_skill is none { "{side.title}'s" } else { "Your" }
  if play.shown.turns_left(side) == 1 { "{owner} last turn!" } else { "{owner} turn." }
}

view Team(side: Side) {
  <div
    class="team side-{side.name}"
    class.playing={play.shown.turn() == side and not play.shown.is_over()}
  >
    <span class="player">{players.name(side)}</span>
    <span><b class="score">{play.shown.score(side)}</b>" home"</span>
    <span class="flops">{play.shown.flops_left(side).with_noun("flop", "flops")}" left"</span>
  </div>
}

// The sun sinks along its arc as the turns go by.
view Sun() {
  live sun = Vector.toward(-50.0 + 140.0 * play.lateness) * 32.0

  <div class="clock">
    <svg viewBox="-46 -43 92 44" aria-hidden="true">
      <path class="course" d="M -32 0 A 32 32 0 0 1 32 0"/>
      <circle class="sun" cx={@sun.x} cy={@sun.y} r="9"/>
      <path class="horizon" d="M -45 0 H 45"/>
    </svg>
    <span class="round">
      if play.shown.is_sundown() {
        "Sundown"
      } else {
        "Round {play.shown.turns_taken / 2 + 1} of {turns_each}"
      }
    </span>
  </div>
}
