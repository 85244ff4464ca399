// The result of a finished game.
import ../rules/words
import ../state/play

pub live verdict = match play.shown.leader() {
  none => "It's a draw!"
  some(:green) if play.page_skill is not none => "You win!"
  some(side) => "{play.player_name(side)} wins!"
}

pub view Ending() {
  <section class="panel" aria-label="Result">
    <h2>{@verdict}</h2>
    <p>{words.explanation(play.shown)}</p>
    <button
      class="primary"
      autofocus
      on.click={play.start(play.page_skill, play.current.first.rival())}
    >
      "Play again"
    </button>
  </section>
}
