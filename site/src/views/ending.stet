// The result of a finished game.
import browser
import ../rules/words
import ../state/play
import ../state/players

pub live verdict = match play.shown.leader() {
  none => "It's a draw!"
  some(:green) if play.page_skill is not none => "You win!"
  some(side) => "{players.name(side)} wins!"
}

pub view Ending(on.start) {
  fn play_again() {
    play.start(play.page_skill, play.current.first.rival())
    on.start()
  }

  <section class="panel" aria-label="Result">
    <h2>{@verdict}</h2>
    <p>{words.explanation(play.shown)}</p>
    // This takes the focus so that Enter plays again. `autofocus` would scroll the pond away.
    <button class="primary" on.mount={element.focus(prevent_scroll: true)} on.click={play_again()}>
      "Play again"
    </button>
  </section>
}
