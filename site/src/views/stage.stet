// The pond, with a word of advice over it at the start and the result at the end.
import ../state/drag
import ../state/play
import ../state/players
import ./board { Board }
import ./ending

pub view Stage() {
  live is_first_hop = players.awaits_person and play.shown.turns_taken < 2

  <Board/>
  if play.shown.is_over() {
    <div class="banner" aria-hidden="true">{ending.verdict}</div>
  } else if @is_first_hop and not drag.is_held {
    <p class="advice">
      <b>"Pull back any {play.shown.turn().name} frog, and let go."</b>
      " Stop on the log to score, or land on a rival to pin it."
    </p>
  }
}
