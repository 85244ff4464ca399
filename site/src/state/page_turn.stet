// The page's own turns. It shows its aim for a moment before it hops, as a person would.
import random
import ../rules/hops { Move }
import ../rules/opponent
import ./play
import ./players

pub var move: Move? = none

task take_turn {
  run while players.awaits_page
  restart on play.current, play.page_skill

  @move = none
  await sleep(600ms)

  // A hidden tab gets no frames, so this leaves the move to a tab that someone is watching.
  _ = await Window.next_frame()
  var rng = random.new(Random.below(1_000_000_000))
  choice = opponent.choose(play.current, play.page_skill else return, edit rng) else return
  @move = choice
  await sleep(800ms)
  @move = none
  play.snap(choice)
}
