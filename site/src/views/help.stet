// The rules, for the player.
import widgets/dialog
import widgets/shortcuts
import ../rules/game { flops_each, turns_each }
import ../state/keys

pub view Help(on.close) {
  <dialog.Dialog class="help" aria-label="How to play" on.close={on.close()}>
    <h2 tabindex="-1" autofocus>"How to play"</h2>
    <div class="topics">
      <div>
        <h3>"Hop"</h3>
        <p>
          "Pull a frog back and let go, or use the sliders. It flies away from where its rim is "
          "pressed, and then slides. The dots show the first two thirds of the way."
        </p>
        <p>
          "Press the very edge for a " <b>"lob"</b> " that barely slides, or further in for a "
          <b>"skim"</b> " that slides a long way. A " <b>"leap"</b> " is in between."
        </p>
        <h3>"Score"</h3>
        <p>
          "A frog that stops with its middle on the log is home, and safe. It has to come down on "
          "top, since a frog that slides into the log bounces off."
        </p>
        <h3>"Pin"</h3>
        <p>
          "A frog can't hop while any other, even a friend, lies on any part of it. Backs are "
          "sticky, so slides tend to end on them. If none of yours can hop, you pass."
        </p>
        <p>
          "A skim slips under the friends where it stops, unless a rival that it sits on is "
          "holding them down."
        </p>
        <h3>"Flop"</h3>
        <p>
          "Each side has {flops_each} flops a game. A "
          <b>"flop"</b>
          " doesn't slide, and its splash "
          "washes away every uncovered frog nearby, friend or rival. Land beside a sitter to free "
          "its hostage. A flop onto the log is home, and makes no splash."
        </p>
        <p>
          "A washed rival is " <b>"dizzy"</b> ", and can't hop on its side's next turn. It still "
          "pins, and can be pinned."
        </p>
      </div>
      <div>
        <h3>"Win"</h3>
        <p>
          "The game ends when neither side can move, or at sundown after {turns_each} rounds. The "
          "side with more frogs home wins. If that's level, the side with fewer pinned does."
        </p>
        <h3>"Keys"</h3>
        <shortcuts.Sheet commands={keys.commands}/>
      </div>
    </div>
    <footer><button class="primary" on.click={on.close()}>"Got it"</button></footer>
  </dialog.Dialog>
}
