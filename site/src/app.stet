// Frogs Sitting on Frogs. The rules are in rules/, what the page remembers is in state/, and what
// it draws is in views/.
import icons { Icon }
import widgets/toasts
import ./rules/game { Game }
import ./rules/opponent
import ./state/drag
import ./state/keys
import ./state/options
import ./state/passing  // Nothing calls this, but its task has to start with the page.
import ./state/play
import ./views/controls { Controls }
import ./views/ending { Ending }
import ./views/help { Help }
import ./views/new_game { NewGame }
import ./views/scoreboard { Scoreboard }
import ./views/side_view { SideView }
import ./views/stage { Stage }

// Every hop goes through `snap`, apart from those that the page only imagines as it chooses a move.
claim never uses Game.lob_or_leap except [play.snap, opponent.choose]
claim never uses Game.skim except [play.snap, opponent.choose]
claim never uses Game.flop except [play.snap, opponent.choose]

// The pond and the scoreboard are at the top of the page, and the button that starts a game may
// have been far below.
fn show_pond() { Window.scroll("html", 0, 0) }

view Page() {
  var is_choosing_game = false
  var is_reading_help = false

  <main
    class="dark"
    on.keydown={if event.key == "Escape" { drag.cancel() } else { keys.handle(event) }}
  >
    <div class="first-screen">
      <header>
        <h1>"Frogs Sitting on Frogs"</h1>
        <button
          class="icon"
          aria-label="Sound"
          title="Sound"
          aria-pressed={options.has_sound}
          on.click={options.toggle_sound()}
        >
          <Icon name={if options.has_sound { icons.volume_2 } else { icons.volume_x }}/>
        </button>
        <button
          class="icon"
          aria-label="How to play"
          title="How to play"
          on.click={@is_reading_help = true}
        >
          <Icon name={icons.circle_question_mark}/>
        </button>
        <button on.click={@is_choosing_game = true}>"New game"</button>
      </header>
      <div class="stage"><Stage/></div>
      <div class="scoreboard"><Scoreboard/></div>
    </div>
    <div class="other-panels">
      if play.shown.is_over() { <Ending on.start={show_pond()}/> } else { <Controls/> }
      <SideView class="side-view" game={play.shown}/>
    </div>
    if @is_choosing_game {
      <NewGame on.start={show_pond()} on.close={@is_choosing_game = false}/>
    }
    if @is_reading_help { <Help on.close={@is_reading_help = false}/> }
    <toasts.ToastList/>
  </main>
}
