// Frogs Sitting on Frogs. The rules are in rules/, what the page remembers is in state/, and what
// it draws is in views/.
import widgets/toasts
import ./state/drag
import ./views/board { Board }
import ./views/controls { Controls }
import ./views/new_game { NewGame }

view Page() {
  var is_choosing_game = false

  <main class="dark" on.keydown.escape={drag.cancel()}>
    <header>
      <h1>"Frogs Sitting on Frogs"</h1>
      <button on.click={@is_choosing_game = true}>"New game"</button>
    </header>
    <div class="stage"><Board/></div>
    <div class="beside">
      <Controls/>
    </div>
    if @is_choosing_game { <NewGame on.close={@is_choosing_game = false}/> }
    <toasts.ToastList/>
  </main>
}
