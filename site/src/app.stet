// Frogs Sitting on Frogs. The rules are in rules/, what the page remembers is in state/, and what
// it draws is in views/.
import widgets/toasts
import ./state/drag
import ./views/board { Board }
import ./views/controls { Controls }

view Page() {
  <main class="dark" on.keydown.escape={drag.cancel()}>
    <header><h1>"Frogs Sitting on Frogs"</h1></header>
    <div class="stage"><Board/></div>
    <div class="beside">
      <Controls/>
    </div>
    <toasts.ToastList/>
  </main>
}
