// Frogs Sitting on Frogs. The rules are in rules/ and the drawings are in views/.
import ./rules/game { Game }
import ./views/board { Board }

view Page() {
  <main class="dark">
    <header><h1>"Frogs Sitting on Frogs"</h1></header>
    <div class="stage"><Board game={Game(:green)}/></div>
  </main>
}
