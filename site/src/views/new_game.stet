// The dialog in which to choose an opponent and start again.
import widgets/dialog
import ../rules/frogs { Side }
import ../rules/opponent { Skill }
import ../state/play

table blurb(skill: Skill) -> Str {
  :tadpole  => "Wobbly, and too polite to sit on you much."
  :treefrog => "A fair shot that takes the odd hostage."
  :bullfrog => "Seldom misses, and never shows mercy."
}

pub view NewGame(on.start, on.close) {
  var page_skill = play.page_skill
  var first = Side.green

  fn start() {
    play.start(@page_skill, @first)
    on.start()
    on.close()
  }

  <dialog.Dialog aria-label="New game" on.close={on.close()}>
    <form on.submit={start()}>
      <h2>"New game"</h2>
      <fieldset>
        <legend>"You're Green. Who plays Orange?"</legend>
        for skill in Skill.all {
          <Rival
            title={skill.title}
            detail={blurb(skill)}
            is_chosen={@page_skill == skill}
            on.choose={@page_skill = skill}
          />
        }
        <Rival
          title="A friend"
          detail="Take turns on this screen."
          is_chosen={@page_skill is none}
          on.choose={@page_skill = none}
        />
      </fieldset>
      <label>
        "First to hop"
        <select value={edit @first}>
          for side in Side.all { <option value={side.name}>{side.title}</option> }
        </select>
      </label>
      if play.current.turns_taken > 0 and not play.current.is_over() {
        <p class="caution">"This ends the game that you're playing."</p>
      }
      <footer>
        <button class="primary">"Start"</button>
        <button type="button" on.click={on.close()}>"Cancel"</button>
      </footer>
    </form>
  </dialog.Dialog>
}

view Rival(title: Str, detail: Str, is_chosen: Bool, on.choose) {
  <label class="rival">
    <input
      type="radio"
      name="rival"
      aria-label={title}
      checked={is_chosen}
      autofocus={is_chosen}
      on.change={on.choose()}
    />
    <span><b>{title}</b><small>{detail}</small></span>
  </label>
}
