// The buttons and sliders that make a hop without any dragging.
import ../rules/frogs { Frog }
import ../rules/hops { Aim, Angle, Press }
import ../state/aim
import ../state/options
import ../state/play
import ../state/players
import ./frog_art { FrogFromAbove }

pub view Controls() {
  live shown = aim.move?.aim else Aim { angle: 0, press: aim.press, strength: 1 }
  live is_idle = aim.move is none

  <section class="panel side-{play.shown.turn().name}" aria-label="Your hop">
    <div class="frogs" role="group" aria-label="Frog">
      for frog in play.shown.frogs {
        if frog.name.side == play.shown.turn() { <FrogButton frog={frog}/> }
      }
    </div>
    <div class="presses" role="group" aria-label="Where to press">
      for press in Press.all { <PressButton press={press}/> }
    </div>
    <div class="sliders">
      <label for="direction">"Direction"</label>
      <input
        id="direction"
        type="range"
        min="-180"
        max="180"
        aria-valuetext={angle_words(@shown.angle)}
        disabled={@is_idle}
        value={@shown.angle}
        on.input={aim.set_angle(value)}
      />
      <span class="reading">
        if not @is_idle { {angle_words(@shown.angle)} }
      </span>
      <label for="strength">"Strength"</label>
      <input
        id="strength"
        type="range"
        min="1"
        max="100"
        disabled={@is_idle}
        value={@shown.strength}
        on.input={aim.set_strength(value)}
      />
      <span class="reading">
        if not @is_idle { "{@shown.strength}%" }
      </span>
    </div>
    <div class="go">
      // A button that's really disabled would lose the keyboard's focus at every hop.
      <button
        id="hop"
        aria-disabled={@is_idle}
        on.click={aim.release()}
        on.keydown.enter={if event.repeat { event.prevent_default() }}
      >
        if aim.move is some(move) { "Hop, {move.name.title}!" } else { "Hop" }
      </button>
      <label>
        <input
          type="checkbox"
          role="switch"
          checked={options.shows_landing}
          on.change={options.set_shows_landing(checked)}
        />
        "Show landing"
      </label>
    </div>
  </section>
}

table angle_words(angle: Angle) -> Text {
  0           => "ahead"
  -180 or 180 => "back"
  1..=179     => "{angle}° right"
  else        => "{-angle}° left"
}

table state_words(is_home: Bool, is_pinned: Bool, is_dizzy: Bool) -> Str {
  true  | _     | _     => ", on the log"
  false | true  | true  => ", pinned and dizzy"
  false | true  | false => ", pinned"
  false | false | true  => ", dizzy"
  false | false | false => ""
}

view FrogButton(frog: Frog) {
  live is_pinned = frog.is_pinned(play.shown.frogs)
  live is_dizzy = play.shown.dizzy.has(frog.name)
  live state = state_words(frog.is_home(), @is_pinned, @is_dizzy)

  <button
    class="plain"
    aria-label="{frog.name.title}{@state}"
    title="{frog.name.title}{@state}"
    aria-pressed={aim.move?.name == frog.name}
    disabled={not players.awaits_person or not play.shown.may_hop(frog.name)}
    on.click={aim.pick(frog.name)}
  >
    <svg viewBox="-44 -44 88 88" aria-hidden="true">
      if frog.is_home() {
        <rect class="perch" x="-42" y="-24" width="84" height="48" rx="24"/>
      }
      <g transform="scale({if frog.is_home() { 0.62 } else { 1.0 }})">
        <FrogFromAbove
          name={frog.name}
          pose={if @is_pinned { :squashed } else { :sitting }}
          is_dizzy={@is_dizzy}
        />
      </g>
    </svg>
  </button>
}

table press_words(press: Press) -> Str {
  :lob  => "very edge"
  :leap => "mid rim"
  :skim => "inner rim"
  :flop => "the back"
}

// Each button shows its hop from the side, to scale: the flight, and then the slide or splash.
view PressButton(press: Press) {
  <button
    class="plain"
    aria-label={press.title}
    aria-pressed={aim.press == press}
    disabled={not aim.presses.has(press)}
    on.click={aim.set_press(press)}
  >
    <svg viewBox="-10 -82 300 94" aria-hidden="true">
      <path class="arc" d="M 0 0 q {press.flight / 2.0} {-150.0 * press.height} {press.flight} 0"/>
      if press == :flop {
        <path class="slide" d="M {press.flight} 0 m -26 0 h 52 m 14 -8 l 24 -22 m -44 8 l 10 -26"/>
      } else {
        <path class="slide" d="M {press.flight} 0 h {press.slide}"/>
      }
    </svg>
    <span><b>{press.title}</b>" "<small>{press_words(press)}</small></span>
  </button>
}
