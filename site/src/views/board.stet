// The pond from above.
import ../rules/frogs { Frog }
import ../rules/hops { Hop, Wash }
import ../rules/motion
import ../rules/piles
import ../rules/pond
import ../state/aim
import ../state/drag
import ../state/flight
import ../state/page_turn
import ../state/play
import ../state/players
import ./guide { Guide }
import ./frog_art { FrogFromAbove }
import ./scenery

live lined_up = if players.awaits_page { page_turn.move } else { aim.move }

live has_landed =
  flight.under_way is some(flying) and flight.elapsed >= motion.flight_seconds(flying.hop)

// The frogs that a splash is carrying just now.
live washes: List<Wash> = if @has_landed and flight.under_way is some(flying) {
  flying.washes
} else {
  []
}

pub view Board() {
  // What's drawn later covers what's drawn earlier, so the picture has the same layers as the
  // rules.
  live resting = play.shown.frogs
    .filter(frog => frog.name != flight.under_way?.hop.name)
    .filter(frog => not @washes.any(wash => wash.name == frog.name))
    .sorted_by(frog => frog.layer)

  <svg
    class="board"
    class.dragging={drag.is_held}
    viewBox="0 0 {pond.width} {pond.height}"
    role="img"
    aria-label="The pond"
    on.pointerdown={drag.grab(event)}
    on.pointermove={drag.follow(event)}
    on.pointerup={drag.let_go(event)}
    on.pointercancel={drag.cancel()}
    on.contextmenu={drag.give_way_to_menu(event)}
  >
    <scenery.Water/>
    <scenery.Dusk lateness={play.lateness}/>
    <scenery.Trunk/>
    for frog in @resting {
      if frog.is_home() { <SeatedFrog frog={frog}/> }
    }
    for frog in @resting {
      if not frog.is_home() { <FloatingFrog frog={frog}/> }
    }
    if @lined_up is some(move) { <Guide move={move}/> }
    for frog in @resting { <Tally frog={frog}/> }
    if flight.under_way is some(flying) {
      if @has_landed and flying.hop.makes_splash() { <Splash hop={flying.hop}/> }
      for wash in @washes { <WashedFrog wash={wash} hop={flying.hop}/> }
      <HoppingFrog hop={flying.hop}/>
    }
  </svg>
}

view SeatedFrog(frog: Frog) {
  live at = motion.resting_point(play.shown, frog)

  <g
    id={frog.name.name}
    class="seated"
    transform="translate({@at.x} {@at.y}) scale({motion.seated_size})"
  >
    <g class.cheering={play.shown.is_over() and play.shown.leader() == frog.name.side}>
      <FrogFromAbove name={frog.name} facing={180.0}/>
    </g>
  </g>
}

view FloatingFrog(frog: Frog) {
  live at = motion.resting_point(play.shown, frog)
  live is_ready = players.awaits_person and play.shown.may_hop(frog.name)
  live facing = match @lined_up {
    some(move) if move.name == frog.name => F64(move.aim.angle)
    else => pond.bearing_to_log(@at)
  }

  <g
    id={frog.name.name}
    class="floating"
    class.ready={@is_ready}
    transform="translate({@at.x} {@at.y})"
  >
    if @is_ready { <circle class="halo" r={pond.frog_radius + 7}/> }
    <circle class="shadow" cx="2" cy="5" r={pond.frog_radius}/>
    <FrogFromAbove
      name={frog.name}
      pose={if frog.is_pinned(play.shown.frogs) { :squashed } else { :sitting }}
      facing={@facing}
      is_dizzy={play.shown.dizzy.has(frog.name)}
    />
  </g>
}

// A frog can be hidden entirely, so each one on top of a pile says how many it's holding.
view Tally(frog: Frog) {
  live count = piles.hostages(play.shown, frog.name).size
  live at = motion.resting_point(play.shown, frog)

  if @count > 0 and play.shown.is_free(frog.name) {
    <g class="tally" transform="translate({@at.x + 29.0} {@at.y + 27.0})">
      <circle r="13"/>
      <text y="6">"{@count}"</text>
    </g>
  }
}

// The ring spreads from the flopper's rim to the splash's reach, and fades as it gets there.
view Splash(hop: Hop) {
  live share = motion.splash_share(hop, flight.elapsed)

  <circle
    class="splash"
    cx={hop.end.x}
    cy={hop.end.y}
    r={F64(pond.frog_radius) + F64(pond.splash_reach - pond.frog_radius) * @share}
    opacity={1.0 - @share.powi(8)}
  />
}

view WashedFrog(wash: Wash, hop: Hop) {
  live at = motion.washed_point(wash, hop, flight.elapsed)

  <g id={wash.name.name} class="washed" transform="translate({@at.x} {@at.y})">
    <circle class="shadow" cx="2" cy="5" r={pond.frog_radius}/>
    <FrogFromAbove name={wash.name} facing={pond.bearing_to_log(@at)}/>
  </g>
}

// Height shows as a larger frog that has drawn away from its shadow.
view HoppingFrog(hop: Hop) {
  live rest = motion.resting_point(play.current, play.current.frog(hop.name))
  live frame = motion.frame_at(hop, @rest, flight.elapsed)

  if @has_landed and not hop.touchdown.is_on_log() {
    <g transform="translate({hop.touchdown.x} {hop.touchdown.y})">
      <circle class="ripple" r={pond.frog_radius}/>
      <circle class="ripple late" r={pond.frog_radius}/>
    </g>
  }
  <g class="hopping" transform="translate({@frame.at.x} {@frame.at.y}) scale({@frame.size})">
    <circle
      class="shadow"
      cx={2.0 + 20.0 * @frame.lift}
      cy={5.0 + 30.0 * @frame.lift}
      r={pond.frog_radius}
    />
    <g transform="translate(0 {-36.0 * @frame.lift}) scale({1.0 + 0.7 * @frame.lift})">
      <FrogFromAbove
        name={hop.name}
        pose={if @has_landed { :sitting } else { :leaping }}
        facing={F64(hop.angle)}
      />
    </g>
  </g>
}
