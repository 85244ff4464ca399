// What's drawn round a frog that's about to hop: the press on its rim, and where it will go.
import ../rules/hops { Hop, Move, Press, Strength }
import ../rules/motion
import ../rules/pond
import ../rules/pull
import ../state/aim
import ../state/drag
import ../state/options
import ../state/play

// Judging the rest of the hop is the skill of the game.
const shown_share = 2.0 / 3.0

pub view Guide(move: Move) {
  live hop = hops.trace(play.current, move.name, move.aim)

  if @hop is some(hop) {
    <g class="guide" class.slack={drag.is_held and not aim.is_pulled}>
      <g class="press" transform="translate({hop.start.x} {hop.start.y}) rotate({move.aim.angle})">
        <Thumb
          press={move.aim.press}
          strength={move.aim.strength}
          full_length={pull.full_length(hop.start, F64(move.aim.angle))}
        />
      </g>
      <Trail hop={hop} share={if options.shows_landing { 1.0 } else { shown_share }}/>
      if options.shows_landing {
        <Landing hop={hop}/>
        if hop.makes_splash() { <Reach hop={hop}/> }
      }
    </g>
  }
}

table thumb_distance(press: Press) -> Int {
  :lob  => 36
  :leap => 29
  :skim => 22
  :flop => 15
}

// This is drawn for a frog that faces straight up, so the press is at the bottom.
view Thumb(press: Press, strength: Strength, full_length: F64) {
  live rim = F64(pond.frog_radius)
  live handle = @rim + (full_length - @rim) * F64(strength) / 100.0

  <circle class="chosen" r={pond.frog_radius + 7}/>
  if aim.is_pulled {
    <path class="track" d="M 0 {@rim} V {full_length}"/>
    <path class="band" d="M 0 {thumb_distance(press)} V {@handle}"/>
    <circle class="thumb" cy={@handle} r="12"/>
  }
  <circle class="thumb" cy={thumb_distance(press)} r="8"/>
}

// The dots swell with the frog's height, and are small and blue where it slides.
view Trail(hop: Hop, share: F64) {
  for i, frame in motion.trail(hop, share) key i {
    <circle
      class="dot"
      class.sliding={frame.lift == 0.0}
      cx={frame.at.x}
      cy={frame.at.y}
      r={3.5 + 3.5 * frame.lift}
    />
  }
}

view Landing(hop: Hop) {
  <circle
    class="landing"
    class.home={hop.end.is_on_log()}
    cx={hop.end.x}
    cy={hop.end.y}
    r={pond.frog_radius}
  />
}

// How far the splash will reach, and where it will leave each frog that it washes.
view Reach(hop: Hop) {
  <circle class="reach" cx={hop.end.x} cy={hop.end.y} r={pond.splash_reach}/>
  for wash in hops.washes(play.current, hop) {
    <g class="wash side-{wash.name.side.name}" transform="translate({wash.end.x} {wash.end.y})">
      <circle r={pond.frog_radius}/>
      <text y="8">{wash.name.letter()}</text>
    </g>
  }
}
