// Each pile from the side, with a line for each frog that's holding others down.
import ../rules/game { Game }
import ../rules/piles { Perch, Pile }
import ../rules/words

const level_height = 31.0

// This is drawn while there are no piles.
const at_peace = Pile {
  perches: [Perch { name: :fern, x: 0.0, level: 0 }, Perch { name: :mango, x: 90.0, level: 0 }],
}

pub view SideView(game: Game, ...section) {
  live all = piles.piles(game)

  <section class="panel" aria-label="Side view" tabindex="0" ...>
    <h2>"Who's sitting on whom"</h2>
    for pile in @all key pile.perches[0].name {
      <div class="pile">
        <Picture game={game} pile={pile}/>
        <ul>
          for perch in pile.perches {
            held = piles.hostages(game, perch.name)
            if not held.is_empty() {
              <li>
                <b class="side-{perch.name.side.name}">{perch.name.title}</b>
                " pins {words.listed(held)}"
              </li>
            }
          }
        </ul>
      </div>
    }
    if @all.is_empty() {
      <div class="nobody">
        <Picture game={game} pile={at_peace}/>
        if game.is_over() {
          <p>"Nobody. The game ended with no frog pinned."</p>
        } else {
          <p>"Nobody, for now. Land on another frog, and the pile will show here from the side."</p>
        }
      </div>
    }
  </section>
}

fn height_of(perch: Perch) -> F64 { 0.0 - level_height * F64(perch.level) }

view Picture(game: Game, pile: Pile) {
  live width = pile.width().round() + 96.0
  live height = level_height * F64(pile.top_level()) + 46.0

  // The list beside the picture says the same in words.
  <svg
    viewBox="-48 {20.0 - @height} {@width} {@height}"
    width={(@width * 0.85).round()}
    aria-hidden="true"
  >
    <rect class="water" x="-48" y="5" width={@width} height="15" rx="7"/>
    for perch in reverse pile.perches {
      <FrogFromSide perch={perch} is_pinned={game.frog(perch.name).is_pinned(game.frogs)}/>
    }
    for (above, below) in pile.contacts(game) key (above.name, below.name) {
      <Arm above={above} below={below}/>
    }
  </svg>
}

view FrogFromSide(perch: Perch, is_pinned: Bool) {
  <g
    class="profile side-{perch.name.side.name}"
    class.squashed={is_pinned}
    transform="translate({perch.x.round()} {height_of(perch)})"
  >
    <rect class="skin" x="-35" y="-11" width="70" height="22" rx="11"/>
    for x in [-11, 11] {
      <g transform="translate({x} -14)">
        <circle class="skin" r="7"/>
        if is_pinned {
          <path class="line" d="M -2.5 -2.5 l 5 5 m 0 -5 l -5 5"/>
        } else {
          <circle class="white" r="4.8"/>
          <circle class="pupil" r="2.6"/>
        }
      </g>
    }
    <text y="7">{perch.name.letter()}</text>
  </g>
}

// An arm reaches down from a frog to the one that it rests on, and ends in a hand.
view Arm(above: Perch, below: Perch) {
  live lean = if below.x < above.x { -1.0 } else { 1.0 }
  live shoulder = above.x + 25.0 * @lean
  live hand = below.x + (if @shoulder < below.x { -25.0 } else { 25.0 })
  live path =
    "M {@shoulder.round()} {height_of(above) + 5.0} L {@hand.round()} {height_of(below) - 9.0}"
      + " m -5 4 l 5 -4 l 5 4 m -5 -4 v 6"

  <g class="arm side-{above.name.side.name}">
    <path class="edge" d={@path}/>
    <path d={@path}/>
  </g>
}
