// The pond from above.
import ../rules/frogs { Frog }
import ../rules/game { Game }
import ../rules/pond
import ../rules/vector { Vector }
import ./frog_art { FrogFromAbove }
import ./scenery

pub view Board(game: Game) {
  <svg class="board" viewBox="0 0 {pond.width} {pond.height}" role="img" aria-label="The pond">
    <scenery.Water/>
    <scenery.Trunk/>
    // What's drawn later covers what's drawn earlier, so the picture has the same layers as the
    // rules.
    for frog in game.frogs.sorted_by(frog => frog.layer) {
      if frog.spot() is some(spot) { <Swimmer game={game} frog={frog} at={spot.point()}/> }
    }
  </svg>
}

view Swimmer(game: Game, frog: Frog, at: Vector) {
  <g id={frog.name.name} transform="translate({at.x} {at.y})">
    <circle class="shadow" cx="2" cy="5" r={pond.frog_radius}/>
    <FrogFromAbove
      name={frog.name}
      pose={if frog.is_pinned(game.frogs) { :squashed } else { :sitting }}
      facing={(pond.log_core(at) - at).bearing()}
    />
  </g>
}
