// The piles in the pond, laid out as they'd look from the side.
import ./frogs { Frog, Name }
import ./game { Game }
import ./plain
import ./pond
import ./vector { Vector }

// The frogs that this one is holding down.
pub fn hostages(game: Game, name: Name) -> List<Name> {
  claim every other: Name {
    result.has(other) == plain.lies_on(game.frog(name), game.frog(other))
  }

  Name.all.filter(other => game.frog(name).holds(game.frog(other)))
}

// The frogs that are holding this one down.
pub fn holders(game: Game, name: Name) -> List<Name> {
  claim every other: Name {
    result.has(other) == plain.lies_on(game.frog(other), game.frog(name))
  }

  Name.all.filter(other => game.frog(other).holds(game.frog(name)))
}

// A frog's place in the picture. Level 0 is the water, and the pile's leftmost frog has an x of 0.
pub data Perch { key name: Name, x: F64, level: Int }

// The frogs are in order from the top down.
pub data Pile { perches: List<Perch> }

// The pile that was landed on most recently comes first.
pub fn piles(game: Game) -> List<Pile> {
  var groups = List<List<Frog>>()
  for frog in game.frogs.sorted_by(frog => frog.layer) {
    joined = groups.filter(group => touches(frog, group)).flat_map(group => group)
    groups.retain(group => not touches(frog, group))
    groups.insert(0, joined + [frog])
  }

  groups.filter(group => group.size > 1).map(group => lay_out(group))
}

fn touches(frog: Frog, group: [Frog]) -> Bool { group.any(other => frog.overlaps(other)) }

// Each frog in the group has to come after those that it holds.
fn lay_out(group: [Frog]) -> Pile {
  axis = widest_direction(group.map(point_of))
  var perches = List<Perch>()
  for i, frog in group {
    var level = 0
    for j, below in group[..i] {
      if frog.holds(below) { level = max(level, perches[j].level + 1) }
    }

    perches.push(Perch { name: frog.name, x: point_of(frog).along(axis), level })
  }

  perches.sort_by(perch => (-perch.level, perch.x))
  spread(edit perches)
  Pile { perches }
}

fn point_of(frog: Frog) -> Vector { frog.spot_in_water().point() }

// A pile is seen from where it looks widest. The direction points right, as on the board.
fn widest_direction(points: [Vector]) -> Vector {
  spans = points.flat_map(from => points.map(to => to - from)).filter(span => span.x >= 0.0)
  Vector.toward((spans.max_by(span => span.length()) else Vector {}).bearing())
}

// A frog that would be hidden behind another on its level is moved along, to stand beside it.
fn spread(edit perches: [Perch]) {
  for i in 1..perches.size {
    if perches[i].level == perches[i - 1].level {
      perches[i].x = max(perches[i].x, perches[i - 1].x + F64(2 * pond.frog_radius))
    }
  }

  left = perches.map(perch => perch.x).min() else return
  for edit perch in perches { perch.x -= left }
}

pub fn Pile.width(self) -> F64 { @perches.map(perch => perch.x).max() else 0.0 }
pub fn Pile.top_level(self) -> Int { @perches[0].level }

// The pairs in which one frog rests straight on the other, without a third frog between them.
pub fn Pile.contacts(self, game: Game) -> List<(Perch, Perch)> {
  var pairs = List<(Perch, Perch)>()
  for above in @perches {
    held = hostages(game, above.name)
    for below in @perches {
      is_shielded = held.any(middle => game.frog(middle).holds(game.frog(below.name)))
      if held.has(below.name) and not is_shielded { pairs.push((above, below)) }
    }
  }

  pairs
}
