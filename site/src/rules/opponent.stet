// How the page plays. It tries out likely moves, and then makes the best with a shaky hand.
import json { Json }
import random { Rng }
import ./frogs { Frog, Name, Side }
import ./game { Game }
import ./hops { Aim, Move, Press }
import ./pond
import ./vector { Vector }

// The errors are the usual ones in an aim: in degrees, and as a share of its strength. `spite` is
// how much the page cares about spoiling its rival's chances, where 1 is as much as about its own.
pub table Skill | title: Str  | angle_error: F64 | strength_error: F64 | spite: F64 {
  tadpole       | "Tadpole"   | 12.0             | 0.24                | 0.15
  treefrog      | "Tree frog" | 6.0              | 0.12                | 0.6
  bullfrog      | "Bullfrog"  | 2.0              | 0.04                | 1.0
}

pub Skill is Json

// The page's move for the side whose turn it is. It's none if that side has no hop to make.
pub fn choose(game: Game, skill: Skill, edit rng: Rng) -> Move? {
  // The page never holds the game up, or chooses a frog that may not hop.
  claim (result is none) == every name: Name { not game.may_hop(name) }
  claim if result is some(move) { game.may_hop(move.name) }
  claim if result is some(move) and move.aim.press == :flop { game.flops_left(move.name.side) > 0 }

  var moves = candidates(game) + flops(game)

  // Of moves that look equally good, any may be chosen, so that games differ.
  rng.shuffle(edit moves)
  best = try moves.max_by(move => promise(game, move, skill))
  Move { ..best, aim: shaken(best.aim, skill, rng.normal(), rng.normal()) }
}

fn candidates(game: Game) -> List<Move> {
  claim result.is_empty() == every name: Name { not game.may_hop(name) }
  claim every move in result { game.may_hop(move.name) and move.aim.press != :flop }

  var moves = List<Move>()
  for done, frog in game.frogs {
    invariant moves.is_empty() == every i in 0..done { not game.may_hop(game.frogs[i].name) }

    if not game.may_hop(frog.name) { continue }
    from = (frog.spot() else continue).point()
    for aimed_at, target in targets(game, from) {
      invariant aimed_at == 0 or not moves.is_empty()

      for press in [Press.lob, :leap, :skim] {
        moves.push(Move { name: frog.name, aim: aimed(target - from, press) })
      }
    }
  }

  moves
}

// A frog that's further off than this can at best be grazed, by the longest hop there is.
const longest_reach = 340.0

// The log, each rival in reach, and the gap between any two rivals that one frog could cover.
fn targets(game: Game, from: Vector) -> List<Vector> {
  claim not result.is_empty()

  rivals = game.frogs
    .filter(frog => frog.name.side != game.turn())
    .filter_map(frog => frog.spot()?.point())
    .filter(point => (point - from).length() < longest_reach)

  var found: List<Vector> = [pond.log_core(from), pond.log_middle]
  for i, rival in rivals {
    found.push(rival)
    for other in rivals[..i] {
      if (other - rival).length() < F64(4 * pond.frog_radius) {
        found.push(rival.part_way(other, 0.5))
      }
    }
  }

  found
}

// The flops that are worth trying. There are few, so they add little to the page's thinking.
fn flops(game: Game) -> List<Move> {
  claim every move in result { game.may_flop(move.name) }

  var moves = List<Move>()
  for frog in game.frogs {
    if not game.may_flop(frog.name) { continue }
    from = (frog.spot() else continue).point()
    for target in splash_targets(game, frog.name, from) {
      moves.push(Move { name: frog.name, aim: aimed(target - from, :flop) })
    }
  }

  moves
}

// A flop that comes down this far from a frog is clear of it, and washes it even if it's a bit off.
fn beside(frog: Vector, bearing: F64) -> Vector { frog + Vector.toward(bearing) * 85.0 }

// The near side of each rival that could be washed, and every side of a frog that pins a friend.
fn splash_targets(game: Game, flopper: Name, from: Vector) -> List<Vector> {
  var found = List<Vector>()
  for frog in game.frogs {
    if frog.name == flopper or not game.is_free(frog.name) { continue }
    point = (frog.spot() else continue).point()
    near_side = (from - point).bearing()
    if game.frogs.any(other => other.name.side == flopper.side and frog.holds(other)) {
      for degrees in 0..360 by 45 { found.push(beside(point, near_side + F64(degrees))) }
    } else if frog.name.side != flopper.side {
      found.push(beside(point, near_side))
    }
  }

  // A flop that falls a little short may still do.
  found.filter(target => (target - from).length() < Press.flop.flight + 20.0)
}

// The aim that would carry a frog this far over open water, or as near to that as it can.
pub fn aimed(offset: Vector, press: Press) -> Aim {
  strength = hops.nearest_strength(100.0 * offset.length() / (press.flight + press.slide))
  Aim { angle: hops.nearest_angle(offset.bearing()), press, strength }
}

// `turn` and `push` say how many of the usual errors the aim is off by.
fn shaken(aim: Aim, skill: Skill, turn: F64, push: F64) -> Aim {
  Aim {
    angle: hops.nearest_angle(F64(aim.angle) + turn * skill.angle_error),
    press: aim.press,
    strength: hops.nearest_strength(F64(aim.strength) * (1.0 + push * skill.strength_error)),
  }
}

const slips = [(0.0, 0.0), (-1.0, -1.0), (-1.0, 1.0), (1.0, -1.0), (1.0, 1.0)]

// A flop that's spent now can't make a rescue later. This is what that costs, for each turn to
// come.
const flop_price = 0.015

// The page knows that its hand shakes, so it judges a move by its near misses too.
fn promise(game: Game, move: Move, skill: Skill) -> F64 {
  var total = 0.0
  for (turn, push) in slips {
    hop = hops.trace(game, move.name, shaken(move.aim, skill, turn, push)) else continue
    var after = copy game
    _ = hop.play(edit after)
    total += prospects(after, game.turn()) - skill.spite * prospects(after, game.turn().rival())
    if move.aim.press == :flop { total -= flop_price * F64(after.turns_left(game.turn())) }
  }

  total
}

// A guess at a side's final score. It spends the turns that are left on the nearest frogs first.
fn prospects(game: Game, side: Side) -> F64 {
  var total = F64(game.score(side)) - 0.05 * F64(game.pinned_count(side))
  var turns = F64(game.turns_left(side))
  swimmers = game.frogs.filter(frog => frog.name.side == side)
  for cost in swimmers.filter_map(frog => turns_to_log(game, frog)).sorted() {
    if turns < 1.0 { break }
    total += 0.8 * min(turns / cost, 1.0).powi(2) - 0.03 * cost
    turns -= cost
  }

  total
}

// About how many turns a frog needs to get home, counting misses and its wait to be let go.
fn turns_to_log(game: Game, frog: Frog) -> F64? {
  distance = pond.distance_to_log((try frog.spot()).point())
  holders = game.frogs.filter(other => other.holds(frog))
  delay = holders.sum(holder => if holder.name.side == frog.name.side { 0.3 } else { 1.5 })
  dizziness = if game.dizzy.has(frog.name) { 0.5 } else { 0.0 }
  1.1 + max(distance - 110.0, 0.0) / 200.0 + delay + dizziness
}
