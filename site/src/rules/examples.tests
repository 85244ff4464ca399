// Positions and moves that several files' tests share.
import ./frogs { Name, Side }
import ./game { Game }
import ./hops { Aim, Hop, Move }
import ./pond { Across, Down, Spot }

pub fn at(x: Across, y: Down) -> Spot { Spot { x, y } }

pub fn mirrored(spot: Spot) -> Spot { at(960 - spot.x, spot.y) }

pub const mid_log = Spot { x: 480, y: 140 }

// The game after these hops, with a pass wherever one is due. The first frog's side begins.
pub fn played(hops: [(Name, Spot)]) -> Game {
  var game = Game(hops[0].0.side)
  for (name, to) in hops {
    _ = game.pass()
    if not game.lob_or_leap(name, to) { panic("{name.title} may not hop") }
  }

  game
}

// The sides take turns to send a fresh frog to each of these spots: Basil, Amber, Clover, Ginger
// and so on.
pub fn played_in_turn(spots: [Spot]) -> Game {
  played(List.filled_by(spots.size, i => (Name.all[i / 2 + i % 2 * 6], spots[i])))
}

// All twelve frogs are in one pile with Tango on top, and it's Green's turn.
pub fn tower() -> Game { played_in_turn(List.filled(12, at(480, 400))) }

// The frogs go straight to the log in turn, starting with Basil, until this many are there.
pub fn with_home(count: Size) -> Game { played_in_turn(List.filled(count, mid_log)) }

// It's Orange's turn, and Tango is the last frog in the water, 110 straight below the log's middle.
pub fn last_frog() -> Game {
  var game = with_home(10)
  for (name, to) in [(Name.sage, at(80, 720)), (Name.tango, at(480, 250)), (Name.sage, mid_log)] {
    if not game.lob_or_leap(name, to) { panic("{name.title} may not hop") }
  }

  game
}

// Sage and Tango hop on the spot until the game has had this many turns.
pub fn idle_until(take game: Game, turns: Int) -> Game {
  while game.turns_taken < turns {
    name: Name = if game.turn() == :green { :sage } else { :tango }
    if not game.lob_or_leap(name, name.start) { panic("{name.title} may not hop") }
  }

  game
}

// Orange has to pass on the last turn, since Sage has landed on Tango, its last frog in the water.
pub fn before_last_pass() -> Game {
  var game = idle_until(with_home(10), 30)
  if not game.lob_or_leap(:sage, Name.tango.start) { panic("Sage may not hop") }
  game
}

// It's Green's turn, after these frogs have hopped to these spots, in this order. Where a side has
// to play in between, a frog hops on the spot at its starting place.
pub fn arranged(hops: [(Name, Spot)]) -> Game {
  var game = Game(hops[0].0.side)
  for (name, to) in hops {
    give_turn(edit game, name.side)
    if not game.lob_or_leap(name, to) { panic("{name.title} may not hop") }
  }

  give_turn(edit game, :green)
  game
}

fn give_turn(edit game: Game, side: Side) {
  if game.turn() == side or game.pass() { return }
  idler = Name.all.last_where(name => game.may_hop(name) and game.frog(name).spot() == name.start)
    else panic("no frog can wait")
  _ = game.lob_or_leap(idler, idler.start)
}

// After these hops Clover is at 480 600, and a skim straight ahead at 70% reaches a frog at
// 480 400.
pub fn before_skim(hops: [(Name, Spot)]) -> Game { arranged([(Name.clover, at(480, 600))] + hops) }

// Amber pins Basil, and Clover can wash her off by flopping straight ahead at 70%.
pub fn hostage() -> Game {
  arranged([(:basil, at(400, 400)), (:amber, at(440, 400)), (:clover, at(440, 600))])
}

// The same with Tango in Amber's place, and the other orange frogs home.
pub fn last_sitter() -> Game {
  homing = Name.all[6..11].map(name => (name, mid_log))
  arranged(homing + [(:clover, at(440, 600)), (:basil, at(400, 400)), (:tango, at(440, 400))])
}

// The frog that has this one's place in the list of names, on the side whose turn it is.
pub fn on_turn(game: Game, name: Name) -> Name { Name.all[Int(name) % 6 + 6 * Int(game.turn())] }

pub fn traced(game: Game, name: Name, aim: Aim) -> Hop {
  hops.trace(game, name, aim) else panic("{name.title} is home")
}

// Makes the hop that a move gives. Returns false if the rules refuse it.
pub fn make(edit game: Game, move: Move) -> Bool {
  traced(game, move.name, move.aim).play(edit game)
}

pub fn after_move(take game: Game, move: Move) -> Game {
  if not make(edit game, move) { panic("{move.name.title} may not hop") }
  game
}
