// A game: whose turn it is, what they may do, when it ends and who has won.
import json { Json }
import ./frogs { Frog, Name, Place, Side }
import ./plain
import ./pond { Spot }

pub const frog_count = 12

// The sun sets after this many turns each. Without that, every frog would get home in the end.
pub const turns_each = 16

pub type TurnCount = Int where 0 <= it <= 2 * turns_each

pub type Game {
  pub readonly frogs: List<Frog>,
  pub readonly first: Side,
  pub readonly turns_taken: TurnCount,
}
  // Every frog is there exactly once, in the order of the names.
  claim @frogs.size == frog_count
  claim every i, frog in @frogs { Int(frog.name) == i }
  // No two frogs share a layer, so of two that overlap, one is always on top.
  // allow(slow-guard): There are only twelve frogs.
  claim every i, a in @frogs {
    every j, b in @frogs { i == j or a.layer != b.layer }
  }
  claim every frog in @frogs { 0 <= frog.layer < frog_count + @turns_taken }
  // A frog whose middle is on the log is home, so it's never in the water there.
  claim every frog in @frogs {
    if frog.place is :water(spot) { not spot.is_on_log() }
  }

pub Game is Json

pub fn Game.new(first: Side) -> Game {
  claim result.first == first and result.turns_taken == 0
  claim every frog in result.frogs {
    frog.place == :water(frog.name.start) and not plain.is_covered(frog, result.frogs)
  }

  frogs = Name.all.map(name => Frog { name, place: :water(name.start), layer: Int(name) })
  Game { frogs, first, turns_taken: 0 }
}

pub fn Game.frog(self, name: Name) -> Frog {
  claim result.name == name and @frogs.has(result)

  @frogs[Int(name)]
}

pub fn Game.turn(self) -> Side {
  claim (result == @first) == (@turns_taken % 2 == 0)

  if @turns_taken % 2 == 0 { @first } else { @first.rival() }
}

// This counts the turn that's being played.
pub fn Game.turns_left(self, side: Side) -> Int {
  // The sides share what's left, and an odd turn goes to the side that's about to play.
  spec left = 32 - @turns_taken
  claim result == left / 2 + (if side == @turn() { left % 2 } else { 0 })

  taken = if side == @first { (@turns_taken + 1) / 2 } else { @turns_taken / 2 }
  turns_each - taken
}

pub fn Game.is_free(self, name: Name) -> Bool { @frog(name).is_free(@frogs) }

pub fn Game.can_move(self, side: Side) -> Bool {
  @frogs.any(frog => frog.name.side == side and frog.is_free(@frogs))
}

pub fn Game.is_sundown(self) -> Bool { @turns_taken == 2 * turns_each }

pub fn Game.is_over(self) -> Bool {
  @is_sundown() or not (@can_move(:green) or @can_move(:orange))
}

pub fn Game.may_hop(self, name: Name) -> Bool {
  not @is_over() and name.side == @turn() and @is_free(name)
}

pub fn Game.must_pass(self) -> Bool {
  claim result == (not @is_over() and every name: Name { not @may_hop(name) })

  not @is_over() and not @can_move(@turn())
}

// Moves a frog to where its hop ended, which is home if that's on the log, and otherwise on top of
// whatever is there. Returns false if it may not hop.
pub fn Game.hop(edit self, name: Name, to: Spot) -> Bool {
  spec before = old self
  claim result == before.may_hop(name)
  claim if not result { identical(self, before) }

  // Nobody gets out from under another frog, leaves the log or moves out of turn.
  claim if result { not plain.is_covered(before.frog(name), before.frogs) }
  claim if result {
    not before.frog(name).is_home() and name.side == before.turn()
  }

  // The frog is home if it was sent to the log, and otherwise ends up where it was sent.
  claim if result {
    @frog(name).place == if plain.is_within_bark(to.x, to.y) { Place.log } else { :water(to) }
  }

  // It pins every frog that it overlaps there.
  claim if result { not @frog(name).is_pinned(@frogs) }

  claim if result {
    every other in @frogs {
      if other.name != name and @frog(name).overlaps(other) { @frog(name).holds(other) }
    }
  }

  claim @first == before.first
  claim every other: Name { other == name or @frog(other) == before.frog(other) }
  claim if result {
    @turns_taken == before.turns_taken + 1 and @turn() != before.turn()
  }

  // Nobody loses a point, or gains one by another frog's hop.
  claim every side: Side {
    @score(side) - before.score(side)
      == if result and side == name.side and @frog(name).is_home() { 1 } else { 0 }
  }

  if not @may_hop(name) { return false }
  place: Place = if to.is_on_log() { :log } else { :water(to) }
  @frogs[Int(name)] = Frog { name, place, layer: frog_count + @turns_taken }
  @turns_taken += 1
  true
}

// Returns false unless the side whose turn it is has to pass.
pub fn Game.pass(edit self) -> Bool {
  spec before = old self
  claim result == (not before.is_over() and every name: Name { not before.may_hop(name) })
  claim if not result { identical(self, before) }
  claim @frogs == before.frogs and @first == before.first
  claim if result {
    @turns_taken == before.turns_taken + 1 and @turn() != before.turn()
  }

  if not @must_pass() { return false }
  @turns_taken += 1
  true
}

pub fn Game.score(self, side: Side) -> Int {
  claim result == plain.home_count(@frogs, side)

  @frogs.count(frog => frog.name.side == side and frog.is_home())
}

pub fn Game.pinned_count(self, side: Side) -> Int {
  claim result == plain.covered_count(@frogs, side)

  @frogs.count(frog => frog.name.side == side and frog.is_pinned(@frogs))
}

// The side with more frogs on the log, or else the one with fewer pinned. It's none for a draw.
pub fn Game.leader(self) -> Side? {
  spec lead = plain.home_count(@frogs, :green) - plain.home_count(@frogs, :orange)
  spec extra_pinned = plain.covered_count(@frogs, :green) - plain.covered_count(@frogs, :orange)
  claim (result == :green) == (lead > 0 or (lead == 0 and extra_pinned < 0))
  claim (result == :orange) == (lead < 0 or (lead == 0 and extra_pinned > 0))

  green = (@score(:green), -@pinned_count(:green))
  orange = (@score(:orange), -@pinned_count(:orange))
  if green == orange { return none }
  if green > orange { Side.green } else { Side.orange }
}

// This says who may hop in plain measurements, so a slip in `overlaps` or `holds` can't hide.
pub proof fn only_an_uncovered_frog_hops(game: Game, name: Name) {
  spec frog = game.frog(name)
  claim game.may_hop(name)
    == (game.turns_taken < 32
      and name.side == game.turn()
      and frog.place is :water(_)
      and not plain.is_covered(frog, game.frogs))
}

// However tangled the piles are, some frog is on top. So they never bring the game to a stop.
pub proof fn ends_only_at_sundown_or_with_everyone_home(game: Game) {
  claim game.is_over() == (game.turns_taken == 32 or game.frogs.all(frog => frog.place is :log))

  if game.frogs.find_where(frog => not frog.is_home()) is some(at) { someone_is_free(game, at) }
}

// This climbs from a frog in the water to the top of its pile.
proof fn someone_is_free(game: Game, at: Int) {
  require 0 <= at < game.frogs.size and not game.frogs[at].is_home()
  claim game.can_move(:green) or game.can_move(:orange)
  decreases frog_count + game.turns_taken - game.frogs[at].layer

  if game.frogs.find_where(other => other.holds(game.frogs[at])) is some(above) {
    someone_is_free(game, above)
  }
}
