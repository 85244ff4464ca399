// A game: whose turn it is, what they may do, when it ends and who has won.
import json { Json }
import ./flops
import ./frogs { Frog, Name, Place, Side }
import ./plain
import ./pond { Spot }
import ./skims

pub const frog_count = 12

// The sun sets after this many turns each. Without that, every frog would get home in the end.
pub const turns_each = 16

pub type TurnCount = Int where 0 <= it <= 2 * turns_each

pub const flops_each = 2

pub type FlopCount = Int where 0 <= it <= flops_each

// A game that was saved before there were flops gets the defaults.
pub type Game {
  pub readonly frogs: List<Frog>,
  pub readonly first: Side,
  pub readonly turns_taken: TurnCount,
  green_flops_left: FlopCount = flops_each,
  orange_flops_left: FlopCount = flops_each,
  // The frogs that can't hop on this turn, since the last one's splash washed them.
  pub readonly dizzy: List<Name> = [],
}
  // Every frog is there exactly once, in the order of the names.
  claim @frogs.size == frog_count
  claim every i, frog in @frogs { Int(frog.name) == i }
  // No two frogs share a layer, so of two that overlap, one is always on top.
  // allow(slow-guard): There are only twelve frogs.
  claim every i, a in @frogs {
    every j, b in @frogs { i == j or a.layer != b.layer }
  }
  claim every frog in @frogs {
    0 <= frog.layer < layers_used(@turns_taken, @green_flops_left, @orange_flops_left)
  }
  // A frog whose middle is on the log is home, so it's never in the water there.
  claim every frog in @frogs {
    if frog.place is :water(spot) { not spot.is_on_log() }
  }
  // Only the side that's about to play has dizzy frogs, so no dizziness outlasts that turn.
  claim every name in @dizzy { (name.side == @first) == (@turns_taken % 2 == 0) }
  claim every name in @dizzy { not @frogs[Int(name)].is_home() }
  // No flop is ever given back, so no side makes more than two.
  claim every method {
    @green_flops_left <= old @green_flops_left and @orange_flops_left <= old @orange_flops_left
  }
  // Only a flop costs a flop, or ends a turn with a frog dizzy.
  claim every pub method except [flop] {
    (@turns_taken == old @turns_taken or @dizzy.is_empty())
      and every side: Side { @flops_left(side) == (old self).flops_left(side) }
  }

pub Game is Json

pub fn Game.new(first: Side) -> Game {
  claim result.first == first and result.turns_taken == 0
  claim result.dizzy.is_empty() and every side: Side { result.flops_left(side) == 2 }
  claim every frog in result.frogs {
    frog.place == :water(frog.name.start) and not plain.is_covered(frog, result.frogs)
  }

  frogs = Name.all.map(name => Frog { name, place: :water(name.start), layer: first_layer(name) })
  Game { frogs, first, turns_taken: 0 }
}

// A splash can keep two frogs' order, so each camp is the other's mirror image in its layers too.
// The names run from the left bank to the right. Green's camp is stacked from its bank inward, and
// then Orange's is.
fn first_layer(name: Name) -> Int {
  from_right_bank = frog_count - 1 - Int(name)
  if name.side == :green { Int(name) } else { frog_count / 2 + from_right_bank }
}

pub fn Game.frog(self, name: Name) -> Frog {
  claim result.name == name and @frogs.has(result)

  @frogs[Int(name)]
}

pub fn Game.turn(self) -> Side {
  claim (result == @first) == (@turns_taken % 2 == 0)

  if @turns_taken % 2 == 0 { @first } else { @first.rival() }
}

// This counts the turn that's being played.
pub fn Game.turns_left(self, side: Side) -> Int {
  // The sides share what's left, and an odd turn goes to the side that's about to play.
  spec left = 32 - @turns_taken
  claim result == left / 2 + (if side == @turn() { left % 2 } else { 0 })

  taken = if side == @first { (@turns_taken + 1) / 2 } else { @turns_taken / 2 }
  turns_each - taken
}

pub fn Game.flops_left(self, side: Side) -> FlopCount {
  if side == :green { @green_flops_left } else { @orange_flops_left }
}

// A turn uses up one layer, and a flop one more for each frog there is. This takes a game's fields,
// since a claim that called its methods wouldn't be checked as a save is loaded.
fn layers_used(turns_taken: TurnCount, green_left: FlopCount, orange_left: FlopCount) -> Int {
  flops_made = 2 * flops_each - green_left - orange_left
  frog_count + turns_taken + frog_count * flops_made
}

// This is above every frog.
fn Game.next_layer(self) -> Int {
  layers_used(@turns_taken, @green_flops_left, @orange_flops_left)
}

pub fn Game.is_free(self, name: Name) -> Bool { @frog(name).is_free(@frogs) }

// A dizzy frog counts, since it only has to wait a turn.
pub fn Game.can_move(self, side: Side) -> Bool {
  @frogs.any(frog => frog.name.side == side and frog.is_free(@frogs))
}

pub fn Game.is_sundown(self) -> Bool { @turns_taken == 2 * turns_each }

pub fn Game.is_over(self) -> Bool {
  @is_sundown() or not (@can_move(:green) or @can_move(:orange))
}

pub fn Game.may_hop(self, name: Name) -> Bool {
  not @is_over() and name.side == @turn() and @is_free(name) and not @dizzy.has(name)
}

pub fn Game.may_flop(self, name: Name) -> Bool { @may_hop(name) and @flops_left(name.side) > 0 }

pub fn Game.must_pass(self) -> Bool {
  claim result == (not @is_over() and every name: Name { not @may_hop(name) })

  not @is_over() and not Name.all.any(name => @may_hop(name))
}

// A turn is played by `lob_or_leap`, `skim`, `flop` or `pass`. Each of them hands the turn over, or
// else is refused and changes nothing.
spec fn hands_over_if(is_played: Bool, before: Game, after: Game) -> Bool {
  if not is_played { return identical(after, before) }
  after.first == before.first
    and after.turns_taken == before.turns_taken + 1
    and after.turn() != before.turn()
}

// This holds of every hop. The frog is home if it was sent to the log, and otherwise ends up where
// it was sent. Nobody loses a point, or gains one by another frog's hop.
spec fn lands_and_scores(before: Game, after: Game, name: Name, to: Spot) -> Bool {
  is_home = plain.is_within_bark(to.x, to.y)
  after.frog(name).place == (if is_home { Place.log } else { :water(to) }) and every side: Side {
    after.score(side) - before.score(side) == if is_home and side == name.side { 1 } else { 0 }
  }
}

fn Game.end_turn(edit self) {
  @dizzy = []
  @turns_taken += 1
}

// Ends the turn, with the frog where it was sent and above all the others.
fn Game.end_hop(edit self, name: Name, to: Spot) {
  place: Place = if to.is_on_log() { :log } else { :water(to) }
  frog = Frog { name, place, layer: @next_layer() }
  @end_turn()
  @frogs[Int(name)] = frog
}

// A lob or a leap ends on top of whatever is there. Returns false if the frog may not hop.
pub fn Game.lob_or_leap(edit self, name: Name, to: Spot) -> Bool {
  spec before = old self
  claim result == before.may_hop(name)
  claim hands_over_if(result, before, self)
  claim if result { lands_and_scores(before, self, name, to) }

  // Nobody gets out from under another frog, leaves the log, or hops out of turn or while dizzy.
  claim if result { not plain.is_covered(before.frog(name), before.frogs) }
  claim if result {
    not before.frog(name).is_home() and name.side == before.turn() and not before.dizzy.has(name)
  }

  // It pins every frog that it overlaps, and changes nothing else about them.
  claim if result { not @frog(name).is_pinned(@frogs) }
  claim if result {
    every other in @frogs {
      if other.name != name and @frog(name).overlaps(other) { @frog(name).holds(other) }
    }
  }

  claim every other: Name { other == name or @frog(other) == before.frog(other) }

  if not @may_hop(name) { return false }
  @end_hop(name, to)
  true
}

// A skim ends under the friends that are there. Returns false if the frog may not hop.
pub fn Game.skim(edit self, name: Name, to: Spot) -> Bool {
  spec before = old self
  claim result == before.may_hop(name)
  claim hands_over_if(result, before, self)
  claim if result { lands_and_scores(before, self, name, to) }

  // It moves no other frog, and never changes who lies on whom among them.
  claim every other: Name {
    other == name or @frog(other).place == before.frog(other).place
  }

  claim every a: Name {
    every b: Name {
      a == name
        or b == name
        or plain.lies_on(@frog(a), @frog(b)) == plain.lies_on(before.frog(a), before.frog(b))
    }
  }

  // It ends on top of every rival that it overlaps.
  claim if result {
    every rival: Name {
      if rival.side != name.side and plain.meets(@frog(rival), @frog(name)) {
        plain.lies_on(@frog(name), @frog(rival))
      }
    }
  }

  // It ends under every friend that it overlaps, unless that would make a cycle.
  spec others = before.frogs.filter(frog => frog.name != name)
  claim if result {
    every friend: Name {
      if friend != name and friend.side == name.side and plain.meets(@frog(friend), @frog(name)) {
        plain.lies_on(@frog(friend), @frog(name))
          or plain.is_kept_down(before.frog(friend), others, @frog(name))
      }
    }
  }

  // It never pins a friend that nobody else was pinning.
  claim if result {
    every friend: Name {
      if friend.side == name.side and plain.lies_on(@frog(name), @frog(friend)) {
        plain.is_covered(before.frog(friend), others)
      }
    }
  }

  if not @may_hop(name) { return false }
  @end_hop(name, to)
  skimmer = @frog(name)

  // `slip_under` makes its claims of these frogs, and the others among them are as they were.
  spec landed = @frogs
  prove landed.filter(frog => frog.name != name) == others

  // Most skims meet no friend, and the opponents try out hundreds for each move.
  if @frogs.any(
    frog => frog.name != name and frog.name.side == name.side and frog.overlaps(skimmer)
  ) {
    @frogs = skims.slip_under(@frogs, skimmer)
  }

  // Those claims go by a frog's position in the list, so these say the same by its name.
  prove every other: Name { @frog(other).place == landed[Int(other)].place }
  prove every a: Name {
    every b: Name {
      if a != name and b != name and before.frog(a).holds(before.frog(b)) {
        @frog(a).layer > @frog(b).layer
      }
    }
  }

  true
}

spec fn is_washed(game: Game, name: Name, flopper: Name, at: Spot) -> Bool {
  plain.is_washed(game.frog(name), game.frogs, flopper, at.x, at.y)
}

// A flop also moves each frog of `flops.washed_by` to the spot that has its position in `stops`.
// Returns false if the frog may not flop.
pub fn Game.flop(edit self, name: Name, to: Spot, stops: [Spot]) -> Bool {
  require stops.size == flops.washed_by(self, name, to).size
  require stops.all(stop => not stop.is_on_log())
  spec before = old self
  claim result == (before.may_hop(name) and before.flops_left(name.side) > 0)
  claim hands_over_if(result, before, self)
  claim if result { lands_and_scores(before, self, name, to) }

  // It costs its side one flop, whatever it hits.
  claim every side: Side {
    before.flops_left(side) - @flops_left(side) == if result and side == name.side { 1 } else { 0 }
  }

  // The flopper ends on top of every frog.
  claim if result {
    every other: Name { other == name or @frog(other).layer < @frog(name).layer }
  }

  // Each washed frog goes to its stop, and every other frog stays as it was.
  claim if result {
    every i, frog in flops.washed_by(before, name, to) {
      @frog(frog.name).place == :water(stops[i])
    }
  }

  claim every other: Name {
    other == name or is_washed(before, other, name, to) or @frog(other) == before.frog(other)
  }

  // A washed frog ends above all that stayed put, and above one that was washed from further off.
  claim if result {
    every a: Name {
      every b: Name {
        if a != name
            and is_washed(before, b, name, to)
            and (not is_washed(before, a, name, to)
              or plain.ends_lower(before.frog(a), before.frog(b), to.x, to.y)) {
          @frog(a).layer < @frog(b).layer
        }
      }
    }
  }

  // The washed rivals are dizzy, and nobody else is.
  claim if result {
    every other: Name {
      @dizzy.has(other) == (other.side != name.side and is_washed(before, other, name, to))
    }
  }

  // A splash never moves a frog that's home or under any frog but the flopper.
  claim every frog in before.frogs {
    if frog.is_home()
        or (any above in before.frogs { above.name != name and plain.lies_on(above, frog) }) {
      @frog(frog.name) == frog
    }
  }

  if not @may_flop(name) { return false }
  washed = flops.washed_by(self, name, to).map(frog => frog.name)

  // No name comes twice, so `find` gives each washed frog its own stop and layer.
  prove every j in 0..washed.size {
    every i in 0..j { washed[i] != washed[j] }
  }

  prove every i, other in washed { washed.find(other) == i }

  // What's claimed of the washed frogs, and of their order, holds of their names too.
  prove every i, other in washed { flops.washed_by(before, name, to)[i] == before.frog(other) }
  prove every other: Name { washed.has(other) == is_washed(before, other, name, to) }
  prove every i, a in washed {
    every j, b in washed {
      i < j or not plain.ends_lower(before.frog(a), before.frog(b), to.x, to.y)
    }
  }

  // Spending the flop makes room for the washed frogs' layers, below the one that the flopper gets.
  bottom = @next_layer()
  if name.side == :green { @green_flops_left -= 1 } else { @orange_flops_left -= 1 }
  @frogs = @frogs.map(frog => match washed.find(frog.name) {
    some(i) => Frog { ..frog, place: :water(stops[i]), layer: bottom + i }
    none => frog
  })

  @end_hop(name, to)
  @dizzy = washed.filter(other => other.side != name.side)

  // The washed frogs are stacked in their order, and the rest are as they were, below them all.
  prove every i, other in washed { @frog(other).layer == bottom + i }
  prove every other: Name {
    other == name or washed.has(other) or @frog(other) == before.frog(other)
  }

  prove every other: Name { before.frog(other).layer < bottom }

  // A frog that's covered or home isn't washed, so only the flopper can have changed the score.
  prove every frog in before.frogs { before.frog(frog.name) == frog }
  prove every i in 0..frog_count {
    i == Int(name) or @frogs[i].is_home() == before.frogs[i].is_home()
  }

  true
}

// Returns false unless the side whose turn it is has to pass.
pub fn Game.pass(edit self) -> Bool {
  spec before = old self
  claim result == (not before.is_over() and every name: Name { not before.may_hop(name) })
  claim hands_over_if(result, before, self)
  claim @frogs == before.frogs

  if not @must_pass() { return false }
  @end_turn()
  true
}

pub fn Game.score(self, side: Side) -> Int {
  claim result == plain.home_count(@frogs, side)

  @frogs.count(frog => frog.name.side == side and frog.is_home())
}

pub fn Game.pinned_count(self, side: Side) -> Int {
  claim result == plain.covered_count(@frogs, side)

  @frogs.count(frog => frog.name.side == side and frog.is_pinned(@frogs))
}

// The side with more frogs on the log, or else the one with fewer pinned. It's none for a draw.
pub fn Game.leader(self) -> Side? {
  spec lead = plain.home_count(@frogs, :green) - plain.home_count(@frogs, :orange)
  spec extra_pinned = plain.covered_count(@frogs, :green) - plain.covered_count(@frogs, :orange)
  claim (result == :green) == (lead > 0 or (lead == 0 and extra_pinned < 0))
  claim (result == :orange) == (lead < 0 or (lead == 0 and extra_pinned > 0))

  green = (@score(:green), -@pinned_count(:green))
  orange = (@score(:orange), -@pinned_count(:orange))
  if green == orange { return none }
  if green > orange { Side.green } else { Side.orange }
}

// This says who may hop in plain measurements, so a slip in `overlaps` or `holds` can't hide.
pub proof fn only_an_uncovered_frog_hops(game: Game, name: Name) {
  spec frog = game.frog(name)
  claim game.may_hop(name)
    == (game.turns_taken < 32
      and name.side == game.turn()
      and frog.place is :water(_)
      and not plain.is_covered(frog, game.frogs)
      and not game.dizzy.has(name))
}

// However tangled the piles are, some frog is on top. So they never bring the game to a stop.
pub proof fn ends_only_at_sundown_or_with_everyone_home(game: Game) {
  claim game.is_over() == (game.turns_taken == 32 or game.frogs.all(frog => frog.place is :log))

  if game.frogs.find_where(frog => not frog.is_home()) is some(at) { someone_is_free(game, at) }
}

// This climbs from a frog in the water to the top of its pile.
proof fn someone_is_free(game: Game, at: Int) {
  require 0 <= at < game.frogs.size and not game.frogs[at].is_home()
  claim game.can_move(:green) or game.can_move(:orange)
  decreases game.next_layer() - game.frogs[at].layer

  if game.frogs.find_where(other => other.holds(game.frogs[at])) is some(above) {
    someone_is_free(game, above)
  }
}
