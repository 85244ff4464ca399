// The sentences that tell the story of a game.
import ./frogs { Name }
import ./game { Game }
import ./piles
import ./pond

// As in "Basil, Dill and Fern".
pub fn listed(names: [Name]) -> Text {
  last = names.last() else return ""
  if names.size == 1 { return last.title }
  "{names[..names.size - 1].map(name => name.title).join(", ")} and {last.title}"
}

// A sentence such as " Basil and Dill are free.", to follow another. It's empty if it names nobody.
fn remark(names: [Name], state: Str) -> Text {
  match names.size {
    0 => ""
    1 => " {listed(names)} is {state}."
    else => " {listed(names)} are {state}."
  }
}

fn freed(before: Game, after: Game) -> List<Name> {
  Name.all.filter(name => after.is_free(name) and not before.is_free(name))
}

// What a frog's hop did.
pub fn hop_news(before: Game, after: Game, name: Name) -> Text {
  frog = after.frog(name)
  held = piles.hostages(after, name)
  holders = piles.holders(after, name)

  landing = if frog.is_home() {
    "reaches the log!"
  } else if not holders.is_empty() {
    "slips under {listed(holders)}"
      + if held.is_empty() { "." } else { ", and sits on {listed(held)}." }
  } else if not held.is_empty() {
    "sits on {listed(held)}."
  } else if frog.spot() is some(spot)
      and pond.distance_to_log(spot.point()) < F64(pond.frog_radius) {
    "touches the log, but isn't on it."
  } else {
    "stops in open water."
  }

  "{name.title} {landing}" + remark(freed(before, after), "free")
}

// What a flop into the water did. A frog that it lets go may be dizzy, so it isn't called free.
pub fn splash_news(before: Game, after: Game, name: Name, washed: [Name]) -> Text {
  held = piles.hostages(after, name)
  splash = if washed.is_empty() { "washes nobody" } else { "washes {listed(washed)} away" }
  deeds = if held.is_empty() { "and {splash}" } else { "{splash}, and sits on {listed(held)}" }
  "{name.title} flops, {deeds}."
    + remark(freed(before, after), "no longer pinned")
    + remark(after.dizzy, "dizzy")
}

// Why the side whose turn it is has to pass.
pub fn pass_notice(game: Game) -> Text {
  side = game.turn()
  team = game.frogs.filter(frog => frog.name.side == side)
  if team.all(frog => frog.is_home()) { return "{side.title} has every frog home, and passes." }
  if game.can_move(side) { return "{side.title} is too dizzy to hop, and passes." }
  "{side.title} has no free frog, and passes."
}

// Why a finished game ended, and how it was decided.
pub fn explanation(game: Game) -> Text {
  ending = if game.is_sundown() { "The sun has set." } else { "Neither side can move." }
  "{ending} {decision(game)}"
}

fn decision(game: Game) -> Text {
  level = "It's {game.score(:green)} each on the log"
  winner = game.leader() else return "{level}, and {game.pinned_count(:green)} each pinned."
  loser = winner.rival()
  if game.score(winner) == game.score(loser) {
    pins = "{game.pinned_count(winner)} to {game.pinned_count(loser)}"
    return "{level}, but {winner.title} has fewer frogs pinned: {pins}."
  }

  frogs = game.score(winner).with_noun("frog", "frogs")
  "{winner.title} has {frogs} on the log, and {loser.title} has {game.score(loser)}."
}
