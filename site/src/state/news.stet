// What the last turn did, if it was played in this tab.
import ../rules/frogs { Side }
import ../rules/game { Game }
import ../rules/hops { Hop, Wash }
import ../rules/words

pub var latest = ""

pub fn tell_of_hop(before: Game, after: Game, hop: Hop, washes: [Wash]) {
  @latest = if hop.makes_splash() {
    words.splash_news(before, after, hop.name, washes.map(wash => wash.name))
  } else {
    words.hop_news(before, after, hop.name)
  }
}

pub fn tell_of_pass(side: Side) { @latest = "{side.title} had to pass." }

pub fn clear() { @latest = "" }
