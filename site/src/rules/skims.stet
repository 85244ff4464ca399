// How the layers change when a skim slips under its friends.
import ./frogs { Frog }
import ./plain

// The frogs with their layers numbered afresh from 0, so that the skimmer is under the friends that
// it overlaps and over the rivals.
pub fn slip_under(frogs: [Frog], skimmer: Frog) -> List<Frog> {
  proved require have_own_layers(frogs)
  claim result.size == frogs.size
  claim every i, frog in result {
    frog.name == frogs[i].name and frog.place == frogs[i].place and 0 <= frog.layer < frogs.size
  }

  claim every i, a in frogs {
    every j, b in frogs { a == b or result[i].layer != result[j].layer }
  }

  // Of two other frogs that overlap, the same one is still on top.
  claim every i, a in frogs {
    every j, b in frogs {
      if a.name != skimmer.name and b.name != skimmer.name and a.holds(b) {
        result[i].layer > result[j].layer
      }
    }
  }

  // The skimmer is over the rivals, and under the friends that they don't keep down.
  claim every i, a in frogs {
    every j, b in frogs {
      if a.name == skimmer.name and b.name.side != skimmer.name.side and b.overlaps(skimmer) {
        result[i].layer > result[j].layer
      }
    }
  }

  claim every i, a in frogs {
    every j, b in frogs {
      if a.name == skimmer.name
          and b.name != skimmer.name
          and b.name.side == skimmer.name.side
          and b.overlaps(skimmer) {
        result[i].layer < result[j].layer
          or plain.is_kept_down(b, frogs.filter(frog => frog.name != skimmer.name), skimmer)
      }
    }
  }

  others = frogs.filter(frog => frog.name != skimmer.name)
  restacked(frogs, skimmer, lifted_over(skimmer, others))
}

// The friends that the skimmer slips under, and whatever is piled on them.
fn lifted_over(skimmer: Frog, others: [Frog]) -> List<Frog> {
  proved require have_own_layers(others)
  claim every frog in result { others.has(frog) }
  claim every below in result {
    every above in others { not above.holds(below) or result.has(above) }
  }

  claim every frog in others {
    if frog.overlaps(skimmer) and frog.name.side != skimmer.name.side { not result.has(frog) }
  }

  claim every frog in others {
    if frog.overlaps(skimmer) and frog.name.side == skimmer.name.side and not result.has(frog) {
      plain.is_kept_down(frog, others, skimmer)
    }
  }

  met = others.filter(frog => frog.overlaps(skimmer))

  // A friend that's beneath one of these rivals can't be over the skimmer too.
  kept_down = with_all_beneath(met.filter(frog => frog.name.side != skimmer.name.side), others)
  with_all_above(met, others.filter(frog => not kept_down.has(frog)))
}

spec fn have_own_layers(frogs: [Frog]) -> Bool {
  every a in frogs {
    every b in frogs { a == b or a.layer != b.layer }
  }
}

// Those of `frogs` that are in `tops`, or that a chain leads down to from one that is.
fn with_all_beneath(tops: [Frog], frogs: [Frog]) -> List<Frog> {
  claim every frog in frogs {
    if tops.has(frog) or frog.is_pinned(result) { result.has(frog) }
  }

  claim every frog in result {
    any top in tops { plain.bears_on(top, frog, frogs) }
  }

  var found = List<Frog>()
  from_the_top = frogs.sorted_by(frog => -frog.layer)
  for done, frog in from_the_top {
    invariant every it in found { from_the_top[..done].has(it) }
    invariant every it in from_the_top[..done] {
      if tops.has(it) or it.is_pinned(found) { found.has(it) }
    }

    invariant every it in found {
      any top in tops { it.layer <= top.layer and plain.bears_on(top, it, frogs) }
    }

    if tops.has(frog) or frog.is_pinned(found) { found.push(frog) }
  }

  found
}

// Those of `frogs` that are in `bottoms`, or that a chain leads up to from one that is.
fn with_all_above(bottoms: [Frog], frogs: [Frog]) -> List<Frog> {
  claim every frog in result { frogs.has(frog) }
  claim every frog in frogs {
    if bottoms.has(frog) or result.any(below => frog.holds(below)) { result.has(frog) }
  }

  var found = List<Frog>()
  from_the_bottom = frogs.sorted_by(frog => frog.layer)
  for done, frog in from_the_bottom {
    invariant every it in from_the_bottom[..done] {
      if bottoms.has(it) or found.any(below => it.holds(below)) { found.has(it) }
    }

    if bottoms.has(frog) or found.any(below => frog.holds(below)) { found.push(frog) }
  }

  found
}

// The lifted frogs go on top, and the skimmer just under them. Otherwise the order stays as it was.
fn restacked(frogs: [Frog], skimmer: Frog, lifted: [Frog]) -> List<Frog> {
  claim result.size == frogs.size
  claim every i, frog in result {
    frog.name == frogs[i].name and frog.place == frogs[i].place and 0 <= frog.layer < frogs.size
  }

  claim every i, a in frogs {
    every j, b in frogs {
      if height(a, skimmer, lifted) < height(b, skimmer, lifted) {
        result[i].layer < result[j].layer
      }
    }
  }

  stack = frogs.sorted_by(frog => height(frog, skimmer, lifted))
  frogs.map(frog => Frog { ..frog, layer: stack.find(frog) else panic("every frog is stacked") })
}

// Frogs are stacked in the order of this key, in which false comes before true.
fn height(frog: Frog, skimmer: Frog, lifted: [Frog]) -> (Bool, Bool, Int) {
  (lifted.has(frog), frog.name == skimmer.name, frog.layer)
}
