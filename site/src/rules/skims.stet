// How the layers change when a skim slips under its friends.
import ./frogs { Frog }

// The frogs with their layers numbered afresh from 0, so that the skimmer is under the friends that
// it overlaps and over the rivals.
pub fn slip_under(frogs: [Frog], skimmer: Frog) -> List<Frog> {
  others = frogs.filter(frog => frog.name != skimmer.name).sorted_by(frog => frog.layer)
  met = others.filter(frog => frog.overlaps(skimmer))

  // A friend that's beneath one of those rivals can't be over the skimmer too.
  kept_down =
    with_chains(met.filter(frog => frog.name.side != skimmer.name.side), others.reversed())

  // The other friends are lifted, along with whatever is piled on them.
  lifted = with_chains(met.filter(frog => not kept_down.has(frog)), others)
  stack = others.filter(frog => not lifted.has(frog)) + [skimmer] + lifted
  frogs.map(frog => Frog { ..frog, layer: stack.find(frog) else panic("every frog is stacked") })
}

// The frogs of `starts`, and each frog that overlaps an earlier one of the result. Going up the
// layers, that adds all that's piled on them, and going down, all that they're piled on.
fn with_chains(starts: [Frog], in_order: [Frog]) -> List<Frog> {
  var found = List<Frog>()
  for frog in in_order {
    if starts.has(frog) or found.any(earlier => earlier.overlaps(frog)) { found.push(frog) }
  }

  found
}
