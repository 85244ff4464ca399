// The twelve frogs, and who is holding down whom.
import json { Json }
import ./plain
import ./pond { Spot }

pub table Side | title: Str {
  green        | "Green"
  orange       | "Orange"
}

pub Side is Json

pub fn Side.rival(self) -> Side {
  if self == :green { :orange } else { :green }
}

// The frogs start in two camps, each the mirror image of the other. No two
// names begin with the same letter, since that's what a frog wears on its back.
pub table Name | title: Str | side: Side | start: Spot {
  basil        | "Basil"    | :green     | Spot { x: 99, y: 578 }
  clover       | "Clover"   | :green     | Spot { x: 172, y: 534 }
  dill         | "Dill"     | :green     | Spot { x: 181, y: 637 }
  fern         | "Fern"     | :green     | Spot { x: 253, y: 586 }
  kale         | "Kale"     | :green     | Spot { x: 272, y: 681 }
  sage         | "Sage"     | :green     | Spot { x: 342, y: 621 }
  amber        | "Amber"    | :orange    | Spot { x: 618, y: 621 }
  ginger       | "Ginger"   | :orange    | Spot { x: 688, y: 681 }
  mango        | "Mango"    | :orange    | Spot { x: 707, y: 586 }
  peach        | "Peach"    | :orange    | Spot { x: 779, y: 637 }
  rusty        | "Rusty"    | :orange    | Spot { x: 788, y: 534 }
  tango        | "Tango"    | :orange    | Spot { x: 861, y: 578 }
}

pub Name is Json

pub fn Name.letter(self) -> Text { @title.first_bytes(1) }

claim every side: Side { Name.all.count(name => name.side == side) == 6 }

// A frog on the log is home. It's out of the water, where it can neither pin nor be pinned.
pub type Place = water(Spot) | log
pub Place is Json

// Where two frogs overlap, the one with the higher `layer` is on top.
pub data Frog { key name: Name, place: Place, layer: Int }
pub Frog is Json

pub fn Frog.is_home(self) -> Bool { @place is :log }

pub fn Frog.spot(self) -> Spot? {
  if @place is :water(spot) { spot } else { none }
}

// A frog that's home has no spot, and so no distance from anything. Leave it out before measuring.
pub fn Frog.spot_in_water(self) -> Spot {
  require not @is_home()

  @spot() else never
}

pub fn Frog.overlaps(self, other: Frog) -> Bool {
  :water(here) = @place else return false
  :water(there) = other.place else return false
  here.overlaps(there)
}

// Whether this frog overlaps the other from above. It holds a friend down as firmly as a rival.
pub fn Frog.holds(self, other: Frog) -> Bool {
  claim result == plain.lies_on(self, other)

  @layer > other.layer and @overlaps(other)
}

pub fn Frog.is_pinned(self, frogs: [Frog]) -> Bool {
  claim result == plain.is_covered(self, frogs)

  frogs.any(other => other.holds(self))
}

// Whether the frog could hop, if it were its side's turn.
pub fn Frog.is_free(self, frogs: [Frog]) -> Bool { not @is_home() and not @is_pinned(frogs) }

// In a chain of any length in which each frog holds down the next, the last never holds the first.
pub proof fn layers_have_no_cycle(chain: [Frog]) {
  require chain.size > 0
  require every i in 1..chain.size { chain[i - 1].holds(chain[i]) }
  claim chain[chain.size - 1].layer <= chain[0].layer
  claim not chain[chain.size - 1].holds(chain[0])

  if chain.size > 1 { layers_have_no_cycle(chain[1..]) }
}
