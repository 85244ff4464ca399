// Which noises a hop makes, after the snap that begins it.
import ./game { Game }
import ./hops { Hop }
import ./piles

pub type Noise = snap | splash | wave | knock | croak | home | finale

pub fn at_touchdown(hop: Hop) -> Noise {
  if hop.touchdown.is_on_log() { return :knock }
  if hop.makes_splash() { :wave } else { :splash }
}

// `after` is the game as the hop leaves it.
pub fn at_rest(hop: Hop, after: Game) -> Noise? {
  if after.is_over() { return :finale }
  if hop.end.is_on_log() { return :home }
  is_piled = not after.is_free(hop.name) or not piles.hostages(after, hop.name).is_empty()
  if is_piled { :croak } else { none }
}
