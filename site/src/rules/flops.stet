// Who a flop's splash washes.
import ./frogs { Frog, Name }
import ./game { Game, frog_count }
import ./plain
import ./pond { Spot, splash_reach }

// The frogs that are washed if this one flops onto a spot, in the order that they'll lie in, from
// the bottom up.
pub fn washed_by(game: Game, flopper: Name, at: Spot) -> List<Frog> {
  claim every frog: Frog {
    result.has(frog)
      == (game.frogs.has(frog) and plain.is_washed(frog, game.frogs, flopper, at.x, at.y))
  }

  claim every j in 0..result.size {
    every i in 0..j { plain.ends_lower(result[i], result[j], at.x, at.y) }
  }

  claim result.size <= frog_count

  if at.is_on_log() { return [] }

  // The flopper is in the air, where it covers nobody.
  others = game.frogs.filter(frog => frog.name != flopper and not frog.is_home())
  others
    .filter(
      frog => distance_squared(frog, at) < splash_reach * splash_reach and frog.is_free(others)
    )
    .sorted_by(frog => (-distance_squared(frog, at), frog.layer))
}

fn distance_squared(frog: Frog, at: Spot) -> Int { frog.spot_in_water().distance_squared(at) }
