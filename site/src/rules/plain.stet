// The rules' words in plain measurements, for claims to use. These share no function or constant
// with the code that they judge, so a slip in the code can't change both.
import ./frogs { Frog, Name, Side }

// A frog is 72 across, and rims that only touch don't overlap.
pub spec fn lies_on(above: Frog, below: Frog) -> Bool {
  above.layer > below.layer
    and above.place is :water(a)
    and below.place is :water(b)
    and (a.x - b.x) * (a.x - b.x) + (a.y - b.y) * (a.y - b.y) < 72 * 72
}

// It makes no difference whose frog is on top, or how many are.
pub spec fn is_covered(frog: Frog, frogs: [Frog]) -> Bool {
  any other in frogs { lies_on(other, frog) }
}

// Whether either frog would lie on the other, whatever their layers are.
pub spec fn meets(frog: Frog, other: Frog) -> Bool {
  frog.place is :water(a)
    and other.place is :water(b)
    and (a.x - b.x) * (a.x - b.x) + (a.y - b.y) * (a.y - b.y) < 72 * 72
}

// Whether `frog` is `top`, or a chain of frogs that lie on each other leads down to it from `top`.
pub spec fn bears_on(top: Frog, frog: Frog, frogs: [Frog]) -> Bool {
  decreases top.layer - frog.layer

  frog == top or any above in frogs {
    lies_on(above, frog) and above.layer <= top.layer and bears_on(top, above, frogs)
  }
}

// Whether one of the rivals that the skimmer meets bears on the frog.
pub spec fn is_kept_down(frog: Frog, others: [Frog], skimmer: Frog) -> Bool {
  any rival in others {
    rival.name.side != skimmer.name.side and meets(rival, skimmer) and bears_on(rival, frog, others)
  }
}

pub spec fn squared_gap(frog: Frog, x: Int, y: Int) -> Int {
  if frog.place is :water(spot) {
    (spot.x - x) * (spot.x - x) + (spot.y - y) * (spot.y - y)
  } else {
    0
  }
}

// Whether a flop onto this point washes the frog. The flopper is in the air, and covers nobody.
pub spec fn is_washed(frog: Frog, frogs: [Frog], flopper: Name, x: Int, y: Int) -> Bool {
  not is_within_bark(x, y)
    and frog.name != flopper
    and frog.place is :water(_)
    and squared_gap(frog, x, y) < 120 * 120
    and not (any other in frogs { other.name != flopper and lies_on(other, frog) })
}

// Whether `a` is to end under `b`, if a splash at this point washes both.
pub spec fn ends_lower(a: Frog, b: Frog, x: Int, y: Int) -> Bool {
  squared_gap(a, x, y) > squared_gap(b, x, y)
    or (squared_gap(a, x, y) == squared_gap(b, x, y) and a.layer < b.layer)
}

// The log is a rectangle with a disk on each end.
pub spec fn is_within_bark(x: Int, y: Int) -> Bool {
  (380 <= x <= 580 and 102 <= y <= 178)
    or (x - 380) * (x - 380) + (y - 140) * (y - 140) <= 38 * 38
    or (x - 580) * (x - 580) + (y - 140) * (y - 140) <= 38 * 38
}

pub spec fn home_count(frogs: [Frog], side: Side) -> Int {
  frogs.count(frog => frog.name.side == side and frog.place is :log)
}

pub spec fn covered_count(frogs: [Frog], side: Side) -> Int {
  frogs.count(frog => frog.name.side == side and is_covered(frog, frogs))
}
