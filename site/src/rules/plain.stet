// The rules' words in plain measurements, for claims to use. These share no function or constant
// with the code that they judge, so a slip in the code can't change both.
import ./frogs { Frog, Side }

// A frog is 72 across, and rims that only touch don't overlap.
pub spec fn lies_on(above: Frog, below: Frog) -> Bool {
  above.layer > below.layer
    and above.place is :water(a)
    and below.place is :water(b)
    and (a.x - b.x) * (a.x - b.x) + (a.y - b.y) * (a.y - b.y) < 72 * 72
}

// It makes no difference whose frog is on top, or how many are.
pub spec fn is_covered(frog: Frog, frogs: [Frog]) -> Bool {
  any other in frogs { lies_on(other, frog) }
}

// The log is a rectangle with a disk on each end.
pub spec fn is_within_bark(x: Int, y: Int) -> Bool {
  (380 <= x <= 580 and 102 <= y <= 178)
    or (x - 380) * (x - 380) + (y - 140) * (y - 140) <= 38 * 38
    or (x - 580) * (x - 580) + (y - 140) * (y - 140) <= 38 * 38
}

pub spec fn home_count(frogs: [Frog], side: Side) -> Int {
  frogs.count(frog => frog.name.side == side and frog.place is :log)
}

pub spec fn covered_count(frogs: [Frog], side: Side) -> Int {
  frogs.count(frog => frog.name.side == side and is_covered(frog, frogs))
}
