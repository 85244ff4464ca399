// Whole games in a crowded pond, with and without skims, against a model of the flop's rules and
// against their mirror images.
import random { Rng }
import ./examples { at, make, mirrored }
import ./frogs { Side }
import ./hops { Aim, Move }

// The model has no layers. It lists the frogs that are in the water, from the bottom up.
data Swimmer { name: Name, x: Int, y: Int }

fn squared_gap(a: Swimmer, b: Swimmer) -> Int { (a.x - b.x).pow(2) + (a.y - b.y).pow(2) }

fn is_covered(stack: [Swimmer], position: Int) -> Bool {
  stack[position + 1..].any(above => squared_gap(above, stack[position]) < 72 * 72)
}

fn stack_of(game: Game) -> List<Swimmer> {
  game.frogs
    .sorted_by(frog => frog.layer)
    .filter_map(frog => frog.spot().map(spot => Swimmer { name: frog.name, x: spot.x, y: spot.y }))
}

// The frogs that stay put and those that are washed, each from the bottom up.
fn parted(stack: [Swimmer], flopper: Swimmer) -> (List<Swimmer>, List<Swimmer>) {
  others = stack.filter(it => it.name != flopper.name)
  var staying = List<Swimmer>(), washed = List<Swimmer>()
  for i, frog in others {
    gap = squared_gap(frog, flopper)
    if gap >= 120 * 120 or is_covered(others, i) {
      staying.push(frog)
    } else {
      washed.insert(washed.count(it => squared_gap(it, flopper) >= gap), frog)
    }
  }

  (staying, washed)
}

// A frog with room goes exactly 90. One that may bounce goes no further, and stays in the water.
fn expect_washed(from: Swimmer, to: Swimmer, flopper: Swimmer, aim: Int) {
  expect to.name == from.name and squared_gap(from, to) <= 91 * 91
  bearing = if squared_gap(from, flopper) == 0 {
    F64(aim).to_radians()
  } else {
    F64(from.x - flopper.x).atan2(F64(flopper.y - from.y))
  }

  (x, y) = (F64(from.x) + 90.0 * bearing.sin(), F64(from.y) - 90.0 * bearing.cos())
  if 64.0 <= x <= 896.0 and 214.0 <= y <= 736.0 and from.y >= 214 {
    expect F64(to.x).is_near(x, 0.500001) and F64(to.y).is_near(y, 0.500001)
  }
}

fn expect_splash(before: Game, after: Game, flopper: Swimmer, aim: Int) {
  (staying, washed) = parted(stack_of(before), flopper)
  stack = stack_of(after)
  expect stack.size == staying.size + washed.size + 1
  expect stack[..staying.size] == staying and stack.last() == flopper
  for i, frog in washed { expect_washed(frog, stack[staying.size + i], flopper, aim) }
  for name in Name.all {
    is_rival = name.side != flopper.name.side
    expect after.dizzy.has(name) == (is_rival and washed.any(frog => frog.name == name))
  }
}

fn twin(name: Name) -> Name {
  Name.all.first_where(other => other.start == mirrored(name.start)) else panic("no twin")
}

// The frogs gather on a coarse grid, so that they're often as near as each other, or just beneath.
fn gathering_spot(corner: Spot, edit rng: Rng) -> Spot {
  at(corner.x + 36 * rng.below(6), corner.y + 36 * rng.below(6))
}

test "a game of flops keeps to the model, and its mirror image ends in the mirror image" (
  first: Side,
  seed: u16,
) {
  // These are open water, the log and its top bank, a corner, and Green's camp.
  corner = each(at(390, 330), at(250, 64), at(716, 64), at(64, 556))
  has_skims = each(false, true)
  var rng = random.new(seed), game = Game(first), image = Game(first.rival()), flops_left = [2, 2]
  while not game.is_over() {
    before = copy game
    stack = stack_of(before)
    ready = Name.all.filter(
      name => name.side == before.turn()
        and not before.dizzy.has(name)
        and stack.find_where(it => it.name == name).map(i => is_covered(stack, i)) == false
    )
    expect Name.all.filter(name => before.may_hop(name)) == ready

    if ready.is_empty() {
      expect game.pass() and image.pass() and game.dizzy.is_empty()
      continue
    }

    name = ready[rng.below(ready.size)]
    if rng.below(32) >= before.turns_taken {
      to = gathering_spot(corner, edit rng)
      if has_skims and rng.below(2) == 0 {
        expect game.skim(name, to) and image.skim(twin(name), mirrored(to))
      } else {
        expect game.lob_or_leap(name, to) and image.lob_or_leap(twin(name), mirrored(to))
      }

      expect game.dizzy.is_empty()
      expect_mirror_image(game, image)
      continue
    }

    angle = if rng.below(2) == 0 { 90 * rng.below(5) - 180 } else { rng.below(361) - 180 }
    aim = Aim { angle, press: :flop, strength: 20 * (1 + rng.below(5)) }
    is_allowed = flops_left[Int(name.side)] > 0
    expect make(edit game, Move { name, aim }) == is_allowed
    expect make(edit image, Move { name: twin(name), aim: Aim { ..aim, angle: -angle } })
      == is_allowed
    if not is_allowed {
      expect game == before
        and game.lob_or_leap(name, name.start)
        and image.lob_or_leap(twin(name), twin(name).start)
      continue
    }

    flops_left[Int(name.side)] -= 1
    expect Side.all.map(side => game.flops_left(side)) == flops_left
    if game.frog(name).spot() is some(spot) {
      expect_splash(before, game, Swimmer { name, x: spot.x, y: spot.y }, angle)
    } else {
      expect stack_of(game) == stack.filter(it => it.name != name) and game.dizzy.is_empty()
    }

    expect_mirror_image(game, image)
  }
}

fn expect_mirror_image(game: Game, image: Game) {
  for frog in game.frogs {
    other = image.frog(twin(frog.name))
    expect other.spot() == frog.spot().map(mirrored)
    expect image.dizzy.has(other.name) == game.dizzy.has(frog.name)
    for below in game.frogs {
      expect frog.holds(below) == other.holds(image.frog(twin(below.name)))
    }
  }
}
