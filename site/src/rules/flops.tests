// The flop's rules: cases that were worked out by hand, and then whole games against a model.
import random { Rng }
import ./examples {
  after_move, arranged, at, hostage, last_sitter, make, mid_log, mirrored, played, traced,
}
import ./frogs { Side }
import ./hops { Aim, Angle, Move, Strength }

fn washed_names(game: Game, flopper: Name, to: Spot) -> List<Name> {
  washed_by(game, flopper, to).map(frog => frog.name)
}

test "a splash washes friends and rivals that are less than 120 away, and none from the log" {
  game = arranged([(:fern, at(361, 300)), (:amber, at(480, 200)), (:ginger, at(600, 300))])
  expect washed_names(game, :clover, at(480, 300)) == [:fern, :amber]
  expect washed_names(game, :clover, at(480, 179)) == [:amber]
  expect washed_names(game, :clover, at(480, 178)).is_empty()
}

test "who is covered is judged with the flopper in the air" {
  game = arranged([(:basil, at(400, 400)), (:amber, at(400, 400)), (:dill, at(400, 400))])
  expect washed_names(game, :clover, at(400, 400)) == [:dill]
  expect washed_names(game, :dill, at(400, 400)) == [:amber]
}

test "the nearer of two washed frogs ends higher, and two that were as near keep their order" {
  (left, right) = each((Name.amber, Name.ginger), (Name.ginger, Name.amber))
  game = arranged([(left, at(350, 400)), (right, at(450, 400))])
  expect washed_names(game, :clover, at(399, 400)) == [right, left]
  expect washed_names(game, :clover, at(400, 400)) == [left, right]
}

test "a washed rival misses its side's next turn, and still pins meanwhile" {
  var game = hostage()
  expect game.flop(:clover, at(440, 474), [Name.sage.start])
  expect game.dizzy == [:amber] and not game.may_hop(:amber) and not game.may_flop(:amber)
  expect (game.pinned_count(:green), game.pinned_count(:orange)) == (1, 0)
  expect game.lob_or_leap(:tango, mid_log) and game.dizzy.is_empty()
  expect game.lob_or_leap(:basil, mid_log) and game.may_hop(:amber)
}

test "a side whose free frogs are all dizzy passes, and that ends the dizziness" {
  var game = last_sitter()
  expect game.flop(:clover, at(440, 474), [at(440, 310)])
  expect not game.is_over() and game.pass() and game.dizzy.is_empty()
  expect game.lob_or_leap(:basil, mid_log) and game.may_hop(:tango)
}

test "each side has two flops, which count whatever they hit" {
  var game = Game(:green)
  expect game.flop(:basil, mid_log, []) and game.score(:green) == 1
  expect game.flop(:amber, at(700, 300), [])
  expect game.flop(:dill, at(200, 300), []) and game.lob_or_leap(:tango, mid_log)
  expect (game.flops_left(:green), game.flops_left(:orange)) == (0, 1)
  expect not game.flop(:fern, mid_log, []) and game.lob_or_leap(:fern, mid_log)
  expect game.flop(:amber, mid_log, [])
}

fn after_flop(take game: Game, name: Name, angle: Angle, strength: Strength) -> Game {
  after_move(game, Move { name, aim: Aim { angle, press: :flop, strength } })
}

fn spots(game: Game, names: [Name]) -> List<Spot> {
  names.filter_map(name => game.frog(name).spot())
}

fn lies_on(game: Game, above: Name, below: Name) -> Bool {
  game.frog(above).holds(game.frog(below))
}

test "a flop flies 180, drops at a bank, and doesn't slide" {
  (from, angle, drop) = each((at(200, 400), 90, at(380, 400)), (at(100, 400), -45, at(64, 364)))
  hop = traced(played([(:basil, from)]), :basil, Aim { angle, press: :flop, strength: 100 })
  expect hop.touchdown == drop and hop.end == drop
}

test "a flop washes a sitter off its hostage" {
  game = after_flop(hostage(), :clover, 0, 70)
  expect spots(game, [:clover, :amber, :basil]) == [at(440, 474), at(440, 310), at(400, 400)]
  expect game.is_free(:basil) and game.dizzy == [:amber]
  expect (game.flops_left(:green), game.flops_left(:orange)) == (1, 2)
}

test "a splash washes a friend without making it dizzy, and misses a frog that's just 120 away" {
  before = arranged([
    (:clover, at(480, 580)), (:amber, at(528, 364)), (:fern, at(361, 400)), (:ginger, at(600, 400)),
  ])
  game = after_flop(before, :clover, 0, 100)
  expect spots(game, [:clover, :fern, :amber, :ginger])
    == [at(480, 400), at(271, 400), at(600, 310), at(600, 400)]
  expect game.dizzy == [:amber] and game.may_hop(:ginger)
}

test "only the top of a pile is washed, the way that the flop was aimed if it's exactly beneath" {
  pile = [Name.basil, :amber, :ginger].map(name => (name, at(480, 400)))
  game = after_flop(arranged(pile + [(:clover, at(300, 400))]), :clover, 90, 100)
  expect spots(game, [:ginger, :amber, :basil]) == [at(570, 400), at(480, 400), at(480, 400)]
  expect lies_on(game, :clover, :basil)
    and lies_on(game, :clover, :amber)
    and lies_on(game, :amber, :basil)
  expect game.dizzy == [:ginger]
}

test "a flop can wash the frog that it has just left" {
  game = after_flop(arranged([(:amber, at(400, 430)), (:basil, at(400, 400))]), :basil, 0, 25)
  expect spots(game, [:basil, :amber]) == [at(400, 355), at(400, 520)]
}

test "washed frogs bounce off a bank, and the nearer ends on top, whichever had hopped last" {
  pair: List<(Name, Spot)> = [(Name.amber, at(64, 400)), (Name.ginger, at(140, 400))]
  before = arranged(each(pair, pair.reversed()) + [(:clover, at(360, 400))])
  game = after_flop(before, :clover, -90, 100)
  expect spots(game, [:clover, :amber, :ginger]) == [at(180, 400), at(109, 400), at(71, 400)]
  expect game.dizzy.has(:amber) and game.dizzy.has(:ginger)
  expect lies_on(game, :ginger, :amber) and lies_on(game, :clover, :amber)
}

test "frogs that Orange washes bounce off the right bank, and the nearer ends on top" {
  pair: List<(Name, Spot)> = [(Name.sage, at(896, 400)), (Name.kale, at(820, 400))]
  [first, second] = each(pair, pair.reversed()) else panic("not a pair")
  game = after_flop(played([first, (:rusty, at(600, 400)), second]), :rusty, 90, 100)
  expect spots(game, [:rusty, :sage, :kale]) == [at(780, 400), at(851, 400), at(889, 400)]
  expect game.dizzy.has(:sage) and game.dizzy.has(:kale)
  expect lies_on(game, :kale, :sage) and lies_on(game, :rusty, :sage)
}

test "a washed frog bounces off the log" {
  game = after_flop(arranged([(:clover, at(480, 510)), (:amber, at(480, 250))]), :clover, 0, 100)
  expect spots(game, [:amber]) == [at(480, 238)]
  expect (game.score(:green), game.score(:orange)) == (0, 0)
}

test "a flop onto the log is home, makes no splash, and still counts" {
  game = after_flop(arranged([(:clover, at(480, 320)), (:amber, at(560, 220))]), :clover, 0, 100)
  expect game.frog(:clover).is_home() and spots(game, [:amber]) == [at(560, 220)]
  expect game.dizzy.is_empty() and game.flops_left(:green) == 1
}

test "no back slows a washed frog, and it pins whoever it stops on" {
  before = arranged([(:amber, at(440, 400)), (:clover, at(440, 600)), (:dill, at(440, 320))])
  game = after_flop(before, :clover, 0, 70)
  expect spots(game, [:amber, :dill]) == [at(440, 310), at(440, 320)]
    and lies_on(game, :amber, :dill)
}

// The model has no layers. It lists the frogs that are in the water, from the bottom up.
data Swimmer { name: Name, x: Int, y: Int }

fn squared_gap(a: Swimmer, b: Swimmer) -> Int { (a.x - b.x).pow(2) + (a.y - b.y).pow(2) }

fn is_covered(stack: [Swimmer], position: Int) -> Bool {
  stack[position + 1..].any(above => squared_gap(above, stack[position]) < 72 * 72)
}

fn stack_of(game: Game) -> List<Swimmer> {
  game.frogs
    .sorted_by(frog => frog.layer)
    .filter_map(frog => frog.spot().map(spot => Swimmer { name: frog.name, x: spot.x, y: spot.y }))
}

// The frogs that stay put and those that are washed, each from the bottom up.
fn parted(stack: [Swimmer], flopper: Swimmer) -> (List<Swimmer>, List<Swimmer>) {
  others = stack.filter(it => it.name != flopper.name)
  var staying = List<Swimmer>(), washed = List<Swimmer>()
  for i, frog in others {
    gap = squared_gap(frog, flopper)
    if gap >= 120 * 120 or is_covered(others, i) {
      staying.push(frog)
    } else {
      washed.insert(washed.count(it => squared_gap(it, flopper) >= gap), frog)
    }
  }

  (staying, washed)
}

// A frog with room goes exactly 90. One that may bounce goes no further, and stays in the water.
fn expect_washed(from: Swimmer, to: Swimmer, flopper: Swimmer, aim: Int) {
  expect to.name == from.name and squared_gap(from, to) <= 91 * 91
  bearing = if squared_gap(from, flopper) == 0 {
    F64(aim).to_radians()
  } else {
    F64(from.x - flopper.x).atan2(F64(flopper.y - from.y))
  }

  (x, y) = (F64(from.x) + 90.0 * bearing.sin(), F64(from.y) - 90.0 * bearing.cos())
  if 64.0 <= x <= 896.0 and 214.0 <= y <= 736.0 and from.y >= 214 {
    expect F64(to.x).is_near(x, 0.500001) and F64(to.y).is_near(y, 0.500001)
  }
}

fn expect_splash(before: Game, after: Game, flopper: Swimmer, aim: Int) {
  (staying, washed) = parted(stack_of(before), flopper)
  stack = stack_of(after)
  expect stack.size == staying.size + washed.size + 1
  expect stack[..staying.size] == staying and stack.last() == flopper
  for i, frog in washed { expect_washed(frog, stack[staying.size + i], flopper, aim) }
  for name in Name.all {
    is_rival = name.side != flopper.name.side
    expect after.dizzy.has(name) == (is_rival and washed.any(frog => frog.name == name))
  }
}

fn twin(name: Name) -> Name {
  Name.all.first_where(other => other.start == mirrored(name.start)) else panic("no twin")
}

// The frogs gather on a coarse grid, so that they're often as near as each other, or just beneath.
fn gathering_spot(corner: Spot, edit rng: Rng) -> Spot {
  at(corner.x + 36 * rng.below(6), corner.y + 36 * rng.below(6))
}

test "a game of flops keeps to the model, and its mirror image ends in the mirror image" (
  first: Side,
  seed: u16,
) {
  // These are open water, the log and its top bank, a corner, and Green's camp.
  corner = each(at(390, 330), at(250, 64), at(716, 64), at(64, 556))
  has_skims = each(false, true)
  var rng = random.new(seed), game = Game(first), image = Game(first.rival()), flops_left = [2, 2]
  while not game.is_over() {
    before = copy game
    stack = stack_of(before)
    ready = Name.all.filter(
      name => name.side == before.turn()
        and not before.dizzy.has(name)
        and stack.find_where(it => it.name == name).map(i => is_covered(stack, i)) == false
    )
    expect Name.all.filter(name => before.may_hop(name)) == ready

    if ready.is_empty() {
      expect game.pass() and image.pass() and game.dizzy.is_empty()
      continue
    }

    name = ready[rng.below(ready.size)]
    if rng.below(32) >= before.turns_taken {
      to = gathering_spot(corner, edit rng)
      if has_skims and rng.below(2) == 0 {
        expect game.skim(name, to) and image.skim(twin(name), mirrored(to))
      } else {
        expect game.lob_or_leap(name, to) and image.lob_or_leap(twin(name), mirrored(to))
      }

      expect game.dizzy.is_empty()
      expect_mirror_image(game, image)
      continue
    }

    angle = if rng.below(2) == 0 { 90 * rng.below(5) - 180 } else { rng.below(361) - 180 }
    aim = Aim { angle, press: :flop, strength: 20 * (1 + rng.below(5)) }
    is_allowed = flops_left[Int(name.side)] > 0
    expect make(edit game, Move { name, aim }) == is_allowed
    expect make(edit image, Move { name: twin(name), aim: Aim { ..aim, angle: -angle } })
      == is_allowed
    if not is_allowed {
      expect game == before
        and game.lob_or_leap(name, name.start)
        and image.lob_or_leap(twin(name), twin(name).start)
      continue
    }

    flops_left[Int(name.side)] -= 1
    expect Side.all.map(side => game.flops_left(side)) == flops_left
    if game.frog(name).spot() is some(spot) {
      expect_splash(before, game, Swimmer { name, x: spot.x, y: spot.y }, angle)
    } else {
      expect stack_of(game) == stack.filter(it => it.name != name) and game.dizzy.is_empty()
    }

    expect_mirror_image(game, image)
  }
}

fn expect_mirror_image(game: Game, image: Game) {
  for frog in game.frogs {
    other = image.frog(twin(frog.name))
    expect other.spot() == frog.spot().map(mirrored)
    expect image.dizzy.has(other.name) == game.dizzy.has(frog.name)
    for below in game.frogs {
      expect frog.holds(below) == other.holds(image.frog(twin(below.name)))
    }
  }
}
