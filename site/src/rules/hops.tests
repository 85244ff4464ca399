import ./examples { at, mid_log, mirrored, played, traced }

// Where Basil ends up after a hop, from a place with nobody near.
fn end_of(from: Spot, angle: Angle, press: Press, strength: Strength) -> Spot? {
  trace(played([(:basil, from)]), :basil, Aim { angle, press, strength })?.end
}

test "a frog goes away from where it's pressed, as far as it's pressed hard" {
  expect end_of(at(200, 400), 0, :leap, 100) == at(200, 150)
  expect end_of(at(200, 400), 90, :leap, 100) == at(450, 400)
  expect end_of(at(200, 400), -90, :leap, 40) == at(100, 400)
  expect end_of(at(200, 200), 180, :leap, 20) == at(200, 250)
}

test "a lob is nearly all flight, and a skim is mostly slide" {
  game = played([(:basil, at(200, 300))])
  lob = traced(game, :basil, Aim { angle: 90, press: :lob, strength: 100 })
  skim = traced(game, :basil, Aim { angle: 90, press: :skim, strength: 100 })
  expect (lob.touchdown.x, lob.stop().x) == (380, 396.0)
  expect (skim.touchdown.x, skim.stop().x) == (310, 480.0)
  expect lob.height > skim.height
  expect trace(game, :basil, Aim { angle: 90, press: :lob, strength: 50 })?.height == 0.5
}

test "a frog can stop on the log, or slide over it" {
  expect end_of(at(480, 320), 0, :lob, 100) == at(480, 124)
  expect end_of(at(480, 320), 0, :leap, 100) == at(480, 70)
}

test "a frog that stops on the very edge of the bark is home, and one just past it isn't" {
  // A lob at half strength goes 98.
  expect end_of(at(480, 200), 0, :lob, 50)?.is_on_log() == true
  expect end_of(at(480, 199), 0, :lob, 50)?.is_on_log() == false
}

test "a frog that comes down on the very edge slides on, and one that's just short bounces" {
  expect end_of(at(480, 268), 0, :lob, 50) == at(480, 170)
  expect end_of(at(480, 269), 0, :lob, 50) == at(480, 183)
}

test "a skim bounces off the log with half of its slide" {
  // It lands at 290, meets the log at 212, and comes back by half of the 92 that are left.
  expect end_of(at(480, 400), 0, :skim, 100) == at(480, 258)
}

test "a frog bounces off each bank with half of its slide" {
  // Each of these is thrown at the bank, drops beside it, and comes back by half of 60.
  expect end_of(at(100, 300), -90, :leap, 100) == at(94, 300)
  expect end_of(at(860, 300), 90, :leap, 100) == at(866, 300)
  expect end_of(at(200, 100), 0, :leap, 100) == at(200, 94)
  expect end_of(at(480, 700), 180, :leap, 100) == at(480, 706)

  // This drops at 64 264, and goes on up as it comes back, by 21 each way.
  expect end_of(at(100, 300), -45, :leap, 100) == at(85, 243)
}

// Where Basil comes down after a hop at full strength, and where he stops.
fn drop_and_end(from: Spot, angle: Angle, press: Press) -> (Spot, Spot) {
  hop = traced(played([(:basil, from)]), :basil, Aim { angle, press, strength: 100 })
  (hop.touchdown, hop.end)
}

test "a frog that's thrown at a bank keeps its line, and drops where it meets the bank" {
  expect drop_and_end(at(100, 400), -45, :lob) == (at(64, 364), at(70, 358))
  expect drop_and_end(at(860, 400), 45, :lob) == (at(896, 364), at(890, 358))
  expect drop_and_end(at(800, 100), 45, :leap) == (at(836, 64), at(857, 85))
  expect drop_and_end(at(850, 110), 45, :leap) == (at(896, 64), at(885, 75))
}

test "a frog at the bank drops where it is if it's thrown into it, and flies on alongside it" {
  expect drop_and_end(at(64, 400), -30, :leap) == (at(64, 400), at(79, 374))
  expect drop_and_end(at(64, 400), -1, :leap) == (at(64, 400), at(65, 370))
  expect drop_and_end(at(64, 400), 0, :leap) == (at(64, 210), at(64, 150))
}

test "a frog bounces off both banks of a corner at once, and doesn't slide into either" {
  // It drops at 896 64, and comes back by a quarter of 60, which is 11 each way.
  expect end_of(at(850, 110), 45, :leap, 100) == at(885, 75)

  aim = Aim { angle: 10, press: :skim, strength: 6 }
  hop = traced(played([(:basil, at(894, 74))]), :basil, aim)
  expect hop.slide.all(point => point.y > 62.0)
}

test "a frog bounces straight back off the log's round end" {
  // It lands at 280, meets the log at 308, and comes back by half of the 142 that are left.
  expect end_of(at(170, 140), 90, :skim, 100) == at(237, 140)
}

test "a frog's back cuts a slide short, whether it's a friend's or a rival's" {
  // Basil lands at 310 and reaches the other at 330, where the 150 that are left become 50.
  skim = Aim { angle: 90, press: :skim, strength: 100 }
  rival = played([(:basil, at(200, 300)), (:amber, at(400, 300))])
  friend = played([(:basil, at(200, 300)), (:amber, mid_log), (:dill, at(400, 300))])
  expect trace(rival, :basil, skim)?.end == at(380, 300)
  expect trace(friend, :basil, skim)?.end == at(380, 300)
}

test "a pile slows a slide no more than one frog does" {
  game = played([(:basil, at(200, 300)), (:amber, at(400, 300)), (:dill, at(400, 300))])
  expect trace(game, :basil, Aim { angle: 90, press: :skim, strength: 100 })?.end == at(380, 300)
}

test "a frog isn't slowed by the place that it left, or by a back while it's up on the log" {
  expect end_of(at(200, 400), 90, :skim, 10) == at(228, 400)
  game = played([(:basil, at(250, 170)), (:amber, at(480, 200))])
  expect trace(game, :basil, Aim { angle: 90, press: :leap, strength: 100 })?.end == at(500, 170)
}

test "in open water, a frog goes straight for its flight and its slide" (angle: Angle) {
  for (press, length) in [(Press.lob, 98.0), (Press.leap, 125.0), (Press.skim, 140.0)] {
    end = end_of(at(480, 400), angle, press, 50) else panic("no hop")
    expect F64(end.x).is_near(480.0 + length * F64(angle).to_radians().sin(), 1.0)
    expect F64(end.y).is_near(400.0 - length * F64(angle).to_radians().cos(), 1.0)
  }
}

// Where a straight flight ends: at its full length, or at the last point that's 64 from the
// picture's edge. It's found by trial, and the hair is for the error in a sine or a cosine.
fn end_of_flight(from: Spot, angle: Angle, length: F64) -> (F64, F64) {
  (across, down) = (F64(angle).to_radians().sin(), -F64(angle).to_radians().cos())
  hair = 1e-10
  var inside = 0.0, outside = length
  for _ in 0..40 {
    middle = (inside + outside) / 2.0
    (x, y) = (F64(from.x) + across * middle, F64(from.y) + down * middle)
    is_clear = min(min(x, 960.0 - x), min(y, 800.0 - y)) >= 64.0 - hair
    if is_clear { inside = middle } else { outside = middle }
  }

  (F64(from.x) + across * inside, F64(from.y) + down * inside)
}

fn expect_straight_flights(from: Spot, press: Press, strength: Strength) {
  game = played([(:basil, from)])
  for angle in -180..=180 {
    hop = traced(game, :basil, Aim { angle, press, strength })
    (x, y) = end_of_flight(from, angle, press.flight * F64(strength) / 100.0)
    expect F64(hop.touchdown.x).is_near(x, 0.500001) and F64(hop.touchdown.y).is_near(y, 0.500001)
  }
}

test "from any spot and in every direction, a frog comes down at the nearest spot to its line" (
  from: Spot,
  press: Press,
  strength: Strength,
) {
  if from.is_on_log() { return }  // It's home, and has no hop.
  expect_straight_flights(from, press, strength)
}

test "at or near each bank and corner, a frog comes down at the nearest spot to its line" {
  press = each(Press.all)
  strength = each(1, 37, 100)
  for x in [64, 65, 100, 253, 480, 707, 860, 895, 896] {
    for y in [64, 65, 100, 253, 400, 547, 700, 735, 736] {
      expect_straight_flights(at(x, y), press, strength)
    }
  }
}

test "a frog on the log has no hop" { expect end_of(mid_log, 0, :lob, 50) is none }

test "a frog never goes further than its aim allows, and rests where its slide stops" (
  from: Spot,
  aim: Aim,
) {
  if from.is_on_log() { return }  // It's home, and has no hop.
  hop = traced(played([(:basil, from)]), :basil, aim)
  reach = (aim.press.flight + aim.press.slide) * F64(aim.strength) / 100.0
  expect (hop.stop() - hop.start).length() <= reach + 1.0
  expect (hop.end.point() - hop.stop()).length() < 3.0
  if hop.end.is_on_log() { expect pond.distance_to_log(hop.stop()) < 1.0 }
}

test "a lob that comes down a hair off the log doesn't score" {
  aim = Aim { angle: 89, press: :lob, strength: 46 }
  hop = traced(played([(:basil, at(295, 103))]), :basil, aim)
  expect hop.touchdown == at(378, 102) and hop.end == at(382, 101)
}

// The claim on `trace` rules out a score. This shows that the bounce does that work, and not the
// nudge at the end.
test "a frog that lands clear of the log never slides onto it" (angle: Angle, strength: Strength) {
  for from in [at(480, 330), at(230, 140), at(700, 250), at(295, 103), at(480, 64)] {
    for press in Press.all {
      aim = Aim { angle, press, strength }
      hop = traced(played([(:basil, from)]), :basil, aim)
      if hop.touchdown.is_on_log() { continue }
      expect not hop.end.is_on_log()
      expect hop.slide.all(point => pond.distance_to_log(point) > 0.0)
    }
  }
}

test "a frog that slides alongside the log or a bank doesn't bounce" {
  // The first two land 9 from the bark, and have 47 to slide.
  expect end_of(at(681, 187), -90, :leap, 78) == at(486, 187)
  expect end_of(at(279, 187), 90, :leap, 78) == at(474, 187)
  expect end_of(at(64, 64), 90, :leap, 40) == at(164, 64)
  expect end_of(at(896, 64), -90, :leap, 40) == at(796, 64)
  for x in [64, 896] {
    for angle in [-180, 180] { expect end_of(at(x, 200), angle, :leap, 40) == at(x, 300) }
  }
}

// Green hops at one side of the pond, and Orange makes the mirror image of that hop at the other.
// Each has a rival at `rival`, or at its mirror image, and the other frogs are where they start.
fn expect_mirror_images(from: Spot, rival: Spot, aims: [Aim]) {
  green = played([(:tango, rival), (:basil, from)])
  orange = played([(:basil, mirrored(rival)), (:tango, mirrored(from))])
  for aim in aims {
    hop = trace(green, :basil, aim)
    image = trace(orange, :tango, Aim { ..aim, angle: -aim.angle })
    expect image.map(it => (it.touchdown, it.end, it.slide.size))
      == hop.map(it => (mirrored(it.touchdown), mirrored(it.end), it.slide.size))
  }
}

test "the pond treats the sides alike, for every aim beside the log and the banks" {
  set_time_limit(2m)
  from = each(at(681, 187), at(295, 103), at(480, 330), at(64, 64), at(800, 736))
  var aims = List<Aim>()
  for angle in -180..=180 {
    for press in Press.all {
      for strength in 1..=100 { aims.push(Aim { angle, press, strength }) }
    }
  }

  expect_mirror_images(from, at(590, 250), aims)
}

test "the pond treats the sides alike, from any spot and in every direction" (
  from: Spot,
  rival: Spot,
  press: Press,
  strength: Strength,
) {
  if rival.overlaps(Name.basil.start) { return }  // Basil couldn't have hopped.
  expect_mirror_images(from, rival, List.filled_by(361, i => Aim {
    angle: i - 180,
    press,
    strength,
  }))
}

expect [nearest_angle(190.0), nearest_angle(-190.0), nearest_angle(12.4)] == [-170, 170, 12]
