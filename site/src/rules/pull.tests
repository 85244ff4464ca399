import ./examples { at, mid_log, played }
import ./pond { Spot }

// Amber is on Basil, and it's Green's turn.
fn meant_at(x: F64, y: F64) -> Name? {
  frog_at(played([(:basil, at(300, 300)), (:amber, at(340, 300))]), Vector { x, y })
}

test "a point on a pile means the top frog there" {
  expect meant_at(310.0, 300.0) == :amber
  expect meant_at(290.0, 300.0) == :basil
}

test "a point beside a frog means the nearest one that may hop" {
  // Sage is at 342 621, and Kale is at 272 681.
  expect meant_at(397.0, 621.0) == :sage and meant_at(399.0, 621.0) is none
  expect meant_at(309.0, 649.0) == :sage and meant_at(305.0, 653.0) == :kale
  expect meant_at(255.0, 300.0) is none and meant_at(385.0, 300.0) is none
}

test "a frog that's home can't be picked up" {
  game = played([(:basil, mid_log), (:amber, mid_log)])
  expect frog_at(game, mid_log.point()) is none and frog_at(game, Name.basil.start.point()) is none
}

// The furthest that a pull can go this way in the picture, up to 156. It's found by trial.
fn furthest(frog: Vector, outward: Vector) -> F64 {
  var inside = 0.0, outside = 156.0
  for _ in 0..30 {
    middle = (inside + outside) / 2.0
    point = frog + outward * middle
    is_in_picture = 0.0 <= point.x <= 960.0 and 0.0 <= point.y <= 800.0
    if is_in_picture { inside = middle } else { outside = middle }
  }

  inside
}

// A pointer isn't held to whole degrees, so this goes round by quarters of one.
fn expect_even_pulls(from: Spot) {
  frog = from.point()
  for quarter in 0..1440 {
    outward = Vector.toward(F64(quarter) / 4.0)
    full = furthest(frog, outward)
    distances = [35.9, 36.1, 36.0 + 0.25 * (full - 36.0), 36.0 + 0.9 * (full - 36.0), full, 900.0]
    strengths = distances.map(distance => pull(frog, frog + outward * distance)?.1)
    expect strengths == [none, 1, 25, 90, 100, 100]
  }
}

test "from any spot and in every direction, a pull grows evenly to 100% within the picture" (
  from: Spot,
) {
  expect_even_pulls(from)
}

test "a pull grows evenly from each bank and corner, and from where an edge only just shortens it" {
  for x in [64, 65, 155, 156, 480, 804, 805, 895, 896] {
    for y in [64, 65, 155, 156, 400, 644, 645, 735, 736] { expect_even_pulls(at(x, y)) }
  }
}
