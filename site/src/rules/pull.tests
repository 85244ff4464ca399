import ./examples { at, mid_log, played }

// Amber is on Basil, and it's Green's turn.
fn meant_at(x: F64, y: F64) -> Name? {
  frog_at(played([(:basil, at(300, 300)), (:amber, at(340, 300))]), Vector { x, y })
}

test "a point on a pile means the top frog there" {
  expect meant_at(310.0, 300.0) == :amber
  expect meant_at(290.0, 300.0) == :basil
}

test "a point beside a frog means the nearest one that may hop" {
  // Sage is at 342 621, and Kale is at 272 681.
  expect meant_at(397.0, 621.0) == :sage and meant_at(399.0, 621.0) is none
  expect meant_at(309.0, 649.0) == :sage and meant_at(305.0, 653.0) == :kale
  expect meant_at(255.0, 300.0) is none and meant_at(385.0, 300.0) is none
}

test "a frog that's home can't be picked up" {
  game = played([(:basil, mid_log), (:amber, mid_log)])
  expect frog_at(game, mid_log.point()) is none and frog_at(game, Name.basil.start.point()) is none
}
