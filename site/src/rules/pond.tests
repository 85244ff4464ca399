test "the bark's edge is on the log, and the next spot out isn't" {
  edges: List<(Spot, Spot)> = [
    (Spot { x: 480, y: 102 }, Spot { x: 480, y: 101 }),
    (Spot { x: 480, y: 178 }, Spot { x: 480, y: 179 }),
    (Spot { x: 342, y: 140 }, Spot { x: 341, y: 140 }),
    (Spot { x: 618, y: 140 }, Spot { x: 619, y: 140 }),
    (Spot { x: 380, y: 102 }, Spot { x: 379, y: 102 }),
    (Spot { x: 606, y: 167 }, Spot { x: 607, y: 167 }),
  ]

  for (on, off) in edges { expect on.is_on_log() and not off.is_on_log() }
}

test "a spot at the bark's edge is moved off the log by one step" {
  expect Spot { x: 480, y: 102 }.off_the_log() == Spot { x: 480, y: 101 }
  expect Spot { x: 580, y: 178 }.off_the_log() == Spot { x: 580, y: 179 }
  expect Spot { x: 343, y: 133 }.off_the_log() == Spot { x: 342, y: 132 }
  expect Spot { x: 617, y: 147 }.off_the_log() == Spot { x: 618, y: 148 }
}

test "the distance to the log agrees with its edge, at every spot in the pond" {
  for x in margin..=width - margin {
    for y in margin..=height - margin {
      spot = Spot { x, y }
      expect (distance_to_log(spot.point()) <= 0.0) == spot.is_on_log()
    }
  }
}

expect distance_to_log(Vector { x: 480.0, y: 200.0 }) == 22.0
expect distance_to_log(Vector { x: 610.0, y: 100.0 }) == 12.0
expect distance_to_log(Vector { x: 400.0, y: 140.0 }) == -38.0

expect bearing_to_log(Vector { x: 400.0, y: 500.0 }) == 0.0
expect bearing_to_log(Vector { x: 680.0, y: 240.0 }).is_near(-45.0, 0.001)
