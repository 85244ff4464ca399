fn frog_at(name: Name, x: pond.Across, layer: Int) -> Frog {
  Frog { name, place: :water(Spot { x, y: 400 }), layer }
}

test "in a leaning pile, each frog holds only the one that it overlaps" {
  pile = [frog_at(:basil, 100, 1), frog_at(:amber, 150, 2), frog_at(:dill, 200, 3)]
  expect pile[1].holds(pile[0]) and pile[2].holds(pile[1])
  expect not pile[2].holds(pile[0]) and not pile[0].holds(pile[1])
  expect pile.map(frog => frog.is_free(pile)) == [false, false, true]
}

test "a frog pins a friend too" {
  pile = [frog_at(:basil, 100, 1), frog_at(:dill, 100, 2)]
  expect pile[0].is_pinned(pile)
}

test "frogs on the log neither pin nor hop" {
  frogs = [
    Frog { name: :basil, place: :log, layer: 1 },
    Frog { name: :amber, place: :log, layer: 2 },
  ]
  expect frogs.all(frog => not frog.is_pinned(frogs) and not frog.is_free(frogs))
}

test "the sides start as mirror images, with no frog on another" {
  for name in Name.all {
    mirrored = Spot { x: pond.width - name.start.x, y: name.start.y }
    expect Name.all.any(other => other.side != name.side and other.start == mirrored)
    expect Name.all.all(other => other == name or not other.start.overlaps(name.start))
  }
}

expect Set.of(Name.all.map(name => name.letter())).size == 12
