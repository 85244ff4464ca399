import test_tabs { css, open_tab, wait }
import ../rules/examples { arranged, at, before_skim, hostage, played }
import ../rules/frogs { Name }
import ../rules/pond { Spot }
import ../steps { hop, line_up, muted, open_at, open_for_friends, pile_lines, position }

with test_tabs

test "a washed rival is dizzy for one turn, after a reload and in every tab" {
  set_time_limit(2m)
  first = open_at(hostage())
  second = open_tab("/")
  hop(first, "Clover", "Flop", 0, 70)
  first.reload()
  for tab in [first, second, open_tab("/")] {
    expect tab.texts(css(".flops")) == ["1 flop left", "2 flops left"]
    expect tab.is_disabled("Amber, dizzy") and position(tab, "amber") == "440 310"
    expect tab.texts(css(".board .dizzy, button .dizzy")) == ["A", "A"]
    expect tab.count(css(".stars")) == 2 and tab.count(css(".squashed")) == 0
  }

  // She was the nearest to the log, but she isn't suggested, and the key passes her by.
  for _ in 0..6 {
    expect second.is_enabled(css("#hop")) and not second.is_visible("Hop, Amber!")
    second.press("f")
  }

  hop(second, "Tango", "Lob", 0, 50)
  expect first.count(css(".dizzy, .stars")) == 0
  hop(first, "Basil", "Lob", -90, 50)
  hop(first, "Amber", "Lob", 90, 50)
  expect position(second, "amber") == "538 310"
}

test "two tabs share one game, in which the page answers just once" {
  first = open_tab("/")
  second = open_tab("/")
  hop(first, "Fern", "Leap", 0, 80)
  wait(10s)
  for tab in [first, second] {
    expect position(tab, "fern") == "253 386"
    expect tab.texts(css(".round, .prompt")) == ["Round 2 of 16", "Your turn."]
  }

  expect first.texts(css(".floating")) == second.texts(css(".floating"))
}

test "a hop in one tab takes the turn from an aim in the other" {
  first = open_for_friends()
  second = open_tab("/")
  line_up(first, "Fern", "Leap", 0, 80)
  line_up(second, "Dill", "Lob", 0, 100)
  first.click("Hop, Fern!")

  // Orange replies in the second tab while Fern is still in the air in the first.
  wait(100ms)
  hop(second, "Mango", "Leap", 0, 80)
  for tab in [first, second] {
    expect ["fern", "dill", "mango"].map(frog => position(tab, frog))
      == ["253 386", "181 637", "707 386"]
    expect tab.texts(css(".round, .prompt")) == ["Round 2 of 16", "Green's turn."]
  }
}

test "a skimmer is drawn under its friend and can't be chosen, after a reload and in every tab" {
  set_time_limit(2m)
  first = open_at(before_skim([(:basil, at(480, 400))]))
  second = open_tab("/")
  hop(first, "Clover", "Skim", 0, 70)
  expect first.texts(css(".news")) == ["Clover slips under Basil."]
  first.reload()
  for tab in [first, second, open_tab("/")] {
    expect position(tab, "clover") == "480 449" and position(tab, "basil") == "480 400"
    expect pile_lines(tab) == ["Basil pins Clover"]
    expect tab.texts(css(".floating"))[10..] == ["C", "B"] and tab.texts(css(".tally")) == ["1"]
    expect tab.texts(css(".board .squashed")) == ["C"]
    expect tab.texts(css(".profile")) == ["C", "B"] and tab.texts(css(".profile.squashed")) == ["C"]
  }

  hop(second, "Tango", "Lob", 0, 50)
  expect first.is_enabled("Basil") and first.is_disabled("Clover, pinned")
}

test "a lob or a leap ends on top of a friend, and a skim on top of a rival" {
  (other, press, strength, stop, story, lines) = each(
    (Name.basil, "Leap", 70, "480 453", "Clover sits on Basil.", "Clover pins Basil"),
    (Name.basil, "Lob", 80, "480 452", "Clover sits on Basil.", "Clover pins Basil"),
    (Name.basil, "Skim", 45, "480 475", "Clover stops in open water.", ""),
    (Name.amber, "Skim", 70, "480 449", "Clover sits on Amber.", "Clover pins Amber"),
  )

  tab = muted(open_at(before_skim([(other, at(480, 400))])))
  hop(tab, "Clover", press, 0, strength)
  expect position(tab, "clover") == stop and pile_lines(tab).join(". ") == lines
  expect tab.texts(css(".news")) == [story]
}

test "a skim ends under a friend and on a rival, whichever of them had hopped last" {
  pair: List<(Name, Spot)> = [(Name.basil, at(430, 400)), (Name.amber, at(530, 400))]
  tab = muted(open_at(before_skim(each(pair, pair.reversed()))))
  hop(tab, "Clover", "Skim", 0, 80)
  expect position(tab, "clover") == "480 425"
  expect pile_lines(tab) == ["Basil pins Clover", "Clover pins Amber"]
  expect tab.texts(css(".news")) == ["Clover slips under Basil, and sits on Amber."]
}

test "Orange's skim ends under a friend and on a rival, whichever of them had hopped last" {
  rusty = (Name.rusty, at(480, 600))
  tango = (Name.tango, at(530, 400))
  sage = (Name.sage, at(430, 400))
  idler = (Name.basil, Name.basil.start)
  tab = muted(open_at(played(each([rusty, idler, tango, sage], [rusty, sage, tango, idler]))))
  hop(tab, "Rusty", "Skim", 0, 80)
  expect position(tab, "rusty") == "480 425"
  expect pile_lines(tab) == ["Tango pins Rusty", "Rusty pins Sage"]
  expect tab.texts(css(".news")) == ["Rusty slips under Tango, and sits on Sage."]
}

test "a skim into a pile of two goes under the friends that no rival holds down" {
  (below, above, story, lines) = each(
    (
      Name.amber,
      Name.basil,
      "Clover slips under Basil, and sits on Amber.",
      "Basil pins Clover and Amber. Clover pins Amber",
    ),
    (
      Name.basil,
      Name.dill,
      "Clover slips under Basil and Dill.",
      "Dill pins Basil and Clover. Basil pins Clover",
    ),
    (
      Name.basil,
      Name.amber,
      "Clover sits on Basil and Amber.",
      "Clover pins Basil and Amber. Amber pins Basil",
    ),
  )

  tab = muted(open_at(before_skim([(below, at(480, 400)), (above, at(480, 400))])))
  hop(tab, "Clover", "Skim", 0, 70)
  expect position(tab, "clover") == "480 449" and pile_lines(tab).join(". ") == lines
  expect tab.texts(css(".news")) == [story]
}

test "a skimmer slips under the friend that it lay on, who is then free" {
  tab = muted(open_at(arranged([(:basil, at(480, 400)), (:clover, at(480, 420))])))
  hop(tab, "Clover", "Skim", 0, 1)
  expect position(tab, "clover") == "480 418" and pile_lines(tab) == ["Basil pins Clover"]
  expect tab.texts(css(".news")) == ["Clover slips under Basil. Basil is free."]
}

test "a splash washes the friend off a skimmer, who stays put and can hop" {
  tab = muted(open_at(before_skim([(:basil, at(480, 400)), (:amber, at(660, 400))])))
  hop(tab, "Clover", "Skim", 0, 70)
  hop(tab, "Amber", "Flop", -90, 50)
  expect ["amber", "basil", "clover"].map(frog => position(tab, frog))
    == ["570 400", "390 400", "480 449"]
  expect tab.is_disabled("Basil, dizzy") and tab.is_enabled("Clover")
}
