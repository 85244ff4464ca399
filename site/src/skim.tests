// A skim that slips under a friend, as it's played on the page.
import test_tabs { css, open_tab }
import ./rules/examples { arranged, at, before_skim, played }
import ./rules/frogs { Name }
import ./rules/pond { Spot }
import ./steps { hop, muted, open_at, pile_lines, position }

with test_tabs

test "a skimmer is drawn under its friend and can't be chosen, after a reload and in every tab" {
  set_time_limit(2m)
  first = open_at(before_skim([(:basil, at(480, 400))]))
  second = open_tab("/")
  hop(first, "Clover", "Skim", 0, 70)
  expect first.texts(css(".news")) == ["Clover slips under Basil."]
  first.reload()
  for tab in [first, second, open_tab("/")] {
    expect position(tab, "clover") == "480 449" and position(tab, "basil") == "480 400"
    expect pile_lines(tab) == ["Basil pins Clover"]
    expect tab.texts(css(".floating"))[10..] == ["C", "B"] and tab.texts(css(".tally")) == ["1"]
    expect tab.texts(css(".board .squashed")) == ["C"]
    expect tab.texts(css(".profile")) == ["C", "B"] and tab.texts(css(".profile.squashed")) == ["C"]
  }

  hop(second, "Tango", "Lob", 0, 50)
  expect first.is_enabled("Basil") and first.is_disabled("Clover, pinned")
}

test "other presses still end on top of a friend, and a skim on top of a rival" {
  (other, press, strength, stop, story, lines) = each(
    (Name.basil, "Leap", 70, "480 453", "Clover sits on Basil.", "Clover pins Basil"),
    (Name.basil, "Lob", 80, "480 452", "Clover sits on Basil.", "Clover pins Basil"),
    (Name.basil, "Skim", 45, "480 475", "Clover stops in open water.", ""),
    (Name.amber, "Skim", 70, "480 449", "Clover sits on Amber.", "Clover pins Amber"),
  )

  tab = muted(open_at(before_skim([(other, at(480, 400))])))
  hop(tab, "Clover", press, 0, strength)
  expect position(tab, "clover") == stop and pile_lines(tab).join(". ") == lines
  expect tab.texts(css(".news")) == [story]
}

test "a skim ends under a friend and on a rival, whichever of them had hopped last" {
  pair: List<(Name, Spot)> = [(Name.basil, at(430, 400)), (Name.amber, at(530, 400))]
  tab = muted(open_at(before_skim(each(pair, pair.reversed()))))
  hop(tab, "Clover", "Skim", 0, 80)
  expect position(tab, "clover") == "480 425"
  expect pile_lines(tab) == ["Basil pins Clover", "Clover pins Amber"]
  expect tab.texts(css(".news")) == ["Clover slips under Basil, and sits on Amber."]
}

test "so it does in the mirror image" {
  rusty = (Name.rusty, at(480, 600))
  tango = (Name.tango, at(530, 400))
  sage = (Name.sage, at(430, 400))
  idler = (Name.basil, Name.basil.start)
  tab = muted(open_at(played(each([rusty, idler, tango, sage], [rusty, sage, tango, idler]))))
  hop(tab, "Rusty", "Skim", 0, 80)
  expect position(tab, "rusty") == "480 425"
  expect pile_lines(tab) == ["Tango pins Rusty", "Rusty pins Sage"]
  expect tab.texts(css(".news")) == ["Rusty slips under Tango, and sits on Sage."]
}

test "a skim into a pile of two goes under the friends that no rival holds down" {
  (below, above, story, lines) = each(
    (
      Name.amber,
      Name.basil,
      "Clover slips under Basil, and sits on Amber.",
      "Basil pins Clover and Amber. Clover pins Amber",
    ),
    (
      Name.basil,
      Name.dill,
      "Clover slips under Basil and Dill.",
      "Dill pins Basil and Clover. Basil pins Clover",
    ),
    (
      Name.basil,
      Name.amber,
      "Clover sits on Basil and Amber.",
      "Clover pins Basil and Amber. Amber pins Basil",
    ),
  )

  tab = muted(open_at(before_skim([(below, at(480, 400)), (above, at(480, 400))])))
  hop(tab, "Clover", "Skim", 0, 70)
  expect position(tab, "clover") == "480 449" and pile_lines(tab).join(". ") == lines
  expect tab.texts(css(".news")) == [story]
}

test "a skimmer slips under the friend that it lay on, who is then free" {
  tab = muted(open_at(arranged([(:basil, at(480, 400)), (:clover, at(480, 420))])))
  hop(tab, "Clover", "Skim", 0, 1)
  expect position(tab, "clover") == "480 418" and pile_lines(tab) == ["Basil pins Clover"]
  expect tab.texts(css(".news")) == ["Clover slips under Basil. Basil is free."]
}

test "a splash washes the friend off a skimmer, who stays put and can hop" {
  tab = muted(open_at(before_skim([(:basil, at(480, 400)), (:amber, at(660, 400))])))
  hop(tab, "Clover", "Skim", 0, 70)
  hop(tab, "Amber", "Flop", -90, 50)
  expect ["amber", "basil", "clover"].map(frog => position(tab, frog))
    == ["570 400", "390 400", "480 449"]
  expect tab.is_disabled("Basil, dizzy") and tab.is_enabled("Clover")
}

test "the help says that a skim slips under friends" {
  tab = open_tab("/")
  tab.click("How to play")
  expect tab.has_text(css("dialog"), "A skim slips under the friends where it stops")
}
