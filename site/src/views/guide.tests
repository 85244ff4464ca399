import test_tabs { css, wait }
import ../rules/examples { arranged, at, hostage, mid_log, played }
import ../steps { line_up, open_at, open_for_friends, position }

with test_tabs

test "the guide marks the press on the rim, and dots two thirds of the way" {
  tab = open_for_friends()

  // This hop is 225 long.
  line_up(tab, "Fern", "Leap", 90, 90)
  expect tab.attribute(css(".press"), "transform") == "translate(253 586) rotate(90)"
  expect tab.attribute(css(".thumb"), "cy") == "29"
  last_dot = tab.attribute(css(".dot:last-child"), "cx")?.to_float() else panic("no dot")
  expect last_dot.is_near(403.0, 1.0)
}

test "the landing is only shown on request, and the frog stops where it says" {
  tab = open_for_friends()
  line_up(tab, "Fern", "Skim", 0, 50)
  expect tab.count(css(".landing")) == 0
  tab.click("Show landing")
  expect tab.attribute(css(".landing"), "cx") == "253"
    and tab.attribute(css(".landing"), "cy") == "446"
  tab.click("Hop, Fern!")
  wait(2s)
  expect position(tab, "fern") == "253 446"
}

test "the landing is marked as home only if the frog would stay on the log" {
  tab = open_at(played([(:basil, at(480, 320)), (:amber, mid_log)]))
  tab.click("Show landing")
  line_up(tab, "Basil", "Lob", 0, 100)
  expect tab.count(css(".landing.home")) == 1

  // This comes down on the log too, and the dots follow it off the far side.
  line_up(tab, "Basil", "Leap", 0, 100)
  expect tab.count(css(".landing")) == 1 and tab.count(css(".landing.home")) == 0
  expect tab.attribute(css(".dot:has(+ .landing)"), "cy") == "70"
}

test "the dots, the landing and the hop all keep the line of a throw at the bank" {
  tab = open_at(played([(:basil, at(164, 400)), (:amber, mid_log)]))
  tab.click("Show landing")
  line_up(tab, "Basil", "Lob", -45, 100)
  flying_dots = tab.count(css(".dot:not(.sliding)"))
  expect flying_dots > 0
  for i in 1..=flying_dots {
    dot = css(".guide > .dot:nth-of-type({i})")
    [x, y] = ["cx", "cy"].filter_map(name => tab.attribute(dot, name)?.to_float())
      else panic("the dot has no place")
    expect (164.0 - x).is_near(400.0 - y, 0.01)
  }

  expect ["cx", "cy"].filter_map(name => tab.attribute(css(".landing"), name)) == ["70", "294"]
  tab.click("Hop, Basil!")
  wait(2s)
  expect position(tab, "basil") == "70 294"
}

test "Show landing adds a splash's reach and where the washed frog will stop, and they stop there" {
  tab = open_at(hostage())
  line_up(tab, "Clover", "Flop", 0, 70)
  expect tab.count(css(".reach, .wash")) == 0
  tab.click("Show landing")
  expect ["cx", "cy"].filter_map(name => tab.attribute(css(".landing"), name)) == ["440", "474"]
  expect ["cx", "cy", "r"].filter_map(name => tab.attribute(css(".reach"), name))
    == ["440", "474", "120"]
  expect tab.attribute(css(".wash", text: "A"), "transform") == "translate(440 310)"
  tab.click("Hop, Clover!")
  wait(2s)
  expect ["clover", "amber", "basil"].map(frog => position(tab, frog))
    == ["440 474", "440 310", "400 400"]
}

test "Show landing marks every washed frog, and no reach for a hop that makes no splash" {
  tab = open_at(arranged([(:clover, at(480, 320)), (:amber, at(560, 220)), (:fern, at(400, 250))]))
  tab.click("Show landing")
  line_up(tab, "Clover", "Flop", 0, 50)
  expect tab.texts(css(".wash")) == ["F", "A"] and tab.count(css(".reach")) == 1
  for (press, strength) in [("Flop", 100), ("Lob", 50)] {
    line_up(tab, "Clover", press, 0, strength)
    expect tab.count(css(".landing")) == 1 and tab.count(css(".reach, .wash")) == 0
  }
}
