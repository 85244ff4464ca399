import test_tabs { css, open_tab, role, wait }
import ./rules/examples { arranged, at, hostage, mid_log, played, tower }
import ./rules/frogs { Side }
import ./steps { hop, line_up, muted, open_at, open_for_friends, position }

with test_tabs

test "the pond opens with six frogs a side, each in its place" {
  tab = open_tab("/")
  expect tab.count(css(".board .frog.side-green")) == 6
  expect tab.count(css(".board .frog.side-orange")) == 6
  expect position(tab, "fern") == "253 586"
}

test "the log is drawn with the edge that the rules give it" {
  tab = open_tab("/")
  expect tab.attribute(css("g:has(> .bark)"), "transform") == "translate(480 140)"
  expect ["x", "y", "width", "height", "rx"].filter_map(name => tab.attribute(css(".bark"), name))
    == ["-138", "-38", "276", "76", "38"]
}

test "the controls hop a frog, and then it's the other side's turn" {
  tab = open_for_friends()
  line_up(tab, "Fern", "Leap", -20, 80)
  expect tab.texts(css(".reading")) == ["20° left", "80%"]
  hop(tab, "Fern", "Leap", 0, 80)
  expect position(tab, "fern") == "253 386"
  expect tab.is_enabled("Amber") and not tab.is_visible(role(:button, "Fern"))
}

test "a second press of Hop does nothing while the frog is in the air" {
  tab = open_for_friends()
  tab.focus(css("#hop"))
  tab.press("enter")
  wait(200ms)
  tab.press("enter")
  expect tab.count(css(".hopping")) == 1 and tab.is_disabled("Strength")
  wait(3s)
  expect tab.is_enabled("Amber") and tab.is_focused(css("#hop"))
}

test "a frog that's landed on is drawn underneath, and can't be chosen until the top one leaves" {
  tab = open_for_friends()
  hop(tab, "Sage", "Leap", 90, 100)
  expect tab.texts(css(".floating")).last() == "S" and tab.texts(css(".board .squashed")) == ["A"]
  expect tab.is_disabled("Amber, pinned")
  hop(tab, "Tango", "Lob", 0, 50)
  hop(tab, "Sage", "Lob", 0, 100)
  expect tab.is_enabled("Amber") and tab.count(css(".board .squashed")) == 0
}

test "a pile is drawn from the bottom up, whichever side is on top" {
  tab = open_at(played([(:dill, at(300, 300)), (:amber, at(320, 300)), (:basil, at(340, 300))]))
  expect tab.texts(css(".floating"))[9..] == ["D", "A", "B"]
}

test "the landing is marked as home only if the frog would stay on the log" {
  tab = open_at(played([(:basil, at(480, 320)), (:amber, mid_log)]))
  tab.click("Show landing")
  line_up(tab, "Basil", "Lob", 0, 100)
  expect tab.count(css(".landing.home")) == 1

  // This comes down on the log too, and the dots follow it off the far side.
  line_up(tab, "Basil", "Leap", 0, 100)
  expect tab.count(css(".landing")) == 1 and tab.count(css(".landing.home")) == 0
  expect tab.attribute(css(".dot:has(+ .landing)"), "cy") == "70"
}

test "the landing is only shown on request, and the frog stops where it says" {
  tab = open_for_friends()
  line_up(tab, "Fern", "Skim", 0, 50)
  expect tab.count(css(".landing")) == 0
  tab.click("Show landing")
  expect tab.attribute(css(".landing"), "cx") == "253"
    and tab.attribute(css(".landing"), "cy") == "446"
  tab.click("Hop, Fern!")
  wait(2s)
  expect position(tab, "fern") == "253 446"
}

test "the dots, the landing and the hop all keep the line of a throw at the bank" {
  tab = open_at(played([(:basil, at(164, 400)), (:amber, mid_log)]))
  tab.click("Show landing")
  line_up(tab, "Basil", "Lob", -45, 100)
  flying_dots = tab.count(css(".dot:not(.sliding)"))
  expect flying_dots > 0
  for i in 1..=flying_dots {
    dot = css(".guide > .dot:nth-of-type({i})")
    [x, y] = ["cx", "cy"].filter_map(name => tab.attribute(dot, name)?.to_float())
      else panic("the dot has no place")
    expect (164.0 - x).is_near(400.0 - y, 0.01)
  }

  expect ["cx", "cy"].filter_map(name => tab.attribute(css(".landing"), name)) == ["70", "294"]
  tab.click("Hop, Basil!")
  wait(2s)
  expect position(tab, "basil") == "70 294"
}

test "a frog in the air faces the way that it was aimed, however short its flight" {
  (from, angle, strength) = each(
    (at(100, 400), -45, 100),
    (at(64, 400), -30, 100),  // This drops where it is.
    (at(65, 400), -60, 100),
    (at(200, 400), 15, 1),
  )

  tab = open_at(played([(:basil, from), (:amber, mid_log)]))
  line_up(tab, "Basil", "Lob", angle, strength)
  tab.click("Hop, Basil!")
  expect tab.attribute(css(".hopping .frog > g"), "transform") == "rotate({angle})"
}

test "a frog that reaches the log takes a seat, and scores only once it has landed" {
  tab = open_for_friends()
  expect tab.texts(css(".round, .prompt")) == ["Round 1 of 16", "Green's turn."]
  hop(tab, "Clover", "Skim", 35, 100)
  expect tab.texts(role(:status)) == ["Clover stops in open water. Orange's turn."]
  hop(tab, "Tango", "Lob", 90, 1)
  line_up(tab, "Clover", "Lob", 25, 90)
  tab.click("Hop, Clover!")
  expect tab.texts(css(".score")) == ["0", "0"]
  wait(2s)
  expect tab.texts(css(".team")) == ["Green 1 home 2 flops left", "Orange 0 home 2 flops left"]
  expect tab.texts(css(".round, .news")) == ["Round 2 of 16", "Clover reaches the log!"]
  expect position(tab, "clover") == "378 122"
}

test "a whole game against the page ends, and the other side starts the next" {
  set_time_limit(2m)
  tab = muted(open_tab("/"))
  tab.set_frame_rate(4)
  for _ in 0..200 {
    if tab.is_visible("Play again") { break }
    tab.press_in(css("#hop"), "enter")
    wait(1s)
  }

  expect tab.texts(css("h2")).first() == "Tree frog wins!" and tab.is_visible("Sundown")
  expect tab.texts(css(".score"))
    == Side.all.map(side => "{tab.count(css(".seated .side-{side.name}"))}")
  tab.click("Play again")
  expect tab.texts(css(".score")) == ["0", "0"]
  expect tab.texts(css(".round, .prompt")) == ["Round 1 of 16", "Tree frog is taking aim…"]
}

test "the sound can be turned off, and stays off" {
  tab = open_tab("/")
  expect tab.attribute("Sound", "aria-pressed") == "true"
  tab.click("Sound")
  tab.reload()
  expect tab.attribute("Sound", "aria-pressed") == "false"
}

test "the page fits a small phone, a tablet and a laptop, even with every frog in one pile" {
  tab = open_at(tower())
  for (width, height) in [(320, 640), (390, 800), (920, 700), (1280, 800)] {
    tab.resize(width, height)
    expect not tab.overflows_horizontally(css("html"))
  }
}

test "clicking about at random breaks nothing" {
  set_time_limit(2m)
  open_tab("/").run_random_steps(60)
}

test "the guide marks the press on the rim, and dots two thirds of the way" {
  tab = open_for_friends()

  // This hop is 225 long.
  line_up(tab, "Fern", "Leap", 90, 90)
  expect tab.attribute(css(".press"), "transform") == "translate(253 586) rotate(90)"
  expect tab.attribute(css(".thumb"), "cy") == "29"
  last_dot = tab.attribute(css(".dot:last-child"), "cx")?.to_float() else panic("no dot")
  expect last_dot.is_near(403.0, 1.0)
}

test "one side's aim isn't left over for the other" {
  tab = open_for_friends()
  hop(tab, "Fern", "Lob", -40, 20)
  expect tab.is_visible("Hop, Rusty!") and tab.texts(css(".reading")) == ["28° left", "70%"]
}

test "a splash spreads as a ring once the flopper is down, and the washed frog slides with it" {
  tab = open_at(hostage())
  line_up(tab, "Clover", "Flop", 0, 70)
  tab.click("Hop, Clover!")
  wait(400ms)
  expect tab.count(css(".splash")) == 0 and position(tab, "amber") == "440 400"

  var radius = 36.0, y = 400.0
  wait(150ms)
  for _ in 0..3 {
    wait(150ms)
    new_radius = tab.attribute(css(".splash"), "r")?.to_float() else panic("no ring")
    new_y = position(tab, "amber").strip_prefix("440 ")?.to_float() else panic("off her line")
    expect radius < new_radius < 120.0 and y > new_y > 310.0
    expect tab.count(css(".board .frog")) == 12
    (radius, y) = (new_radius, new_y)
  }

  wait(1s)
  expect tab.count(css(".splash")) == 0 and position(tab, "amber") == "440 310"
}

test "there's no ring for a flop onto the log, or for a lob" {
  (press, angle) = each(("Flop", 0), ("Lob", 90))
  tab = open_at(played([(:clover, at(480, 320)), (:amber, at(560, 220))]))
  line_up(tab, "Clover", press, angle, 100)
  tab.click("Hop, Clover!")
  for _ in 0..15 {
    wait(100ms)
    expect tab.count(css(".splash")) == 0 and position(tab, "amber") == "560 220"
  }
}

test "Show landing adds a splash's reach and where the washed frog will stop, and they stop there" {
  tab = open_at(hostage())
  line_up(tab, "Clover", "Flop", 0, 70)
  expect tab.count(css(".reach, .wash")) == 0
  tab.click("Show landing")
  expect ["cx", "cy"].filter_map(name => tab.attribute(css(".landing"), name)) == ["440", "474"]
  expect ["cx", "cy", "r"].filter_map(name => tab.attribute(css(".reach"), name))
    == ["440", "474", "120"]
  expect tab.attribute(css(".wash", text: "A"), "transform") == "translate(440 310)"
  tab.click("Hop, Clover!")
  wait(2s)
  expect ["clover", "amber", "basil"].map(frog => position(tab, frog))
    == ["440 474", "440 310", "400 400"]
}

test "Show landing marks every washed frog, and no reach for a hop that makes no splash" {
  tab = open_at(arranged([(:clover, at(480, 320)), (:amber, at(560, 220)), (:fern, at(400, 250))]))
  tab.click("Show landing")
  line_up(tab, "Clover", "Flop", 0, 50)
  expect tab.texts(css(".wash")) == ["F", "A"] and tab.count(css(".reach")) == 1
  for (press, strength) in [("Flop", 100), ("Lob", 50)] {
    line_up(tab, "Clover", press, 0, strength)
    expect tab.count(css(".landing")) == 1 and tab.count(css(".reach, .wash")) == 0
  }
}

test "the help explains the flop, and lists it with the key that chooses it" {
  tab = open_tab("/")
  tab.click("How to play")
  for words in [
    "Each side has 2 flops a game.",
    "A washed rival is dizzy",
    "Lob, leap, skim or flop",
  ] {
    expect tab.has_text(css("dialog"), words)
  }
}

test "the four presses fit side by side on a phone, with their words inside them" {
  tab = open_tab("/")
  for width in [320, 390] {
    tab.resize(width, 800)
    buttons = tab.bounding_boxes(css(".presses button"))
    expect buttons.size == 4
    for i, label in tab.bounding_boxes(css(".presses small")) {
      button = buttons[i]
      expect button.y == buttons[0].y and button.width >= 44.0 and button.height >= 44.0
      expect button.x <= label.x and label.x + label.width <= button.x + button.width <= F64(width)
    }
  }
}
