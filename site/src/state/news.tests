import test_tabs { css }
import ../rules/examples { arranged, at, hostage }
import ../rules/frogs { Name }
import ../steps { hop, muted, open_at }

with test_tabs

test "the news says who was washed, who is no longer pinned, and who is dizzy" {
  set_time_limit(2m)
  pile = [Name.basil, :amber, :ginger].map(name => (name, at(480, 400)))
  (game, flopper, angle, strength, story) = each(
    (
      hostage(),
      "Clover",
      0,
      70,
      "Clover flops, and washes Amber away. Basil is no longer pinned. Amber is dizzy.",
    ),
    (
      arranged([(:clover, at(480, 580)), (:amber, at(528, 364)), (:fern, at(361, 400))]),
      "Clover",
      0,
      100,
      "Clover flops, and washes Fern and Amber away. Amber is dizzy.",
    ),
    (
      arranged(pile + [(:clover, at(300, 400))]),
      "Clover",
      90,
      100,
      "Clover flops, washes Ginger away, and sits on Basil and Amber. Ginger is dizzy.",
    ),
    (
      arranged([(:amber, at(400, 430)), (:basil, at(400, 400))]),
      "Basil",
      0,
      25,
      "Basil flops, and washes Amber away. Amber is no longer pinned. Amber is dizzy.",
    ),
    (Game(:green), "Clover", 0, 100, "Clover flops, and washes nobody."),
    (
      arranged([(:clover, at(480, 320)), (:amber, at(560, 220))]),
      "Clover",
      0,
      100,
      "Clover reaches the log!",
    ),
  )

  tab = muted(open_at(game))
  hop(tab, flopper, "Flop", angle, strength)
  expect tab.texts(css(".news")) == [story]
}
