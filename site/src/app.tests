import test_tabs { css, open_tab }

with test_tabs

test "the pond opens with six frogs a side, each in its place" {
  tab = open_tab("/")
  expect tab.count(css(".board .frog.side-green")) == 6
  expect tab.count(css(".board .frog.side-orange")) == 6
  expect tab.attribute(css("#fern"), "transform") == "translate(253 586)"
}
