import test_tabs { css, open_tab }

with test_tabs

test "the help explains the flop, and lists it with the key that chooses it" {
  tab = open_tab("/")
  tab.click("How to play")
  for words in [
    "Each side has 2 flops a game.",
    "A washed rival is dizzy",
    "Lob, leap, skim or flop",
  ] {
    expect tab.has_text(css("dialog"), words)
  }
}

test "the help says that a skim slips under friends" {
  tab = open_tab("/")
  tab.click("How to play")
  expect tab.has_text(css("dialog"), "A skim slips under the friends where it stops")
}
