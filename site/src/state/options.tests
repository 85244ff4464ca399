import test_tabs { open_tab }

with test_tabs

test "turning the sound off in one tab keeps the landing that another turned on" {
  first = open_tab("/")
  second = open_tab("/")
  first.click("Show landing")
  second.click("Sound")
  first.reload()
  expect first.is_checked("Show landing") and first.attribute("Sound", "aria-pressed") == "false"
}
