import test_tabs { css, open_tab, role }
import ../rules/examples { idle_until, with_home }
import ../steps { open_at }

with test_tabs

test "turning the sound off in one tab keeps the landing that another turned on" {
  first = open_tab("/")
  second = open_tab("/")
  first.click("Show landing")
  second.click("Sound")
  first.reload()
  expect first.is_checked("Show landing") and first.attribute("Sound", "aria-pressed") == "false"
}

test "every tab shows every choice, whichever made it, and so does the next visit" {
  tabs = [open_tab("/"), open_tab("/")]
  var sound_is_on = true, landing_is_on = false
  for _ in 0..3 {
    is_sound = each(false, true)
    tabs[each(0, 1)].click(if is_sound { "Sound" } else { "Show landing" })
    if is_sound { sound_is_on = not sound_is_on } else { landing_is_on = not landing_is_on }
  }

  for tab in [tabs[0], tabs[1], open_tab("/")] {
    expect tab.attribute("Sound", "aria-pressed") == "{sound_is_on}"
    expect tab.is_checked("Show landing") == landing_is_on
  }
}

test "options that can't be read go back to the defaults, with no warning and the same game" {
  tab = open_at(idle_until(with_home(1), 4))
  for button in ["Sound", "Show landing"] { tab.click(button) }
  expect tab.attribute("Sound", "aria-pressed") == "false" and tab.is_checked("Show landing")
  tab.store(:local, "options", "frog", is_heard: false)
  tab.reload()
  expect tab.attribute("Sound", "aria-pressed") == "true" and not tab.is_checked("Show landing")
  expect tab.count(role(:alert)) == 0
  expect tab.texts(css(".score, .round")) == ["1", "Round 3 of 16", "0"]
  expect tab.is_disabled("Basil, on the log")
}

test "the sound can be turned off, and stays off" {
  tab = open_tab("/")
  expect tab.attribute("Sound", "aria-pressed") == "true"
  tab.click("Sound")
  tab.reload()
  expect tab.attribute("Sound", "aria-pressed") == "false"
}
