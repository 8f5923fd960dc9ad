import test_tabs { css, open_tab }

with test_tabs

test "the guide opens and closes" {
  set_time_limit(120s)
  tab = open_tab("/")
  tab.click("Guide")
  expect tab.is_visible("Things to try") and tab.is_visible("Pause or play")
  expect ["name in the table", "headline", "Go on from here", "Start again", "tally"].all(
    words => tab.has_text(css("dialog ol"), words)
  )
  tab.click("Back to the planet")
  expect not tab.is_visible("Things to try")
}

test "keys choose a tool and pause the planet" {
  set_time_limit(120s)
  tab = open_tab("/")
  tab.press("2")
  tab.press("p")
  expect tab.texts(css(".hint")) == ["Click on a sea to drop in a new continent from the tray."]
  expect tab.attribute("Pause", "aria-pressed") == "true"
}
