import test_tabs { css, wait }
import ../testing/panels { age, figures, from_you, is_past, is_paused, tally }
import ../testing/pointers { touch }
import ../testing/tabs { click_and_settle, open_page, settle }
import ../testing/travel { choose_stop, run_to }

with test_tabs

test "a class can go on from part way through a replay, and compare the two tries" {
  set_time_limit(480s)
  tab = open_page()
  expect tally(tab) == "From birth to now: Rifts 0 Collisions 0"
  run_to(tab, 36)
  expect tally(tab) == "From birth to now: Rifts 0 Collisions 1"
  expect tab.is_disabled("Go on from here")

  choose_stop(tab, 10)
  tab.click("1×")
  wait(1s)
  click_and_settle(tab, "Go on from here")
  expect age(tab) == 16 and is_paused(tab) and not is_past(tab) and tab.is_enabled("Crust strength")
  expect tab.attribute("Timeline", "max") == "20"
  expect tab.texts(css(".tally th")) == ["Event", "This try", "Last try"]
  expect tally(tab) == "From 16 to 16 million years: Rifts 0 0 Collisions 0 0"
  run_to(tab, 45)
  expect tally(tab) == "From 16 to 36 million years: Rifts 0 0 Collisions 1 1"
}

test "starting again or a new planet keeps the settings that are showing, even in the past" {
  set_time_limit(480s)
  tab = open_page()
  tab.type("Core temperature", "3000")
  run_to(tab, 15)
  tab.type("Core temperature", "5000")
  choose_stop(tab, 10)
  click_and_settle(tab, each("Start again", "New planet"))
  settle()
  expect age(tab) == 0 and is_paused(tab) and not is_past(tab)
  expect tab.value("Core temperature") == "3000" and tab.is_enabled("Core temperature")

  born = figures(tab)
  run_to(tab, 5)
  choose_stop(tab, 0)
  expect is_past(tab) and figures(tab) == born
}

test "the torch goes out when another finger goes back in time" {
  set_time_limit(480s)
  tab = open_page(paused_at: 24)
  touch(tab, 1, 0.8, 0.25)
  tab.finger_down("Timeline", 8.0, 12.0, finger: 2)
  tab.finger_up(finger: 2)
  settle()
  expect age(tab) == 0 and from_you(tab) == 0
  click_and_settle(tab, "Back to now")
  clicked = figures(tab)
  settle()
  expect figures(tab) == clicked and from_you(tab) > 0
  tab.finger_up()

  // The keys still work once the button that had the focus is disabled.
  choose_stop(tab, 10)
  click_and_settle(tab, "Go on from here")
  tab.press("p")
  wait(1s)
  expect age(tab) > 10 and not is_past(tab)
}
