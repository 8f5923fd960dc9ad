import test_tabs { BrowserTab, css, wait }
import ../testing/panels { age, figures, is_past, is_paused }
import ../testing/pixels { colors_around }
import ../testing/pointers { click_at, point_at }
import ../testing/tabs { click_and_settle, open_page, play_for, settle }
import ../testing/travel { choose_stop, run_to }

with test_tabs

const message = "This is the past. Press “Go on from here” to change it, or “Back to now”."

// The point on the slider that's this share of the way along.
fn along(tab: BrowserTab, share: F64) -> F64 {
  8.0 + (tab.bounding_box("Timeline").width - 16.0) * share
}

test "the timeline works by mouse, finger and keys, and choosing a stop pauses" {
  set_time_limit(480s)
  tab = open_page(paused_at: 44)
  now = age(tab)
  tab.click("1×")
  tab.point_at("Timeline", along(tab, 0.4), 12.0)
  tab.pointer_down()
  settle()
  expect tab.texts(css(".past-notice")) == ["This is the past. Now is 44 million years."]
  expect age(tab) == 20 and is_past(tab) and is_paused(tab) and tab.value("Timeline") == "20"
  tab.point_at("Timeline", along(tab, 1.0), 12.0)
  tab.pointer_up()
  settle()
  expect age(tab) == now and not is_past(tab) and tab.is_disabled("Back to now")

  tab.finger_down("Timeline", along(tab, 0.6), 12.0)
  tab.finger_move("Timeline", along(tab, 0.2), 12.0)
  tab.finger_up()
  settle()
  expect age(tab) == 10 and tab.attribute("Timeline", "aria-valuetext") == "10 million years"

  for (keys, expected) in [("right right", 30), ("home left", 0), ("end", now), ("left", 40)] {
    for key in keys.split(' ') { tab.press_in("Timeline", key) }
    settle()
    expect age(tab) == expected
    expect tab.value("Timeline") == if expected == now { "50" } else { "{expected}" }
  }

  click_and_settle(tab, "Earlier stop")
  expect age(tab) == 30
  for _ in 0..2 { click_and_settle(tab, "Later stop") }
  expect age(tab) == now and not is_past(tab)
}

test "in the past the settings are locked, the tools only raise a message, and Look still works" {
  set_time_limit(480s)
  tab = open_page(paused_at: 15)
  present = figures(tab)
  controls = ["Core temperature", "Crust strength", "Continents trap heat"]
  choose_stop(tab, 10)
  past = figures(tab)
  expect controls.all(control => tab.is_disabled(control))

  for (tool, turn) in [("Heat", 0.55), ("Drop", 0.55), ("Lift", 0.0)] {
    tab.click(tool)
    click_at(tab, 0.9, turn)
    settle()
    expect tab.is_visible(message) and figures(tab) == past
    tab.click("Dismiss")
  }

  tab.click("Look")
  tab.press_in(css("canvas"), "enter")
  click_and_settle(tab, "Zoom in")
  expect not tab.is_visible(message) and tab.is_enabled("Zoom out") and age(tab) == 10

  tab.click("Zoom out")
  click_and_settle(tab, "Back to now")
  expect figures(tab) == present and controls.all(control => tab.is_enabled(control))
}

// The specks only show which way the rock is going, so this leaves out the mantle.
fn outer_picture(tab: BrowserTab) -> List<test_tabs.TestColor> {
  play_for(tab, 200ms)
  colors = [0.4, 1.02, 1.16, 1.18].flat_map(radius => colors_around(tab, radius, 30))
  tab.set_gpu_drawing(false)
  colors
}

test "a stop has the picture that there was, even if it's chosen while the GPU is lost" {
  set_time_limit(480s)
  tab = open_page(paused_at: 30)
  (then, picture) = (figures(tab), outer_picture(tab))
  tab.type("Core temperature", "3000")
  run_to(tab, 45)
  later = outer_picture(tab)
  choose_stop(tab, 30)
  expect figures(tab) == then and outer_picture(tab) == picture and picture != later
  click_and_settle(tab, "Back to now")
  expect outer_picture(tab) == later

  tab.lose_gpu(missing_for: 1s)
  settle()
  choose_stop(tab, 30)
  expect age(tab) == 30
  play_for(tab, 3s)
  expect figures(tab) == then and outer_picture(tab) == picture
}

test "a replay goes at the chosen speed, can be paused anywhere, and pauses on reaching now" {
  set_time_limit(480s)
  tab = open_page(paused_at: 18)
  between = figures(tab)
  run_to(tab, 40)
  present = figures(tab)

  choose_stop(tab, 0)
  tab.click("1×")
  wait(500ms)
  tab.press_in("Timeline", "home")
  settle()
  expect age(tab) == 0 and is_paused(tab)

  tab.click("1×")
  wait(1s)
  tab.click("2×")
  wait(1s)
  click_and_settle(tab, "Pause")
  expect figures(tab) == between and is_past(tab) and tab.value("Timeline") == "10"

  // The thumb is on the stop that was last passed, and that can still be chosen.
  tab.point_at("Timeline", along(tab, 0.2), 12.0)
  tab.pointer_down()
  tab.pointer_up()
  settle()
  expect age(tab) == 10

  // The slider follows, though it has the focus.
  tab.press("p")
  wait(1s)
  expect tab.value("Timeline") == "20"
  tab.click("4×")
  wait(3s)
  expect figures(tab) == present and is_paused(tab) and not is_past(tab)
}

test "a torch that's held through the end of a replay doesn't warm the present" {
  set_time_limit(480s)
  tab = open_page(paused_at: 15)
  present = figures(tab)
  choose_stop(tab, 10)
  tab.click("1×")
  point_at(tab, 0.8, 0.25)
  tab.pointer_down()
  wait(2s)
  expect not is_past(tab) and figures(tab) == present and tab.count(css(".toast")) == 1
}
