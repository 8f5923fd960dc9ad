import test_tabs { css, wait }
import ../testing/panels { age, figures, from_you, is_past }
import ../testing/pointers { point_at }
import ../testing/tabs { click_and_settle, open_page, play_for, settle }
import ../testing/travel { choose_stop }

with test_tabs

test "time runs at six million years a second, can be doubled or paused, and is 0 on a new planet" {
  set_time_limit(480s)
  tab = open_page()
  play_for(tab, 800ms)  // Opening it took the rest of a second.
  expect age(tab) == 6
  tab.click("2×")
  play_for(tab, 1s)
  tab.click("Pause")
  play_for(tab, 2s)
  expect age(tab) == 18

  tab.click("New planet")
  play_for(tab, 400ms)
  expect tab.texts(css(".age")) == ["0 million years"]
}

test "a slow computer runs the planet more slowly" {
  set_time_limit(480s)
  tab = open_page(screen: :laptop)
  for (frames_a_second, time) in [(60, 5s), (10, 10s)] {
    tab.set_frame_rate(frames_a_second)
    click_and_settle(tab, "Start again")
    tab.click("4×")
    wait(time)
    click_and_settle(tab, "Pause")
    expect (frames_a_second, age(tab)) == (frames_a_second, 120)
  }
}

test "a long torching while paused is replayed over several frames" {
  set_time_limit(480s)
  tab = open_page(paused_at: 12)
  point_at(tab, 0.8, 0.25)
  tab.pointer_down()
  wait(8s)
  tab.pointer_up()
  settle()
  (present, added) = (figures(tab), from_you(tab))

  choose_stop(tab, 10)
  tab.click("2×")
  wait(400ms)
  click_and_settle(tab, "Pause")
  expect age(tab) == 12 and is_past(tab) and 0 < from_you(tab) < added
  tab.click("2×")
  wait(400ms)
  expect figures(tab) == present and not is_past(tab)
}
