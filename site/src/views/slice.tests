import test_tabs { css, wait }
import ../tabs { open_planet, play_for }

with test_tabs

test "the view zooms and pans, and tools still act on what's under the pointer" {
  set_time_limit(480s)
  tab = open_planet()
  tab.click("Pause")
  tab.click("Zoom in")
  tab.click("Look")
  tab.point_at(css("canvas"), 340.0, 100.0)
  tab.pointer_down()
  tab.point_at(css("canvas"), 340.0, 600.0)
  tab.pointer_up()
  wait(100ms)

  // The top of the picture has stopped at the canvas's edge, so Baltica is twice as far down.
  baltica = tab.color_at(css("canvas"), 350.0, 185.0)
  expect baltica.g > max(baltica.r, baltica.b) + 30

  tab.click("Heat")
  tab.point_at(css("canvas"), 100.0, 370.0)
  tab.pointer_down()
  play_for(tab, 1s)
  tab.pointer_up()
  tab.click("Zoom out")
  wait(100ms)
  expect tab.color_at(css("canvas"), 220.0, 185.0).g > 220
}

test "the keys can aim and use a tool" {
  set_time_limit(480s)
  tab = open_planet()
  tab.set_gpu_drawing(false)
  tab.click("Lift")
  for _ in 0..15 { tab.press_in(css("canvas"), "left") }
  for _ in 0..13 { tab.press_in(css("canvas"), "down") }
  tab.press_in(css("canvas"), "enter")
  play_for(tab, 200ms)
  expect tab.texts(css(".label-continent")) == ["Siberia", "Kalahari", "Laurenzonia"]
}
