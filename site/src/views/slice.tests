import test_tabs { BrowserTab, css, wait }
import ../testing/panels { from_you, names_on_picture }
import ../testing/tabs { click_and_settle, open_page, play_for, settle }

with test_tabs

test "the view zooms and pans, and tools still act on what's under the pointer" {
  set_time_limit(480s)
  tab = open_page(is_drawn: true)
  tab.click("Pause")
  tab.click("Zoom in")
  tab.click("Look")
  tab.point_at(css("canvas"), 340.0, 100.0)
  tab.pointer_down()
  tab.point_at(css("canvas"), 340.0, 600.0)
  tab.pointer_up()
  wait(100ms)

  // The top of the picture has stopped at the canvas's edge, so Baltica is twice as far down.
  baltica = tab.color_at(css("canvas"), 350.0, 185.0)
  expect baltica.g > max(baltica.r, baltica.b) + 30

  tab.click("Heat")
  tab.point_at(css("canvas"), 100.0, 370.0)
  tab.pointer_down()
  play_for(tab, 1s)
  tab.pointer_up()
  tab.click("Zoom out")
  wait(100ms)
  expect tab.color_at(css("canvas"), 220.0, 185.0).g > 220
}

test "the keys can aim and use a tool" {
  set_time_limit(480s)
  tab = open_page()
  tab.click("Lift")
  for _ in 0..15 { tab.press_in(css("canvas"), "left") }
  for _ in 0..13 { tab.press_in(css("canvas"), "down") }
  tab.press_in(css("canvas"), "enter")
  play_for(tab, 200ms)
  expect names_on_picture(tab) == ["Siberia", "Kalahari", "Laurenzonia"]
}

fn place_of_pilbara(tab: BrowserTab) -> (F64, F64) {
  settle()
  name = tab.bounding_box(css(".label-continent", text: "Pilbara"))
  (name.x, name.y)
}

test "with Look, the arrows move a picture that's zoomed in, and Show all puts it back" {
  set_time_limit(480s)
  tab = open_page(screen: :laptop)
  click_and_settle(tab, "Start again")
  at_first = place_of_pilbara(tab)
  tab.press("4")
  for _ in 0..3 { tab.click("Zoom in") }
  expect tab.attribute("Look", "aria-pressed") == "true" and tab.is_disabled("Zoom in")

  (x, y) = place_of_pilbara(tab)
  for _ in 0..5 { tab.press_in(css("canvas"), "left") }
  (moved_x, moved_y) = place_of_pilbara(tab)
  expect (moved_x - x - tab.bounding_box(css("canvas")).width / 10.0).abs() < 0.5 and moved_y == y

  tab.click("Show all")
  expect place_of_pilbara(tab) == at_first and tab.is_disabled("Zoom out")
  expect from_you(tab) == 0
}
