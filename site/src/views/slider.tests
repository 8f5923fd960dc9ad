// The sliders lie right across a phone's page, so a swipe to scroll often begins on one.
import test_tabs { BrowserTab, css, open_blank_tab, wait }
import ../tabs { age, choose_stop, in_mantle, is_past, is_paused, run_to, settle }

with test_tabs

fn open_on_phone() -> BrowserTab {
  tab = open_blank_tab()
  tab.add_gpu()
  tab.add_touch_screen()
  tab.resize(390, 740)
  tab.set_frame_rate(10)
  tab.visit("/")
  tab.set_gpu_drawing(false)
  settle()
  tab
}

fn along(tab: BrowserTab, slider: Str, share: F64) -> F64 {
  2.0 + (tab.bounding_box(slider).width - 4.0) * share
}

fn page_top(tab: BrowserTab) -> F64 { tab.bounding_box(css("html")).y }

// The settings, as they're written and as their thumbs have them.
fn settings(tab: BrowserTab) -> Text {
  thumbs = ["Core temperature", "Crust strength"].map(slider => tab.value(slider))
  (tab.texts(css(".experiments b")) + thumbs).join(" ")
}

test "a swipe up from any slider scrolls the page, and the planet plays on as it was" {
  set_time_limit(20m)
  tab = open_on_phone()
  for slider in ["Core temperature", "Crust strength", "Timeline"] {
    if slider == "Timeline" {
      run_to(tab, 102)
      tab.click("1×")
    }

    x = along(tab, slider, 0.25)
    tab.finger_down(slider, x, 12.0)
    (top, before) = (page_top(tab), age(tab))
    settle()
    tab.finger_move(slider, x, -188.0)
    tab.finger_up()
    settle()
    expect page_top(tab) < top - 150.0
    expect settings(tab) == "4,000 °C 100% 4000 100"
    expect age(tab) > before and not is_paused(tab) and not is_past(tab)
    expect tab.value("Timeline") == tab.attribute("Timeline", "max")
  }

  run_to(tab, 240)
  choose_stop(tab, 230)
  expect in_mantle(tab) == 2_382_858_834
}

fn tap_along(tab: BrowserTab, slider: Str, share: F64) {
  tab.finger_down(slider, along(tab, slider, share), 12.0)
  tab.finger_up()
  settle()
}

test "a tap on a track and a sideways drag work the sliders" {
  set_time_limit(20m)
  tab = open_on_phone()
  run_to(tab, 105)
  tap_along(tab, "Crust strength", 0.0)
  expect settings(tab) == "4,000 °C 25% 4000 25"

  tab.finger_down("Core temperature", along(tab, "Core temperature", 0.5), 12.0)
  tab.finger_move("Core temperature", along(tab, "Core temperature", 1.0), 12.0)
  settle()
  expect settings(tab) == "5,500 °C 25% 5500 25"
  tab.finger_up()
  settle()
  expect settings(tab) == "5,500 °C 25% 5500 25"

  tap_along(tab, "Timeline", 0.0)
  expect age(tab) == 0 and is_past(tab) and tab.value("Timeline") == "0"
  expect settings(tab) == "4,000 °C 100% 4000 100"
}
