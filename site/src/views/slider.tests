// The sliders lie right across a phone's page, so a swipe to scroll often begins on one.
import random
import test_tabs { BrowserTab, css, wait }
import ../testing/panels { age, in_mantle, is_past, is_paused }
import ../testing/tabs { open_page, settle }
import ../testing/travel { choose_stop, run_to }

with test_tabs

fn along(tab: BrowserTab, slider: Str, share: F64) -> F64 {
  2.0 + (tab.bounding_box(slider).width - 4.0) * share
}

// The page is first scrolled so that there's room to swipe up or down.
fn land_on(tab: BrowserTab, slider: Str, x: F64) {
  tab.hover(slider)
  tab.scroll_by(slider, 0.0, tab.bounding_box(slider).y - 300.0)
  tab.finger_down(slider, x, 12.0)
}

fn page_top(tab: BrowserTab) -> F64 { tab.bounding_box(css("html")).y }

// The settings, as they're written and as their thumbs have them.
fn settings(tab: BrowserTab) -> Text {
  thumbs = ["Core temperature", "Crust strength"].map(slider => tab.value(slider))
  (tab.texts(css(".experiments b")) + thumbs).join(" ")
}

test "a swipe up from any slider scrolls the page, and the planet plays on as it was" {
  set_time_limit(20m)
  tab = open_page(screen: :phone(390))
  for slider in ["Core temperature", "Crust strength", "Timeline"] {
    if slider == "Timeline" {
      run_to(tab, 102)
      tab.click("1×")
    }

    x = along(tab, slider, 0.25)
    land_on(tab, slider, x)
    (top, before) = (page_top(tab), age(tab))
    settle()
    tab.finger_move(slider, x, -188.0)
    tab.finger_up()
    settle()
    expect page_top(tab) < top - 150.0
    expect settings(tab) == "4,000 °C 100% 4000 100"
    expect age(tab) > before and not is_paused(tab) and not is_past(tab)
    expect tab.value("Timeline") == tab.attribute("Timeline", "max")
  }

  run_to(tab, 240)
  choose_stop(tab, 230)
  expect in_mantle(tab) == 2_382_858_834
}

fn tap_along(tab: BrowserTab, slider: Str, share: F64) {
  tab.finger_down(slider, along(tab, slider, share), 12.0)
  tab.finger_up()
  settle()
}

test "a tap on a track and a sideways drag work the sliders" {
  set_time_limit(20m)
  tab = open_page(screen: :phone(390), paused_at: 105)
  tap_along(tab, "Crust strength", 0.0)
  expect settings(tab) == "4,000 °C 25% 4000 25"

  tab.finger_down("Core temperature", along(tab, "Core temperature", 0.5), 12.0)
  tab.finger_move("Core temperature", along(tab, "Core temperature", 1.0), 12.0)
  settle()
  expect settings(tab) == "5,500 °C 25% 5500 25"
  tab.finger_up()
  settle()
  expect settings(tab) == "5,500 °C 25% 5500 25"

  tap_along(tab, "Timeline", 0.0)
  expect age(tab) == 0 and is_past(tab) and tab.value("Timeline") == "0"
  expect settings(tab) == "4,000 °C 100% 4000 100"
}

// It may rest or waver first, and slants by up to 45 degrees. The check is made at every stage.
fn swipe(tab: BrowserTab, slider: Str, edit rng: random.Rng, is_as_it_was: fn() -> Bool) {
  x = along(tab, slider, rng.float()).round()
  (slant, length) = ([0.0, 0.5, 1.0][rng.below(3)], [-80.0, 80.0][rng.below(2)])
  inward = if x < 150.0 { 1.0 } else { -1.0 }
  land_on(tab, slider, x)
  top = page_top(tab)
  wait(200ms * rng.below(3))
  expect is_as_it_was()

  if slant == 0.0 {
    tab.finger_move(slider, x + inward * F64(rng.below(12)), 12.0)
  }

  tab.finger_move(slider, x + inward * slant * 80.0, 12.0 + length)
  settle()
  expect page_top(tab) != top and is_as_it_was()

  if rng.below(4) == 0 { tab.cancel_touch() } else { tab.finger_up() }
  settle()
  expect is_as_it_was()
}

test "no swipe that scrolls the page changes anything on it, wherever it begins" {
  set_time_limit(20m)
  var rng = random.new(1)
  tab = open_page(screen: :phone(390), paused_at: 45)
  present = tab.screen()
  expect tab.count(css("input[type=range]")) == 3
  for slider in ["Core temperature", "Crust strength", "Timeline"] {
    for _ in 0..6 { swipe(tab, slider, edit rng, () => tab.screen() == present) }
  }

  // They still work afterward, for the keys too.
  tab.press_in("Core temperature", "right")
  tap_along(tab, "Crust strength", 1.0)
  expect settings(tab) == "4,100 °C 300% 4100 300"

  // Any press on the timeline stops a replay, and goes to a stop.
  choose_stop(tab, 0)
  tab.click("1×")
  for _ in 0..3 {
    swipe(tab, "Timeline", edit rng, () => is_past(tab) and not is_paused(tab))
  }

  run_to(tab, 35)
  between = tab.screen()
  for _ in 0..4 {
    swipe(tab, "Timeline", edit rng, () => tab.screen() == between)
  }

  tap_along(tab, "Timeline", 0.6)
  expect age(tab) == 30
}

// At this slant the browser goes on sliding its thumb as it scrolls.
test "the timeline's thumb still follows a replay after a swipe from it" {
  set_time_limit(20m)
  tab = open_page(screen: :phone(390), paused_at: 35)
  for (from, to) in [(75.0, 155.0), (200.0, 120.0), (75.0, 155.0)] {
    choose_stop(tab, 0)
    tab.click("1×")
    land_on(tab, "Timeline", from)
    tab.finger_move("Timeline", to, -68.0)
    settle()
    tab.finger_up()
    wait(2s)
    expect age(tab) == 13 and tab.value("Timeline") == "10"
  }
}
