// The second press of a double click, which lands where a box has just been.
import math { tau }
import random
import test_tabs { BrowserTab, css, wait }
import ../testing/panels { age, continents, crust_figures, from_you, in_mantle, is_past }
import ../testing/pointers { Pointer, Spot, middle_of }
import ../testing/tabs { open_page, settle }
import ../testing/travel { choose_stop, run_to }

with test_tabs

fn double_press(tab: BrowserTab, pointer: Pointer, target: Str, held: Duration = 0ms) {
  spot = middle_of(tab, target)
  pointer.press(tab, spot)
  wait(200ms)
  pointer.press(tab, spot, held: held)
  wait(500ms)
}

test "a double click on Rename adds no heat, though its second press is held" {
  set_time_limit(20m)
  tab = open_page(screen: :laptop, paused_at: 5)
  tab.click("Rename Kalahari")
  tab.type("New name", "Oz")
  double_press(tab, :mouse, "Rename", held: 1s)
  expect from_you(tab) == 0
  expect continents(tab) == "Laurenzonia 48 Siberia 16 Oz 16 Pilbara 16"

  run_to(tab, 240)
  choose_stop(tab, 230)
  expect in_mantle(tab) == 2_382_858_834
}

test "a double click or tap on Cancel lifts and drops nothing, and a later click works" {
  set_time_limit(480s)
  tab = open_page(screen: :laptop, paused_at: 5)
  for pointer in Pointer.all {
    for tool in ["Lift", "Drop"] {
      tab.click(tool)
      tab.click("Rename Kalahari")
      double_press(tab, pointer, "Cancel")
      expect continents(tab) == "Laurenzonia 48 Siberia 16 Kalahari 16 Pilbara 16"
      expect crust_figures(tab) == ["96", "64", "160"]
    }
  }

  tab.click("Heat")
  tab.click("Rename Kalahari")
  spot = middle_of(tab, "Cancel")
  Pointer.mouse.press(tab, spot)
  wait(1s)
  expect from_you(tab) == 0
  Pointer.mouse.press(tab, spot)
  settle()
  expect from_you(tab) > 0
}

test "a double click on Back to the planet doesn't reach the timeline" {
  set_time_limit(480s)
  tab = open_page(screen: :laptop, paused_at: 53)
  now = age(tab)
  tab.click("Guide")
  double_press(tab, :mouse, "Back to the planet")
  expect tab.count(css("dialog")) == 0 and age(tab) == now and not is_past(tab)
}

// The window is so tall that a press beside the guide, which closes it, can be over anything.
test "whatever lies beneath, presses that follow the one that closed a box change nothing" {
  set_time_limit(20m)
  pointer = each(Pointer.mouse, Pointer.finger)
  var rng = random.new(Int(pointer))
  tab = open_page(screen: :laptop, paused_at: 35)
  tab.resize(1366, 1200)
  settle()
  before = tab.screen()
  for target in [
    "Lift", "Core temperature", "Crust strength", "Continents trap heat", "Guide", "New planet",
    "Timeline", "Earlier stop", "4×", "Start again", "Zoom in", "Rename Pilbara",
    css(".news button"),
  ] {
    spot = middle_of(tab, target)
    (distance, angle) = (rng.float() * 25.0, rng.float() * tau)
    tab.press("?")
    pointer.press(tab, Spot {
      x: spot.x + distance * angle.cos(),
      y: spot.y + distance * angle.sin(),
    })

    // The last is held until well after the half second, and may be dragged onto the planet.
    for _ in 0..rng.below(2) {
      wait(100ms)
      pointer.press(tab, spot)
    }

    wait(50ms * rng.below(8))
    pointer.down(tab, spot)
    wait(700ms)
    if rng.below(3) == 0 { pointer.move(tab, middle_of(tab, css("canvas"))) }
    pointer.up(tab)
    settle()
    expect tab.screen() == before
  }
}

fn adds_heat(tab: BrowserTab, pointer: Pointer, spot: Spot) -> Bool {
  before = from_you(tab)
  pointer.press(tab, spot)
  settle()
  from_you(tab) > before
}

test "a press is ignored just when it's within 30 pixels and half a second of the closing one" {
  set_time_limit(20m)
  pointer = each(Pointer.mouse, Pointer.finger)
  tab = open_page(screen: :laptop, paused_at: 5)
  for (dx, dy, delay, works) in [
    (0.0, 0.0, 480ms, false),
    (0.0, 0.0, 520ms, true),
    (-29.0, 0.0, 0ms, false),
    (-31.0, 0.0, 0ms, true),
    (20.0, -20.0, 200ms, false),
    (22.0, -22.0, 200ms, true),
  ] {
    tab.click("Rename Kalahari")
    spot = middle_of(tab, "Cancel")
    pointer.press(tab, spot)
    wait(delay)
    expect adds_heat(tab, pointer, Spot { x: spot.x + dx, y: spot.y + dy }) == works
    wait(500ms)
  }

  // A press elsewhere doesn't cut the half second short, and any pointer is held to it.
  tab.click("Rename Kalahari")
  spot = middle_of(tab, "Cancel")
  pointer.press(tab, spot)
  expect adds_heat(tab, pointer, Spot { ..spot, y: spot.y - 100.0 })
  expect not adds_heat(tab, if pointer == :mouse { :finger } else { :mouse }, spot)
  wait(500ms)

  // A box that a key closes leaves no spot to keep clear.
  for key in ["escape", "enter"] {
    tab.click("Rename Kalahari")
    field = middle_of(tab, "New name")
    pointer.press(tab, field)
    tab.press(key)
    settle()
    expect adds_heat(tab, pointer, field)
  }
}
