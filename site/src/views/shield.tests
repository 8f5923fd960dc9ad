// The second press of a double click, which lands where a box has just been.
import test_tabs { BrowserTab, css, wait }
import ../tabs {
  Pointer, age, choose_stop, continents, heat_figures, in_mantle, is_past, middle_of, open_planet,
  run_to, settle,
}

with test_tabs

fn open_paused_at(million_years: Int) -> BrowserTab {
  tab = open_planet()
  tab.resize(1366, 768)
  run_to(tab, million_years)
  tab
}

fn double_press(tab: BrowserTab, pointer: Pointer, target: Str, held: Duration = 0ms) {
  spot = middle_of(tab, target)
  pointer.press(tab, spot)
  wait(200ms)
  pointer.press(tab, spot, held: held)
  wait(500ms)
}

fn from_pupils(tab: BrowserTab) -> Int { heat_figures(tab)[3] }

test "a double click on Rename adds no heat, though its second press is held" {
  set_time_limit(20m)
  tab = open_paused_at(5)
  tab.click("Rename Kalahari")
  tab.type("New name", "Oz")
  double_press(tab, :mouse, "Rename", held: 1s)
  expect from_pupils(tab) == 0
  expect continents(tab) == "Laurenzonia 48 Siberia 16 Oz 16 Pilbara 16"

  run_to(tab, 240)
  choose_stop(tab, 230)
  expect in_mantle(tab) == 2_382_858_834
}

test "a double click or tap on Cancel lifts and drops nothing, and a later click works" {
  set_time_limit(480s)
  tab = open_paused_at(5)
  for pointer in Pointer.all {
    for tool in ["Lift", "Drop"] {
      tab.click(tool)
      tab.click("Rename Kalahari")
      double_press(tab, pointer, "Cancel")
      expect continents(tab) == "Laurenzonia 48 Siberia 16 Kalahari 16 Pilbara 16"
      expect tab.texts(css(".crust dd")) == ["96", "64", "160"]
    }
  }

  tab.click("Heat")
  tab.click("Rename Kalahari")
  spot = middle_of(tab, "Cancel")
  Pointer.mouse.press(tab, spot)
  wait(1s)
  expect from_pupils(tab) == 0
  Pointer.mouse.press(tab, spot)
  settle()
  expect from_pupils(tab) > 0
}

test "a double click on Back to the planet doesn't reach the timeline" {
  set_time_limit(480s)
  tab = open_paused_at(53)
  now = age(tab)
  tab.click("Guide")
  double_press(tab, :mouse, "Back to the planet")
  expect tab.count(css("dialog")) == 0 and age(tab) == now and not is_past(tab)
}
