import test_tabs { css, open_tab, wait }
import ../hand { Tool }
import ../testing/panels { age, continents, crust_figures, tally }
import ../testing/pixels { color_at }
import ../testing/pointers { click_at }
import ../testing/tabs { click_and_settle, open_page, play_for, settle }

with test_tabs

test "a browser with no GPU is told why there's no picture" {
  expect open_tab("/").is_visible("This page needs WebGPU.")
}

test "the planet carries on after the GPU is lost and comes back" {
  set_time_limit(480s)
  tab = open_page()
  play_for(tab, 4s)
  tab.click("Pause")
  play_for(tab, 400ms)
  (years, braid) = (age(tab), color_at(tab, 1.165, 0.0))
  tab.lose_gpu(missing_for: 1s)
  play_for(tab, 3s)
  expect age(tab) == years and years >= 24
  expect color_at(tab, 1.165, 0.0) == braid and braid.g > 60
}

test "a click while the GPU is lost doesn't lift a continent once it's back" {
  set_time_limit(480s)
  tab = open_page()
  tab.click("Lift")
  tab.lose_gpu(missing_for: 3s)
  play_for(tab, 2500ms)
  expect tab.is_visible("This page needs WebGPU.")
  click_at(tab, 1.02, 0.0)
  play_for(tab, 2s)
  expect age(tab) > 1 and crust_figures(tab) == ["96", "64", "160"]
}

test "no tool changes a planet that can't be seen, by pointer or by key" {
  set_time_limit(480s)
  tab = open_page()
  tab.click("Pause")
  play_for(tab, 300ms)
  before = tab.texts(css(".readings"))
  tab.lose_gpu(missing_for: 3s)

  // That's both before and after the page has said why there's no picture.
  for delay in [200ms, 2300ms] {
    play_for(tab, delay)
    for tool in Tool.all {
      tab.click(tool.label)
      click_at(tab, 0.9, 0.3)
      tab.press_in(css("canvas"), "enter")
    }
  }

  play_for(tab, 2s)
  expect not tab.is_visible("This page needs WebGPU.") and tab.texts(css(".readings")) == before

  tab.click("Lift")
  click_at(tab, 1.02, 0.0)
  play_for(tab, 300ms)
  expect crust_figures(tab) == ["48", "112", "160"]
}

// README.md has this among the known limits.
test "after New planet with the GPU lost, the clock and the panels wait for it to come back" {
  set_time_limit(480s)
  tab = open_page(paused_at: 36)
  tab.lose_gpu(missing_for: 1s)
  settle()
  click_and_settle(tab, "New planet")
  expect age(tab) == 36 and continents(tab) == "Laurenzonia 48 Sibehari 32 Pilbara 16"
  expect tab.attribute("Timeline", "aria-valuetext") == "Now, 0 million years"
  expect tally(tab) == "From birth to now: Rifts 0 Collisions 0"

  wait(3s)
  expect age(tab) == 0 and continents(tab) == "Laurenzonia 48 Siberia 16 Kalahari 16 Pilbara 16"
}
