import test_tabs { BrowserTab, css }
import ../testing/pixels { colors_along, colors_around }
import ../testing/tabs { open_page, play_for }

with test_tabs

// The core swirls, so this is the mean of a ring.
fn core_green(tab: BrowserTab) -> Int { colors_around(tab, 0.375, 8).sum(color => color.g) / 8 }

test "each experiment changes the planet" {
  set_time_limit(480s)
  tab = open_page(is_drawn: true)
  core = core_green(tab)
  tab.type("Core temperature", "3000")
  tab.type("Crust strength", "25")
  tab.click("Continents trap heat")
  play_for(tab, 300ms)

  expect tab.texts(css(".experiments b")) == ["3,000 °C", "25%"]
  expect core_green(tab) < core - 40
  expect colors_along(tab, 1.075, 0.05, 16).any(color => color.r > 80)
  play_for(tab, 5s)
  expect tab.count(css(".continents progress")) > 4
}
