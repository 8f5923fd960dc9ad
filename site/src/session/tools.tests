// The tools at their limits, on the opening planet at its birth.
import test_tabs { BrowserTab, css }
import ../testing/panels { continents, crust_figures, figures, from_you, in_mantle }
import ../testing/pointers { click_at }
import ../testing/tabs { click_and_settle, open_page, settle }
import ../testing/travel { choose_stop, run_to }

with test_tabs

const only_sea = "There's only sea. Drop in a continent."

fn use_tool(tab: BrowserTab, tool: Str, turns: [F64]) {
  tab.click(tool)
  for turn in turns { click_at(tab, 1.02, turn) }
  settle()
}

test "a planet with no continents runs on, and can be given one again" {
  set_time_limit(480s)
  tab = open_page(screen: :laptop)
  click_and_settle(tab, "Start again")
  use_tool(tab, "Lift", [0.0, 0.3, 0.4, 0.72])
  expect tab.is_visible(only_sea) and crust_figures(tab) == ["0", "160", "160"]

  run_to(tab, 30)
  expect tab.is_visible("Nothing has collided or torn yet.")
  use_tool(tab, "Drop", [0.5])
  expect continents(tab) == "Avalonia 16" and crust_figures(tab) == ["16", "144", "160"]

  choose_stop(tab, 20)
  expect tab.is_visible(only_sea) and in_mantle(tab) == 2_278_733_039
}

test "a drop is refused when no sea is wide enough, and changes nothing" {
  set_time_limit(480s)
  tab = open_page(screen: :laptop)
  click_and_settle(tab, "Start again")
  use_tool(tab, "Lift", [0.0])
  use_tool(tab, "Drop", [0.07, 0.19, 0.51, 0.615, 0.835, 0.953])
  expect tab.texts(css(".continents td:nth-child(2)")) == List.filled(9, "16")
  expect crust_figures(tab) == ["144", "16", "160"] and tab.count(css(".toast")) == 0

  before = figures(tab)
  use_tool(tab, "Drop", [0.355])
  expect tab.is_visible("No sea is wide enough just now.") and figures(tab) == before
}

test "a click in the core or out in space warms the nearest rock" {
  set_time_limit(480s)
  tab = open_page(screen: :laptop)
  for (radius, units) in [
    (0.3, 4_300_893), (0.62, 4_300_893), (1.3, 5_628_519), (0.95, 5_628_519),
  ] {
    click_and_settle(tab, "Start again")
    click_at(tab, radius, 0.25)
    settle()
    expect (radius, from_you(tab)) == (radius, units)
  }
}
