import test_tabs { css }
import ../rules/birth { first_seed }
import ../rules/planet { Planet, Settings }
import ../testing/panels { crust_figures, from_you, heat_figures, news }
import ../testing/planets { run }
import ../testing/pointers { click_at }
import ../testing/tabs { open_page, play_for, steps_at_opening }

with test_tabs

test "the heat account adds up, and shows the pupils' share" {
  set_time_limit(480s)
  tab = open_page()
  expect from_you(tab) == 0
  click_at(tab, 0.7, 0.5)
  play_for(tab, 1s)

  [start, core, decay, pupils, space, left, counted] =
    heat_figures(tab) else panic("a line is missing")
  expect start > 2_000_000_000 and core > 0 and pupils > 0 and space > 0
  expect decay > 0 and decay % (8 * 10_240) == 0
  expect start + core + decay + pupils - space == left and left == counted
}

test "each line of the heat account has the planet's own figure, at the settings that were chosen" {
  set_time_limit(480s)
  tab = open_page()
  tab.type("Core temperature", "5500")
  tab.click("Continents trap heat")
  play_for(tab, 1s)
  tab.click("Pause")
  play_for(tab, 300ms)

  var planet = Planet.new(first_seed)
  _ = run(edit planet, steps_at_opening)
  _ = run(edit planet, 60, settings: Settings { core_degrees: 5500, blankets: false })

  (books, left) = (planet.heat.ledger, planet.heat.cells.sum())
  lines = [
    ("At the start", books.at_start),
    ("+ From the core", books.from_core),
    ("+ From radioactivity", (steps_at_opening + 60) * 8 * 10_240),
    ("+ From you", 0),
    ("− Lost to space", books.to_space),
    ("= Should be left", left),
    ("Counted in the mantle", left),
  ]
  expect tab.texts(css(".heat dt")) == lines.map(line => "{line.0}")
  expect heat_figures(tab) == lines.map(line => line.1)
}

test "the crust comes to 160 blocks, even once the tray is empty" {
  set_time_limit(480s)
  tab = open_page()
  expect crust_figures(tab) == ["96", "64", "160"]
  expect tab.texts(css(".continents td"))[..3] == ["Laurenzonia", "48", "35 km"]

  tab.click("Drop")
  for turn in [0.18, 0.5, 0.6, 0.82, 0.5] { click_at(tab, 1.1, turn) }
  play_for(tab, 300ms)
  expect crust_figures(tab) == ["160", "0", "160"]
  expect tab.count(css(".continents progress")) == 8 and tab.is_visible(css("td", text: "Yilgarn"))
  expect tab.is_visible("The tray is empty, and crust can't be made. Lift a continent first.")
}

test "the table, its bars and the news tell the pieces of a homeland apart" {
  set_time_limit(480s)
  tab = open_page()
  tab.type("Crust strength", "25")
  tab.click("2×")
  play_for(tab, 10_400ms)
  tab.click("Pause")
  play_for(tab, 300ms)

  names = tab.texts(css(".continents td:first-child"))
  expect tab.texts(css(".age b")) == ["126"]
    and names == [
      "Laurentica", "Amazonia", "Pilbara", "Siberia", "West Laurentia", "East Kalahari",
      "West Kalahari", "West Laurentia 2", "West Kalahari 2", "West Kalahari 3", "East Kalahari 2",
    ]
  for name in names {
    expect tab.count(css("progress[aria-label='Pull on {name}']")) == 1
  }

  expect news(tab)[2..4] == ["115 Myr", "West Kalahari 2 tears in two."]

  // No name is cut short, on a wide screen or on a phone's.
  for width in [1240, 320] {
    tab.resize(width, 680)
    expect not tab.overflows_horizontally(css(".continents td:first-child"))
  }
}
