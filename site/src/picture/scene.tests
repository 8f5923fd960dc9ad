// The whole picture, as the page draws it.
import test_tabs { BrowserTab, css, wait }
import ../rules/birth { first_seed }
import ../rules/mesh
import ../testing/panels { news }
import ../testing/pixels { brightness, color_at, colors_along, colors_around }
import ../testing/pointers { click_at, point_at }
import ../testing/tabs { open_page, play_for }

with test_tabs

test "the core glows, and space is dark" {
  set_time_limit(480s)
  tab = open_page(is_drawn: true)
  expect colors_around(tab, 0.44, 8).all(color => color.r > 230 and color.g > 130)
  expect colors_around(tab, 1.39, 8).all(color => brightness(color) < 100)
}

test "a plume is drawn orange and a slab blue, where the rules have them" {
  set_time_limit(480s)
  tab = open_page(is_drawn: true)
  ring = Planet.new(first_seed).heat.cells[mesh.cell(12, 0)..mesh.cell(13, 0)]
  for (units, is_warm) in [(ring.max(), true), (ring.min(), false)] {
    sector = ring.find_where(each => each == units) else panic("no such cell")
    color = color_at(tab, mesh.middle_radius(12), (F64(sector) + 0.5) / 256.0)
    expect if is_warm { color.r > color.b + 120 } else { color.b > color.r + 60 }
  }
}

test "each continent is drawn in its homeland's color, with sea between them" {
  set_time_limit(480s)
  tab = open_page(is_drawn: true)
  (laurentia, baltica) = (color_at(tab, 1.02, 240.0 / 256.0), color_at(tab, 1.02, 0.002))
  expect laurentia.r > laurentia.g > laurentia.b + 50
  expect baltica.g > max(baltica.r, baltica.b) + 30

  // Pilbara is pink, and covers sectors 176 to 191.
  coasts = [175.0, 177.0, 191.0, 193.0].map(sector => color_at(tab, 1.02, sector / 256.0))
  expect coasts.map(color => color.r > color.b) == [false, true, true, false]
  expect coasts[0].b > coasts[0].r + 80
}

test "a collision makes the news, and raises snowy mountains" {
  set_time_limit(480s)
  tab = open_page()
  play_for(tab, 7500ms)
  expect news(tab) == ["28 Myr", "Siberia collides with Kalahari."]
  expect colors_along(tab, 1.078, 0.34, 50).any(color => brightness(color) > 700)
}

test "heat rays leave the sea but not the land" {
  set_time_limit(480s)
  tab = open_page(is_drawn: true)
  expect colors_along(tab, 1.045, 0.5, 30).any(color => color.r > 90)
  expect colors_along(tab, 1.075, 0.99, 30).all(color => color.r < 50)
}

// The rock's own color changes smoothly, so a speck is brighter than the rock on both sides.
fn find_specks(tab: BrowserTab) -> List<Int> {
  levels = colors_along(tab, 0.75, 0.2, 100).map(brightness)
  List.filled_by(96, k => k + 2).filter(k => levels[k] > max(levels[k - 2], levels[k + 2]) + 30)
}

test "specks streak the mantle, and move on" {
  set_time_limit(480s)
  tab = open_page(is_drawn: true)
  before = find_specks(tab)
  play_for(tab, 500ms)
  after = find_specks(tab)
  expect before.size >= 3 and after.count(speck => before.has(speck)) * 2 < before.size
}

test "the torch shows where it's aimed, and makes the rock there white hot" {
  set_time_limit(480s)
  tab = open_page(is_drawn: true)
  point_at(tab, 0.75, 0.45)
  wait(100ms)
  expect color_at(tab, 0.75, 0.45).g < 130
  expect [0.837, 0.84, 0.843].any(radius => color_at(tab, radius, 0.45).g > 150)

  tab.pointer_down()
  play_for(tab, 400ms)
  expect color_at(tab, 0.81, 0.45).g > 180 and color_at(tab, 0.81, 0.55).g < 180
}

test "a continent is previewed, dropped, picked out and lifted" {
  set_time_limit(480s)
  tab = open_page(is_drawn: true)
  sea = color_at(tab, 1.02, 0.55)
  tab.click("Drop")
  point_at(tab, 1.1, 0.55)
  wait(100ms)
  ghost = color_at(tab, 1.02, 0.55)
  click_at(tab, 1.1, 0.55)
  wait(100ms)
  land = color_at(tab, 1.02, 0.55)
  expect sea.r + 40 < ghost.r < land.r - 30 and land.g > land.b + 60

  tab.click("Lift")
  point_at(tab, 1.02, 0.55)
  wait(100ms)
  expect color_at(tab, 1.02, 0.55).r > land.r + 30
  click_at(tab, 1.02, 0.55)
  wait(100ms)
  expect color_at(tab, 1.02, 0.55).r < sea.r + 40
  click_at(tab, 1.02, 0.55)
  wait(100ms)
  expect tab.is_visible("There's only sea there.")
}

test "cracks glow in a continent as the pull nears its strength" {
  set_time_limit(480s)
  tab = open_page()
  play_for(tab, 2s)
  tab.click("Pause")
  tab.type("Crust strength", "300")
  play_for(tab, 200ms)
  expect colors_along(tab, 1.02, 0.94, 16).all(color => color.r < color.g + 60)
  tab.type("Crust strength", "25")
  play_for(tab, 200ms)

  // Golden Laurentia is being stretched, while green Baltica is being squeezed.
  expect colors_along(tab, 1.02, 0.94, 16).any(color => color.r > color.g + 120)
  expect colors_along(tab, 1.02, 0.995, 16).all(color => color.g > color.r)
  expect tab.attribute(css(`[aria-label="Pull on Laurenzonia"]`), "value") == "100"
}
