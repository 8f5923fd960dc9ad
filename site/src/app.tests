import test_tabs { BrowserTab, TestColor, css, open_tab, wait }
import vectors { vec2 }
import ./rules/birth { first_seed }
import ./rules/mesh
import ./rules/planet { Planet }
import ./testing/panels { names_on_picture, news }
import ./testing/pixels { brightness, color_at, colors_along, colors_around, pixel_of }
import ./testing/planets { run }
import ./testing/pointers { click_at, point_at }
import ./testing/tabs { open_page, play_for, steps_at_opening }

with test_tabs

test "a browser with no GPU is told why there's no picture" {
  expect open_tab("/").is_visible("This page needs WebGPU.")
}

test "the core glows, and space is dark" {
  set_time_limit(480s)
  tab = open_page(is_drawn: true)
  expect colors_around(tab, 0.44, 8).all(color => color.r > 230 and color.g > 130)
  expect colors_around(tab, 1.39, 8).all(color => brightness(color) < 100)
}

test "a plume is drawn orange and a slab blue, where the rules have them" {
  set_time_limit(480s)
  tab = open_page(is_drawn: true)
  ring = Planet.new(first_seed).heat.cells[mesh.cell(12, 0)..mesh.cell(13, 0)]
  for (units, is_warm) in [(ring.max(), true), (ring.min(), false)] {
    sector = ring.find_where(each => each == units) else panic("no such cell")
    color = color_at(tab, mesh.middle_radius(12), (F64(sector) + 0.5) / 256.0)
    expect if is_warm { color.r > color.b + 120 } else { color.b > color.r + 60 }
  }
}

test "each continent is drawn in its homeland's color, with sea between them" {
  set_time_limit(480s)
  tab = open_page(is_drawn: true)
  (laurentia, baltica) = (color_at(tab, 1.02, 240.0 / 256.0), color_at(tab, 1.02, 0.002))
  expect laurentia.r > laurentia.g > laurentia.b + 50
  expect baltica.g > max(baltica.r, baltica.b) + 30

  // Pilbara is pink, and covers sectors 176 to 191.
  coasts = [175.0, 177.0, 191.0, 193.0].map(sector => color_at(tab, 1.02, sector / 256.0))
  expect coasts.map(color => color.r > color.b) == [false, true, true, false]
  expect coasts[0].b > coasts[0].r + 80
}

fn is_pink(color: TestColor) -> Bool {
  color.r > color.g + 30 and color.b > color.g + 20 and color.r > 90
}

test "the braid widens, and shows where a continent was at each age" {
  set_time_limit(480s)
  tab = open_page(is_drawn: true)
  expect colors_around(tab, 1.2, 24).all(color => brightness(color) < 130)

  // Where Pilbara's west coast was in each of the first twenty seconds.
  var planet = Planet.new(first_seed), coasts = List<F64>()
  for _ in 0..20 {
    coasts.push(F64(planet.history.survey(planet.crust)[80]?.west else 0) / 40_960_000.0)
    _ = run(edit planet, 60)
  }

  play_for(tab, 20s)
  expect (coasts[1] - coasts[18]).abs() > 0.01
  for (second, radius) in [(1, 1.275), (18, 1.165)] {
    expect is_pink(color_at(tab, radius, coasts[second] + 0.005))
    expect not is_pink(color_at(tab, radius, coasts[second] - 0.005))
  }

  expect colors_around(tab, 1.3, 24).all(color => brightness(color) < 130)
}

test "a collision makes the news, and raises snowy mountains" {
  set_time_limit(480s)
  tab = open_page()
  play_for(tab, 7500ms)
  expect news(tab) == ["28 Myr", "Siberia collides with Kalahari."]
  expect colors_along(tab, 1.078, 0.34, 50).any(color => brightness(color) > 700)
}

test "heat rays leave the sea but not the land" {
  set_time_limit(480s)
  tab = open_page(is_drawn: true)
  expect colors_along(tab, 1.045, 0.5, 30).any(color => color.r > 90)
  expect colors_along(tab, 1.075, 0.99, 30).all(color => color.r < 50)
}

// The rock's own color changes smoothly, so a speck is brighter than the rock on both sides.
fn find_specks(tab: BrowserTab) -> List<Int> {
  levels = colors_along(tab, 0.75, 0.2, 100).map(brightness)
  List.filled_by(96, k => k + 2).filter(k => levels[k] > max(levels[k - 2], levels[k + 2]) + 30)
}

test "specks streak the mantle, and move on" {
  set_time_limit(480s)
  tab = open_page(is_drawn: true)
  before = find_specks(tab)
  play_for(tab, 500ms)
  after = find_specks(tab)
  expect before.size >= 3 and after.count(speck => before.has(speck)) * 2 < before.size
}

test "the torch shows where it's aimed, and makes the rock there white hot" {
  set_time_limit(480s)
  tab = open_page(is_drawn: true)
  point_at(tab, 0.75, 0.45)
  wait(100ms)
  expect color_at(tab, 0.75, 0.45).g < 130
  expect [0.837, 0.84, 0.843].any(radius => color_at(tab, radius, 0.45).g > 150)

  tab.pointer_down()
  play_for(tab, 400ms)
  expect color_at(tab, 0.81, 0.45).g > 180 and color_at(tab, 0.81, 0.55).g < 180
}

test "a continent is previewed, dropped, picked out and lifted" {
  set_time_limit(480s)
  tab = open_page(is_drawn: true)
  sea = color_at(tab, 1.02, 0.55)
  tab.click("Drop")
  point_at(tab, 1.1, 0.55)
  wait(100ms)
  ghost = color_at(tab, 1.02, 0.55)
  click_at(tab, 1.1, 0.55)
  wait(100ms)
  land = color_at(tab, 1.02, 0.55)
  expect sea.r + 40 < ghost.r < land.r - 30 and land.g > land.b + 60

  tab.click("Lift")
  point_at(tab, 1.02, 0.55)
  wait(100ms)
  expect color_at(tab, 1.02, 0.55).r > land.r + 30
  click_at(tab, 1.02, 0.55)
  wait(100ms)
  expect color_at(tab, 1.02, 0.55).r < sea.r + 40
  click_at(tab, 1.02, 0.55)
  wait(100ms)
  expect tab.is_visible("There's only sea there.")
}

test "a continent's name is written above it" {
  set_time_limit(480s)
  tab = open_page()
  expect names_on_picture(tab) == ["Siberia", "Kalahari", "Pilbara", "Laurenzonia"]
  (label, canvas) =
    (tab.bounding_box(css(".label-continent", text: "Pilbara")), tab.bounding_box(css("canvas")))

  // Pilbara has been drifting while the page opened.
  var planet = Planet.new(first_seed)
  _ = run(edit planet, steps_at_opening)
  (x, y) = pixel_of(tab, 1.115, F64(planet.crust.continents[3].middle()) / 40_960_000.0)
  expect (label.x + label.width / 2.0 - canvas.x - x).abs() < 1.0
  expect (label.y + label.height / 2.0 - canvas.y - y).abs() < 1.0
}

test "with the braid at its full width, a name is clear of the tallest mountains" {
  set_time_limit(60m)
  tab = open_page(screen: :picture(1366, 768))
  tab.click("2×")
  play_for(tab, 83_300ms)

  // These two collide at once, and make a continent that's 70 km thick at its middle.
  tab.click("Drop")
  for _ in 0..2 { click_at(tab, 1.1, 0.1) }
  play_for(tab, 1500ms)
  expect tab.texts(css(".continents td")).join(" ").contains("Avameria 32 70 km")

  (name, canvas) =
    (tab.bounding_box(css(".label-continent", text: "Avameria")), tab.bounding_box(css("canvas")))
  center = vec2(canvas.width, canvas.height) / 2.0
  middle = vec2(name.x + name.width / 2.0 - canvas.x, name.y + name.height / 2.0 - canvas.y)
  down = (center - middle).normalize_or_zero()
  colors = List.filled_by(14, pixels => {
    at = middle + down * F64(pixels)
    tab.color_at(css("canvas"), at.x, at.y)
  })

  // The name reaches 7 pixels below its middle, and the snow starts just under that.
  expect (colors.find_where(color => brightness(color) > 700) else panic("there's no snow")) > 7
}

test "heat under a continent tears it, with a flash and a headline" {
  set_time_limit(480s)
  tab = open_page(is_drawn: true)
  expect tab.is_visible("Nothing has collided or torn yet.")
  expect color_at(tab, 1.075, 0.0).r < 60
  point_at(tab, 0.85, 0.0)
  tab.pointer_down()
  play_for(tab, 400ms)
  expect news(tab).has("Laurenzonia tears in two.")
  expect [0.99, 0.995, 0.0, 0.005, 0.01].any(turn => color_at(tab, 1.075, turn).r > 110)
}

test "cracks glow in a continent as the pull nears its strength" {
  set_time_limit(480s)
  tab = open_page()
  play_for(tab, 2s)
  tab.click("Pause")
  tab.type("Crust strength", "300")
  play_for(tab, 200ms)
  expect colors_along(tab, 1.02, 0.94, 16).all(color => color.r < color.g + 60)
  tab.type("Crust strength", "25")
  play_for(tab, 200ms)

  // Golden Laurentia is being stretched, while green Baltica is being squeezed.
  expect colors_along(tab, 1.02, 0.94, 16).any(color => color.r > color.g + 120)
  expect colors_along(tab, 1.02, 0.995, 16).all(color => color.g > color.r)
  expect tab.attribute(css(`[aria-label="Pull on Laurenzonia"]`), "value") == "100"
}
