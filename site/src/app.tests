import test_tabs { css, open_tab, wait }
import ./rules/mesh
import ./tabs { brightness, color_at, colors_around, open_planet }

with test_tabs

test "a browser with no GPU is told why there's no picture" {
  expect open_tab("/").is_visible("This page needs WebGPU.")
}

test "the core glows, and space is dark" {
  tab = open_planet()
  expect colors_around(tab, 0.44, 8).all(color => color.r > 230 and color.g > 130)
  expect colors_around(tab, 1.69, 8).all(color => brightness(color) < 100)
}

test "a plume is drawn orange and a slab blue, where the rules have them" {
  tab = open_planet()
  ring = Planet.new(first_seed).heat.cells[mesh.cell(12, 0)..mesh.cell(13, 0)]
  for (units, is_warm) in [(ring.max(), true), (ring.min(), false)] {
    sector = ring.find_where(each => each == units) else panic("no such cell")
    color = color_at(tab, mesh.middle_radius(12), (F64(sector) + 0.5) / 256.0)
    expect if is_warm { color.r > color.b + 120 } else { color.b > color.r + 60 }
  }
}

test "each continent is drawn in its homeland's color, with sea between them" {
  tab = open_planet()
  (laurentia, baltica) = (color_at(tab, 1.02, 240.0 / 256.0), color_at(tab, 1.02, 0.002))
  expect laurentia.r > laurentia.g > laurentia.b + 50
  expect baltica.g > max(baltica.r, baltica.b) + 30

  // Pilbara is pink, and covers sectors 176 to 191.
  coasts = [175.0, 177.0, 191.0, 193.0].map(sector => color_at(tab, 1.02, sector / 256.0))
  expect coasts.map(color => color.r > color.b) == [false, true, true, false]
  expect coasts[0].b > coasts[0].r + 80
}
