import shading { Vec2, vec2 }
import test_tabs { css }
import vectors
import extra/zoomable/zoom { Zoom }
import ../rules/birth { first_seed }
import ../rules/block { Block }
import ../rules/continent { Position }
import ../testing/panels { names_on_picture }
import ../testing/pixels { brightness, pixel_of }
import ../testing/planets { run, with_tray_emptied }
import ../testing/pointers { click_at }
import ../testing/rafts { Raft, in_a_row }
import ../testing/tabs { open_page, play_for, steps_at_opening }
import ./lens

type Rafts = List<Raft> where it.size <= 8
type CanvasSize = Int where 600 <= it <= 1400
type Age = Int where 0 <= it <= 1000

// The canvas is a square.
data Sight { continents: List<Continent>, canvas_size: Int, age: Age }

fn Sight.camera(self) -> Camera2d { lens.camera(1, F32(@age), Zoom.new()) }
fn Sight.pixel_size(self) -> F32 { @camera().size.y / F32(@canvas_size) }

// The rectangle of the picture that a name's letters take up.
data Lettering { middle: Vec2, direction: Vec2, size: Vec2 }

fn Sight.letterings(self) -> List<Lettering> {
  camera = @camera()
  place_names(@continents, camera, @pixel_size()).map(name => Lettering {
    middle: camera.top_left + vec2(F32(name.left), F32(name.top)) / 100 * camera.size,
    direction: shading.direction(F32(name.tilt) / 360 * tau),
    size: vec2(F32(name.text.size) * 6.5, 13) * @pixel_size(),
  })
}

// Points along its top, its middle and its bottom.
fn Lettering.points(self) -> List<Vec2> {
  List.filled_by(63, k => {
    @middle + ((vec2(F32(k / 3) / 20, F32(k % 3) / 2) - 0.5) * @size).rotate(@direction)
  })
}

fn Lettering.covers(self, point: Vec2) -> Bool {
  offset = point - @middle
  offset.dot(@direction).abs() < @size.x / 2 and offset.cross(@direction).abs() < @size.y / 2
}

fn Sight.expect_names_clear_of_land(self) {
  expect @letterings().size == @continents.count(each => each.blocks.size >= 10)

  columns = @continents.flat_map(land.unstressed_columns)
  pixel_size = @pixel_size()
  for place in @letterings().flat_map(name => name.points()).map(Polar.of) {
    expect columns.all(column => column.color_at(place, pixel_size).a == 0)
  }
}

fn Sight.expect_names_apart(self) {
  names = @letterings()
  for k, name in names {
    for other in names[..k] { expect not name.points().any(point => other.covers(point)) }
  }
}

test "every sizable continent is named, and no land is drawn behind a name" (
  start: Position,
  rafts: Rafts,
  canvas_size: CanvasSize,
  age: Age,
) {
  set_time_limit(120s)
  Sight { continents: in_a_row(start, rafts), canvas_size, age }.expect_names_clear_of_land()
}

test "no name is written over another" (
  start: Position,
  rafts: Rafts,
  canvas_size: CanvasSize,
  age: Age,
) {
  Sight { continents: in_a_row(start, rafts), canvas_size, age }.expect_names_apart()
}

test "names stay readable as a hot core breaks a crowded planet into many continents" {
  set_time_limit(10m)
  var planet = with_tray_emptied(4), most = 0
  for age in 10..=1000 by 10 {
    _ = run(edit planet, 100, settings: Settings { core_degrees: 5500, toughness: 25 })

    // The smaller canvas is a phone's.
    for canvas_size in [360, 600] {
      sight = Sight { continents: planet.crust.continents, canvas_size, age }
      sight.expect_names_clear_of_land()
      sight.expect_names_apart()
    }

    most = max(most, planet.crust.continents.size)
  }

  expect most > 12
}

test "the name over a continent is its own, number and all" {
  blocks = List.filled_by(10, id => Block { id })
  second = Continent.new(0, blocks, ["West Laurentia"])
  sight = Sight { continents: [second], canvas_size: 600, age: 0 }
  expect place_names(sight.continents, sight.camera(), sight.pixel_size()).map(name => name.text)
    == ["West Laurentia 2"]
}

test "a character takes the same room however many bytes it has" {
  expect width_pixels("🌋") == width_pixels("\u{1f469}\u{200d}\u{1f52c}")
  expect width_pixels("Шé") == width_pixels("WW")
}

test "a continent's name is written above it" with test_tabs {
  set_time_limit(480s)
  tab = open_page()
  expect names_on_picture(tab) == ["Siberia", "Kalahari", "Pilbara", "Laurenzonia"]
  (label, canvas) =
    (tab.bounding_box(css(".label-continent", text: "Pilbara")), tab.bounding_box(css("canvas")))

  // Pilbara has been drifting while the page opened.
  var planet = Planet.new(first_seed)
  _ = run(edit planet, steps_at_opening)
  (x, y) = pixel_of(tab, 1.115, F64(planet.crust.continents[3].middle()) / 40_960_000.0)
  expect (label.x + label.width / 2.0 - canvas.x - x).abs() < 1.0
  expect (label.y + label.height / 2.0 - canvas.y - y).abs() < 1.0
}

test "with the braid at its full width, a name is clear of the tallest mountains" with test_tabs {
  set_time_limit(60m)
  tab = open_page(screen: :picture(1366, 768))
  tab.click("2×")
  play_for(tab, 83_300ms)

  // These two collide at once, and make a continent that's 70 km thick at its middle.
  tab.click("Drop")
  for _ in 0..2 { click_at(tab, 1.1, 0.1) }
  play_for(tab, 1500ms)
  expect tab.texts(css(".continents td")).join(" ").contains("Avameria 32 70 km")

  (name, canvas) =
    (tab.bounding_box(css(".label-continent", text: "Avameria")), tab.bounding_box(css("canvas")))
  center = vectors.vec2(canvas.width, canvas.height) / 2.0
  middle = vectors.vec2(name.x + name.width / 2.0 - canvas.x, name.y + name.height / 2.0 - canvas.y)
  down = (center - middle).normalize_or_zero()
  colors = List.filled_by(14, pixels => {
    at = middle + down * F64(pixels)
    tab.color_at(css("canvas"), at.x, at.y)
  })

  // The name reaches 7 pixels below its middle, and the snow starts just under that.
  expect (colors.find_where(color => brightness(color) > 700) else panic("there's no snow")) > 7
}
