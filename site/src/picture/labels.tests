import shading { Vec2, vec2 }
import extra/zoomable/zoom { Zoom }
import ../rules/block { Block }
import ../rules/continent { Position }
import ../testing/planets { run, with_tray_emptied }
import ../testing/rafts { Raft, in_a_row }
import ./lens

type Rafts = List<Raft> where it.size <= 8
type CanvasSize = Int where 600 <= it <= 1400
type Age = Int where 0 <= it <= 1000

// The canvas is a square.
data Sight { continents: List<Continent>, canvas_size: Int, age: Age }

fn Sight.camera(self) -> Camera2d { lens.camera(1, F32(@age), Zoom.new()) }
fn Sight.pixel_size(self) -> F32 { @camera().size.y / F32(@canvas_size) }

// The rectangle of the picture that a name's letters take up.
data Lettering { middle: Vec2, direction: Vec2, size: Vec2 }

fn Sight.letterings(self) -> List<Lettering> {
  camera = @camera()
  place_names(@continents, camera, @pixel_size()).map(name => Lettering {
    middle: camera.top_left + vec2(F32(name.left), F32(name.top)) / 100 * camera.size,
    direction: shading.direction(F32(name.tilt) / 360 * tau),
    size: vec2(F32(name.text.size) * 6.5, 13) * @pixel_size(),
  })
}

// Points along its top, its middle and its bottom.
fn Lettering.points(self) -> List<Vec2> {
  List.filled_by(63, k => {
    @middle + ((vec2(F32(k / 3) / 20, F32(k % 3) / 2) - 0.5) * @size).rotate(@direction)
  })
}

fn Lettering.covers(self, point: Vec2) -> Bool {
  offset = point - @middle
  offset.dot(@direction).abs() < @size.x / 2 and offset.cross(@direction).abs() < @size.y / 2
}

fn Sight.expect_names_clear_of_land(self) {
  expect @letterings().size == @continents.count(each => each.blocks.size >= 10)

  columns = @continents.flat_map(land.unstressed_columns)
  pixel_size = @pixel_size()
  for place in @letterings().flat_map(name => name.points()).map(Polar.of) {
    expect columns.all(column => column.color_at(place, pixel_size).a == 0)
  }
}

fn Sight.expect_names_apart(self) {
  names = @letterings()
  for k, name in names {
    for other in names[..k] { expect not name.points().any(point => other.covers(point)) }
  }
}

test "every sizable continent is named, and no land is drawn behind a name" (
  start: Position,
  rafts: Rafts,
  canvas_size: CanvasSize,
  age: Age,
) {
  set_time_limit(120s)
  Sight { continents: in_a_row(start, rafts), canvas_size, age }.expect_names_clear_of_land()
}

test "no name is written over another" (
  start: Position,
  rafts: Rafts,
  canvas_size: CanvasSize,
  age: Age,
) {
  Sight { continents: in_a_row(start, rafts), canvas_size, age }.expect_names_apart()
}

test "names stay readable as a hot core breaks a crowded planet into many continents" {
  set_time_limit(10m)
  var planet = with_tray_emptied(4), most = 0
  for age in 10..=1000 by 10 {
    _ = run(edit planet, 100, settings: Settings { core_degrees: 5500, toughness: 25 })

    // The smaller canvas is a phone's.
    for canvas_size in [360, 600] {
      sight = Sight { continents: planet.crust.continents, canvas_size, age }
      sight.expect_names_clear_of_land()
      sight.expect_names_apart()
    }

    most = max(most, planet.crust.continents.size)
  }

  expect most > 12
}

test "the name over a continent is its own, number and all" {
  blocks = List.filled_by(10, id => Block { id })
  second = Continent.new(0, blocks, ["West Laurentia"])
  sight = Sight { continents: [second], canvas_size: 600, age: 0 }
  expect place_names(sight.continents, sight.camera(), sight.pixel_size()).map(name => name.text)
    == ["West Laurentia 2"]
}

test "a character takes the same room however many bytes it has" {
  expect width_pixels("🌋") == width_pixels("\u{1f469}\u{200d}\u{1f52c}")
  expect width_pixels("Шé") == width_pixels("WW")
}
