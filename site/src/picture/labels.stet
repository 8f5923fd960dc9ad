// The words that are laid over the picture.
import shading { Camera2d, fract }
import unicode
import ../rules/continent { Continent }
import ../rules/planet { Planet, Settings }
import ./braid
import ./land { Column }
import ./polar { Polar, tau, turn_of }

pub type Kind = continent | era

// Its place is in percent of the canvas, and it's tilted in degrees to lie along the rim.
pub data Label { kind: Kind, text: Text, left: F64, top: F64, tilt: F64 }

// The names of smaller continents would crowd the rim.
const fewest_blocks = 10

// A name lies between the land and the braid, unless mountains lift it higher.
const usual_radius: F32 = 1.115

// The room that style.css's names need: their height, and the padding at both ends.
const name_pixels: F32 = 17
const padding_pixels: F32 = 14

// A pupil's name may be all capitals, or all emoji.
fn width_pixels(name: Str) -> F32 {
  var width: F32 = 0
  for character in unicode.graphemes(name) {
    width += match character[0] {
      'M' | 'W' | 'm' | 'w' | '@' | '%' => 11.5
      'A'..='Z' => 9
      0..=127 => 6.5
      else => if unicode.display_width(character) > 1 { 15 } else { 11.5 }
    }
  }

  width
}

// `pixel_size` is that of a CSS pixel, in planet radii.
pub fn place_all(planet: Planet, camera: Camera2d, pixel_size: F32) -> List<Label> {
  var labels = place_names(planet.crust.continents, camera, pixel_size)
  for age in [250, 500, 750] {
    if F64(age) > planet.million_years() { break }
    place = Polar { radius: braid.radius_at(F32(age)), turn: 0.5 }
    labels.push(label(:era, "{age} million years ago", place, camera))
  }

  labels
}

// A name's middle is at `turn`, and it reaches this much of a turn to each side.
data Name { text: Text, turn: F32, reach: F32 }

fn place_names(continents: [Continent], camera: Camera2d, pixel_size: F32) -> List<Label> {
  var names = continents
    .filter(each => each.blocks.size >= fewest_blocks)
    .sorted_by(each => each.middle())
    .map(each => Name.new(each, pixel_size))
  spread_out(edit names)

  columns = continents.flat_map(land.unstressed_columns)
  names.map(name => {
    radius = max(name.highest_ground(columns) + name_pixels / 2 * pixel_size, usual_radius)
    label(:continent, name.text, Polar { radius, turn: fract(name.turn) }, camera)
  })
}

fn Name.new(named: Continent, pixel_size: F32) -> Name {
  length = (width_pixels(named.name) + padding_pixels) * pixel_size
  Name { text: named.name, turn: turn_of(named.middle()), reach: length / 2 / (usual_radius * tau) }
}

// Slides names apart along the rim, given them in clockwise order. Parting two can crowd a third,
// so it takes many rounds.
fn spread_out(edit names: List<Name>) {
  for _ in 0..100 {
    for west in 0..names.size {
      east = (west + 1) % names.size
      lap: F32 = if east == 0 { 1 } else { 0 }
      apart = names[east].turn + lap - names[west].turn
      overlap = max(names[west].reach + names[east].reach - apart, 0)
      names[west].turn -= overlap / 2
      names[east].turn += overlap / 2
    }
  }
}

// Ground counts for less the farther it is past the name's ends, so that the name doesn't jump when
// a peak drifts under it.
fn Name.highest_ground(self, columns: [Column]) -> F32 {
  var highest: F32 = 0
  for column in columns {
    summit = column.summit()
    beyond = (fract(summit.turn - @turn + 0.5) - 0.5).abs() - @reach
    highest = max(highest, summit.radius - max(beyond, 0) * tau)
  }

  highest
}

fn label(kind: Kind, take text: Text, place: Polar, camera: Camera2d) -> Label {
  at = ((place.point() - camera.top_left) / camera.size * 100).to_f64()
  upright = if 0.25 < place.turn < 0.75 { place.turn - 0.5 } else { place.turn }
  Label { kind, text, left: at.x, top: at.y, tilt: F64(upright) * 360.0 }
}

test "a label under the planet is turned the right way up" {
  camera = Camera2d { top_left: shading.vec2(-4, -2), size: shading.vec2(8, 4) }
  below = label(:era, "", Polar { radius: 1, turn: 0.5 }, camera)
  expect (below.left.round(), below.top.round(), below.tilt) == (50.0, 75.0, 0.0)
}

test "the braid is dated once it's old enough" {
  set_time_limit(120s)
  camera = Camera2d { top_left: shading.vec2(-2, -2), size: shading.vec2(4, 4) }
  var planet = Planet.new(4)
  for _ in 0..2499 { _ = planet.step(Settings {}) }
  expect place_all(planet, camera, 0.005).all(each => each.kind == :continent)

  _ = planet.step(Settings {})
  eras = place_all(planet, camera, 0.005).filter(each => each.kind == :era)
  expect eras.map(era => "{era.text} at {era.top.to_fixed(0)}%") == ["250 million years ago at 85%"]
}
