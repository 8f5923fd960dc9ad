// The words that are laid over the picture.
import shading { Camera2d }
import ../atlas
import ../rules/continent { Continent }
import ../rules/planet { Planet, Settings }
import ./braid
import ./polar { Polar, turn_of }

pub type Kind = continent | era

// Its place is in percent of the canvas, and it's tilted in degrees to lie along the rim.
pub data Label { kind: Kind, text: Text, left: F64, top: F64, tilt: F64 }

// A smaller continent's name would run into its neighbors'.
const fewest_blocks = 10

pub fn place_all(planet: Planet, camera: Camera2d) -> List<Label> {
  var labels = place_names(planet.crust.continents, camera)
  for age in [250, 500, 750] {
    if F64(age) > planet.million_years() { break }
    place = Polar { radius: braid.radius_at(F32(age)), turn: 0.5 }
    labels.push(label(:era, "{age} million years ago", place, camera))
  }

  labels
}

fn place_names(continents: [Continent], camera: Camera2d) -> List<Label> {
  continents.filter(land => land.blocks.size >= fewest_blocks).map(land => {
    place = Polar { radius: 1.115, turn: turn_of(land.middle()) }
    label(:continent, atlas.name_of(land.ids()), place, camera)
  })
}

fn label(kind: Kind, take text: Text, place: Polar, camera: Camera2d) -> Label {
  at = ((place.point() - camera.top_left) / camera.size * 100).to_f64()
  upright = if 0.25 < place.turn < 0.75 { place.turn - 0.5 } else { place.turn }
  Label { kind, text, left: at.x, top: at.y, tilt: F64(upright) * 360.0 }
}

test "a label under the planet is turned the right way up" {
  camera = Camera2d { top_left: shading.vec2(-4, -2), size: shading.vec2(8, 4) }
  below = label(:era, "", Polar { radius: 1, turn: 0.5 }, camera)
  expect (below.left.round(), below.top.round(), below.tilt) == (50.0, 75.0, 0.0)
}

test "the braid is dated once it's old enough" {
  set_time_limit(120s)
  camera = Camera2d { top_left: shading.vec2(-2, -2), size: shading.vec2(4, 4) }
  var planet = Planet.new(4)
  for _ in 0..2499 { _ = planet.step(Settings {}) }
  expect place_all(planet, camera).all(each => each.kind == :continent)

  _ = planet.step(Settings {})
  eras = place_all(planet, camera).filter(each => each.kind == :era)
  expect eras.map(era => "{era.text} at {era.top.to_fixed(0)}%") == ["250 million years ago at 85%"]
}
