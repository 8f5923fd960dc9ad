// The mantle's cells as a texture, so that shaders can read the rock at any place.
import gpu
import graphics { Texture }
import shading { Rgba, Vec2, clamp, floor, mix, rgba, sqrt, vec2 }
import ../rules/heat { units_per_degree }
import ../rules/mesh { Layer, Sector, layers, sectors }
import ../rules/planet { Planet, Settings }
import ./polar { Polar }

pub const core_radius = F32(mesh.core_radius)

// The texture keeps only three digits, so temperatures are stored as differences from this one.
const typical_degrees = 2350

pub type Field { texture: Texture }

pub fn Field.new() -> Field {
  sampler = graphics.Sampler { srgb: false, mipmaps: false }
  Field { texture: graphics.create_writable_texture(sectors, layers, sampler: sampler) }
}

// Each pixel gets a cell's temperature, its speeds upward and eastward, and the warmth that its
// sector shows to space.
pub fn Field.update(self, planet: Planet, settings: Settings) {
  degrees = gpu.Buffer.of(planet.heat.cells.map(units => F32(units) / units_per_degree))
  stream = gpu.Buffer.of(planet.flow.stream.map(value => F32(value)))
  exposure = gpu.Buffer.of(planet.exposure(settings).map(share => F32(share)))
  @texture.fill((sector, layer) => {
    speed = speeds_in(stream.items(), layer, sector)
    escaping = degrees.items()[mesh.cell(layers - 1, sector)] * exposure.items()[sector]
    rgba(degrees.items()[mesh.cell(layer, sector)] - typical_degrees, speed.x, speed.y, escaping)
  })
}

// The speeds upward and eastward in the middle of a cell, from the stream function at its corners.
fn speeds_in(stream: [F32], layer: Layer, sector: Sector) -> Vec2 {
  (west, east) = (mesh.cell(layer, sector), mesh.cell(layer, mesh.east_of(sector)))
  (rising, falling) = (stream[east + sectors] - stream[west], stream[east] - stream[west + sectors])
  width =
    sqrt(mix(core_radius * core_radius, 1, (F32(layer) + 0.5) / layers)) * F32(mesh.sector_angle)
  vec2((rising + falling) / width, (falling - rising) * width / F32(mesh.cell_area)) / 2
}

pub fn Field.degrees_at(self, place: Polar) -> F32 { @smoothly(place).r + typical_degrees }

// In radii a second, along the picture's axes.
pub fn Field.velocity_at(self, at: Vec2) -> Vec2 {
  cell = in_cells(Polar.of(at))
  @sample(cell.x, cell.y).gb().rotate(at.normalize_or_zero())
}

// This is in proportion to the heat that's lost to space there, and is about 1 at a ridge.
pub fn Field.heat_loss_at(self, turn: F32) -> F32 { @sample(turn * sectors, 0).a / 1000 }

// A place as a number of sectors and layers.
fn in_cells(place: Polar) -> Vec2 {
  core_area = core_radius * core_radius
  vec2(place.turn * sectors, (place.radius * place.radius - core_area) / (1 - core_area) * layers)
}

// The texture repeats around the planet, but mustn't repeat from the surface to the core.
fn Field.sample(self, sector: F32, layer: F32) -> Rgba {
  @texture.sample(vec2(sector / sectors, clamp(layer, 0.5, F32(layers) - 0.5) / layers))
}

// A cubic spline over sixteen cells, from four samples that each blend four.
fn Field.smoothly(self, place: Polar) -> Rgba {
  at = in_cells(place)
  (across, up) = (Taps.near(at.x), Taps.near(at.y))
  lower = @sample(across.first, up.first).mix(@sample(across.second, up.first), across.weight)
  upper = @sample(across.first, up.second).mix(@sample(across.second, up.second), across.weight)
  lower.mix(upper, up.weight)
}

// Where to sample along one axis, and the weight of the second sample.
data Taps { first: F32, second: F32, weight: F32 }

fn Taps.near(x: F32) -> Taps {
  cell = floor(x - 0.5)
  t = x - 0.5 - cell
  weight = (1 + t * (3 + t * (3 - 2 * t))) / 6
  Taps {
    first: cell + 0.5 - (1 - t).powi(3) / 6 / (1 - weight),
    second: cell + 1.5 + t.powi(3) / 6 / weight,
    weight,
  }
}

test "a cell's speeds agree with the flow through its sides" {
  flow = Planet.new(1).flow
  speed = speeds_in(flow.stream.map(value => F32(value)), 30, 7).to_f64()
  upward =
    (flow.upward(29, 7) + flow.upward(30, 7)) / 2.0 / (mesh.middle_radius(30) * mesh.sector_angle)
  eastward = (flow.eastward(30, 6) + flow.eastward(30, 7)) / 2.0 / mesh.thickness(30)
  expect (speed.x / upward - 1.0).abs() < 0.001 and (speed.y / eastward - 1.0).abs() < 0.001
}
