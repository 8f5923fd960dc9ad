// The mantle's cells as a texture, so that shaders can read the rock at any place.
import gpu
import graphics { Texture }
import shading { Rgba, Vec2, clamp, floor, rgba, vec2 }
import ../rules/heat { units_per_degree }
import ../rules/mesh { layers, sectors }
import ../rules/planet { Planet }
import ./polar { Polar }

pub const core_radius = F32(mesh.core_radius)

// The texture keeps only three digits, so temperatures are stored as differences from this one.
const typical_degrees = 2350

pub type Field { texture: Texture }

pub fn Field.new() -> Field {
  sampler = graphics.Sampler { srgb: false, mipmaps: false }
  Field { texture: graphics.create_writable_texture(sectors, layers, sampler: sampler) }
}

pub fn Field.update(self, planet: Planet) {
  degrees = gpu.Buffer.of(planet.heat.cells.map(units => F32(units) / units_per_degree))
  @texture.fill(
    (sector, layer) => rgba(degrees.items()[layer * sectors + sector] - typical_degrees, 0, 0, 0)
  )
}

pub fn Field.degrees_at(self, place: Polar) -> F32 { @smoothly(place).r + typical_degrees }

// A place as a number of sectors and layers.
fn in_cells(place: Polar) -> Vec2 {
  core_area = core_radius * core_radius
  vec2(place.turn * sectors, (place.radius * place.radius - core_area) / (1 - core_area) * layers)
}

// The texture repeats around the planet, but mustn't repeat from the surface to the core.
fn Field.sample(self, sector: F32, layer: F32) -> Rgba {
  @texture.sample(vec2(sector / sectors, clamp(layer, 0.5, F32(layers) - 0.5) / layers))
}

// A cubic spline over sixteen cells, from four samples that each blend four.
fn Field.smoothly(self, place: Polar) -> Rgba {
  at = in_cells(place)
  (across, up) = (Taps.near(at.x), Taps.near(at.y))
  lower = @sample(across.first, up.first).mix(@sample(across.second, up.first), across.weight)
  upper = @sample(across.first, up.second).mix(@sample(across.second, up.second), across.weight)
  lower.mix(upper, up.weight)
}

// Where to sample along one axis, and the weight of the second sample.
data Taps { first: F32, second: F32, weight: F32 }

fn Taps.near(x: F32) -> Taps {
  cell = floor(x - 0.5)
  t = x - 0.5 - cell
  weight = (1 + t * (3 + t * (3 - 2 * t))) / 6
  Taps {
    first: cell + 0.5 - (1 - t).powi(3) / 6 / (1 - weight),
    second: cell + 1.5 + t.powi(3) / 6 / weight,
    weight,
  }
}
