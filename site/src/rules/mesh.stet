// How the mantle is divided into cells: layers from the core up, each cut into sectors.
// Lengths are in planet radii. Angles run clockwise from the top, and that way is called east.
import math { tau }

pub const sectors = 256
pub const layers = 40
pub const cell_count = sectors * layers

// The shallower the mantle, the narrower its loops of flow. A large continent has to span more than
// one, or it slides off a plume before it has trapped much heat.
pub const core_radius = 0.6

pub type Sector = Int where 0 <= it < sectors
pub type Layer = Int where 0 <= it < layers
pub type Cell = Int where 0 <= it < cell_count

pub const sector_angle = tau / F64(sectors)

// Layers get thinner toward the surface, so that every cell has the same area. A unit of heat then
// warms any cell by the same amount.
pub const cell_area = sector_angle / 2.0 * (1.0 - core_radius * core_radius) / F64(layers)

pub inline fn cell(layer: Layer, sector: Sector) -> Cell { layer * sectors + sector }
pub inline fn east_of(sector: Sector) -> Sector { (sector + 1) % sectors }
pub inline fn west_of(sector: Sector) -> Sector { (sector + sectors - 1) % sectors }

// The radius at a height that's counted in layers. A layer's middle is half way to the next.
pub fn radius_at(height: F64) -> F64 {
  (core_radius * core_radius + (1.0 - core_radius * core_radius) * height / F64(layers)).sqrt()
}

pub fn middle_radius(layer: Int) -> F64 { radius_at(F64(layer) + 0.5) }
pub fn middle_angle(sector: Sector) -> F64 { (F64(sector) + 0.5) * sector_angle }
pub fn thickness(layer: Int) -> F64 { radius_at(F64(layer + 1)) - radius_at(F64(layer)) }

// A place in the slice. Its angle is in radians.
pub data Place { radius: F64, angle: F64 }

pub fn middle_of(cell: Cell) -> Place {
  Place { radius: middle_radius(cell / sectors), angle: middle_angle(cell % sectors) }
}

pub fn Place.distance_to(self, other: Place) -> F64 {
  turn = other.angle - @angle
  (other.radius * turn.cos() - @radius).hypot(other.radius * turn.sin())
}

test "the layers fill the mantle, and their cells all have the same area" {
  expect (radius_at(0.0) - core_radius).abs() < 1e-12
  expect (radius_at(F64(layers)) - 1.0).abs() < 1e-12
  for layer in 0..layers {
    (inner, outer) = (radius_at(F64(layer)), radius_at(F64(layer + 1)))
    expect ((outer * outer - inner * inner) * sector_angle / 2.0 - cell_area).abs() < 1e-12
  }
}

test "a distance is measured straight through the planet" {
  (top, side) = (Place { radius: 0.3, angle: 0.0 }, Place { radius: 0.4, angle: tau / 4.0 })
  expect (top.distance_to(side) - 0.5).abs() < 1e-12
}
