// How the mantle creeps. Rock is so stiff that it has no momentum, so its flow at each moment
// follows from where it's warm. That's Stokes flow, which takes two solutions of Poisson's
// equation: differences in buoyancy give the rock's spin, and the spin gives the stream function.
//
// Values are kept at the cells' corners. Level 0 is on the core, level `layers` is the surface, and
// corner k of a level is at the west side of sector k.
import ./hartley
import ./heat { Units }
import ./mesh { Layer, Sector, layers, sector_angle, sectors }

// How hard one unit of heat lifts a cell, over the rock's viscosity.
const buoyancy = 1.8e-3

const corner_count = (layers + 1) * sectors

// The area of rock that passes between two corners each second is the difference of their `stream`.
// So whatever its values, as much rock leaves each cell as enters it.
pub type Flow { pub readonly stream: List<F64> }

// `braking` has the stress with which the crust holds back eastward flow, at each surface corner.
pub fn Flow.new(cells: [Units], braking: [F64]) -> Flow {
  var field = List.filled(corner_count, 0.0)
  for level in 1..layers {
    add_twist(edit field, cells, level)
    hartley.transform(edit field, level)
  }

  for k, stress in braking { field[layers * sectors + k] = stress }
  hartley.transform(edit field, layers)
  solve_poisson(edit field)

  // The field now has the spin. No rock crosses the surface, so the stream function is 0 there.
  for k in 0..sectors { field[layers * sectors + k] = 0.0 }
  solve_poisson(edit field)

  for level in 1..layers { hartley.transform(edit field, level) }
  for edit value in field { value /= F64(sectors) }
  Flow { stream: field }
}

// Rock is twisted where it's lighter on one side of a corner than on the other.
fn add_twist(edit field: List<F64>, cells: [Units], level: Layer) {
  scale = buoyancy / (2.0 * sector_angle * mesh.radius_at(F64(level)))
  for sector in 0..sectors {
    (east, west) = (mesh.cell(level, sector), mesh.cell(level, mesh.west_of(sector)))
    difference = cells[west] + cells[west - sectors] - cells[east] - cells[east - sectors]
    field[east] += F64(difference) * scale
  }
}

// Each wave around the planet has its own tridiagonal system of equations, with a row for each
// level. These never change, so they're eliminated when the page is built.
data Row { below: F64 = 0.0, above: F64 = 0.0, scale: F64 = 0.0 }

const rows: List<Row> = eliminated_rows()

fn eliminated_rows() -> List<Row> {
  var eliminated = List.filled(sectors, Row {})
  for level in 1..layers {
    radius = mesh.radius_at(F64(level))
    (inner, outer) = (mesh.middle_radius(level - 1), mesh.middle_radius(level))
    below = inner / (mesh.thickness(level - 1) * radius * (outer - inner))
    above = outer / (mesh.thickness(level) * radius * (outer - inner))
    for wave in 0..sectors {
      around = (2.0 - 2.0 * (F64(wave) * sector_angle).cos()) / (radius * sector_angle).powi(2)
      previous = eliminated[(level - 1) * sectors + wave]
      scale = -1.0 / (below + above + around + below * previous.above)
      eliminated.push(Row { below, above: above * scale, scale })
    }
  }

  eliminated
}

// Replaces the waves of a Laplacian by those of the field that has it. The first and last levels
// give the field's values on the core and the surface.
fn solve_poisson(edit field: List<F64>) {
  for k in sectors..layers * sectors {
    field[k] = (field[k] - rows[k].below * field[k - sectors]) * rows[k].scale
  }

  for k in reverse sectors..layers * sectors { field[k] -= rows[k].above * field[k + sectors] }
}

// The area of rock that leaves a cell through its east side each second.
pub inline fn Flow.eastward(self, layer: Layer, sector: Sector) -> F64 {
  corner = mesh.cell(layer, mesh.east_of(sector))
  @stream[corner] - @stream[corner + sectors]
}

// The same through its top.
pub inline fn Flow.upward(self, layer: Layer, sector: Sector) -> F64 {
  top = (layer + 1) * sectors
  @stream[top + mesh.east_of(sector)] - @stream[top + sector]
}

const top_thickness: F64 = mesh.thickness(layers - 1)

// How fast the top layer moves east at a sector's west side, in radians a second.
pub fn Flow.surface_speed(self, sector: Sector) -> F64 {
  @eastward(layers - 1, mesh.west_of(sector)) / top_thickness
}
