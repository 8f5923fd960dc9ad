// How heat moves: the flow carries it, and it's conducted between cells, out of the core and away
// to space. This module only chooses the amounts. Heat makes each transfer, and keeps the books.
import ./flow { Flow }
import ./heat { Heat, Ledger, Units, units_per_degree }
import ./mesh { Layer, Place, Sector, cell, cell_area, layers, sector_angle, sectors }

// The rock's thermal diffusivity, in square radii a second.
const diffusivity = 6.0e-5

// Transport is unstable if much more of a cell than this crosses one of its sides at a time.
const largest_share = 0.6

// Carries and conducts heat between neighboring cells.
pub fn circulate(edit heat: Heat, flow: Flow, seconds: F64) {
  claim heat.ledger == old heat.ledger

  parts = (fastest(flow) * seconds / cell_area / largest_share).ceil().to_int_clamped(1, 100)
  time_per_area = seconds / F64(parts) / cell_area
  for _ in 0..parts {
    before = heat.cells.map(units => F64(units))
    for layer in 0..layers { move_east(edit heat, before, flow, layer, time_per_area) }
    for layer in 0..layers - 1 { move_up(edit heat, before, flow, layer, time_per_area) }
  }
}

fn fastest(flow: Flow) -> F64 {
  var most = 0.0
  for layer in 0..layers {
    for sector in 0..sectors {
      both = flow.eastward(layer, sector).abs() + flow.upward(layer, sector).abs()
      if both > most { most = both }
    }
  }

  most
}

fn move_east(edit heat: Heat, before: [F64], flow: Flow, layer: Layer, time_per_area: F64) {
  side_over_distance = mesh.thickness(layer) / (mesh.middle_radius(layer) * sector_angle)
  conducted = diffusivity * side_over_distance * time_per_area
  for sector in 0..sectors {
    east = mesh.east_of(sector)
    (from, to) = (cell(layer, sector), cell(layer, east))
    (behind, beyond) = (cell(layer, mesh.west_of(sector)), cell(layer, mesh.east_of(east)))
    share = flow.eastward(layer, sector) * time_per_area
    carried = carry(share, before[behind], before[from], before[to], before[beyond])
    heat.pass(from, to, whole(carried + conducted * (before[from] - before[to])))
  }
}

fn move_up(edit heat: Heat, before: [F64], flow: Flow, layer: Layer, time_per_area: F64) {
  distance = mesh.middle_radius(layer + 1) - mesh.middle_radius(layer)
  side = mesh.radius_at(F64(layer + 1)) * sector_angle
  conducted = diffusivity * side / distance * time_per_area
  (layer_behind, layer_beyond) = (max(layer - 1, 0), min(layer + 2, layers - 1))
  for sector in 0..sectors {
    (from, to) = (cell(layer, sector), cell(layer + 1, sector))
    (behind, beyond) = (cell(layer_behind, sector), cell(layer_beyond, sector))
    share = flow.upward(layer, sector) * time_per_area
    carried = carry(share, before[behind], before[from], before[to], before[beyond])
    heat.pass(from, to, whole(carried + conducted * (before[from] - before[to])))
  }
}

// The heat in the share of a cell that crosses between the middle two of four cells in a line.
// Allowing for the slope inside the upstream cell keeps plumes sharp.
inline fn carry(share: F64, behind: F64, from: F64, to: F64, beyond: F64) -> F64 {
  if share > 0.0 {
    share * (from + limited_slope(from - behind, to - from) * (1.0 - share) / 2.0)
  } else {
    share * (to - limited_slope(to - from, beyond - to) * (1.0 + share) / 2.0)
  }
}

// This is van Leer's limiter, which keeps a slope from overshooting its neighbors.
inline fn limited_slope(left: F64, right: F64) -> F64 {
  if left * right > 0.0 { 2.0 * left * right / (left + right) } else { 0.0 }
}

inline fn whole(units: F64) -> Int {
  (units + 0.5).floor().to_int() else panic("heat isn't finite")
}

// The share of a difference in temperature that crosses a boundary of the mantle each second.
fn boundary_rate(radius: F64, layer: Layer) -> F64 {
  diffusivity * radius * sector_angle / (mesh.thickness(layer) / 2.0) / cell_area
}

pub fn warm_from_core(edit heat: Heat, core_degrees: Int, seconds: F64) {
  // The core's line changes by just what the deepest layer gains, and nothing else changes.
  claim heat.ledger == Ledger { ..old heat.ledger, from_core: heat.ledger.from_core }
  claim every above in sectors..mesh.cell_count { heat.cells[above] == (old heat.cells)[above] }

  rate = boundary_rate(mesh.core_radius, 0) * seconds
  for sector in 0..sectors {
    difference = core_degrees * units_per_degree - heat.cells[cell(0, sector)]
    heat.draw_from_core(sector, whole(F64(difference) * rate))
  }
}

// `exposure` is 1.0 for each sector of bare sea floor, and less where something blankets it.
pub fn cool_to_space(edit heat: Heat, exposure: [F64], seconds: F64) {
  // Space's line grows by just what the top layer loses, and nothing else changes.
  claim heat.ledger == Ledger { ..old heat.ledger, to_space: heat.ledger.to_space }
  claim heat.ledger.to_space >= old heat.ledger.to_space
  claim every below in 0..mesh.cell_count - sectors { heat.cells[below] == (old heat.cells)[below] }

  rate = boundary_rate(1.0, layers - 1) * seconds
  for sector in 0..sectors {
    warmth = F64(heat.cells[cell(layers - 1, sector)])
    heat.lose_to_space(sector, whole(warmth * rate * exposure[sector]))
  }
}

pub const torch_radius = 0.09
const torch_degrees = 4500

// A pupil's torch warms the rock around a place toward its own temperature, so holding it still
// can't make the flow run away.
pub fn apply_torch(edit heat: Heat, place: Place, seconds: F64) {
  claim heat.is_warmed_by_hand_from(old heat)

  for index in 0..mesh.cell_count {
    middle = mesh.middle_of(index)
    if (middle.radius - place.radius).abs() >= torch_radius { continue }

    nearness = 1.0 - (middle.distance_to(place) / torch_radius).powi(2)
    shortfall = torch_degrees * units_per_degree - heat.cells[index]
    if nearness > 0.0 and shortfall > 0 {
      heat.add_by_hand(index, whole(F64(shortfall) * nearness * nearness * min(4.0 * seconds, 1.0)))
    }
  }
}
