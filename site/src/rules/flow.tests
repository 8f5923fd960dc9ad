const no_braking: List<F64> = List.filled(sectors, 0.0)

fn with_column(sector: Sector, units: Units) -> List<Units> {
  List.filled_by(mesh.cell_count, cell => if cell % sectors == sector { units } else { 100_000 })
}

test "evenly warm rock stays still" {
  expect Flow.new(with_column(0, 100_000), no_braking).stream.all(value => value == 0.0)
}

test "warm rock rises, and spreads out under the surface" {
  flow = Flow.new(with_column(0, 200_000), no_braking)
  expect flow.upward(20, 0) > 0.0 and flow.upward(20, 40) < 0.0
  expect flow.surface_speed(10) > 0.0 and flow.surface_speed(sectors - 10) < 0.0
}

test "cool rock sinks, and draws the surface toward it" {
  flow = Flow.new(with_column(90, 0), no_braking)
  expect flow.upward(20, 90) < 0.0
  expect flow.surface_speed(80) > 0.0 and flow.surface_speed(100) < 0.0
}

test "braking holds the surface back" {
  cells = with_column(0, 200_000)
  braking = List.filled_by(sectors, k => if 5 <= k <= 15 { 0.1 } else { 0.0 })
  expect Flow.new(cells, braking).surface_speed(10) < Flow.new(cells, no_braking).surface_speed(10)
}

test "Poisson's equation is solved to within a thousandth" {
  // The Laplacian of r⁴ cos 3θ is 7 r² cos 3θ.
  var field = List.filled(corner_count, 0.0)
  for level in 0..=layers {
    radius = mesh.radius_at(F64(level))
    is_boundary = level == 0 or level == layers
    field[level * sectors + 3] = if is_boundary { radius.powi(4) } else { 7.0 * radius * radius }
  }

  solve_poisson(edit field)
  for level in 0..=layers {
    expect (field[level * sectors + 3] - mesh.radius_at(F64(level)).powi(4)).abs() < 1e-3
  }
}
