const no_braking: List<F64> = List.filled(sectors, 0.0)
const middle = Place { radius: 0.75, angle: 1.0 }

fn with_blob(units: Units) -> Heat {
  Heat.new(List.filled_by(mesh.cell_count, index => {
    if mesh.middle_of(index).distance_to(middle) < 0.08 { units } else { 100_000 }
  }))
}

fn stir(edit heat: Heat, steps: Int) {
  for _ in 0..steps { circulate(edit heat, Flow.new(heat.cells, no_braking), 0.1) }
}

fn radius_of(heat: Heat, units: Units?) -> F64 {
  mesh.middle_of(heat.cells.find_where(each => each == units) else panic("no such cell")).radius
}

test "a warm blob rises, and gets no hotter on the way" {
  var heat = with_blob(200_000)
  stir(edit heat, 11)
  expect radius_of(heat, heat.cells.max()) > 0.84
  expect heat.cells.all(units => 97_000 < units < 203_000)
}

test "a cool blob sinks" {
  var heat = with_blob(10_000)
  stir(edit heat, 11)
  expect radius_of(heat, heat.cells.min()) < 0.66
}

test "still rock conducts heat to all four neighbors" {
  var heat = with_blob(100_000)
  still = Flow.new(heat.cells, no_braking)
  heat.add_by_hand(cell(20, 0), 100_000)
  circulate(edit heat, still, 0.1)

  warmed = List.filled_by(mesh.cell_count, k => k).filter(k => heat.cells[k] > 100_000)
  expect warmed == [cell(19, 0), cell(20, 0), cell(20, 1), cell(20, sectors - 1), cell(21, 0)]
}

test "the core warms cooler rock, and takes heat back from hotter rock" {
  var cool = with_blob(100_000), hot = with_blob(100_000)
  warm_from_core(edit cool, 1100, 0.1)
  warm_from_core(edit hot, 900, 0.1)
  expect cool.ledger.from_core > 0 and hot.ledger.from_core == -cool.ledger.from_core
}

test "a blanketed sector keeps more of its heat" {
  var heat = with_blob(100_000)
  cool_to_space(edit heat, List.filled_by(sectors, k => if k == 5 { 0.1 } else { 1.0 }), 0.1)
  expect heat.cells[cell(layers - 1, 6)] < heat.cells[cell(layers - 1, 5)] < 100_000
}

test "the torch warms only the rock near it, and never past its own temperature" {
  var heat = with_blob(100_000)
  for _ in 0..50 { apply_torch(edit heat, middle, 0.1) }

  expect 449_000 < (heat.cells.max() else 0) <= 450_000
  for index, units in heat.cells {
    expect units == 100_000 or mesh.middle_of(index).distance_to(middle) < torch_radius
  }
}
