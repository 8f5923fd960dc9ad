test "heat is followed from the core to space" {
  var heat = Heat.new(List.filled(cell_count, 10))
  (deepest, top) = (mesh.cell(0, 7), mesh.cell(layers - 1, 7))
  heat.draw_from_core(7, 500)
  heat.pass(deepest, top, 300)
  heat.add_by_hand(top, 40)
  heat.add_decay(1)
  heat.lose_to_space(7, 200)

  expect heat.cells[deepest] == 211 and heat.cells[top] == 151
  expect heat.in_mantle() == 112_980
  expect heat.ledger == Ledger {
    at_start: 102_400,
    from_core: 500,
    from_decay: 10_240,
    from_pupils: 40,
    to_space: 200,
  }
}

test "no cell gives more heat than it has" {
  var heat = Heat.new(List.filled(cell_count, 10))
  heat.pass(300, 301, 99)
  heat.pass(400, 401, -99)
  heat.draw_from_core(0, -99)
  heat.lose_to_space(0, 99)

  expect heat.cells[300..302] == [0, 20] and heat.cells[400..402] == [20, 0]
  expect heat.ledger.from_core == -10 and heat.ledger.to_space == 10
}
