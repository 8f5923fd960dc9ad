import ../testing/rafts { parting_at, raft, steady }

test "a continent rides a steady current over the top of the planet, and keeps its shape" {
  var land = raft(sectors - 1, 0, 4)
  land.drift(steady(200_000))
  expect land == Continent { ..raft(0, 0, 4), west: 40_000 }
}

test "a continent covers the rim from its west coast to its east coast" {
  land = raft(sectors - 1, 0, 2)
  expect land.middle() == 0
  expect land.covers(circumference - 160_000) and land.covers(159_999)
  expect not land.covers(circumference - 160_001) and not land.covers(160_000)
}

test "parting currents pull hardest where they part" {
  expect raft(8, 0, 4).pulls(parting_at(10, 100)) == [0, 100, 200, 100]
  expect raft(9, 0, 4).pulls(parting_at(10, 100)) == [0, 150, 100, 50]
  expect raft(9, 0, 4).speed(parting_at(10, 100)) == 50
}

test "a seam's load is its pull as a share of the chosen strength" {
  (land, currents) = (raft(8, 0, 4), parting_at(10, 3500))
  expect land.loads(currents, 100) == [0.0, 0.25, 0.5, 0.25]
  expect land.loads(currents, 50) == [0.0, 0.5, 1.0, 0.5]
}

test "meeting currents squeeze a continent where it stands" {
  var land = raft(8, 0, 4)
  land.drift(parting_at(10, -30_000))
  expect land.width() < 640_000 and land.middle() == 1_600_000
}

test "a collision shares out the overlap, and scars the blocks near it" {
  joined = raft(10, 0, 6).joined_to(raft(15, 6, 6), [])
  expect joined.west == 1_520_000
  expect joined.blocks.map(each => each.scar / 1200) == [0, 1, 2, 3, 4, 5, 5, 4, 3, 2, 1, 0]
}

test "a collision piles up mountains where the two continents met" {
  var land = raft(10, 0, 6).joined_to(raft(16, 6, 6), [])
  for _ in 0..200 { land.drift(steady(0)) }
  expect land.blocks[5].thickness() > 50_000 and land.blocks[6].thickness() > 50_000
  expect land.blocks[0].thickness() == 35_000
}
