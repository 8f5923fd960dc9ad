import ./rafts { parting_at, raft, steady }

fn with_rafts(rafts: [(Int, Int)]) -> Crust {
  var crust = Crust.new()
  for (sector, size) in rafts { crust.drop(sector * sector_width, size) }
  crust
}

test "continents come out of the tray, and go back to it" {
  var crust = with_rafts([(8, 4), (50, 3)])
  expect crust.continents == [raft(8, 0, 4), raft(50, 4, 3)]
  expect crust.tray.size == 153

  crust.lift(0)
  expect crust.continents == [raft(50, 4, 3)] and crust.tray[153..] == [0, 1, 2, 3]
}

test "a continent bears a pull that equals its strength, and tears at a greater one" {
  var crust = with_rafts([(8, 4)])
  just_borne = crust.continents[0].strength(2, 100) / 2
  expect crust.rift(0, parting_at(10, just_borne), 100) is none
  expect crust.rift(0, parting_at(10, just_borne + 1), 101) is none
  expect crust.rift(0, parting_at(10, just_borne + 1), 100) == 2
  expect crust.continents == [
    Continent { ..raft(8, 0, 2), west: 1_250_000 },
    Continent { ..raft(10, 2, 2), west: 1_630_000 },
  ]
}

test "each side of a tear springs back over at most half of the sea behind it" {
  var crust = with_rafts([(8, 4), (12, 1)])
  crust.drop(7 * sector_width - 20_000, 1)
  expect crust.rift(0, parting_at(10, 100_000), 100) == 2
  expect crust.continents[0].west == 8 * sector_width - 10_000
  expect crust.continents[3].west == 10 * sector_width
}

test "squeezing never tears a continent" {
  var crust = with_rafts([(8, 4)])
  expect crust.rift(0, parting_at(10, -1_000_000), 25) is none
}

test "continents that touch haven't collided until they overlap" {
  var crust = with_rafts([(10, 2), (8, 2)])
  expect crust.find_collision() is none
  crust.drift(steady(5000))
  expect crust.find_collision() is none
  crust.drift(parting_at(10, -100))
  expect crust.find_collision() == some((1, 0))

  crust.weld(1, 0)
  expect crust.continents.map(land => land.ids()) == [[2, 3, 0, 1]]
}

test "a new continent lands where it's asked to, or else in the nearest sea that fits it" {
  crust = with_rafts([(10, 10), (23, 10)])
  expect crust.landing_near(0, 4) == raft(254, 20, 4)
  expect crust.landing_near(12 * sector_width, 4) == raft(6, 20, 4)
  expect crust.landing_near(22 * sector_width, 4) == raft(33, 20, 4)
  expect crust.landing_near(22 * sector_width, 3) == raft(20, 20, 3)
}

test "nothing lands if the tray is empty or every sea is too narrow" {
  expect with_rafts([(0, 160)]).landing_near(0, 16) is none
  expect with_rafts([(0, 157)]).landing_near(0, 16) == raft(253, 157, 3)
  expect with_rafts(List.filled_by(16, k => (k * 16, 1))).landing_near(0, 16) is none
}
