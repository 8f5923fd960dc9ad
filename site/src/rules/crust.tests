import random
import ../testing/rafts { Raft, around_the_rim, in_a_row, parting_at, raft, steady }
import ./continent { sector_width }
import ./mesh

fn with_rafts(rafts: [(Int, Int)]) -> Crust {
  var crust = Crust.new()
  for (sector, size) in rafts { crust.drop(sector * sector_width, size) }
  crust
}

test "continents come out of the tray, and go back to it" {
  var crust = with_rafts([(8, 4), (50, 3)])
  second = Continent { ..raft(50, 4, 3), name: "West Laurentia 2" }
  expect crust.continents == [raft(8, 0, 4), second]
  expect crust.tray.size == 153

  crust.lift(0)
  expect crust.continents == [second] and crust.tray[153..] == [0, 1, 2, 3]
}

test "a continent bears a pull that equals its strength, and tears at a greater one" {
  var crust = with_rafts([(8, 4)])
  just_borne = crust.continents[0].strength(2, 100) / 2
  expect crust.rift(0, parting_at(10, just_borne), 100) is none
  expect crust.rift(0, parting_at(10, just_borne + 1), 101) is none
  expect crust.rift(0, parting_at(10, just_borne + 1), 100) == 2
  expect crust.continents == [
    Continent { ..raft(8, 0, 2), name: "West Laurentia", west: 1_250_000 },
    Continent { ..raft(10, 2, 2), name: "West Laurentia 2", west: 1_630_000 },
  ]
}

test "each side of a tear springs back over at most half of the sea behind it" {
  var crust = with_rafts([(8, 4), (12, 1)])
  crust.drop(7 * sector_width - 20_000, 1)
  expect crust.rift(0, parting_at(10, 100_000), 100) == 2
  expect crust.continents[0].west == 8 * sector_width - 10_000
  expect crust.continents[3].west == 10 * sector_width
}

test "squeezing never tears a continent" {
  var crust = with_rafts([(8, 4)])
  expect crust.rift(0, parting_at(10, -1_000_000), 25) is none
}

test "continents that touch haven't collided until they overlap" {
  var crust = with_rafts([(10, 2), (8, 2)])
  expect crust.find_collision() is none
  crust.drift(steady(5000))
  expect crust.find_collision() is none
  crust.drift(parting_at(10, -100))
  expect crust.find_collision() == some((1, 0))

  crust.weld(1, 0)
  expect crust.continents.map(land => land.ids()) == [[2, 3, 0, 1]]
}

test "a new continent lands where it's asked to, or else in the nearest sea that fits it" {
  crust = with_rafts([(10, 10), (23, 10)])
  expect crust.landing_near(0, 4) == raft(254, 20, 4)
  expect crust.landing_near(12 * sector_width, 4) == raft(6, 20, 4)
  expect crust.landing_near(22 * sector_width, 4) == raft(33, 20, 4)
  expect crust.landing_near(22 * sector_width, 3) == raft(20, 20, 3)
}

test "a continent lands in the sea that's pointed at, even if it only just fits" {
  var crust = with_rafts([(10, 10)])
  crust.drop(36 * sector_width + 10_000, 10)
  landed = crust.landing_near(28 * sector_width + 20_000, 16) else panic("there's room")
  expect landed.west == 20 * sector_width + 10_000
}

test "nothing lands if the tray is empty or every sea is too narrow" {
  expect with_rafts([(0, 160)]).landing_near(0, 16) is none
  expect with_rafts([(0, 157)]).landing_near(0, 16) == raft(253, 157, 3)
  expect with_rafts(List.filled_by(16, k => (k * 16, 1))).landing_near(0, 16) is none
}

type BlockCount = Int where 2 <= it <= supply
type Spread = Int where 0 <= it <= 4000

// Each current is faster than the one to its west, so both sides of the rift are still stretched.
test "however hard a continent is pulled apart, its rift stays open" (
  size: BlockCount,
  spread: Spread,
  toughness: Toughness,
) {
  currents: Currents = List.filled_by(mesh.sectors, sector => sector * spread)
  var crust = with_rafts([(8, size)])
  _ = crust.rift(0, currents, toughness)
  crust.drift(currents)
  expect crust.find_collision() is none
}

// The torch can drive currents of over 200 km a step.
type Speed = Int where -300_000 <= it <= 300_000

// These lie close enough to meet in one step.
type CloseRaft = Raft where it.blocks <= 12 and it.strait <= 100_000

data Drifter { raft: CloseRaft, current: Speed }

type Drifters = List<Drifter> where it.size <= 12

// The list of continents is shuffled, since its order shouldn't matter.
fn adrift(start: Position, drifters: Drifters, seed: Int) -> (Crust, Currents) {
  var continents = in_a_row(start, drifters.map(each => each.raft)), currents = steady(0)
  for k, land in continents {
    for sector in land.sectors_under() { currents[sector] = drifters[k].current }
  }

  var rng = random.new(seed)
  rng.shuffle(edit continents)
  used = continents.sum(land => land.blocks.size)
  (Crust { continents, tray: List.filled_by(supply - used, k => used + k) }, currents)
}

test "whatever the currents, no crust passes through other crust" (
  start: Position,
  drifters: Drifters,
  seed: Int,
) {
  (row, currents) = adrift(start, drifters, seed)
  var crust = copy row
  for index in 0..row.continents.size { _ = crust.rift(index, currents, 100) }
  crust.drift(currents)
  while crust.find_collision() is some((western, eastern)) { crust.weld(western, eastern) }
  expect around_the_rim(crust.continents) == around_the_rim(row.continents)
}
