// Whole planets at the ends of the sliders. The claims say nothing of the floats, which could
// overshoot or run away here.
import ../report { Report }
import ../testing/planets { run, sweep_torch, with_tray_emptied }
import ../testing/rafts { around_the_rim }
import ./birth { first_seed }
import ./continent { wrap }
import ./heat { units_per_degree }
import ./planet { Event, Planet, Settings, steps_per_million_years }

const coldest_core = 2500
const hottest_core = 5500
const hot_and_weak = Settings { core_degrees: hottest_core, toughness: 25 }

fn hottest_degrees(planet: Planet) -> Int { (planet.heat.cells.max() else 0) / units_per_degree }

// Checks the planet after each million years, and returns how many rifts there were.
fn run_soundly(edit planet: Planet, million_years: Int, settings: Settings) -> Int {
  ceiling = max(settings.core_degrees, hottest_degrees(planet))
  var events = List<Event>()
  for _ in 0..million_years {
    events.append(run(edit planet, steps_per_million_years, settings: settings))

    // A flow that overshot would leave some rock too hot, and drain other rock of all its heat.
    expect hottest_degrees(planet) <= ceiling and not planet.heat.cells.has(0)
    covered = planet.crust.continents.flat_map(land => land.sectors_under())
    expect Set.of(covered).size == covered.size
    expect Report.new(planet, settings).afloat.size == 160
  }

  // Continents meet coast to coast, and none jumps into or over another.
  for met in events.filter(event => event.kind == :collision) {
    expect met.western.width() - wrap(met.eastern.west - met.western.west) < 80_000
  }

  events.count(event => event.kind == :rift)
}

test "a crowded planet stays sound for a billion years, at each end of each control" {
  set_time_limit(10m)
  settings = Settings {
    core_degrees: each(coldest_core, hottest_core),
    toughness: each(25, 300),
    blankets: each(true, false),
  }

  var planet = with_tray_emptied(first_seed)
  before = planet.mean_degrees()
  _ = run_soundly(edit planet, 1000, settings)
  expect (planet.mean_degrees() > before) == (settings.core_degrees == hottest_core)

  // The mantle is still on the move.
  expect planet.currents.any(meters => meters > 1000)
}

fn rifts_at(settings: Settings) -> Int {
  var planet = with_tray_emptied(first_seed)
  run_soundly(edit planet, 1000, settings)
}

test "a hot core and weak crust tear a crowded planet over ten times as often" {
  set_time_limit(10m)
  (usual, hot) = (rifts_at(Settings {}), rifts_at(hot_and_weak))
  expect usual > 0 and hot > 10 * usual

  // Each of the two sliders plays a part.
  expect usual < rifts_at(Settings { toughness: 25 }) < hot
}

test "a core that's turned right down takes heat back from a hot mantle" {
  set_time_limit(10m)
  var planet = with_tray_emptied(first_seed)
  _ = run_soundly(edit planet, 500, hot_and_weak)
  before = planet.heat.ledger.from_core
  _ = run_soundly(edit planet, 10, Settings { ..hot_and_weak, core_degrees: coldest_core })
  expect planet.heat.ledger.from_core < before
}

test "a planet stays sound after half of its mantle is torched at once" {
  set_time_limit(10m)
  settings = Settings { core_degrees: each(coldest_core, hottest_core), toughness: 25 }
  var planet = with_tray_emptied(first_seed)
  _ = run_soundly(edit planet, 200, settings)
  sweep_torch(edit planet, 0, 50)
  expect run_soundly(edit planet, 1, settings) > 0
  expect planet.currents.any(meters => meters.abs() > 100_000)
  _ = run_soundly(edit planet, 200, settings)
}

// The rifts that closed again within a million years of opening, each as its eastern side's first
// block.
fn fleeting_rifts(events: [Event]) -> List<Int> {
  var seams = List<Int>()
  for k, rift in events {
    seam = rift.eastern.blocks[0].id
    closing = events[k + 1..].first_where(later => later.eastern.blocks[0].id == seam) else continue
    if rift.kind == :rift and closing.step - rift.step < steps_per_million_years {
      seams.push(seam)
    }
  }

  seams
}

test "as weak crust shatters, one tear doesn't slam another shut" {
  set_time_limit(120s)
  var planet = Planet.new(first_seed)
  sweep_torch(edit planet, -10, 15)
  events = run(edit planet, steps_per_million_years, settings: Settings { toughness: 25 })
  expect events.count(event => event.kind == :rift) > 10
  expect fleeting_rifts(events) == []
}

// The torch breaks up one side of the planet, and its pieces gather on the other, with a few
// islands off their coasts. Then the torch goes under that supercontinent.
fn with_supercontinent_torched() -> Planet {
  var planet = with_tray_emptied(first_seed)
  sweep_torch(edit planet, 50, 75)
  _ = run(edit planet, 200, settings: Settings { toughness: 25 })
  expect planet.crust.continents.any(land => land.blocks.size > 100)
  sweep_torch(edit planet, -4, 26)
  planet
}

test "a torched supercontinent stays torn" {
  set_time_limit(120s)
  var planet = with_supercontinent_torched()
  events = planet.step(Settings {})
  expect events.any(event => event.kind == :rift) and fleeting_rifts(events) == []
}

test "no island hops over a torched supercontinent" {
  set_time_limit(120s)
  var planet = with_supercontinent_torched()
  before = around_the_rim(planet.crust.continents)
  _ = planet.step(Settings {})
  expect around_the_rim(planet.crust.continents) == before
}
