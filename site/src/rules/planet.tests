import random
import ../testing/actions { Outcome, PupilAction, PupilActions, perform }
import ../testing/planets { run, sweep_torch }

// It covers a quarter of the rim, from the top of the planet to its right side.
fn with_supercontinent(seed: Int) -> Planet {
  var crust = Crust.new()
  crust.drop(0, 64)
  Planet.with_crust(seed, crust)
}

fn degrees_beneath(planet: Planet) -> Int {
  under = planet.crust.continents[0].sectors_under()
  under.sum(sector => planet.heat.cells[mesh.cell(36, sector)]) / under.size / 100
}

test "left alone, continents collide and split, and never overlap" {
  set_time_limit(120s)
  var planet = Planet.new(1), events = List<Event>()
  for _ in 0..40 * steps_per_second {
    events.append(planet.step(Settings {}))
    covered = planet.crust.continents.flat_map(land => land.sectors_under())
    expect Set.of(covered).size == covered.size
  }

  expect events.any(event => event.kind == :rift) and events.any(event => event.kind == :collision)
  expect planet.crust.continents.sum(land => land.blocks.size) == 96
  expect planet.heat.ledger.from_core > 0 and planet.heat.ledger.to_space > 0
  expect planet.heat.ledger.from_decay == 2400 * 8 * 10_240 and planet.heat.ledger.from_pupils == 0
}

// The area of rock that rises through the middle of the mantle under the first continent, less what
// sinks. Plumes and slabs come and go, so it's added up over half a minute.
fn upwelling(edit planet: Planet, settings: Settings) -> F64 {
  var total = 0.0
  for _ in 0..30 {
    _ = run(edit planet, steps_per_second, settings: settings)
    for sector in planet.crust.continents[0].sectors_under() {
      total += planet.flow.upward(20, sector)
    }
  }

  total
}

test "a large continent traps heat, and plumes gather beneath it" {
  set_time_limit(120s)
  var blanketed = with_supercontinent(each(1, 2, 3)), bare = copy blanketed
  risen = upwelling(edit blanketed, Settings { toughness: 300 })
  expect risen > max(upwelling(edit bare, Settings { toughness: 300, blankets: false }), 0.0)
  expect degrees_beneath(blanketed) > degrees_beneath(bare) + 200
}

test "heat under a continent tears it there, when it would otherwise have held" {
  var heated = with_supercontinent(1), left_alone = copy heated, events = List<Event>()
  settings = Settings { toughness: 300 }
  while events.is_empty() and heated.steps < 4 * steps_per_second {
    heated.warm(Place { radius: 0.8, angle: tau / 8.0 }, step_seconds)
    events = heated.step(settings)
  }

  expect events.map(event => event.kind) == [EventKind.rift]
  expect 24 < events[0].eastern.west / sector_width < 40
  expect run(edit left_alone, 4 * steps_per_second, settings: settings).is_empty()
}

// The claims about rifts take `currents_of` on trust, so this works a current out another way.
test "a current is the distance that the top of the mantle moves east in one step" {
  var planet = Planet.new(1)
  _ = planet.step(Settings {})
  expect planet.currents.any(meters => meters > 1000)
    and planet.currents.any(meters => meters < -1000)
  for sector, meters in planet.currents {
    through_sides =
      planet.flow.eastward(39, (sector + 255) % 256) + planet.flow.eastward(39, sector)
    radians_a_second = through_sides / 2.0 / mesh.thickness(39)
    expect (F64(meters) - radians_a_second / tau * 40_960_000.0 / 60.0).abs() < 0.51
  }
}

test "a continent of any size settles its braking, and doesn't shake" {
  var crust = Crust.new()
  crust.drop(0, each(16, 64, 160))
  var planet = Planet.with_crust(3, crust)
  before = planet.crust.continents[0].loads(planet.currents, 100)
  planet.update_flow()
  for seam, load in planet.crust.continents[0].loads(planet.currents, 100) {
    expect (load - before[seam]).abs() < 0.01
  }
}

test "a rift doesn't close as soon as it has opened" {
  set_time_limit(120s)
  var planet = Planet.new(8)
  events = run(edit planet, 40 * steps_per_second, settings: Settings { toughness: 40 })
  expect events.count(event => event.kind == :rift) >= 3
  for k in 1..events.size {
    is_same_seam = events[k].eastern.blocks[0].id == events[k - 1].eastern.blocks[0].id
    expect not is_same_seam or events[k].step - events[k - 1].step > steps_per_second
  }
}

test "whatever pupils do, the crust is all there, lies apart and the books balance" (
  actions: PupilActions,
) {
  set_time_limit(120s)
  var planet = Planet.new(4)
  for drawn in actions {
    _ = perform(edit planet, drawn)
    ids = planet.crust.continents.flat_map(land => land.ids()) + planet.crust.tray
    expect ids.size == 160 and Set.of(ids).size == 160
    covered = planet.crust.continents.flat_map(land => land.sectors_under())
    expect Set.of(covered).size == covered.size
    books = planet.heat.ledger
    expect planet.heat.cells.sum() + books.to_space
      == books.at_start + books.from_core + books.from_decay + books.from_pupils
  }
}

fn Planet.names(self) -> List<Text> { @crust.continents.map(land => land.name) }

fn Planet.called(self, name: Str) -> Identity {
  (@crust.continents.first_where(land => land.name == name) else panic("there's none")).identity()
}

test "a name has 1 to 20 characters, and can't be another continent's" {
  set_time_limit(120s)
  var planet = Planet.new(4)
  (before, pilbara) = (copy planet, planet.called("Pilbara"))
  expect planet.rename_continent(pilbara, "") fails Refusal.no_name
  expect planet.rename_continent(pilbara, "   ") fails Refusal.no_name
  expect planet.rename_continent(pilbara, "Abcdefghijklmnopqrstu") fails Refusal.long_name
  expect planet.rename_continent(pilbara, " Sibe\u{200b}ria ") fails Refusal.taken_name
  planet.rename_continent(pilbara, "Pilbara")
  expect planet == before

  scientists = "\u{1f469}\u{200d}\u{1f52c}".repeat(20)
  for name in ["X", "SIBERIA", "Île de la Réunion 12", scientists] {
    planet.rename_continent(planet.crust.continents[3].identity(), "  {unicode.nfd(name)}  ")
    expect planet.names() == ["Laurenzonia", "Siberia", "Kalahari", name]
  }
}

test "once a continent has gone, none that has its name or its first block is renamed instead" {
  set_time_limit(120s)
  var planet = Planet.new(4)
  (siberia, pilbara) = (planet.called("Siberia"), planet.called("Pilbara"))
  _ = run(edit planet, 5 * steps_per_second)
  expect planet.called("Sibehari").ids[0] == siberia.ids[0]
  expect planet.rename_continent(siberia, "Oz") fails Refusal.gone

  // Drifting doesn't make it another continent.
  planet.rename_continent(pilbara, "Siberia")
  expect planet.rename_continent(siberia, "Oz") fails Refusal.gone
  expect planet.names() == ["Laurenzonia", "Sibehari", "Siberia"]
}

test "a new continent is named for its homeland, with a number if pupils have used that name" {
  set_time_limit(120s)
  var planet = Planet.new(4)
  planet.rename_continent(planet.called("Pilbara"), "Avalonia")
  planet.drop_continent(0)
  expect planet.names()[3..] == ["Avalonia", "Avalonia 2"]
}

fn Planet.expect_same_but_for_names(self, twin: Planet) {
  expect Planet { ..self, crust: twin.crust } == twin
  expect @crust.tray == twin.crust.tray
  expect @crust.continents.map(land => (land.west, land.blocks))
    == twin.crust.continents.map(land => (land.west, land.blocks))
}

fn events_less_names(outcome: Outcome) -> List<(EventKind, Int, Position)> {
  :waited(events) = outcome else return []
  events.map(event => (event.kind, event.step, event.eastern.west))
}

// Most of these are names that a rift, a collision or a drop would want.
const tempting_names: List<Text> = [
  "Oz", "Laurentia", "West Laurentia", "Amazonia", "Baltica", "Sibehari", "Avalonia", "Siberia",
]

// Torching the weakest crust shatters it, with many rifts and collisions.
test "a planet moves exactly as its twin does, however its continents are renamed" {
  set_time_limit(10m)
  seed = each(0..8)
  var planet = Planet.new(seed), rng = random.new(seed)
  sweep_torch(edit planet, 0, 25)
  var twin = copy planet, event_count = 0
  for _ in 0..100 {
    for land in copy planet.crust.continents {
      name = tempting_names[rng.below(tempting_names.size)]
      planet.rename_continent(land.identity(), name) catch :taken_name {}
    }

    drawn: PupilAction = match rng.below(10) {
      0 => :drop(rng.below(circumference))
      1 => :lift_at(rng.below(circumference))
      2 => :warm(rng.below(mesh.cell_count))
      else => :wait(5500, 25, true)
    }

    events = events_less_names(perform(edit planet, drawn))
    expect events == events_less_names(perform(edit twin, drawn))
    event_count += events.size
    planet.expect_same_but_for_names(twin)
  }

  expect event_count >= 6
}
