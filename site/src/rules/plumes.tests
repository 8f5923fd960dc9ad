// Where plumes rise, counted over a billion years. One planet may go either way, so each test adds
// up several.
import random
import ../testing/planets { run }
import ./birth { first_seed }
import ./continent { Position, circumference }
import ./heat { units_per_degree }
import ./mesh { Sector, sectors }
import ./planet { Event, EventKind, Planet, Settings, steps_per_million_years, steps_per_second }

const middle_layer = mesh.layers / 2

// A plume is where the middle layer is rising, and is over 150 degrees hotter than its median.
fn find_plumes(planet: Planet) -> List<Sector> {
  ring = planet.heat.cells[mesh.cell(middle_layer, 0)..mesh.cell(middle_layer + 1, 0)]
  hot = ring.sorted()[sectors / 2] + 150 * units_per_degree
  List
    .filled_by(sectors, sector => Sector(sector))
    .filter(sector => ring[sector] > hot and planet.flow.upward(middle_layer, sector) > 0.0)
}

// How many cells were looked at, and how many of those were plume.
data Tally { cells: Int = 0, plumes: Int = 0 }

data Survey { biggest: Tally = Tally {}, sea: Tally = Tally {}, events: List<Event> = [] }

fn Survey.look_at(edit self, planet: Planet) {
  plumes = find_plumes(planet)
  biggest = planet.crust.continents.max_by(land => land.blocks.size) else panic("there's no land")
  under_biggest = biggest.sectors_under()
  under_land = planet.crust.continents.flat_map(land => land.sectors_under())
  @biggest.cells += under_biggest.size
  @biggest.plumes += plumes.count(sector => under_biggest.has(sector))
  @sea.cells += sectors - under_land.size
  @sea.plumes += plumes.count(sector => not under_land.has(sector))
}

// Looks every 5 million years, for a billion years.
fn survey(take planet: Planet, settings: Settings = Settings {}) -> Survey {
  var found = Survey {}
  for _ in 0..200 {
    found.events.append(run(edit planet, 5 * steps_per_million_years, settings: settings))
    found.look_at(planet)
  }

  found
}

// The percentage of the rock that was plume, under the biggest continent and under the sea.
data Shares { biggest: F64, sea: F64 }

fn shares(surveys: [Survey]) -> Shares {
  Shares {
    biggest: percent(surveys.map(each => each.biggest)),
    sea: percent(surveys.map(each => each.sea)),
  }
}

fn percent(tallies: [Tally]) -> F64 {
  100.0 * F64(tallies.sum(each => each.plumes)) / F64(tallies.sum(each => each.cells))
}

// The opening planet, and the next seven from New planet.
fn first_planets() -> List<Planet> { List.filled_by(8, k => Planet.new(first_seed + k)) }

test "left alone, plumes gather beneath the biggest continent, and continents collide and tear" {
  set_time_limit(20m)
  surveys = first_planets().map(planet => survey(planet))
  total = shares(surveys)
  expect total.biggest >= 1.25 * total.sea
  expect surveys.map(each => shares([each])).count(own => own.biggest > own.sea) >= 6

  bare =
    shares(first_planets().map(planet => survey(planet, settings: Settings { blankets: false })))
  expect bare.biggest < total.biggest

  for kind in EventKind.all {
    expect surveys.sum(each => each.events.count(event => event.kind == kind)) >= 3 * surveys.size
    expect surveys[0].events.any(
      event => event.kind == kind and event.step <= 60 * steps_per_second
    )
  }
}

fn with_drops(take planet: Planet, places: [Position]) -> Planet {
  for place in places { planet.drop_continent(place) }
  planet
}

test "with four continents dropped at the top, plumes gather beneath the biggest" {
  set_time_limit(10m)
  total = shares(first_planets().map(planet => survey(with_drops(planet, [0, 0, 0, 0]))))
  expect total.biggest >= 1.25 * total.sea
}

// Any planet at all, with up to four continents dropped anywhere.
fn draw_planet(edit rng: random.Rng) -> Planet {
  places = List.filled_by(rng.below(5), _ => Position(rng.below(circumference)))
  with_drops(Planet.new(rng.below(1_000_000)), places)
}

// Figures that only suit the first eight planets fail here. So does anything but trapped heat that
// brings plumes and continents together.
test "on planets drawn at random, plumes favor the biggest continent only if it traps heat" {
  set_time_limit(20m)
  var rng = random.new(1), planets = List<Planet>()
  for _ in 0..12 { planets.push(draw_planet(edit rng)) }

  total = shares(planets.map(planet => survey(planet)))
  expect total.biggest >= 1.25 * total.sea
  bare = shares(planets.map(planet => survey(planet, settings: Settings { blankets: false })))
  expect bare.biggest < 1.25 * bare.sea and bare.biggest < total.biggest
}
