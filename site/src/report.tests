import ./session { first_seed }

const weak = Settings { toughness: 25 }

fn run_until(edit planet: Planet, million_years: Int, settings: Settings) {
  while planet.steps < million_years * steps_per_million_years { _ = planet.step(settings) }
}

// The opening planet, with its crust made as weak as it can be after some steps.
fn weakened(after_steps: Int, million_years: Int) -> Planet {
  var planet = Planet.new(first_seed)
  for _ in 0..after_steps { _ = planet.step(Settings {}) }
  run_until(edit planet, million_years, weak)
  planet
}

fn rows(planet: Planet) -> List<Text> {
  Report.new(planet, weak).landmasses.map(land => "{land.name}: {land.blocks}")
}

fn news(planet: Planet) -> List<Text> {
  Report.new(planet, weak).news.map(line => "{line.million_years}: {line.text}")
}

test "pieces of one homeland are told apart by their numbers" {
  set_time_limit(120s)
  listed = rows(weakened(each(0, 9), 126))
  expect listed[..7] == [
    "Laurentica: 22", "Amazonia: 19", "Pilbara: 16", "Siberia: 14", "West Laurentia: 9",
    "East Kalahari: 5", "West Kalahari: 3",
  ]
  expect listed[7..].sorted()
    == ["East Kalahari 2: 2", "West Kalahari 2: 2", "West Kalahari 3: 2", "West Laurentia 2: 2"]
}

test "lifting a continent changes no other's name, and no headline" {
  set_time_limit(120s)
  var planet = weakened(0, 126)
  (listed, headlines) = (rows(planet), news(planet))
  expect headlines.has("115: West Kalahari 2 tears in two.")

  lifted =
    planet.crust.continents.first_where(land => land.blocks.size == 3) else panic("it's gone")
  planet.lift_continent(lifted.middle())
  expect rows(planet) == listed.filter(row => row != "West Kalahari: 3")
  expect news(planet) == headlines
}

test "a name that's free is used again, and the headlines keep the names that they had" {
  set_time_limit(120s)
  var planet = weakened(0, 179)
  headlines: List<Text> = [
    "178: West Kalahari 2 collides with West Kalahari 3.",
    "176: Siberia collides with West Kalahari.",
  ]
  expect news(planet)[..2] == headlines and rows(planet).has("West Kalahari: 4")

  run_until(edit planet, 185, weak)
  expect news(planet)[..2] == headlines
}

test "left alone, the opening planet needs no number in any name for a billion years" {
  set_time_limit(10m)
  var planet = Planet.new(first_seed), headlines = Set<Text>()
  for million_years in 1..=1000 {
    run_until(edit planet, million_years, Settings {})
    for line in news(planet) { headlines.add(line) }
    expect Report.new(planet, Settings {}).landmasses.map(land => land.name).sorted()
      == planet.crust.continents.map(land => atlas.name_of(land.ids())).sorted()
  }

  expect headlines == Set.of([
    "28: Siberia collides with Kalahari.",
    "224: Sibehari tears in two.",
    "349: Kalahari collides with Pilbara.",
    "424: Kalabara collides with Laurenzonia.",
    "435: Siberia collides with Kalazonia.",
    "516: Sibezonia tears in two.",
    "614: Sibebara tears in two.",
    "775: Siberia collides with Kalabara.",
  ])
}
