// Running a planet on, with no page.
import math { tau }
import ../rules/mesh { Place }
import ../rules/planet { Event, Planet, Settings, steps_per_million_years }
import ../timeline { Timeline }

// Takes some steps, and returns what happened in them.
pub fn run(edit planet: Planet, steps: Int, settings: Settings = Settings {}) -> List<Event> {
  var events = List<Event>()
  for _ in 0..steps { events.append(planet.step(settings)) }
  events
}

// A timeline has to make its planet's steps itself.
pub fn run_timeline_to(edit timeline: Timeline, million_years: Int) {
  for _ in timeline.present.planet.steps..million_years * steps_per_million_years {
    timeline.make(:step)
  }
}

// The four new continents land as near to the top as they can.
pub fn with_tray_emptied(seed: Int) -> Planet {
  var planet = Planet.new(seed)
  for _ in 0..4 { planet.drop_continent(0) }
  expect planet.crust.tray.is_empty()
  planet
}

// Torches the whole depth of the mantle, between two places that are in hundredths of a turn.
// Pupils can do that while time is paused, and it drives currents several times as fast as any
// core.
pub fn sweep_torch(edit planet: Planet, from: Int, to: Int) {
  for hundredths in from..to {
    for radius in [0.64, 0.73, 0.82, 0.91] {
      planet.warm(Place { radius, angle: F64(hundredths) / 100.0 * tau }, 0.3)
    }
  }
}
