// The names that continents get, as the table's rows and the headlines have them.
import math { tau }
import ./chronicle { Chronicle }
import ./report { Report }
import ./rules/atlas
import ./rules/birth { first_seed }
import ./rules/block { BlockId }
import ./rules/continent { circumference }
import ./rules/mesh { Place }
import ./rules/planet { Event, Planet, Settings }
import ./testing/actions { Hundredths, PupilAction, PupilActions, perform }
import ./testing/planets { run_timeline_to }
import ./timeline { Timeline }

const weak = Settings { toughness: 25 }

// The opening planet, with its crust made as weak as it can be after some steps.
fn weakened(after_steps: Int, million_years: Int) -> Timeline {
  var timeline = Timeline.new(Planet.new(first_seed), Settings {})
  for _ in 0..after_steps { timeline.make(:step) }
  timeline.make(:adjust(weak))
  run_timeline_to(edit timeline, million_years)
  timeline
}

fn rows(timeline: Timeline) -> List<Text> {
  Report.new(timeline.present.planet, weak).landmasses.map(land => "{land.name}: {land.blocks}")
}

// It's newest first.
fn news(timeline: Timeline) -> List<Text> {
  timeline.chronicle.headlines.reversed().map(headline => "{headline.step / 10}: {headline.text}")
}

test "pieces of one homeland are told apart by their numbers" {
  set_time_limit(120s)
  listed = rows(weakened(each(0, 9), 126))
  expect listed[..7] == [
    "Laurentica: 22", "Amazonia: 19", "Pilbara: 16", "Siberia: 14", "West Laurentia: 9",
    "East Kalahari: 5", "West Kalahari: 3",
  ]
  expect listed[7..].sorted()
    == ["East Kalahari 2: 2", "West Kalahari 2: 2", "West Kalahari 3: 2", "West Laurentia 2: 2"]
}

test "lifting a continent changes no other's name, and no headline" {
  set_time_limit(120s)
  var timeline = weakened(0, 126)
  (listed, headlines) = (rows(timeline), news(timeline))
  expect headlines.has("115: West Kalahari 2 tears in two.")

  lifted = timeline.present.planet.crust.continents.first_where(land => land.blocks.size == 3)
    else panic("it's gone")
  angle = F64(lifted.middle()) / F64(circumference) * tau
  timeline.make(:press(:lift, Place { radius: 1.0, angle }))
  expect rows(timeline) == listed.filter(row => row != "West Kalahari: 3")
  expect news(timeline) == headlines
}

test "a name that's free is used again, and the headlines keep the names that they had" {
  set_time_limit(120s)
  var timeline = weakened(0, 179)
  headlines: List<Text> = [
    "178: West Kalahari 2 collides with West Kalahari 3.",
    "176: Siberia collides with West Kalahari.",
  ]
  expect news(timeline)[..2] == headlines and rows(timeline).has("West Kalahari: 4")

  run_timeline_to(edit timeline, 185)
  expect news(timeline)[..2] == headlines
}

test "left alone, the opening planet needs no number in any name for a billion years" {
  set_time_limit(10m)
  var timeline = Timeline.new(Planet.new(first_seed), Settings {})
  for million_years in 1..=1000 {
    run_timeline_to(edit timeline, million_years)
    now = timeline.present.planet
    expect Report.new(now, Settings {}).landmasses.map(land => land.name).sorted()
      == now.crust.continents.map(land => atlas.name_of(land.ids())).sorted()
  }

  expect news(timeline).reversed() == [
    "28: Siberia collides with Kalahari.",
    "224: Sibehari tears in two.",
    "349: Kalahari collides with Pilbara.",
    "424: Kalabara collides with Laurenzonia.",
    "435: Siberia collides with Kalazonia.",
    "516: Sibezonia tears in two.",
    "614: Sibebara tears in two.",
    "775: Siberia collides with Kalabara.",
  ]
}

// A slow model of the rules for names. It knows a continent by its blocks, and its news is oldest
// first.
type Register { names: Map<List<BlockId>, Text> = Map(), news: List<Text> = [] }

fn Register.enter(edit self, ids: List<BlockId>) {
  plain = atlas.name_of(ids)
  choices = [plain] + List.filled_by(block.supply, k => "{plain} {k + 2}")
  @names[ids] =
    choices.first_where(name => not @names.values().has(name)) else panic("none is free")
}

fn Register.strike(edit self, ids: List<BlockId>) -> Text {
  @names.swap_remove(ids) else panic("it was never entered")
}

fn Register.rename(edit self, ids: List<BlockId>, name: Str) {
  if not @names.values().has(name) { @names[ids] = name }
}

fn Register.follow(edit self, event: Event) {
  (western, eastern) = (event.western.ids(), event.eastern.ids())
  if event.kind == :rift {
    @news.push("{@strike(western + eastern)} tears in two.")
    @enter(western)
    @enter(eastern)
  } else {
    @news.push("{@strike(western)} collides with {@strike(eastern)}.")
    @enter(western + eastern)
  }
}

fn Register.expect_shown(self, planet: Planet, chronicle: Chronicle) {
  report = Report.new(planet, weak)
  expect Set.of(report.landmasses.map(land => land.name)).size == report.landmasses.size
  expect report.landmasses.map(land => (land.ids, land.name)).sorted()
    == @names.map((ids, name) => (ids, name)).sorted()
  expect chronicle.headlines.map(headline => headline.text) == @news
}

// Torching the weakest crust shatters it, with many rifts and collisions in a step.
test "whatever pupils do, each continent has a name of its own, and keeps it" (
  torched: Hundredths,
  actions: PupilActions,
) {
  set_time_limit(10m)
  var planet = Planet.new(first_seed), chronicle = Chronicle.new(), register = Register {}
  for land in planet.crust.continents { register.enter(land.ids()) }

  for drawn in [PupilAction.sweep(torched, 25), :wait(4000, 25, true)] + actions {
    // A wait is ten steps long, and the names are checked after each.
    for _ in 0..if drawn is :wait(..) { 10 } else { 1 } {
      match perform(edit planet, drawn, steps_per_wait: 1) {
        :nothing => {}
        :dropped(ids) => register.enter(ids)
        :lifted(ids) => _ = register.strike(ids)
        :tried_name(ids, name) => register.rename(ids, name)
        :waited(events) => {
          chronicle.add(events)
          for event in events { register.follow(event) }
        }
      }

      register.expect_shown(planet, chronicle)
    }
  }
}
