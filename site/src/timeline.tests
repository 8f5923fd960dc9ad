import math { tau }
import ./chronicle { Headline }
import ./hand { Tool }
import ./rules/birth { first_seed }
import ./rules/continent { Toughness }
import ./rules/mesh { Place }
import ./testing/actions { Hundredths, pick }
import ./testing/planets { run_timeline_to }

fn opening() -> Timeline { Timeline.new(Planet.new(first_seed), Settings {}) }

fn Timeline.replay_to_now(edit self) {
  while @past is not none { @replay_move() }
}

const bottom = Place { radius: 0.8, angle: tau / 2.0 }

test "a stop has the planet as it first reached that age, before anything was done there" {
  set_time_limit(120s)
  var timeline = opening()
  expect timeline.past_stops() == []
  run_timeline_to(edit timeline, 10)
  arrived = copy timeline.present
  expect timeline.past_stops() == [0]

  timeline.make(:press(:drop, bottom))
  timeline.make(:adjust(Settings { toughness: 25 }))
  expect timeline.past_stops() == [0, 100]
  timeline.look_at(100)
  expect timeline.past == arrived
  timeline.replay_to_now()
  expect timeline.showing().planet.crust.tray.size == 48
}

test "the stops can be taken one at a time, from now or from part way through a replay" {
  set_time_limit(120s)
  var timeline = opening(), ages = List<Int>()
  run_timeline_to(edit timeline, 25)
  for _ in 0..4 {
    timeline.look_earlier()
    ages.push(timeline.showing().planet.steps)
  }

  for _ in 0..4 {
    timeline.look_later()
    ages.push(timeline.showing().planet.steps)
  }

  expect ages == [200, 100, 0, 0, 100, 200, 250, 250] and timeline.past is none
  timeline.look_at(100)
  timeline.replay_move()
  timeline.look_earlier()
  expect timeline.showing().planet.steps == 100
}

test "nothing can be done in the past, and a press that's refused isn't kept" {
  set_time_limit(120s)
  var timeline = opening()
  expect timeline.make(:press(:lift, bottom)) fails planet.Refusal.no_continent
  expect timeline.past_stops() == []

  run_timeline_to(edit timeline, 1)
  present = copy timeline.present
  timeline.look_at(0)
  for move in [Move.step, :adjust(Settings { blankets: false }), :press(:drop, bottom)] {
    expect timeline.make(move) fails InThePast {}
  }

  timeline.back_to_now()
  expect timeline.showing() == present
}

test "a stop goes once it's over a billion years old, and the oldest still replays to now" {
  set_time_limit(10m)
  var timeline = opening()
  run_timeline_to(edit timeline, 15)
  timeline.make(:press(:heat, bottom))
  run_timeline_to(edit timeline, 1000)
  expect timeline.past_stops() == List.filled_by(100, k => k * 100)
  timeline.make(:step)
  expect timeline.past_stops() == List.filled_by(100, k => k * 100 + 100)

  timeline.look_at(0)
  expect timeline.showing().planet.steps == 100
  while timeline.showing().planet.steps < 10_000 { timeline.replay_move() }
  expect timeline.showing().after(:step) == timeline.present

  // A stop that has gone doesn't come back, but the planet can always start again.
  timeline.look_at(200)
  timeline.go_on()
  expect timeline.past_stops() == [100]
  timeline.start_again()
  expect timeline.present == opening().present and timeline.past_stops() == []
}

fn Timeline.meddle(edit self) {
  run_timeline_to(edit self, 14)
  @make(:press(:drop, bottom))
  @make(:adjust(Settings { core_degrees: 5000 }))
  run_timeline_to(edit self, 17)
  @make(:hold(:heat, bottom, 0.5))
  run_timeline_to(edit self, 25)
}

test "going on from a stop or from part way through a replay gives the same future" {
  set_time_limit(120s)
  var timeline = opening()
  timeline.meddle()
  first = copy timeline.present

  timeline.look_at(100)
  for _ in 0..each(0, 17) { timeline.replay_move() }
  timeline.go_on()
  expect timeline.past is none and timeline.present.planet.crust.tray.size == 64
  timeline.meddle()
  expect timeline.present == first
}

fn Timeline.siberia(self) -> read Text { @showing().planet.crust.continents[1].name }

test "a renaming is replayed, can't be done in the past, and is forgotten by going on from before" {
  set_time_limit(120s)
  var timeline = opening()
  siberia = timeline.present.planet.crust.continents[1].identity()
  run_timeline_to(edit timeline, 10)
  timeline.make(:rename(siberia, "Narnia"))
  run_timeline_to(edit timeline, 21)
  timeline.look_at(200)
  expect timeline.siberia() == "Narnia"

  timeline.look_at(100)
  expect timeline.make(:rename(siberia, "Oz")) fails InThePast {}
  expect timeline.siberia() == "Siberia"
  timeline.replay_move()
  expect timeline.siberia() == "Narnia"

  timeline.look_at(100)
  timeline.go_on()
  run_timeline_to(edit timeline, 21)
  expect timeline.siberia() == "Siberia"
}

type Steps = Int where 0 <= it <= 120

type Act =
  | wait(Steps)
  | adjust(Toughness, blankets: Bool)
  | press(Tool, Hundredths)
  | hold(Hundredths)
  | rename(which: u8, group: Hundredths)
  | look_at(stop: u8)
  | replay(Steps)
  | back_to_now
  | go_on
  | start_again

type Acts = List<Act> where it.size <= 12

fn place_at(hundredths: Hundredths) -> Place {
  Place { radius: 0.8, angle: F64(hundredths) / 100.0 * tau }
}

// A slow model, which keeps every moment whole and never replays. `shown` is the one that's
// showing.
// Each piece of `news` comes with the first moment that had it.
type Album { moments: List<(Planet, Settings)>, shown: Int = 0, news: List<(Int, Headline)> = [] }

fn Album.is_past(self) -> Bool { @shown < @moments.size - 1 }

fn Album.make(edit self, move: Move) {
  if @is_past() { return }

  var planet = @moments[@shown].0, settings = @moments[@shown].1
  match move {
    :step => for event in planet.step(settings) { @news.push((@moments.size, Headline.of(event))) }
    :adjust(chosen) => settings = chosen
    :press(tool, place) => hand.press(edit planet, tool, place) catch _ { return }
    :hold(tool, place, seconds) => hand.hold(edit planet, tool, place, seconds)
    :rename(which, typed) => planet.rename_continent(which, typed) catch _ { return }
  }

  @moments.push((planet, settings))
  @shown += 1
}

fn Album.stops(self) -> List<Int> {
  List.filled_by(@moments[@moments.size - 1].0.steps / 100 + 1, k => k * 100)
}

fn Album.first_at(self, steps: Int) -> Int {
  @moments.find_where(moment => moment.0.steps == steps) else panic("it never got there")
}

fn Album.expect_same(self, timeline: Timeline) {
  expect (timeline.showing().planet, timeline.showing().settings) == @moments[@shown]
  expect (timeline.present.planet, timeline.present.settings) == @moments[@moments.size - 1]
  expect (timeline.past is not none) == @is_past()
  expect timeline.chronicle.headlines == @news.map(each => each.1)
  expect timeline.past_stops() == @stops().filter(steps => @first_at(steps) < @moments.size - 1)
}

fn make_both(edit timeline: Timeline, edit album: Album, move: Move) {
  _ = timeline.make(move) catch _ {}
  album.make(move)
}

fn Act.perform(self, edit timeline: Timeline, edit album: Album) {
  match self {
    :wait(steps) => for _ in 0..steps { make_both(edit timeline, edit album, :step) }
    :adjust(toughness, blankets) =>
      make_both(edit timeline, edit album, :adjust(Settings { toughness, blankets }))
    :press(tool, at) => make_both(edit timeline, edit album, :press(tool, place_at(at)))
    :hold(at) => make_both(edit timeline, edit album, :hold(:heat, place_at(at), 0.1))
    :rename(which, group) => {
      land = pick(timeline.showing().planet, which) else return
      make_both(edit timeline, edit album, :rename(land.identity(), "Group {group}"))
    }
    :look_at(stop) => {
      steps = album.stops()[stop % album.stops().size]
      timeline.look_at(steps)
      album.shown = album.first_at(steps)
    }
    :replay(moves) => for _ in 0..moves {
      if not album.is_past() { break }
      timeline.replay_move()
      album.shown += 1
      album.expect_same(timeline)
    }
    :back_to_now => {
      timeline.back_to_now()
      album.shown = album.moments.size - 1
    }
    :go_on => {
      timeline.go_on()
      album.moments.truncate(album.shown + 1)
      album.news = album.news.filter(each => each.0 <= album.shown)
    }
    :start_again => {
      timeline.start_again()
      album = Album { moments: [(album.moments[0].0, album.moments[album.shown].1)] }
    }
  }
}

test "whatever pupils do, each moment that's shown is the one that was" (
  before: Acts,
  after: Acts,
) {
  set_time_limit(20m)
  var timeline = opening()
  var album = Album { moments: [(timeline.present.planet, Settings {})] }

  // Weak crust gives it some news.
  middle = [Act.back_to_now, :adjust(25, true), :wait(105), :look_at(0), :replay(60)]
  for act in before + middle + after {
    act.perform(edit timeline, edit album)
    album.expect_same(timeline)
  }
}
