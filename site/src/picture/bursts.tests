import test_tabs { BrowserTab }
import ../rules/birth { first_seed }
import ../rules/planet { Event, Planet, Settings }
import ../testing/panels { news }
import ../testing/pixels { color_at }
import ../testing/planets { run_timeline_to, sweep_torch }
import ../testing/pointers { point_at }
import ../testing/tabs { open_page, play_for }
import ../testing/travel { choose_stop }
import ../timeline { Timeline }

// Torching the weakest crust shatters it, with more rifts at once than can have a burst.
test "each moment of a replay has the bursts of the latest six events that it had, while they last" {
  set_time_limit(120s)
  weak = Settings { toughness: 25 }
  var planet = Planet.new(first_seed), events = List<Event>()
  sweep_torch(edit planet, -10, 15)
  var timeline = Timeline.new(planet, weak)
  run_timeline_to(edit timeline, 60)

  timeline.look_at(0)
  var counts = Set<Int>()
  while timeline.past is not none {
    timeline.replay_move()
    events.append(planet.step(weak))
    expected = events[max(events.size - 6, 0)..].filter(event => planet.steps - event.step < 150)
    shown = bursting(timeline.chronicle.headlines, timeline.showing().planet.steps)
    expect shown.map(each => (each.kind, each.step, each.position))
      == expected.map(each => (each.kind, each.step, each.eastern.west))
    counts.add(shown.size)
  }

  expect events.count(event => event.step < 150) > 6 and counts.has(6) and counts.size > 2
}

test "a burst shows from its event's own step, for two and a half seconds" {
  headlines = [Headline { kind: :rift, step: 500, position: 0, text: "" }]
  expect [499, 500, 649, 650].map(steps => bursting(headlines, steps).size) == [0, 1, 1, 0]
}

// How many of three sparks show, where Sibehari's rift has them at 230 million years.
fn sparks_seen(tab: BrowserTab) -> Int {
  [(1.0965, 0.2243), (1.1190, 0.2230), (1.0983, 0.2376)]
    .map(((radius, turn)) => color_at(tab, radius, turn))
    .count(color => color.r > 230 and color.g > 130 and color.b < 100)
}

// The same for its two rings, each of which is brighter than the rock beside it.
fn rings_seen(tab: BrowserTab) -> Int {
  [0.2371, 0.2473].count(turn => {
    greens = [-0.003, 0.0, 0.003].map(aside => color_at(tab, 0.947, turn + aside).g)
    greens[1] > (greens[0] + greens[2]) / 2 + 30
  })
}

test "a stop just after a rift has its sparks and rings, and the stops on each side have none"
    with test_tabs {
  set_time_limit(15m)
  tab = open_page(screen: :laptop, paused_at: 245)
  for (stop, sparks, rings) in [(220, 0, 0), (230, 3, 2), (240, 0, 0)] {
    tab.set_gpu_drawing(false)
    choose_stop(tab, stop)
    play_for(tab, 100ms)
    expect (stop, sparks_seen(tab), rings_seen(tab)) == (stop, sparks, rings)
  }
}

test "heat under a continent tears it, with a flash and a headline" with test_tabs {
  set_time_limit(480s)
  tab = open_page(is_drawn: true)
  expect tab.is_visible("Nothing has collided or torn yet.")
  expect color_at(tab, 1.075, 0.0).r < 60
  point_at(tab, 0.85, 0.0)
  tab.pointer_down()
  play_for(tab, 400ms)
  expect news(tab).has("Laurenzonia tears in two.")
  expect [0.99, 0.995, 0.0, 0.005, 0.01].any(turn => color_at(tab, 1.075, turn).r > 110)
}
