import test_tabs { BrowserTab }
import ../tabs { choose_stop, color_at, open_planet, play_for, run_to }

// How many of three sparks show, where Sibehari's rift has them at 230 million years.
fn sparks_seen(tab: BrowserTab) -> Int {
  [(1.0965, 0.2243), (1.1190, 0.2230), (1.0983, 0.2376)]
    .map(((radius, turn)) => color_at(tab, radius, turn))
    .count(color => color.r > 230 and color.g > 130 and color.b < 100)
}

// The same for its two rings, each of which is brighter than the rock beside it.
fn rings_seen(tab: BrowserTab) -> Int {
  [0.2371, 0.2473].count(turn => {
    greens = [-0.003, 0.0, 0.003].map(aside => color_at(tab, 0.947, turn + aside).g)
    greens[1] > (greens[0] + greens[2]) / 2 + 30
  })
}

test "a stop just after a rift has its sparks and rings, and the stops on each side have none"
    with test_tabs {
  set_time_limit(15m)
  tab = open_planet()
  tab.resize(1366, 768)
  run_to(tab, 245)
  for (stop, sparks, rings) in [(220, 0, 0), (230, 3, 2), (240, 0, 0)] {
    tab.set_gpu_drawing(false)
    choose_stop(tab, stop)
    play_for(tab, 100ms)
    expect (stop, sparks_seen(tab), rings_seen(tab)) == (stop, sparks, rings)
  }
}
