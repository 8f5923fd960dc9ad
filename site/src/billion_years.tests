// What becomes of the page once its planet is over a billion years old. Getting there takes
// minutes, so all of these checks share one run.
import test_tabs { BrowserTab }
import ./rules/planet { EventKind }
import ./testing/panels { age, headlines, in_mantle, tally }
import ./testing/tabs { click_and_settle, open_page, play_for }
import ./testing/travel { choose_stop }
import ./testing/twin { Twin }

with test_tabs

test "after a billion years, the memory, the braid, the timeline, the news and the tally are right" {
  set_time_limit(40m)
  tab = open_page(screen: :picture(1560, 1000))
  var twin = Twin.new()
  at_first = tab.memory()
  twin.play(tab, 105)
  expect tab.memory() - at_first < 30_000_000

  expect_braid_less_its_oldest_records(tab, twin)
  expect_oldest_stops_gone_but_still_counted(tab)
  expect_oldest_stop_with_its_own_braid(tab, twin)
  expect_going_on_brings_back_no_stop(tab)
}

fn expect_braid_less_its_oldest_records(tab: BrowserTab, twin: Twin) {
  expect twin.planet.history.oldest() > 100

  // The records after step 10,050 have been written over those that were forgotten.
  steps = [3900, 4600, 6000, 7000, 8200, 9400, 9950, 10_300, 11_000, 11_800]
  rings = steps.map(step => twin.check_ring(tab, step))
  expect rings.all(strands => Set.of(strands).size >= 5)

  // A new GPU is sent just the records that are left.
  tab.lose_gpu(missing_for: 1s)
  play_for(tab, 3s)
  for k in [0, 6, 7, 9] { expect twin.check_ring(tab, steps[k]) == rings[k] }
}

fn expect_oldest_stops_gone_but_still_counted(tab: BrowserTab) {
  expect age(tab) == 1261 and tab.attribute("Timeline", "min") == "270"
  expect headlines(tab) == ["1,112", "775", "614", "516", "435", "424", "349"]
  expect tally(tab) == "From birth to now: Rifts 4 Collisions 5"
}

// That braid goes back to birth.
fn expect_oldest_stop_with_its_own_braid(tab: BrowserTab, twin: Twin) {
  earlier = Twin.new(steps: 2700)
  choose_stop(tab, 270)
  expect in_mantle(tab) == 2_389_385_451
  for step in [150, 1500] { expect Set.of(earlier.check_ring(tab, step)).size == 6 }
  expect twin.events[..3].map(event => earlier.mark_at(tab, event))
    == [some(EventKind.collision), :rift, none]
}

// Going on from the oldest stop brings back two headlines, and the planet can still start again.
fn expect_going_on_brings_back_no_stop(tab: BrowserTab) {
  click_and_settle(tab, "Go on from here")
  expect headlines(tab, selector: "button:disabled") == ["224", "28"]
  click_and_settle(tab, "Start again")
  expect age(tab) == 0 and in_mantle(tab) == 2_308_297_386
}
