import test_tabs { css }
import ../rules/planet { EventKind }
import ../testing/tabs { open_page }
import ../testing/travel { choose_stop }
import ../testing/twin { Twin }

test "each event is marked where it happened, and on the timeline, but not on an earlier braid"
    with test_tabs {
  set_time_limit(15m)
  tab = open_page()
  var twin = Twin.new()
  twin.play(tab, 24)
  expect twin.events.map(event => event.step / 10) == [28, 224]
  expect twin.events.map(event => twin.mark_at(tab, event)) == [some(EventKind.collision), :rift]
  expect tab.texts(css(".legend span")) == ["Rift", "Collision"]

  // The slider has 29 past stops, so now is 2,900 steps along it.
  slider = tab.bounding_box("Timeline")
  for event in twin.events {
    mark = tab.bounding_box(css(".marks .mark-{event.kind.name}"))
    share = (mark.x + mark.width / 2.0 - slider.x - 8.0) / (slider.width - 16.0)
    expect (share * 2900.0 - F64(event.step)).abs() < 5.0
  }

  earlier = Twin.new(steps: 2200)
  choose_stop(tab, 220)
  expect twin.events.map(event => earlier.mark_at(tab, event)) == [some(EventKind.collision), none]
  expect tab.count(css(".marks i")) == 2
}
