import test_tabs { BoundingBox, BrowserTab, css }
import ../testing/panels { age, headlines, is_past, news, tally }
import ../testing/pointers { click_at }
import ../testing/tabs { click_and_settle, lies_in, open_page, settle }
import ../testing/travel { choose_stop, press_headline, run_to }

with test_tabs

fn expect_in_view(tab: BrowserTab) {
  window = BoundingBox { x: 0.0, y: 0.0, width: 1366.0, height: 768.0 }
  newest = tab.bounding_boxes(css(".news button"))[..3].list()
  expect newest.all(box => lies_in(box, tab.bounding_box(css(".news ol"))))
  for box in newest + [tab.bounding_box(css(".time")), tab.bounding_box(css(".tally"))] {
    expect lies_in(box, window)
    if tab.count(css(".toast")) > 0 {
      expect not tab.bounding_boxes(css(".toast")).any(toast => toast.overlaps(box))
    }
  }
}

test "with eleven continents the timeline, the tally and the newest headlines are in view" {
  set_time_limit(15m)
  tab = open_page(screen: :laptop)
  tab.type("Crust strength", "25")
  tab.click("Start again")
  run_to(tab, 126)
  expect tab.count(css(".continents progress")) == 11 and headlines(tab).size == 17
  expect news(tab).count(text => text.ends_with("tears in two.")) == 12
  expect headlines(tab)[..3] == ["116", "115", "112"]
  expect_in_view(tab)

  press_headline(tab, "Amazonia collides with West Siberia.")
  expect age(tab) == 110 and is_past(tab)
  expect headlines(tab, selector: ".to-come")[..4] == ["116", "115", "112", "111"]
  for _ in 0..3 { click_at(tab, 0.8, 0.5) }
  settle()
  expect tab.count(css(".toast")) > 0
  expect_in_view(tab)

  // On a phone nothing is off to the side, and the oldest headline can be reached.
  tab.resize(320, 640)
  expect not tab.overflows_horizontally(css("html"))
  click_and_settle(tab, "Back to now")
  press_headline(tab, "5 Myr")
  expect age(tab) == 0 and headlines(tab, selector: ".to-come").size == 17
  choose_stop(tab, 30)
  click_and_settle(tab, "Go on from here")
  expect headlines(tab) == ["28", "24", "21", "5"] and headlines(tab, selector: ".to-come") == []
}

test "after a very short try, the tally also has this try from birth to now, and all is in view" {
  set_time_limit(15m)
  tab = open_page(screen: :laptop, paused_at: 15)
  expect age(tab) == 15 and not tab.is_visible(css(".since-birth"))
  tab.type("Crust strength", "25")
  tab.click("Start again")
  run_to(tab, 130)
  expect tally(tab) == "From 0 to 15 million years: Rifts 1 0 Collisions 0 0"
  since_birth: List<Text> = ["From birth to now, this try has 12 rifts and 5 collisions."]
  expect tab.texts(css(".since-birth")) == since_birth
  expect_in_view(tab)

  choose_stop(tab, 20)
  expect tab.texts(css(".since-birth")) == since_birth
}
