// A class goes back in time on the opening planet. The figures are the teacher's own.
import test_tabs { BrowserTab, css, wait }
import ./testing/panels {
  news, age, continents, crust_figures, figures, from_you, headlines, heat_figures, in_mantle,
  is_past, is_paused, tally,
}
import ./testing/pointers { click_at, point_at }
import ./testing/tabs { click_and_settle, open_page, settle }
import ./testing/travel { choose_stop, press_headline, run_to }

with test_tabs

test "look back, watch it again, and go on with nothing changed" {
  set_time_limit(40m)
  tab = open_page(paused_at: 582)
  present = figures(tab)
  expect tally(tab) == "From birth to now: Rifts 2 Collisions 4"

  choose_stop(tab, 440)
  expect continents(tab) == "Sibezonia 96" and in_mantle(tab) == 2_403_492_372
  expect heat_figures(tab)[1..5] == [1_112_755_035, 360_448_000, 0, 1_378_008_049]
  expect headlines(tab, selector: ".to-come") == ["516"]
  expect tally(tab) == "From birth to now: Rifts 2 Collisions 4"

  // The name is written just above its continent.
  tab.click("Lift")
  (name, canvas) = (tab.bounding_box(css(".label-continent")), tab.bounding_box(css("canvas")))
  (x, y) = (name.x + name.width / 2.0 - canvas.x, name.y + name.height / 2.0 - canvas.y)
  tab.point_at(css("canvas"), x, y)
  tab.pointer_down()
  tab.pointer_up()
  settle()
  expect tab.has_text(css(".toast"), "Go on from here") and crust_figures(tab)[0] == "96"
  click_and_settle(tab, "Back to now")
  expect figures(tab) == present and is_paused(tab)

  press_headline(tab, "Sibehari tears in two.")
  expect age(tab) == 220 and continents(tab) == "Laurenzonia 48 Sibehari 32 Pilbara 16"
  run_to(tab, 225)
  expect continents(tab) == "Laurenzonia 48 Kalahari 17 Pilbara 16 Siberia 15"
  expect headlines(tab, selector: ".to-come") == ["516", "435", "424", "349"]
  tab.click("2×")
  wait(31s)
  expect is_paused(tab) and not is_past(tab) and figures(tab) == present
  expect headlines(tab) == ["516", "435", "424", "349", "224", "28"]

  choose_stop(tab, 220)
  tab.click("Go on from here")
  run_to(tab, 700)
  choose_stop(tab, 550)
  expect continents(tab) == "Laurenzonia 49 Sibebara 47" and in_mantle(tab) == 2_401_215_538
  expect tally(tab) == "From 220 to 582 million years: Rifts 2 2 Collisions 3 3"
}

test "go on with stronger crust, and nothing tears" {
  set_time_limit(40m)
  tab = open_page(paused_at: 582)
  choose_stop(tab, 220)
  click_and_settle(tab, "Go on from here")
  tab.type("Crust strength", "300")
  expect headlines(tab) == ["28"]

  run_to(tab, 700)
  expect headlines(tab) == ["371", "345", "28"] and not tab.has_text(css(".news"), "tears")
  expect tally(tab) == "From 220 to 582 million years: Rifts 0 2 Collisions 2 3"
  for (stop, strength) in [(210, "100"), (220, "100"), (230, "300")] {
    choose_stop(tab, stop)
    expect tab.value("Crust strength") == strength
  }

  expect continents(tab).contains("Sibehari 32") and in_mantle(tab) == 2_383_152_639
}

test "start again twice with heat trapping off, and then make a new planet" {
  set_time_limit(40m)
  tab = open_page(paused_at: 582)
  tab.click("Continents trap heat")
  for _ in 0..2 { click_and_settle(tab, "Start again") }
  expect age(tab) == 0 and is_paused(tab) and headlines(tab) == []
  expect in_mantle(tab) == 2_308_297_386

  run_to(tab, 700)
  expect tally(tab) == "From 0 to 582 million years: Rifts 2 2 Collisions 3 4"
  choose_stop(tab, 550)
  expect continents(tab) == "Sibebara 49 Laurenzonia 36 East Amazonia 11"

  click_and_settle(tab, "New planet")
  settle()
  expect tally(tab) == "From birth to now: Rifts 0 Collisions 0"
  expect tab.attribute("Timeline", "max") == "0" and not tab.is_checked("Continents trap heat")
}

test "a replay has the drop, the torching and the change of setting" {
  set_time_limit(20m)
  tab = open_page(paused_at: 105)
  tab.click("Drop")
  click_at(tab, 1.1, 0.5)
  tab.click("Heat")
  point_at(tab, 0.8, 0.25)
  tab.pointer_down()
  wait(1s)
  tab.pointer_up()
  tab.type("Core temperature", "5000")
  run_to(tab, 200)
  noted = figures(tab)

  choose_stop(tab, 100)
  expect crust_figures(tab)[..2] == ["96", "64"] and from_you(tab) == 0
  expect tab.value("Core temperature") == "4000"
  run_to(tab, 104)
  expect crust_figures(tab)[..2] == ["96", "64"] and tab.value("Core temperature") == "4000"
  run_to(tab, 110)
  expect crust_figures(tab)[..2] == ["112", "48"] and from_you(tab) > 0
  expect tab.value("Core temperature") == "5000" and is_past(tab)
  tab.click("4×")
  wait(9s)
  expect figures(tab) == noted and is_paused(tab) and not is_past(tab)
}

test "README.md's first lesson runs as it's shown" {
  set_time_limit(40m)
  tab = open_page()
  expect continents(tab) == "Laurenzonia 48 Siberia 16 Kalahari 16 Pilbara 16"
  run_to(tab, 30)
  expect continents(tab) == "Laurenzonia 48 Sibehari 32 Pilbara 16"
  run_to(tab, 250)
  expect news(tab)
    == ["224 Myr", "Sibehari tears in two.", "28 Myr", "Siberia collides with Kalahari."]
  paused_at = age(tab)

  press_headline(tab, "Sibehari tears in two.")
  expect age(tab) == 220
  tab.click("1×")
  wait(6s)
  expect age(tab) == paused_at and is_paused(tab)

  press_headline(tab, "Sibehari tears in two.")
  click_and_settle(tab, "Go on from here")
  tab.type("Crust strength", "300")
  run_to(tab, 305)
  expect continents(tab) == "Laurenzonia 48 Sibehari 32 Pilbara 16"
  expect tally(tab) == "From 220 to {paused_at} million years: Rifts 0 1 Collisions 0 0"
}
