import test_tabs { BrowserTab, css, wait }
import ../testing/panels {
  continents, crust_figures, figures, from_you, heat_figures, in_mantle, is_paused,
  names_on_picture, news,
}
import ../testing/pointers { touch }
import ../testing/tabs { click_and_settle, lies_in, open_page, settle }
import ../testing/travel { choose_stop, run_to }

with test_tabs

const at_birth = "Laurenzonia 48 Siberia 16 Kalahari 16 Pilbara 16"

fn is_open(tab: BrowserTab) -> Bool { tab.is_visible("New name") }
fn refusal(tab: BrowserTab) -> Text { tab.texts(css(".name-box [role=alert]")).join("") }

// It waits until the button's spot can be pressed again.
fn rename(tab: BrowserTab, from: Str, to: Str) {
  tab.click("Rename {from}")
  tab.type("New name", to)
  tab.click("Rename")
  wait(700ms)
}

fn press_keys(tab: BrowserTab, keys: Str) {
  for key in keys.chars {
    tab.press(if key == ' ' { "space" } else { "{key}" })
  }
}

test "a name is used by the table, its bar, the picture and later headlines, until a collision" {
  set_time_limit(480s)
  tab = open_page()
  wait(1s)
  click_and_settle(tab, "Rename Siberia")
  expect is_paused(tab) and tab.value("New name") == "Siberia"
  ledger = heat_figures(tab)

  tab.type("New name", "Narnia")
  click_and_settle(tab, "Rename")
  expect is_paused(tab) and not is_open(tab)
  expect continents(tab) == "Laurenzonia 48 Narnia 16 Kalahari 16 Pilbara 16"
  expect names_on_picture(tab).sorted() == ["Kalahari", "Laurenzonia", "Narnia", "Pilbara"]
  expect tab.count(css("progress[aria-label='Pull on Narnia']")) == 1
  expect heat_figures(tab) == ledger and crust_figures(tab) == ["96", "64", "160"]

  run_to(tab, 40)
  expect news(tab) == ["28 Myr", "Narnia collides with Kalahari."]
  expect continents(tab) == "Laurenzonia 48 Sibehari 32 Pilbara 16"
}

test "typing sets off no shortcut, and the planet goes on as it would have" {
  set_time_limit(20m)
  tab = open_page(paused_at: 150)
  tab.click("Rename Sibehari")
  press_keys(tab, "  Group   4 P? ")
  expect tab.value("New name") == "  Group   4 P? "
  tab.press("enter")
  settle()
  expect tab.attribute(css(".continents button", text: "Group 4 P?"), "aria-label")
    == "Rename Group 4 P?"
  expect tab.attribute("Heat", "aria-pressed") == "true" and is_paused(tab)
  expect tab.count(css("dialog")) == 0

  run_to(tab, 240)
  expect news(tab)
    == ["224 Myr", "Group 4 P? tears in two.", "28 Myr", "Siberia collides with Kalahari."]
  expect continents(tab) == "Laurenzonia 48 Kalahari 17 Pilbara 16 Siberia 15"
  choose_stop(tab, 230)
  expect in_mantle(tab) == 2_382_858_834
}

test "a name that can't be given is refused with the reason, and the box stays open" {
  set_time_limit(480s)
  tab = open_page()
  tab.click("Rename Pilbara")
  expect refusal(tab) == ""
  for (name, reason) in [
    ("", "at least one character"),
    ("Abcdefghijklmnopqrstu", "too long"),
    ("   ", "at least one character"),
    (" Siberia", "Another continent"),
  ] {
    tab.type("New name", name)
    click_and_settle(tab, "Rename")
    expect refusal(tab).contains(reason) and tab.value("New name") == name
    expect continents(tab) == at_birth
  }

  tab.type("New name", "Île de la Réunion 12")
  click_and_settle(tab, "Rename")
  expect not is_open(tab) and continents(tab).ends_with(" Île de la Réunion 12 16")
  expect names_on_picture(tab).has("Île de la Réunion 12")
}

test "Escape and Cancel leave the name, and one that's given by the keys alone is plain text" {
  set_time_limit(480s)
  tab = open_page()
  tab.click("Rename Pilbara")
  tab.type("New name", "Oz")
  click_and_settle(tab, "Cancel")
  expect not is_open(tab) and continents(tab) == at_birth and is_paused(tab)

  tab.click("Rename Pilbara")
  expect tab.value("New name") == "Pilbara"
  press_keys(tab, "Oz")
  tab.press("escape")
  settle()
  expect not is_open(tab) and continents(tab) == at_birth and is_paused(tab)

  tab.focus("Rename Kalahari")
  tab.press("tab")
  tab.press("enter")
  press_keys(tab, "<b>Oz</b>")
  tab.press("enter")
  settle()
  expect continents(tab).ends_with("Kalahari 16 <b>Oz</b> 16")
    and names_on_picture(tab).has("<b>Oz</b>")
  expect tab.count(css(".continents b, .label-continent b")) == 0
  expect tab.is_focused("Rename <b>Oz</b>")
}

test "no shortcut works while the box is open, wherever the focus is" {
  set_time_limit(480s)
  tab = open_page()
  click_and_settle(tab, "Rename Pilbara")
  before = figures(tab)
  tab.press("tab")
  press_keys(tab, "p2?")

  // This lands beside the box, on the planet.
  wait(1s)
  tab.point_at(css("dialog"), -60.0, 20.0)
  tab.pointer_down()
  tab.pointer_up()
  press_keys(tab, "p3?")
  settle()
  expect is_open(tab) and tab.count(css("dialog")) == 1
  tab.press("escape")
  expect is_paused(tab)
    and figures(tab) == before
    and tab.attribute("Heat", "aria-pressed") == "true"
}

test "on a phone a finger renames a continent, and the name goes when it's lifted" {
  set_time_limit(480s)
  tab = open_page(screen: :phone(360))
  tab.tap("Rename Pilbara")
  box = tab.bounding_box(css("dialog"))
  expect 0.0 <= box.x and box.x + box.width <= 360.0
  tab.type("New name", "Oz")
  tab.tap("Rename")
  settle()
  expect continents(tab).ends_with(" Oz 16")

  tab.tap("Lift")
  touch(tab, 1, 1.02, 0.72)
  tab.finger_up()
  tab.tap("Drop")
  for _ in 0..6 {
    touch(tab, 1, 1.1, 0.55)
    tab.finger_up()
  }

  settle()
  expect tab.is_visible("The tray is empty, and crust can't be made. Lift a continent first.")
  expect continents(tab).contains("Pilbara 16") and not continents(tab).contains("Oz")
}

test "the smallest continent can be renamed, at the end of a table that scrolls" {
  set_time_limit(15m)
  tab = open_page()
  tab.type("Crust strength", "25")
  tab.click("Start again")
  run_to(tab, 126)
  before = continents(tab)
  tab.focus("Rename Laurentica")
  for _ in 0..10 { tab.press("tab") }
  tab.press("space")
  press_keys(tab, "Tiny")
  tab.press("enter")
  settle()
  expect before.ends_with(" East Kalahari 2 2")
  expect continents(tab) == before.replace("East Kalahari 2 2", "Tiny 2")
}

test "nothing is renamed if the continent collided before the table had caught up" {
  set_time_limit(480s)
  tab = open_page()

  // At this speed the collision is in a frame that doesn't bring the table up to date.
  tab.click("2×")
  wait(2300ms)
  expect names_on_picture(tab).has("Sibehari") and continents(tab) == at_birth
  tab.click("Rename Siberia")
  tab.type("New name", "Narnia")
  click_and_settle(tab, "Rename")
  expect refusal(tab).contains("collided")
  click_and_settle(tab, "Cancel")
  expect continents(tab) == "Laurenzonia 48 Sibehari 32 Pilbara 16"
}

test "the past has the old name and can't be renamed, and a replay gives the new one again" {
  set_time_limit(480s)
  tab = open_page(paused_at: 15)
  rename(tab, "Pilbara", "Oz")
  run_to(tab, 24)
  choose_stop(tab, 10)
  tab.click("1×")
  click_and_settle(tab, "Rename Pilbara")
  expect is_paused(tab) and not is_open(tab) and tab.has_text(css(".toast"), "This is the past.")
  run_to(tab, 18)
  expect continents(tab).ends_with(" Oz 16")
  click_and_settle(tab, "Start again")
  expect continents(tab) == at_birth
}

test "a continent can be renamed while the GPU is lost" {
  set_time_limit(480s)
  tab = open_page()
  tab.lose_gpu(missing_for: 10s)
  settle()
  rename(tab, "Pilbara", "Oz")
  expect not is_open(tab) and continents(tab).ends_with(" Oz 16")
}

test "a finger that holds the torch while the mouse opens the box still puts it out by lifting" {
  set_time_limit(480s)
  tab = open_page()
  touch(tab, 1, 0.8, 0.25)
  tab.click("Rename Pilbara")
  settle()
  tab.finger_up(finger: 1)
  settle()
  warmed = heat_figures(tab)
  settle()
  expect is_open(tab) and heat_figures(tab) == warmed and from_you(tab) > 0
}

test "the longest and widest names can be read whole, on a wide screen and on a phone's" {
  set_time_limit(20m)
  tab = open_page()
  names: List<Text> = [
    "Île de la Réunion 12",
    "W".repeat(20),
    "THE GREAT GROUP FOUR",
    "🌋".repeat(20),
  ]
  for k, plain in ["Pilbara", "Siberia", "Kalahari", "Laurenzonia"] { rename(tab, plain, names[k]) }

  // Siberia and Kalahari are about to touch.
  run_to(tab, 27)
  for (width, height) in [(1366, 768), (320, 640)] {
    tab.resize(width, height)
    settle()
    boxes = names.map(name => tab.bounding_box(css(".label-continent", text: name)))
    expect boxes.all(box => lies_in(box, tab.bounding_box(css("canvas"))))
    expect not boxes[1].overlaps(boxes[2])
    expect not tab.overflows_horizontally(css(".continents :is(td:first-child, button)"))
    expect not tab.overflows_horizontally(css(".continents > div"))
  }

  run_to(tab, 30)
  expect news(tab)[1] == "{names[1]} collides with {names[2]}."
  for (width, height) in [(1366, 768), (320, 640)] {
    tab.resize(width, height)
    expect not tab.overflows_horizontally(css(".news ol, html"))
  }
}
