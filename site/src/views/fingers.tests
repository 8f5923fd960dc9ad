// Several fingers on the picture at once, as on a class's whiteboard.
import test_tabs { BrowserTab, css, wait }
import ../tabs { color_at, open_planet, play_for, slide, touch }

with test_tabs

fn open_paused(tool: Str) -> BrowserTab {
  tab = open_planet()
  tab.set_gpu_drawing(false)
  tab.click("Pause")
  tab.click(tool)
  tab
}

// The panel is brought up to date every other frame.
fn settle() { wait(200ms) }

fn blocks(tab: BrowserTab) -> List<Text> {
  settle()
  tab.texts(css(".crust dd"))[..2]
}

fn is_torch_lit(tab: BrowserTab) -> Bool {
  settle()
  before = tab.texts(css(".heat dd"))[3]
  settle()
  tab.texts(css(".heat dd"))[3] != before
}

test "two fingers drop one continent, by the first" {
  set_time_limit(480s)
  tab = open_paused("Drop")
  touch(tab, 1, 1.1, 0.55)
  touch(tab, 2, 1.1, 0.18)
  tab.finger_up(finger: 1)
  tab.finger_up(finger: 2)
  expect blocks(tab) == ["112", "48"]

  // The names over the planet go clockwise from its top.
  expect tab.texts(css(".label-continent"))
    == ["Siberia", "Kalahari", "Avalonia", "Pilbara", "Laurenzonia"]

  touch(tab, 1, 1.1, 0.18)
  tab.finger_up()
  expect blocks(tab) == ["128", "32"]
}

test "two fingers lift one continent, and a third on the sea raises no message" {
  set_time_limit(480s)
  tab = open_paused("Lift")
  touch(tab, 1, 1.02, 0.0)
  touch(tab, 2, 1.02, 0.3)
  touch(tab, 3, 1.02, 0.55)
  expect blocks(tab) == ["48", "112"]
  expect tab.texts(css(".label-continent")) == ["Siberia", "Kalahari", "Pilbara"]
  expect not tab.is_visible("There's only sea there.")

  // An interrupted touch lets go of the tool too.
  tab.cancel_touch()
  touch(tab, 1, 1.02, 0.55)
  settle()
  expect tab.is_visible("There's only sea there.")
}

test "a second finger can't move the torch, put it out or keep it lit" {
  set_time_limit(480s)
  tab = open_paused("Heat")
  play_for(tab, 200ms)
  left = [0.7, 0.75].map(turn => color_at(tab, 0.8, turn))
  tab.set_gpu_drawing(false)

  touch(tab, 1, 0.8, 0.25)
  touch(tab, 2, 0.8, 0.75)
  slide(tab, 2, 0.8, 0.7)
  settle()
  tab.finger_up(finger: 2)
  expect is_torch_lit(tab)

  touch(tab, 2, 0.8, 0.75)
  tab.finger_up(finger: 1)
  slide(tab, 2, 0.8, 0.7)
  expect not is_torch_lit(tab)

  // Rock is colored against the mantle's mean, which the torch raises a little.
  play_for(tab, 200ms)
  expect color_at(tab, 0.8, 0.25).g > 180
  for k, turn in [0.7, 0.75] { expect color_at(tab, 0.8, turn).g <= left[k].g + 5 }
}
