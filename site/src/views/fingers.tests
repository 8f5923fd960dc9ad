// Several fingers on the picture at once, as on a class's whiteboard.
import random
import test_tabs { BrowserTab, css }
import ../testing/panels { crust_figures, from_you, names_on_picture }
import ../testing/pixels { color_at }
import ../testing/pointers { move_finger, point_at, touch }
import ../testing/tabs { open_page, play_for, settle }

with test_tabs

fn blocks(tab: BrowserTab) -> List<Text> {
  settle()
  crust_figures(tab)[..2]
}

fn is_torch_lit(tab: BrowserTab) -> Bool {
  settle()
  before = from_you(tab)
  settle()
  from_you(tab) != before
}

test "two fingers drop one continent, by the first" {
  set_time_limit(480s)
  tab = open_page(paused_at: 1, tool: "Drop")
  touch(tab, 1, 1.1, 0.55)
  touch(tab, 2, 1.1, 0.18)
  tab.finger_up(finger: 1)
  tab.finger_up(finger: 2)
  expect blocks(tab) == ["112", "48"]

  // The names over the planet go clockwise from its top.
  expect names_on_picture(tab) == ["Siberia", "Kalahari", "Avalonia", "Pilbara", "Laurenzonia"]

  touch(tab, 1, 1.1, 0.18)
  tab.finger_up()
  expect blocks(tab) == ["128", "32"]
}

test "two fingers lift one continent, and a third on the sea raises no message" {
  set_time_limit(480s)
  tab = open_page(paused_at: 1, tool: "Lift")
  touch(tab, 1, 1.02, 0.0)
  touch(tab, 2, 1.02, 0.3)
  touch(tab, 3, 1.02, 0.55)
  expect blocks(tab) == ["48", "112"]
  expect names_on_picture(tab) == ["Siberia", "Kalahari", "Pilbara"]
  expect not tab.is_visible("There's only sea there.")

  // An interrupted touch lets go of the tool too.
  tab.cancel_touch()
  touch(tab, 1, 1.02, 0.55)
  settle()
  expect tab.is_visible("There's only sea there.")
}

test "a second finger can't move the torch, put it out or keep it lit" {
  set_time_limit(480s)
  tab = open_page(paused_at: 1, tool: "Heat")
  play_for(tab, 200ms)
  left = [0.7, 0.75].map(turn => color_at(tab, 0.8, turn))
  tab.set_gpu_drawing(false)

  touch(tab, 1, 0.8, 0.25)
  touch(tab, 2, 0.8, 0.75)
  move_finger(tab, 2, 0.8, 0.7)
  settle()
  tab.finger_up(finger: 2)
  expect is_torch_lit(tab)

  touch(tab, 2, 0.8, 0.75)
  tab.finger_up(finger: 1)
  move_finger(tab, 2, 0.8, 0.7)
  expect not is_torch_lit(tab)

  // Rock is colored against the mantle's mean, which the torch raises a little.
  play_for(tab, 200ms)
  expect color_at(tab, 0.8, 0.25).g > 180
  for k, turn in [0.7, 0.75] { expect color_at(tab, 0.8, turn).g <= left[k].g + 5 }
}

test "a finger that landed late doesn't put out the keyboard's torch as it lifts" {
  set_time_limit(480s)
  tab = open_page(paused_at: 1, tool: "Heat")
  touch(tab, 1, 0.8, 0.25)
  touch(tab, 2, 0.8, 0.75)
  tab.finger_up(finger: 1)
  tab.focus(css("canvas"))
  tab.key_down("enter")
  tab.finger_up(finger: 2)
  expect is_torch_lit(tab)
  tab.key_up("enter")
  expect not is_torch_lit(tab)
}

test "the mouse's torch outlasts a tap that takes the focus, but not a key that does" {
  set_time_limit(480s)
  tab = open_page(paused_at: 1, tool: "Heat")
  point_at(tab, 0.8, 0.25)
  tab.pointer_down()
  tab.tap(css("h1"))
  expect is_torch_lit(tab) and not tab.is_focused(css("canvas"))
  tab.pointer_up()

  point_at(tab, 0.8, 0.25)
  tab.pointer_down()
  tab.press("?")
  expect not is_torch_lit(tab)

  // The button came up over the guide, and the tool is free again.
  tab.pointer_up()
  tab.press("escape")
  touch(tab, 1, 0.8, 0.25)
  expect is_torch_lit(tab)
}

test "with Look, two fingers pinch" {
  set_time_limit(480s)
  tab = open_page(paused_at: 1, tool: "Look")
  touch(tab, 1, 0.2, 0.25)
  touch(tab, 2, 0.2, 0.75)
  expect tab.is_disabled("Zoom out")
  move_finger(tab, 2, 0.8, 0.75)
  expect tab.is_enabled("Zoom out")
}

// Pointer 0 is the mouse, and the others are fingers. A place is a turn around the planet.
const mouse = 0

type Act =
  | down(pointer: Int, turn: F64)
  | move(pointer: Int, turn: F64)
  | up(pointer: Int)
  | tap_beside_picture
  | key(Text)

// Each act comes with whether it should count. Those of a pointer that lands while another holds
// the tool shouldn't.
fn draw_scramble(seed: Int, count: Int) -> List<(Act, Bool)> {
  var rng = random.new(seed), acts = List<(Act, Bool)>()
  var holder: Int? = none, down = Set<Int>()
  while acts.size < count {
    (pointer, turn, chance) = (rng.below(4), rng.float(), rng.below(10))
    if chance == 0 {
      acts.push((:key(["1", "1", "2", "3"][rng.below(4)]), true))
    } else if chance == 1 {
      // Enter shows where the tool is aimed.
      acts.push((:key("enter"), true))
    } else if chance == 2 {
      if holder is not none { acts.push((:tap_beside_picture, false)) }
    } else if down.has(pointer) and chance < 6 {
      acts.push((:move(pointer, turn), holder == pointer))
    } else if down.has(pointer) {
      acts.push((:up(pointer), holder == pointer))
      down.swap_remove(pointer)
      if holder == pointer { holder = none }
    } else if pointer == mouse and chance < 6 {
      acts.push((:move(mouse, turn), holder is none))
    } else {
      acts.push((:down(pointer, turn), holder is none))
      down.add(pointer)
      if holder is none { holder = pointer }
    }
  }

  acts
}

fn Act.perform(self, tab: BrowserTab) {
  match self {
    :down(pointer, turn) if pointer == mouse => {
      point_at(tab, 0.8, turn)
      tab.pointer_down()
    }
    :down(finger, turn) => touch(tab, finger, 0.8, turn)
    :move(pointer, turn) if pointer == mouse => point_at(tab, 0.8, turn)
    :move(finger, turn) => move_finger(tab, finger, 0.8, turn)
    :up(pointer) if pointer == mouse => tab.pointer_up()
    :up(finger) => tab.finger_up(finger: finger)
    :tap_beside_picture => {
      tab.finger_down(css("h1"), 5.0, 5.0, finger: 4)
      tab.finger_up(finger: 4)
    }
    :key(key) => tab.press_in(css("canvas"), key)
  }
}

// The heat that's been added depends on just where the torch has been, and for how long.
test "in any scramble, the page is just as if only those who held the tool had touched it" {
  set_time_limit(20m)
  acts = draw_scramble(each(1, 2), 80)
  var screens = List<Text>()

  orderly = open_page(paused_at: 1, tool: "Heat")
  for (act, counts) in acts {
    if counts { act.perform(orderly) }
    settle()
    screens.push(orderly.screen())
  }

  orderly.close()
  expect Set.of(screens).size > 20

  crowded = open_page(paused_at: 1, tool: "Heat")
  for k, (act, _) in acts {
    act.perform(crowded)
    settle()
    expect crowded.screen() == screens[k]
  }
}
