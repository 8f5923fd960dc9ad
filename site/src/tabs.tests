// Opening the page in a tab that has a GPU, and looking at its picture.
import math { tau }
import test_tabs { BoundingBox, BrowserTab, TestColor, css, open_blank_tab, wait }

// `height` is the picture's. The window has the time bar too.
pub fn open_planet(width: Int = 1240, height: Int = 680) -> BrowserTab {
  tab = open_blank_tab()
  tab.add_gpu()
  tab.resize(width, height)
  tab.set_frame_rate(10)
  tab.visit("/")
  tab.resize(width, height + tab.bounding_box(css(".time")).height.to_int_clamped(0, 1000))
  play_for(tab, 200ms)
  tab
}

// The GPU is drawn in software, so only the last frame is drawn.
pub fn play_for(tab: BrowserTab, time: Duration) {
  tab.set_gpu_drawing(false)
  wait(time - 100ms)
  tab.set_gpu_drawing(true)
  wait(100ms)
}

// Where a place is on the canvas, which at first shows 1.4 planet radii from its center to its
// nearest edge. The turn goes clockwise from 0.0 at the top to 1.0.
pub fn pixel_of(tab: BrowserTab, radius: F64, turn: F64) -> (F64, F64) {
  box = tab.bounding_box(css("canvas"))
  distance = radius * min(box.width, box.height) / 2.8
  (
    box.width / 2.0 + distance * (turn * tau).sin(),
    box.height / 2.0 - distance * (turn * tau).cos(),
  )
}

pub fn color_at(tab: BrowserTab, radius: F64, turn: F64) -> TestColor {
  (x, y) = pixel_of(tab, radius, turn)
  tab.color_at(css("canvas"), x, y)
}

pub fn colors_around(tab: BrowserTab, radius: F64, count: Size) -> List<TestColor> {
  List.filled_by(count, k => color_at(tab, radius, (F64(k) + 0.5) / F64(count)))
}

pub fn brightness(color: TestColor) -> Int { color.r + color.g + color.b }

// About one color for each pixel of a short arc.
pub fn colors_along(tab: BrowserTab, radius: F64, from_turn: F64, count: Size) -> List<TestColor> {
  List.filled_by(count, k => color_at(tab, radius, from_turn + F64(k) * 0.00066 / radius))
}

pub fn point_at(tab: BrowserTab, radius: F64, turn: F64) {
  (x, y) = pixel_of(tab, radius, turn)
  tab.point_at(css("canvas"), x, y)
}

pub fn click_at(tab: BrowserTab, radius: F64, turn: F64) {
  point_at(tab, radius, turn)
  tab.pointer_down()
  tab.pointer_up()
}

pub fn touch(tab: BrowserTab, finger: Int, radius: F64, turn: F64) {
  (x, y) = pixel_of(tab, radius, turn)
  tab.finger_down(css("canvas"), x, y, finger: finger)
}

pub fn slide(tab: BrowserTab, finger: Int, radius: F64, turn: F64) {
  (x, y) = pixel_of(tab, radius, turn)
  tab.finger_move(css("canvas"), x, y, finger: finger)
}

pub fn lies_in(inner: BoundingBox, outer: BoundingBox) -> Bool {
  outer.x <= inner.x
    and inner.x + inner.width <= outer.x + outer.width + 0.5
    and outer.y <= inner.y
    and inner.y + inner.height <= outer.y + outer.height + 0.5
}

// The page's clock, in millions of years.
pub fn age(tab: BrowserTab) -> Int {
  tab.texts(css(".age b"))[0].replace(",", "").to_int() else panic("not a number")
}

// The panels are brought up to date every other frame.
pub fn settle() { wait(200ms) }

pub fn heat_figures(tab: BrowserTab) -> List<Int> {
  tab.texts(css(".heat dd")).map(text => text.replace(",", "").to_int() else panic("not a number"))
}

pub fn in_mantle(tab: BrowserTab) -> Int { heat_figures(tab)[6] }

// Radioactivity adds the same at each step, so it's a finer clock than the page's.
pub fn steps_taken(tab: BrowserTab) -> Int { heat_figures(tab)[2] / (8 * 10_240) }

// Plays at double speed, which is twelve steps a frame, and pauses as soon as it has reached an
// age.
pub fn run_to(tab: BrowserTab, million_years: Int) {
  tab.set_gpu_drawing(false)
  if not is_paused(tab) { tab.click("Pause") }
  settle()
  frames = (million_years * 10 - steps_taken(tab)).ceil_div(12)
  tab.click("2×")
  wait(100ms * frames)
  tab.click("Pause")
  settle()
}

pub fn choose_stop(tab: BrowserTab, million_years: Int) {
  tab.type("Timeline", "{million_years}")
  settle()
}

pub fn click_and_settle(tab: BrowserTab, target: Str) {
  tab.click(target)
  settle()
}

pub fn is_paused(tab: BrowserTab) -> Bool { tab.attribute("Pause", "aria-pressed") == "true" }
pub fn is_past(tab: BrowserTab) -> Bool { tab.is_visible(css(".past-notice")) }

// All that the page says of the moment that's showing.
pub fn figures(tab: BrowserTab) -> List<Text> {
  tab.texts(css(".age, .experiments b, .heat dd, .crust dd, .continents td, .slice > span"))
    + ["{tab.is_checked("Continents trap heat")}"]
}

// Where there are two counts, this try's comes first.
pub fn tally(tab: BrowserTab) -> Text {
  "{tab.texts(css(".tally .note"))[0]}: {tab.texts(css(".tally td")).join(" ")}"
}

// Each row's name and blocks.
pub fn continents(tab: BrowserTab) -> Text {
  tab.texts(css(".continents td:nth-child(-n + 2)")).join(" ")
}

// It waits until the button's spot can be pressed again.
pub fn rename(tab: BrowserTab, from: Str, to: Str) {
  tab.click("Rename {from}")
  tab.type("New name", to)
  tab.click("Rename")
  wait(700ms)
}

pub fn headlines(tab: BrowserTab, selector: Str = "button") -> List<Text> {
  tab.texts(css(".news {selector} span:first-child")).map(text => text.replace(" Myr", ""))
}

pub fn press_headline(tab: BrowserTab, text: Str) {
  click_and_settle(tab, css(".news span", text: text))
}

// A point in the window.
pub data Spot { x: F64, y: F64 }

pub fn middle_of(tab: BrowserTab, target: Str) -> Spot {
  box = tab.bounding_box(target)
  Spot { x: box.x + box.width / 2.0, y: box.y + box.height / 2.0 }
}

// These press whatever is at a spot, where the tab's own steps have to be told what that is.
pub type Pointer = mouse | finger

// A step can't name the page while that's behind a box.
fn on_top_layer(tab: BrowserTab, spot: Spot) -> (Text, F64, F64) {
  layer = css(if tab.count(css("dialog")) > 0 { "dialog" } else { "html" })
  box = tab.bounding_box(layer)
  (layer, spot.x - box.x, spot.y - box.y)
}

pub fn Pointer.move(self, tab: BrowserTab, spot: Spot) {
  (layer, x, y) = on_top_layer(tab, spot)
  match self {
    :mouse => tab.point_at(layer, x, y)
    :finger => tab.finger_move(layer, x, y)
  }
}

pub fn Pointer.down(self, tab: BrowserTab, spot: Spot) {
  (layer, x, y) = on_top_layer(tab, spot)
  match self {
    :mouse => {
      tab.point_at(layer, x, y)
      tab.pointer_down()
    }
    :finger => tab.finger_down(layer, x, y)
  }
}

pub fn Pointer.up(self, tab: BrowserTab) {
  match self {
    :mouse => tab.pointer_up()
    :finger => tab.finger_up()
  }
}

pub fn Pointer.press(self, tab: BrowserTab, spot: Spot, held: Duration = 0ms) {
  @down(tab, spot)
  wait(held)
  @up(tab)
}
