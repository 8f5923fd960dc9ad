// Pressing with the mouse and with fingers, at a place on the planet or a spot in the window.
import test_tabs { BrowserTab, css, wait }
import ./pixels { pixel_of }

pub fn point_at(tab: BrowserTab, radius: F64, turn: F64) {
  (x, y) = pixel_of(tab, radius, turn)
  tab.point_at(css("canvas"), x, y)
}

pub fn click_at(tab: BrowserTab, radius: F64, turn: F64) {
  point_at(tab, radius, turn)
  tab.pointer_down()
  tab.pointer_up()
}

pub fn touch(tab: BrowserTab, finger: Int, radius: F64, turn: F64) {
  (x, y) = pixel_of(tab, radius, turn)
  tab.finger_down(css("canvas"), x, y, finger: finger)
}

pub fn move_finger(tab: BrowserTab, finger: Int, radius: F64, turn: F64) {
  (x, y) = pixel_of(tab, radius, turn)
  tab.finger_move(css("canvas"), x, y, finger: finger)
}

// A point in the window.
pub data Spot { x: F64, y: F64 }

pub fn middle_of(tab: BrowserTab, target: Str) -> Spot {
  box = tab.bounding_box(target)
  Spot { x: box.x + box.width / 2.0, y: box.y + box.height / 2.0 }
}

// These press whatever is at a spot, where the tab's own steps have to be told what that is.
pub type Pointer = mouse | finger

// A step can't name the page while that's behind a box.
fn on_top_layer(tab: BrowserTab, spot: Spot) -> (Text, F64, F64) {
  layer = css(if tab.count(css("dialog")) > 0 { "dialog" } else { "html" })
  box = tab.bounding_box(layer)
  (layer, spot.x - box.x, spot.y - box.y)
}

pub fn Pointer.move(self, tab: BrowserTab, spot: Spot) {
  (layer, x, y) = on_top_layer(tab, spot)
  match self {
    :mouse => tab.point_at(layer, x, y)
    :finger => tab.finger_move(layer, x, y)
  }
}

pub fn Pointer.down(self, tab: BrowserTab, spot: Spot) {
  (layer, x, y) = on_top_layer(tab, spot)
  match self {
    :mouse => {
      tab.point_at(layer, x, y)
      tab.pointer_down()
    }
    :finger => tab.finger_down(layer, x, y)
  }
}

pub fn Pointer.up(self, tab: BrowserTab) {
  match self {
    :mouse => tab.pointer_up()
    :finger => tab.finger_up()
  }
}

pub fn Pointer.press(self, tab: BrowserTab, spot: Spot, held: Duration = 0ms) {
  @down(tab, spot)
  wait(held)
  @up(tab)
}
