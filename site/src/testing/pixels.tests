// Reading the picture's colors.
import math { tau }
import test_tabs { BrowserTab, TestColor, css }

// Where a place is on the canvas, which at first shows 1.4 planet radii from its center to its
// nearest edge. The turn goes clockwise from 0.0 at the top to 1.0.
pub fn pixel_of(tab: BrowserTab, radius: F64, turn: F64) -> (F64, F64) {
  box = tab.bounding_box(css("canvas"))
  distance = radius * min(box.width, box.height) / 2.8
  (
    box.width / 2.0 + distance * (turn * tau).sin(),
    box.height / 2.0 - distance * (turn * tau).cos(),
  )
}

pub fn color_at(tab: BrowserTab, radius: F64, turn: F64) -> TestColor {
  (x, y) = pixel_of(tab, radius, turn)
  tab.color_at(css("canvas"), x, y)
}

pub fn colors_around(tab: BrowserTab, radius: F64, count: Size) -> List<TestColor> {
  List.filled_by(count, k => color_at(tab, radius, (F64(k) + 0.5) / F64(count)))
}

pub fn brightness(color: TestColor) -> Int { color.r + color.g + color.b }

// About one color for each pixel of a short arc.
pub fn colors_along(tab: BrowserTab, radius: F64, from_turn: F64, count: Size) -> List<TestColor> {
  List.filled_by(count, k => color_at(tab, radius, from_turn + F64(k) * 0.00066 / radius))
}
