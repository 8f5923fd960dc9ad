// Opening the page in a tab that has a GPU, and waiting for its frames.
import test_tabs { BoundingBox, BrowserTab, css, open_blank_tab, wait }

// `height` is the picture's. The window has the time bar too.
pub fn open_planet(width: Int = 1240, height: Int = 680) -> BrowserTab {
  tab = open_blank_tab()
  tab.add_gpu()
  tab.resize(width, height)
  tab.set_frame_rate(10)
  tab.visit("/")
  tab.resize(width, height + tab.bounding_box(css(".time")).height.to_int_clamped(0, 1000))
  play_for(tab, 200ms)
  tab
}

// The GPU is drawn in software, so only the last frame is drawn.
pub fn play_for(tab: BrowserTab, time: Duration) {
  tab.set_gpu_drawing(false)
  wait(time - 100ms)
  tab.set_gpu_drawing(true)
  wait(100ms)
}

// The panels are brought up to date every other frame.
pub fn settle() { wait(200ms) }

pub fn click_and_settle(tab: BrowserTab, target: Str) {
  tab.click(target)
  settle()
}

pub fn lies_in(inner: BoundingBox, outer: BoundingBox) -> Bool {
  outer.x <= inner.x
    and inner.x + inner.width <= outer.x + outer.width + 0.5
    and outer.y <= inner.y
    and inner.y + inner.height <= outer.y + outer.height + 0.5
}
