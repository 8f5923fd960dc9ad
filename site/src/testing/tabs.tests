// Opening the page in a tab that has a GPU, and waiting for its frames.
import test_tabs { BoundingBox, BrowserTab, css, open_blank_tab, wait }
import ./travel { run_to }

// With `picture`, the height is the picture's, and the window has the time bar too.
pub type Screen = picture(width: Int, height: Int) | laptop | phone(width: Int)

// The planet has taken this many steps by the time that the page is open.
pub const steps_at_opening = 12

// Opens the page at ten frames a second. Its picture isn't drawn until a test asks for that, here
// or by `play_for`. `paused_at` is in millions of years.
pub fn open_page(
  screen: Screen = :picture(1240, 680),
  is_drawn: Bool = false,
  paused_at: Int? = none,
  tool: Str? = none,
) -> BrowserTab {
  (width, height) = match screen {
    :picture(across, down) => (across, down)
    :laptop => (1366, 768)
    :phone(across) => (across, 740)
  }

  tab = open_blank_tab()
  tab.add_gpu()
  if screen is :phone(_) { tab.add_touch_screen() }
  tab.resize(width, height)
  tab.set_frame_rate(10)
  tab.visit("/")
  tab.set_gpu_drawing(false)
  if screen is :picture(..) {
    tab.resize(width, height + tab.bounding_box(css(".time")).height.to_int_clamped(0, 1000))
  }

  if is_drawn { play_for(tab, 200ms) } else { settle() }
  if paused_at is some(million_years) { run_to(tab, million_years) }
  if tool is some(label) { tab.click(label) }
  tab
}

// The GPU is drawn in software, so only the last frame is drawn.
pub fn play_for(tab: BrowserTab, time: Duration) {
  tab.set_gpu_drawing(false)
  wait(time - 100ms)
  tab.set_gpu_drawing(true)
  wait(100ms)
}

// The panels are brought up to date every other frame.
pub fn settle() { wait(200ms) }

pub fn click_and_settle(tab: BrowserTab, target: Str) {
  tab.click(target)
  settle()
}

pub fn lies_in(inner: BoundingBox, outer: BoundingBox) -> Bool {
  outer.x <= inner.x
    and inner.x + inner.width <= outer.x + outer.width + 0.5
    and outer.y <= inner.y
    and inner.y + inner.height <= outer.y + outer.height + 0.5
}
