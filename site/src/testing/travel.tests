// Taking the page's planet forward and back in time.
import test_tabs { BrowserTab, css, wait }
import ./panels { is_paused, steps_taken }
import ./tabs { click_and_settle, settle }

// Plays at double speed, which is twelve steps a frame, and pauses as soon as it has reached an
// age.
pub fn run_to(tab: BrowserTab, million_years: Int) {
  tab.set_gpu_drawing(false)
  if not is_paused(tab) { tab.click("Pause") }
  settle()
  frames = (million_years * 10 - steps_taken(tab)).ceil_div(12)
  tab.click("2×")
  wait(100ms * frames)
  tab.click("Pause")
  settle()
}

pub fn choose_stop(tab: BrowserTab, million_years: Int) {
  tab.type("Timeline", "{million_years}")
  settle()
}

pub fn press_headline(tab: BrowserTab, text: Str) {
  click_and_settle(tab, css(".news span", text: text))
}
