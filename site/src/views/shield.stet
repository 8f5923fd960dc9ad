// Keeps the rest of a double click or tap from whatever a box was covering. It hears each event
// before the rest of the page does, and stops those of a stray press.
import browser

const reach_pixels = 30.0
const lasts = 500ms

// A press's place in the window.
data Spot { x: F64, y: F64 }

fn spot_of(event: browser.PointerEvent) -> Spot { Spot { x: event.client_x, y: event.client_y } }
fn Spot.is_near(self, other: Spot) -> Bool { (@x - other.x).hypot(@y - other.y) <= reach_pixels }

// Where the latest press ended, unless a key has come since, and any pointer that has landed after.
var last_lift: Spot? = none
var next_landing: (Int, Spot)? = none

// Where a press has just closed a box.
var shielded: Spot? = none

// A pointer that lands as a stray is one until it lifts.
var strays = Set<Int>()

// The mouse and touch events that follow a pointer's landing or lift don't say whose they are.
var follows_stray = false

action raise(spot: Spot) {
  restart if running

  // A renaming waits for a frame, so the second press may have landed on the box itself.
  if @next_landing is some((pointer, landed)) and landed.is_near(spot) { @strays.add(pointer) }

  @shielded = spot
  await sleep(lasts)
  @shielded = none
}

fn land(event: browser.PointerEvent) {
  @follows_stray = @shielded is some(spot) and spot.is_near(spot_of(event))
  if @follows_stray { @strays.add(event.pointer_id) } else { @strays.swap_remove(event.pointer_id) }
  @next_landing = (event.pointer_id, spot_of(event))
  stop_if(@follows_stray, event)
}

fn lift(event: browser.PointerEvent) {
  @follows_stray = @strays.has(event.pointer_id)
  @strays.swap_remove(event.pointer_id)
  (@last_lift, @next_landing) = (spot_of(event), none)
  stop_if(@follows_stray, event)
}

fn stop_if(is_stray: Bool, event: browser.Event) {
  if not is_stray { return }
  event.prevent_default()
  event.stop_immediate_propagation()
}

task listen {
  window.on_pointerdown(event => land(event), capture: true)
  window.on_pointermove(event => stop_if(@strays.has(event.pointer_id), event), capture: true)
  window.on_pointerup(event => lift(event), capture: true)
  window.on_pointercancel(event => lift(event), capture: true)
  window.on_mousedown(event => stop_if(@follows_stray, event), capture: true)
  window.on_contextmenu(event => stop_if(@follows_stray, event), capture: true)

  // A click that no pointer made, such as a screen reader's, has no count.
  window.on_click(event => stop_if(@follows_stray and event.detail > 0, event), capture: true)
  window.on_keydown(
    event => if not event.repeat { (@last_lift, @follows_stray) = (none, false) },
    capture: true,
  )
  await until false
}

pub view Shield(is_box_open: Bool) {
  task follow_boxes {
    loop {
      await until is_box_open
      await until not is_box_open
      if @last_lift is some(spot) { raise(spot) }
    }
  }

  // Scrolling has to wait for a listener like this, so it's only there while it may be needed.
  task stop_touches {
    run while is_box_open or @shielded is not none

    window.on_touchstart(event => stop_if(@follows_stray, event), capture: true, passive: false)
    await until false
  }
}
