// The browser's slider moves as soon as a finger lands, before anyone knows whether that finger has
// come to scroll the page. This one waits until it lifts, or drags sideways.
import browser

// A browser has decided whether to scroll before a finger has gone this far.
const drag_pixels = 20.0

// A finger or pen that may yet scroll, with where it landed and what it would choose.
data Landing { pointer: Int, x: F64, y: F64, choice: Int? }

type Touch = ordinary | undecided(Landing) | scrolling

// With `can_choose_thumb`, a press sends `on.choose` even where the thumb already is.
pub view Slider(thumb: Int, can_choose_thumb: Bool = false, on.choose: Int, ...input) {
  var touch = Touch.ordinary
  var field: HTMLInputElement? = none
  var has_scrolled = false

  // Stet holds back a new `thumb` from an input until its change, and a scroll ends with none.
  task follow_thumb {
    restart on thumb

    if @has_scrolled { put_thumb(thumb) }
  }

  fn put_thumb(at: Int) {
    if @field is some(field) { field.value = "{at}" }
  }

  fn land(event: PointerEvent) {
    choice = if can_choose_thumb { some(thumb) } else { none }
    @touch = :undecided(Landing { pointer: event.id, x: event.client_x, y: event.client_y, choice })
    @has_scrolled = false
    if not event.touch and not event.pen { accept(event.id) }
  }

  fn move(event: browser.PointerEvent) {
    :undecided(landing) = @touch else return
    (across, down) = ((event.client_x - landing.x).abs(), (event.client_y - landing.y).abs())
    if across > max(down, drag_pixels) { accept(event.pointer_id) }
  }

  fn accept(pointer: Int) {
    :undecided(landing) = @touch else return
    if pointer != landing.pointer { return }

    @touch = :ordinary
    choice = landing.choice else return
    put_thumb(choice)
    on.choose(choice)
  }

  fn hear_input(to: Int) {
    if @touch is :ordinary { return on.choose(to) }
    if edit @touch is :undecided(landing) { landing.choice = to }
    put_thumb(thumb)
  }

  fn end_scrolling() {
    if @touch is :scrolling { @touch = :ordinary }
  }

  fn attach(field: HTMLInputElement) {
    @field = field

    // With an `on.pointermove`, Stet would capture the mouse that the browser's thumb is following.
    field.on_pointermove(event => move(event))

    // A finger that lands while another is scrolling sends no pointer events.
    field.on_touchstart(_ => if @touch is :ordinary { @touch = :scrolling }, passive: true)

    // The browser may go on sliding the thumb after it has cancelled the pointer to scroll.
    field.on_pointercancel(_ => (@touch, @has_scrolled) = (:scrolling, true))
    field.on_touchend(_ => end_scrolling())
    field.on_touchcancel(_ => end_scrolling())
  }

  <input
    ...
    type="range"
    value={thumb}
    on.mount={attach(element)}
    on.pointerdown={land(event)}
    on.pointerup={accept(event.id)}
    on.input={hear_input(value)}
  />
}
