// The canvas and what's laid over it. It passes the pointer and the keys on to the session.
import browser
import shading { Vec2, vec2 }
import extra/gestures
import extra/zoomable/buttons { Buttons }
import ../grip { Grip }
import ../session/display
import ../session/frames
import ../session/gpu_status
import ../session/tools
import ../session/viewport
import ./ages { age_of }

const description = "A slice through a planet, with its continents' paths braided around it. "
  + "The arrow keys aim the tool, and Enter uses it."

var pointers = gestures.Pointers.new()
var grip = Grip.new()

// Whether the latest pointer to land anywhere on the page found the tool in another's hand.
var is_crowded = false

fn point_of(event: PointerEvent) -> Vec2 {
  vec2(F32(event.x / max(event.width, 1.0)), F32(event.y / max(event.height, 1.0)))
}

fn press(event: PointerEvent) {
  is_main = event.button == 0
  if is_main and tools.chosen == :look { @pointers.press(event) }

  uses_tool = is_main and tools.chosen != :look
  if @grip.land(event.id, uses_tool) and uses_tool { tools.press(point_of(event)) }
}

fn move(event: PointerEvent) {
  if @grip.move(event.id) { tools.point_at(point_of(event)) }
  if @pointers.move(event) is some(motion) { viewport.follow(motion, event.width, event.height) }
}

fn release(event: PointerEvent) {
  @pointers.cancel(event)
  if @grip.lift(event.id) { tools.release() }
}

fn leave(event: PointerEvent) {
  // A pointer that's down only leaves if the picture has lost it, and won't hear it lift.
  if @grip.holder == event.id { release(event) }
  if @grip.is_aimed_by(event.id) { tools.point_at(none) }
}

pub fn notice_landing(event: PointerEvent) { @is_crowded = @grip.is_held_by_another(event.id) }

// A tap beside the picture takes the focus from it, and that mustn't put out another's torch.
fn lose_focus() {
  if @grip.holder is none or not @is_crowded { tools.release() }
}

table step_for(key: Str) -> Vec2? {
  "ArrowLeft"  => vec2(-0.02, 0)
  "ArrowRight" => vec2(0.02, 0)
  "ArrowUp"    => vec2(0, -0.02)
  "ArrowDown"  => vec2(0, 0.02)
  else         => none
}

fn use_key(event: KeyEvent) {
  aimed_at = tools.pointer else vec2(0.5, 0.3)
  if event.key == "Enter" and not event.repeat { tools.press(aimed_at) }

  step = step_for(event.key) else return
  event.prevent_default()
  if tools.chosen == :look {
    viewport.pan_by(step)
  } else {
    tools.point_at((aimed_at + step).map(shading.saturate))
  }
}

pub view Slice() {
  <div class="slice" class.past={display.timeline_overview.is_past}>
    <canvas
      role="application"
      aria-label={description}
      tabindex="0"
      class="tool-{tools.chosen.name}"
      on.mount={frames.show_on(element)}
      on.pointerdown={press(event)}
      on.pointermove={move(event)}
      on.pointerup={release(event)}
      on.pointercancel={release(event)}
      on.pointerleave={leave(event)}
      on.wheel.prevent={viewport.follow(
        gestures.wheel(event, always_zooms: true),
        event.width,
        event.height,
      )}
      on.keydown={use_key(event)}
      on.keyup={if event.key == "Enter" { tools.release() }}
      on.blur={lose_focus()}
    ></canvas>
    for k, label in display.captions key k {
      <span
        class="label-{label.kind.name}"
        style.left="{label.left}%"
        style.top="{label.top}%"
        style.rotate="{label.tilt}deg"
      >
        {label.text}
      </span>
    }
    <Buttons
      can_zoom_in={viewport.zoom.scale < viewport.closest_zoom}
      can_zoom_out={viewport.zoom.scale > 1.0}
      on.zoom={viewport.zoom_by(value)}
    />
    <div role="status">
      if display.timeline_overview.is_past {
        <p class="past-notice">
          <b>"This is the past."</b>
          " Now is {age_of(display.timeline_overview.now)} million years."
        </p>
      }
    </div>
    if gpu_status.has_gpu == false { <p class="alert">"This page needs WebGPU."</p> }
  </div>
}
