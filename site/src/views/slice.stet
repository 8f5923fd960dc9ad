// The canvas, which passes the pointer on to the session.
import browser
import shading { Vec2, vec2 }
import ../session

fn point_of(event: PointerEvent) -> Vec2 {
  vec2(F32(event.x / max(event.width, 1.0)), F32(event.y / max(event.height, 1.0)))
}

pub view Slice() {
  <div class="slice">
    <canvas
      role="img"
      aria-label="A slice through a planet. Hot rock rises and cold rock sinks between the core and the continents, whose paths make a braid around it."
      class="tool-{session.tool.name}"
      on.mount={session.show_on(element)}
      on.pointerdown={if event.button == 0 { session.press(point_of(event)) }}
      on.pointermove={session.point_at(point_of(event))}
      on.pointerup={session.release()}
      on.pointercancel={session.release()}
      on.pointerleave={session.point_at(none)}
    ></canvas>
    for k, label in session.captions key k {
      <span
        class="label-{label.kind.name}"
        style.left="{label.left}%"
        style.top="{label.top}%"
        style.rotate="{label.tilt}deg"
      >
        {label.text}
      </span>
    }
    if session.has_gpu == false { <p class="alert">"This page needs WebGPU."</p> }
  </div>
}
