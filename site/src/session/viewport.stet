// Zooming and panning.
import browser
import shading { Camera2d, Vec2 }
import extra/gestures { Motion }
import extra/zoomable/zoom as zooming { Extent, Zoom }
import ../picture/lens
import ../timeline { Timeline }

pub const closest_zoom = 8.0

pub var zoom = Zoom.new()

// Follows a drag, a pinch or the wheel, on a canvas of this size.
pub fn follow(motion: Motion, width: F64, height: F64) {
  @zoom.follow(motion, Extent.new(width, width), Extent.new(height, height), closest_zoom)
}

pub fn zoom_by(scale: F64) { follow(Motion { x: 0.5, y: 0.5, scale }, 1.0, 1.0) }

// The step is a share of the canvas.
pub fn pan_by(step: Vec2) {
  follow(Motion { x: 0.5, y: 0.5, dx: F64(-step.x), dy: F64(-step.y) }, 1.0, 1.0)
}

internal fn camera_for(timeline: Timeline, canvas: HTMLCanvasElement) -> Camera2d {
  aspect = F32(max(canvas.width, 1)) / F32(max(canvas.height, 1))
  lens.camera(aspect, F32(timeline.showing().planet.million_years()), @zoom)
}
