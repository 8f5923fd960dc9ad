// Which part of the picture the canvas shows.
import shading { Camera2d, Vec2, vec2 }
import extra/zoomable/zoom as zooming { Zoom }
import ../rules/mesh { Place }
import ./braid
import ./polar { Polar }

// The view draws back as the braid widens. `aspect` is the canvas's width over its height.
pub fn camera(aspect: F32, planet_age: F32, zoom: Zoom) -> Camera2d {
  reach = max(braid.radius_at(planet_age) + 0.04, 1.4)
  whole = vec2(max(aspect, 1), max(1 / aspect, 1)) * (2 * reach)
  size = whole / F32(zoom.scale)
  Camera2d { top_left: (vec2(F32(zoom.x), F32(zoom.y)) - 0.5) * whole - size / 2, size }
}

// `uv` runs from (0, 0) to (1, 1) across the canvas.
pub fn place_at(view: Camera2d, uv: Vec2) -> Place {
  Polar.of(view.top_left + uv * view.size).place()
}
