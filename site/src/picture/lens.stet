// Which part of the picture the canvas shows.
import shading { Camera2d, Vec2, vec2 }
import ../rules/mesh { Place }
import ./braid
import ./polar { Polar }

// The view draws back as the braid widens. `aspect` is the canvas's width over its height.
pub fn camera(aspect: F32, planet_age: F32) -> Camera2d {
  reach = max(braid.radius_at(planet_age) + 0.04, 1.4)
  size = vec2(max(aspect, 1), max(1 / aspect, 1)) * (2 * reach)
  Camera2d { top_left: size * -0.5, size }
}

// `uv` runs from (0, 0) to (1, 1) across the canvas.
pub fn place_at(view: Camera2d, uv: Vec2) -> Place {
  Polar.of(view.top_left + uv * view.size).place()
}
