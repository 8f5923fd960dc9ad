// Space, and the air around the planet.
import shading { Rgb, Vec2, exp, floor, noise, random, rgb, smoothstep, srgb, vec2 }

// The page's style sheet has the same color behind its panels.
pub const space: Rgb = srgb(0x080a14)

pub fn color(at: Vec2, pixel_size: F32) -> Rgb {
  altitude = max(at.length() - 1, 0)
  air = rgb(0.05, 0.22, 0.55) * exp(-altitude * 34) + rgb(0.004, 0.01, 0.035) * exp(-altitude * 7)
  space + air + rgb(0.6, 0.7, 0.9) * starlight(at / pixel_size)
}

// Each square of a grid of pixels has a star somewhere inside it. Most are too faint to see.
fn starlight(pixel: Vec2) -> F32 {
  square = (pixel / 36).map(floor)
  seed = (square.x * 3 + square.y * 3001).to_int_clamped(-9_000_000, 9_000_000)
  star = (square + vec2(random(seed), random(seed + 1)) * 0.8 + 0.1) * 36
  smoothstep(1.4, 0, (pixel - star).length()) * random(seed + 2).powi(9) * 0.7
}
