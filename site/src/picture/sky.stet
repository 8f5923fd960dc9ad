// Space, and the air around the planet.
import shading {
  Rgb, Vec2, abs, exp, floor, fract, random, rgb, saturate, sin, smoothstep, srgb, vec2,
}
import ./polar { Polar, tau }

// The page's style sheet has the same color behind its panels.
pub const space: Rgb = srgb(0x080a14)

pub fn color(at: Vec2, pixel_size: F32) -> Rgb {
  altitude = max(at.length() - 1, 0)
  air = rgb(0.05, 0.22, 0.55) * exp(-altitude * 34) + rgb(0.004, 0.01, 0.035) * exp(-altitude * 7)
  space + air + rgb(0.6, 0.7, 0.9) * starlight(at / pixel_size)
}

// Each square of a grid of pixels has a star somewhere inside it. Most are too faint to see.
fn starlight(pixel: Vec2) -> F32 {
  square = (pixel / 36).map(floor)
  seed = (square.x * 3 + square.y * 3001).to_int_clamped(-9_000_000, 9_000_000)
  star = (square + vec2(random(seed), random(seed + 1)) * 0.8 + 0.1) * 36
  smoothstep(1.4, 0, (pixel - star).length()) * random(seed + 2).powi(9) * 0.7
}

const ray_count = 120

// Wavy rays of heat leave for space. They're longest where the most is lost.
pub fn heat_rays(place: Polar, heat_loss: F32, pixel_size: F32, time: F32) -> Rgb {
  altitude = place.radius - 1.03
  wiggle = sin(altitude * 210 - time * 6) * 0.0035
  distance = abs((fract(place.turn * ray_count) - 0.5) * tau / ray_count + wiggle)
  length = 0.085 * saturate(heat_loss)
  rgb(0.75, 0.2, 0.05) * saturate((0.0012 - distance) / pixel_size + 0.5)
    * saturate((length - altitude - 0.004) / 0.05)
}
