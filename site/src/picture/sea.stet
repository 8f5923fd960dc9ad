// The ocean and its floor.
import shading { Rgb, saturate, sin, smoothstep, srgb }
import ./polar { Polar, tau }

const level: F32 = 1.027
const floor_top: F32 = 1.006
const basalt: Rgb = srgb(0x111a2e)
const lava: Rgb = srgb(0xff7a2a)
const deep: Rgb = srgb(0x0b3d73)
const shallow: Rgb = srgb(0x1e9bd1)

// Lays the sea over the sky. Its floor glows where hot rock comes up close beneath.
pub fn over(sky: Rgb, place: Polar, degrees_below: F32, pixel_size: F32, time: F32) -> Rgb {
  waves = sin(place.turn * tau * 150 + time * 1.7) + sin(place.turn * tau * 233 - time * 1.3)
  glow = smoothstep(750, 1300, degrees_below)
  water = deep
    .mix(lava * 0.5, glow * 0.5)
    .mix(shallow, smoothstep(floor_top, level + 0.006, place.radius))
  sky
    .mix(water, saturate((level + waves * 0.0004 - place.radius) / pixel_size + 0.5))
    .mix(basalt.mix(lava, glow), saturate((floor_top - place.radius) / pixel_size + 0.5))
}
