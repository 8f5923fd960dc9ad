// The colors of the core and the mantle.
import shading { Rgb, Vec2, direction, exp, noise, rgb, saturate, smoothstep, srgb, vec2 }
import ./field { core_radius }

data Shade { degrees: F32, color: Rgb }

// Ordinary mantle is dark, so that cold slabs and hot plumes both stand out from it.
const shades: [Shade; _] = [
  Shade { degrees: 0, color: srgb(0xa5e3f5) },
  Shade { degrees: 900, color: srgb(0x3b9ad0) },
  Shade { degrees: 1600, color: srgb(0x22509c) },
  Shade { degrees: 2050, color: srgb(0x1f1c52) },
  Shade { degrees: 2300, color: srgb(0x3d1541) },
  Shade { degrees: 2500, color: srgb(0x751c3c) },
  Shade { degrees: 2700, color: srgb(0xc2382c) },
  Shade { degrees: 2950, color: srgb(0xf5761f) },
  Shade { degrees: 3400, color: srgb(0xffbb45) },
  Shade { degrees: 4200, color: srgb(0xfff4cc) },
]

// The scale follows most of any change in the mantle's mean temperature. A hotter planet still
// looks hotter, but its plumes aren't lost in the glare.
pub fn mantle_color(degrees: F32, mean_degrees: F32) -> Rgb {
  rock_color(degrees - (mean_degrees - 2300) * 0.85 * saturate(degrees / max(mean_degrees, 1)))
}

test "a plume stands out from a mantle that has warmed by a thousand degrees" {
  (ordinary, plume) = (mantle_color(3300, 3300), mantle_color(3900, 3300))
  expect mantle_color(2300, 2300).r < ordinary.r < plume.r / 4
}

fn rock_color(degrees: F32) -> Rgb {
  var color = shades[0].color
  for k in 1..shades.size {
    (cooler, warmer) = (shades[k - 1], shades[k])
    color = color.mix(
      warmer.color,
      saturate((degrees - cooler.degrees) / (warmer.degrees - cooler.degrees)),
    )
  }

  color
}

// Molten iron swirls around a solid center. That's only for show, as the core has one temperature.
pub fn core_color(at: Vec2, degrees: F32, time: F32) -> Rgb {
  depth = at.length() / core_radius
  turned = at.rotate(direction(depth * 2.2 + time * 0.05))
  warp = vec2(noise(turned * 7 + time * 0.2), noise(turned * 7 - time * 0.17 + 9))
  swirl = noise(turned * 11 + warp * 2.5) * 0.65 + noise(turned * 27 + warp * 5) * 0.35

  // The core is shaded over a narrower range than the mantle, so that it always looks hot.
  glow = 3000 + (degrees - 4000) * 0.4
  molten = rock_color(glow + swirl * 650 + (0.8 - depth) * 800 + exp((depth - 1) * 30) * 700)
  solid = rock_color(glow + 1300 - depth * 600) + rgb(0, 0.06, 0.25) * saturate(1 - depth * 2.2)
  molten.mix(solid, smoothstep(0.40, 0.37, depth))
}
