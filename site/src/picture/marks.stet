// A diamond on the braid where each rift happened, and a circle for each collision. They're hollow,
// so the strands show through.
import gpu
import graphics { RenderPass }
import shading { Quad, Rgb, Rgba, Vec2, abs, saturate, sqrt, srgb }
import ../chronicle { Headline }
import ../rules/planet { steps_per_million_years }
import ./braid { greatest_age, inner_radius }
import ./polar { Polar, turn_of }

// The page's style sheet has the same colors for the timeline and the key.
const rift_color: Rgb = srgb(0xff8a3d)
const collision_color: Rgb = srgb(0xe8f4ff)

// On a busy planet the marks shrink, so that together they reach over no more than this share of
// the braid. Zooming in brings them back to their full size.
const largest_share: F32 = 0.08
const full_radius_pixels: F32 = 7.5

pub data Mark { at: Vec2, is_rift: Bool }

// Leaves out the events that are still to come, or are older than the braid.
pub fn place_all(headlines: [Headline], steps: Int) -> List<Mark> {
  headlines.filter_map(headline => {
    age = F32(steps - headline.step) / steps_per_million_years
    if not (0 <= age <= greatest_age) { return none }

    place = Polar { radius: braid.radius_at(age), turn: turn_of(headline.position) }
    Mark { at: place.point(), is_rift: headline.kind == :rift }
  })
}

// `css_pixel` is the size of one, in planet radii.
pub fn radius_for(count: Int, steps: Int, css_pixel: F32) -> F32 {
  // A very young braid has room around it.
  edge = braid.radius_at(max(F32(steps) / steps_per_million_years, 50))
  room = largest_share * (edge * edge - inner_radius * inner_radius)
  min(full_radius_pixels * css_pixel, sqrt(room / F32(max(count, 1))))
}

pub fn draw(edit pass: RenderPass, marks: [Mark], radius: F32, pixel_size: F32) {
  pass.draw_quads(
    gpu.Buffer.of(marks),
    :alpha,
    mark => Quad.square(mark.at, radius + pixel_size),
    (pixel, mark) => mark.color_at((pixel.position_2d() - mark.at) / radius, pixel_size / radius),
  )
}

// It's a bright line with dark edges, to show on any yarn. Lengths are shares of its radius.
fn Mark.color_at(self, offset: Vec2, pixel_size: F32) -> Rgba {
  (from_line, color) = if @is_rift {
    (abs(abs(offset.x) + abs(offset.y) - 0.74) * 0.707, rift_color)
  } else {
    (abs(offset.length() - 0.6), collision_color)
  }

  bright = saturate((0.11 - from_line) / pixel_size + 0.5)
  (color * bright).with_alpha(saturate((0.22 - from_line) / pixel_size + 0.5))
}

test "marks shrink on a busy planet, but not once the view has zoomed in" {
  css_pixel: F32 = 0.0055
  expect radius_for(10, 10_000, css_pixel) == 7.5 * css_pixel
  expect radius_for(300, 10_000, css_pixel / 4) == 7.5 * css_pixel / 4

  // The braid runs from 1.15 to 1.82 planet radii, so its area is 1.99 times pi.
  for count in [100, 300, 3000] {
    expect F32(count) * radius_for(count, 10_000, css_pixel).powi(2) < 0.081 * 1.99
  }
}

test "an event is marked from its own step until it's a billion years old" {
  headlines = [Headline { kind: :rift, step: 500, position: 0, text: "" }]
  expect [499, 500, 10_500, 10_501].map(steps => place_all(headlines, steps).size) == [0, 1, 1, 0]
}
