// Specks that ride the flow on the GPU, to show which way the rock is going and how fast.
import gpu
import graphics { RenderPass }
import shading { Quad, Vec2, abs, fract, mix, random, rgb, saturate, sin, sqrt }
import ./field { Field, core_radius }
import ./interior
import ./polar { Polar, tau }

const lifetime: F32 = 6

// A mote's streak is as long as the way it goes in this many seconds.
const streak_seconds: F32 = 0.3

// `life` goes from 0 to 1, and then the mote starts again from its home.
data Mote { home: Vec2, at: Vec2, velocity: Vec2 = Vec2.zero(), life: F32 }

pub type Motes { all: gpu.Buffer<Mote> }

pub fn Motes.new() -> Motes {
  motes = List.filled_by(2200, k => {
    radius = sqrt(mix(core_radius * core_radius, 1, random(3 * k)))
    home = Polar { radius, turn: random(3 * k + 1) }.point()
    Mote { home, at: home, life: random(3 * k + 2) }
  })

  Motes { all: gpu.Buffer.of(motes) }
}

pub fn Motes.drift(edit self, field: Field, seconds: F32) {
  @all.each((_, edit mote) => {
    halfway = mote.at + field.velocity_at(mote.at) * (seconds / 2)
    mote.velocity = field.velocity_at(halfway)
    life = mote.life + seconds / lifetime
    mote.at = if life < 1 { mote.at + mote.velocity * seconds } else { mote.home }
    mote.life = fract(life)
  })
}

pub fn Motes.draw(self, edit pass: RenderPass, field: Field, mean_degrees: F32, pixel_size: F32) {
  half_width = max(pixel_size, 0.0022)
  pass.draw_quads(
    @all,
    :add,
    mote => Quad.stroke(mote.tail(), mote.at, half_width),
    (pixel, mote) => {
      place = Polar.of(pixel.position_2d())
      if place.radius < core_radius or place.radius > 1 { return none }

      shape = pixel.uv.x * (1 - abs(pixel.uv.y * 2 - 1))
      color = interior.mantle_color(field.degrees_at(place), mean_degrees) + rgb(0.1, 0.07, 0.09)
      color.with_alpha(saturate(shape * sin(mote.life * tau / 2)))
    },
  )
}

// A long straight streak would cut across the flow's curves, so fast ones are shortened.
fn Mote.tail(self) -> Vec2 {
  @at - @velocity * (streak_seconds / (1 + @velocity.length() * 4))
}
