// The sparks and the earthquake that mark a collision or a rift.
import gpu
import graphics { RenderPass }
import shading { Quad, Rgb, Vec2, abs, exp, random, rgb, saturate, smoothstep, vec2 }
import ../chronicle { Headline }
import ../rules/planet { steps_per_second }
import ./polar { Polar, turn_of }

const lifetime_steps = 5 * steps_per_second / 2
const most_at_once = 6

// `progress` goes from 0 to 1 over its life.
data Burst { at: Vec2, progress: F32, color: Rgb }

// The latest events that are still bursting at this age. In the past, some are still to come.
fn bursting(headlines: [Headline], steps: Int) -> List<Headline> {
  claim result.size <= 6

  recent = headlines.filter(headline => 0 <= steps - headline.step < lifetime_steps)
  recent[max(recent.size - most_at_once, 0)..]
}

pub fn draw(edit pass: RenderPass, headlines: [Headline], steps: Int) {
  bursts = bursting(headlines, steps).map(headline => Burst {
    at: Polar { radius: 1.03, turn: turn_of(headline.position) }.point(),
    progress: F32(steps - headline.step) / lifetime_steps,
    color: if headline.kind == :rift { rgb(1, 0.3, 0.04) } else { rgb(0.6, 0.7, 0.8) },
  })

  pass.draw_quads(
    gpu.Buffer.of(bursts),
    :add,
    burst => Quad.square(burst.at, 0.36),
    (pixel, burst) => (burst.color * burst.light_at(pixel.position_2d())).opaque(),
  )
}

fn Burst.light_at(self, point: Vec2) -> F32 {
  distance = (point - @at).length()
  flash = exp(-distance * 45 - @progress * 3) * 3

  // The waves of an earthquake travel only through the rock.
  to_wave = min(abs(distance - @progress * 0.35), abs(distance - @progress * 0.22))
  quake = smoothstep(0.008, 0, to_wave) * smoothstep(1.01, 0.99, point.length()) * 0.6
  (flash + quake + @sparks_at(point) * 2) * (1 - @progress)
}

fn Burst.sparks_at(self, point: Vec2) -> F32 {
  var light: F32 = 0
  for k in 0..16 {
    flight = saturate(@progress * 2 - random(k))
    arc = vec2(
      flight * (1 - flight) * (0.25 + random(k + 20) * 0.35),
      (random(k + 40) - 0.5) * flight * 0.26,
    )
    light = max(light, smoothstep(0.008, 0.002, (point - @at - arc.rotate(@at)).length()))
  }

  light
}
