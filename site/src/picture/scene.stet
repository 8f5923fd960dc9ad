// Draws the whole picture. A Scene holds only what's on the GPU, so a new one can be made if the
// GPU is lost, while the planet carries on.
import browser
import graphics { Frame }
import shading { Camera2d, Rgb, Vec2, smoothstep }
import ../chronicle { Headline }
import ../hand { Aim }
import ../rules/planet { Planet, Settings, steps_per_second }
import ./braid { Braid }
import ./bursts
import ./cursor
import ./field { Field, core_radius }
import ./interior
import ./land
import ./marks
import ./motes { Motes }
import ./polar { Polar }
import ./sea
import ./sky

pub type Scene { field: Field, braid: Braid, motes: Motes, steps_drawn: Int = 0 }

pub fn Scene.new() -> Scene {
  Scene { field: Field.new(), braid: Braid.new(), motes: Motes.new() }
}

// For when the next planet to be drawn doesn't follow from the last, as after a trip through time.
pub fn Scene.jump_to(edit self, planet: Planet) {
  @steps_drawn = planet.steps
  @braid.forget()
}

// What the shaders need to know about this frame. The time is in seconds of the planet's steps, and
// the age in millions of years.
data Conditions { pixel_size: F32, core_degrees: F32, mean_degrees: F32, time: F32, age: F32 }

pub fn Scene.draw(
  edit self,
  canvas: HTMLCanvasElement,
  camera: Camera2d,
  planet: Planet,
  settings: Settings,
  headlines: [Headline],
  aim: Aim,
) {
  @field.update(planet, settings)
  @motes.drift(@field, F32(planet.steps - @steps_drawn) / steps_per_second)
  @steps_drawn = planet.steps
  @braid.update(planet)
  frame = Frame.new(canvas)
  now = Conditions {
    pixel_size: camera.size.y / F32(frame.height),
    core_degrees: F32(settings.core_degrees),
    mean_degrees: F32(planet.mean_degrees()),
    time: F32(planet.steps) / steps_per_second,
    age: F32(planet.million_years()),
  }

  columns = planet.crust.continents.flat_map(
    each => land.columns(each, each.loads(planet.currents, settings.toughness))
  )
  marked = marks.place_all(headlines, planet.steps)
  css_pixel = camera.size.y / F32(max(canvas.client_height, 1))
  mark_radius = marks.radius_for(marked.size, planet.steps, css_pixel)
  frame.render_to_screen(sky.space, (edit pass) => {
    pass.camera = camera
    pass.fill(pixel => slice_color(@field, pixel.position_2d(), now))
    @motes.draw(edit pass, @field, now.mean_degrees, now.pixel_size)
    @braid.draw(edit pass, planet.steps)
    land.draw(edit pass, columns, now.pixel_size, shading.white.opaque())
    marks.draw(edit pass, marked, mark_radius, now.pixel_size)
    bursts.draw(edit pass, headlines, planet.steps)
    cursor.draw(edit pass, aim, now.pixel_size)
  })
}

fn slice_color(field: Field, at: Vec2, now: Conditions) -> Rgb {
  (place, edge) = (Polar.of(at), now.pixel_size)
  heavens = sky.color(at, edge) + braid.backdrop(place.radius, now.age, edge)
  if place.radius > 1.12 { return heavens }

  degrees = field.degrees_at(place)
  mantle = interior.mantle_color(degrees, now.mean_degrees)
  if place.radius < core_radius + edge {
    core = interior.core_color(at, now.core_degrees, now.time)
    return core.mix(mantle, smoothstep(-edge, edge, place.radius - core_radius))
  }

  air = heavens + sky.heat_rays(place, field.heat_loss_at(place.turn), edge, now.time)
  mantle.mix(
    sea.over(air, place, degrees, edge, now.time),
    smoothstep(-edge, edge, place.radius - 1),
  )
}
