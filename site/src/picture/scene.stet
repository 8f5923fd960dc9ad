// Draws the whole picture. A Scene holds only what's on the GPU, so a new one can be made if the
// GPU is lost, while the planet carries on.
import browser
import graphics { Frame, RenderPass }
import shading { Camera2d, Rgb, Vec2, smoothstep, vec2 }
import ../rules/planet { Planet, Settings }
import ./field { Field, core_radius }
import ./interior
import ./land
import ./polar { Polar }
import ./sea
import ./sky

// The picture shows at least this far from the planet's center.
const reach: F32 = 1.7

pub type Scene { field: Field }

pub fn Scene.new() -> Scene { Scene { field: Field.new() } }

pub fn Scene.draw(edit self, canvas: HTMLCanvasElement, planet: Planet, settings: Settings) {
  @field.update(planet)
  frame = Frame.new(canvas)
  pixel_size = 2 * reach / F32(min(frame.width, frame.height))
  size = vec2(F32(frame.width), F32(frame.height)) * pixel_size
  (core_degrees, time) = (F32(settings.core_degrees), F32(planet.steps) / 60)
  columns = planet.crust.continents.flat_map(
    each => land.columns(each, each.loads(planet.currents, settings.toughness))
  )
  frame.render_to_screen(sky.space, (edit pass) => {
    pass.camera = Camera2d { top_left: size * -0.5, size }
    pass.fill(pixel => slice_color(@field, pixel.position_2d(), pixel_size, core_degrees, time))
    land.draw(edit pass, columns, pixel_size, 1)
  })
}

fn slice_color(field: Field, at: Vec2, pixel_size: F32, core_degrees: F32, time: F32) -> Rgb {
  place = Polar.of(at)
  degrees = field.degrees_at(place)
  mantle = interior.rock_color(degrees)
  outside = sea.over(sky.color(at, pixel_size), place, degrees, pixel_size, time)
  interior.core_color(at, core_degrees, time)
    .mix(mantle, smoothstep(-pixel_size, pixel_size, place.radius - core_radius))
    .mix(outside, smoothstep(-pixel_size, pixel_size, place.radius - 1))
}
