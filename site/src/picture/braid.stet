// The ring around the planet, where each block of crust leaves a thread. The present is at its
// inner edge, and the past is pushed outward.
import gpu
import graphics { Fragment, Mesh, RenderPass, Texture }
import shading {
  Camera2d, Rgb, Rgba, Vec2, Vertex, abs, fract, ln, mix, rgb, rgba, saturate, sin, smoothstep,
  vec2, vec4,
}
import ../rules/block { supply }
import ../rules/history { Record, Spot, records_kept, steps_per_record }
import ../rules/planet { Planet, steps_per_million_years }
import ./land
import ./polar { Polar, tau, turn_of }

pub const inner_radius: F32 = 1.15
pub const outer_radius: F32 = 1.82

// Ages are in millions of years.
const record_age = F32(steps_per_record) / F32(steps_per_million_years)
pub const greatest_age = F32(records_kept - 1) * record_age

// The recent past gets more room than the distant past.
pub fn radius_at(age: F32) -> F32 {
  mix(inner_radius, outer_radius, ln(1 + 2 * min(age / greatest_age, 1)) / ln(3))
}

// One block's thread between two records, the newer of which is `depth` records from the present.
data Stitch { id: i32, depth: i32 }

// `spots` has a column for each block and a row for each record, and its rows are reused in turn.
// The row after the newest record has the present. Each stitch is a `strip` of three straight
// pieces, which follows the ring even where the torch drives a block a tenth of the way around.
pub type Braid {
  spots: Texture,
  strip: Mesh<Vec2>,
  stitches: gpu.Buffer<Stitch>,
  colors: gpu.Buffer<Rgb>,
  records_sent: Int = 0,
}

const rows = records_kept + 1

pub fn Braid.new() -> Braid {
  Braid {
    spots: graphics.create_writable_texture(supply, rows, format: :rgba32_float),
    strip: Mesh {
      vertices: gpu.Buffer.of(List.filled_by(8, k => vec2(F32(k % 2), F32(k / 2) / 3))),
      indices: gpu.Buffer.of([0, 1, 2, 2, 1, 3, 2, 3, 4, 4, 3, 5, 4, 5, 6, 6, 5, 7]),
    },
    stitches: stitches_for(1),
    colors: gpu.Buffer.of(List.filled_by(supply, id => land.color_of(id))),
  }
}

fn stitches_for(records: Size) -> gpu.Buffer<Stitch> {
  gpu.Buffer.filled_by(supply * records, k => Stitch {
    id: i32(k % supply),
    depth: i32(k / supply),
  })
}

pub fn Braid.forget(edit self) { @records_sent = 0 }

pub fn Braid.update(edit self, planet: Planet) {
  for number in max(@records_sent, planet.history.oldest())..planet.history.count {
    @send(number, planet.history.record(number))
  }

  @records_sent = planet.history.count
  shown = min(@records_sent, records_kept)
  if @stitches.size != supply * shown { @stitches = stitches_for(shown) }
  @send(@records_sent, planet.history.survey(planet.crust))
}

fn Braid.send(self, number: Int, record: Record) {
  spots = gpu.Buffer.of(record.map(texel_of))
  @spots.fill_part(0, number % rows, supply, 1, (id, _) => spots.items()[id])
}

// A block's west side and width in turns, and 1 if its thread goes back to the record before.
fn texel_of(spot: Spot?) -> Rgba {
  afloat = spot else return shading.transparent
  rgba(turn_of(afloat.west), turn_of(afloat.width), if afloat.is_new { 0 } else { 1 }, 0)
}

// How much of a turn a thread moves between two records, or none where it's broken. That's where
// the block has been in the tray.
fn shift_between(newer: Rgba, older: Rgba) -> F32? {
  if newer.b == 0 { return none }
  fract(older.r - newer.r + 0.5) - 0.5
}

pub fn Braid.draw(self, edit pass: RenderPass, steps: Int) {
  (camera, present_row) = (pass.camera, i32(@records_sent % rows))
  since_record = F32(steps % steps_per_record) / steps_per_record
  twist = F32(steps % 2700) / 2700
  pass.draw_triangles(
    @strip,
    @stitches,
    graphics.PipelineOptions { blend: :premultiplied, depth: :ignore, cull: :neither },
    (corner, stitch) => stitch.vertex(corner, @spots, present_row, since_record, camera),
    (pixel, stitch) => yarn(pixel, @colors.items()[stitch.id], twist),
  )
}

// The vertex's uv is its place across the blocks and its age.
fn Stitch.vertex(
  self,
  corner: Vec2,
  spots: Texture,
  present_row: i32,
  since_record: F32,
  camera: Camera2d,
) -> Vertex {
  newer = spots.load(@id, (present_row + rows - @depth) % rows)
  older = spots.load(@id, (present_row + rows - @depth - 1) % rows)
  moved = shift_between(newer, older) else return Vertex { clip_position: vec4(2, 2, 0, 1) }
  age = max(F32(@depth) + corner.y - 1 + since_record, 0) * record_age
  turn = newer.r + moved * corner.y + mix(newer.g, older.g, corner.y) * corner.x
  Vertex {
    clip_position: camera.project(Polar { radius: radius_at(age), turn }.point()),
    uv: vec2(F32(@id) + corner.x, age),
  }
}

const blocks_per_plait = 8

// Neighboring threads are shaded together as a plait of three strands, on a darker ribbon.
fn yarn(pixel: Fragment, color: Rgb, twist: F32) -> Rgba {
  (across, age) = (fract(pixel.uv.x / blocks_per_plait), pixel.uv.y)
  blur = pixel.width_of(each => each.uv.x) / blocks_per_plait * 0.6 + 0.01
  var light: F32 = 0
  for strand in 0..3 {
    phase = (radius_at(age) * 3.2 - twist + F32(strand) / 3) * tau
    distance = abs(across - 0.5 - sin(phase) * 0.3)
    here = smoothstep(0.15 + blur, 0.15 - blur, distance)

    // A strand is brightest where it passes over the others.
    light = max(light, here * (0.72 + sin(phase * 2) * 0.28 - min(distance * distance * 9, 0.2)))
  }

  fade = mix(1, 0.7, age / greatest_age) * smoothstep(greatest_age, greatest_age * 0.9, age)
  (color * rgb(0.12, 0.13, 0.24).mix(shading.gray(0.68), light)).opaque() * fade
}

// A faint band as wide as the history so far, with a circle at every 250 million years.
pub fn backdrop(radius: F32, planet_age: F32, pixel_size: F32) -> Rgb {
  edge = radius_at(planet_age)
  var to_circle = abs(radius - edge)
  for k in 0..4 {
    to_circle = min(to_circle, abs(radius - min(radius_at(F32(k) * 250), edge)))
  }

  band = saturate(min(radius - inner_radius, edge - radius) / pixel_size)
  rgb(0.003, 0.004, 0.011) * band + rgb(0.02, 0.028, 0.06) * saturate(1 - to_circle / pixel_size)
}
