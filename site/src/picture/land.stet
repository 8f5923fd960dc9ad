// The continents, drawn a block at a time. Their thickness is much exaggerated.
import gpu
import graphics { RenderPass }
import shading {
  Quad, Rgb, Rgba, abs, exp, fract, mix, noise, random, saturate, sin, smoothstep, srgb, vec2,
}
import ../rules/atlas { Homeland }
import ../rules/block { Block, BlockId, usual_thickness }
import ../rules/continent { Continent }
import ./polar { Polar, tau, turn_of }

const homeland_colors: List<Rgb> = Homeland.all.map(home => srgb(home.color))
const forest: Rgb = srgb(0x3f9147)
const snow: Rgb = srgb(0xf6faff)
const magma: Rgb = srgb(0xff3c10)

pub fn color_of(id: BlockId) -> Rgb { homeland_colors[Int(atlas.homeland_of(id))] }

// The radii of the crust's underside and top.
data Section { root: F32, top: F32 }
Section is vector

const shore = Section { root: 1, top: 1.012 }

// One block. `west` and `width` are in turns, and a load of 1 is enough to tear a seam.
pub type Column {
  west: F32,
  width: F32,
  western: Side,
  middle: Section,
  eastern: Side,
  color: Rgb,
  grain: F32,
}

data Side { section: Section, load: F32 }

// Like an iceberg, thicker crust both stands higher and reaches deeper. The peaks and the slope
// down to each coast are only for show.
fn section_of(each: Block, from_coast: Int) -> Section {
  extra = F32(each.thickness()) / usual_thickness - 1
  peak = noise(vec2(F32(each.id) * 0.55, 0.5)) * (0.012 + saturate(extra * 3) * 0.022)
  inland = Section { root: 0.982 - extra * 0.05, top: 1.043 + extra * 0.045 + peak }
  shore + (inland - shore) * (1 - 0.42 * exp(F32(from_coast) * -0.8))
}

// `loads` has one for each block's west side.
pub fn columns(land: Continent, loads: [F64]) -> List<Column> {
  (edges, size) = (land.edges(), land.blocks.size)
  sections = List.filled_by(size, k => section_of(land.blocks[k], min(k, size - 1 - k)))
  List.filled_by(size, k => {
    each = land.blocks[k]
    crag = max(sections[k].top - 1.058, 0) * random(each.id) * 0.3
    Column {
      west: turn_of(edges[k]),
      width: turn_of(each.width),
      western: side_at(sections, loads, k),
      middle: Section { ..sections[k], top: sections[k].top + crag },
      eastern: side_at(sections, loads, k + 1),
      color: color_of(each.id),
      grain: F32(each.id),
    }
  })
}

pub fn unstressed_columns(land: Continent) -> List<Column> {
  columns(land, List.filled(land.blocks.size, 0.0))
}

fn side_at(sections: [Section], loads: [F64], seam: Int) -> Side {
  if seam == 0 or seam == sections.size { return Side { section: shore, load: 0 } }
  Side { section: (sections[seam - 1] + sections[seam]) * 0.5, load: F32(loads[seam]) }
}

pub fn draw(edit pass: RenderPass, all: List<Column>, pixel_size: F32, tint: Rgba) {
  pass.draw_quads(
    gpu.Buffer.of(all),
    :premultiplied,
    column => column.quad(),
    (pixel, column) => column.color_at(Polar.of(pixel.position_2d()), pixel_size) * tint,
  )
}

// Its highest point, with room for any trees.
pub fn Column.summit(self) -> Polar {
  Polar { radius: @middle.top + tallest_tree * woodedness(@middle.top), turn: @west + @width / 2 }
}

fn Column.quad(self) -> Quad {
  turn = @west + @width / 2
  Quad.rectangle(Polar { radius: 1.036, turn }.point(), vec2(@width * tau + 0.03, 0.22), turn * tau)
}

pub fn Column.color_at(self, place: Polar, pixel_size: F32) -> Rgba {
  across = (fract(place.turn - @west + 0.5) - 0.5) / @width
  if across < -0.002 or across > 1.002 { return shading.transparent }

  side = if across < 0.5 { @western } else { @eastern }
  inland = saturate(1 - abs(across * 2 - 1))
  section = side.section + (@middle - side.section) * inland
  along = @grain + across
  height = (place.radius - section.root) / (section.top - section.root)
  rock = @strata(along, height).mix(magma, crack(side.load, inland, height))
  skyline = section.top + tree_height(along) * woodedness(section.top)
  inside = min(place.radius - section.root, skyline - place.radius)
  covered(rock, along, section.top, place.radius).opaque() * saturate(inside / pixel_size + 0.5)
}

// Beds of rock, which fold where the crust is piled up. `height` goes from 0 at the root to 1.
fn Column.strata(self, along: F32, height: F32) -> Rgb {
  beds = sin(height * 19 + noise(vec2(along * 0.5, height * 2)) * 5)
  @color * (0.42 + height * 0.55 + beds * 0.09)
}

// Magma works its way up a seam as the pull on it nears its strength.
fn crack(load: F32, inland: F32, height: F32) -> F32 {
  tip = saturate(load) * 1.5 - 0.5
  smoothstep(0, 0.12, (tip - height) * (0.6 + sin(height * 30) * 0.15) - inland)
}

// Lowlands have a skin of forest, and peaks have snow.
fn covered(rock: Rgb, along: F32, top: F32, radius: F32) -> Rgb {
  snowline = 1.068 + noise(vec2(along * 4, 0)) * 0.007
  rock
    .mix(forest, smoothstep(0.005, 0.003, top - radius) * woodedness(top))
    .mix(snow, smoothstep(snowline - 0.002, snowline + 0.002, min(radius, top)))
}

fn woodedness(ground: F32) -> F32 {
  smoothstep(1.028, 1.034, ground) * smoothstep(1.066, 1.058, ground)
}

const tallest_tree: F32 = 0.013

fn tree_height(along: F32) -> F32 {
  (1 - abs(fract(along * 4) * 2 - 1)) * noise(vec2(along * 1.7, 3)) * tallest_tree
}
