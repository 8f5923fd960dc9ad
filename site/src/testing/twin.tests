// A twin of the page's planet, with which the braid and its marks are read from the picture. It has
// its own figures for the braid's shape, so that a slip in the picture's doesn't change them too.
import math
import shading { Rgb, Vec3, srgb, vec3 }
import test_tabs { BoundingBox, BrowserTab, TestColor, css }
import ../rules/atlas { Homeland }
import ../rules/birth { first_seed }
import ../rules/continent { Continent, Position, circumference, wrap }
import ../rules/planet { Event, EventKind, Planet, Settings }
import ./pixels { brightness }
import ./tabs { play_for, steps_at_opening }

// It takes the same steps as the page's planet. `trail` has the continents after each one, so that
// nothing here depends on the planet's own history.
pub data Twin {
  planet: Planet,
  settings: Settings = Settings {},
  trail: List<List<Continent>>,
  events: List<Event> = [],
}

pub fn Twin.new(steps: Int = steps_at_opening) -> Twin {
  planet = Planet.new(first_seed)
  var twin = Twin { trail: [planet.crust.continents], planet }
  twin.step(steps)
  twin
}

fn Twin.step(edit self, steps: Int) {
  for _ in 0..steps {
    @events.append(@planet.step(@settings))
    @trail.push(@planet.crust.continents)
  }
}

// Plays both planets, and checks that they're still alike.
pub fn Twin.play(edit self, tab: BrowserTab, seconds: Int) {
  tab.click("2×")
  play_for(tab, 1s * seconds)
  tab.click("Pause")
  play_for(tab, 300ms)
  @step(seconds * 120)
  expect tab.texts(css(".heat .check dd")) == [@planet.heat.cells.sum().with_commas()]
}

fn Twin.homeland_at(self, step: Int, position: Position) -> Homeland? {
  for each in @trail[step] {
    var inland: Int = wrap(position - each.west)
    for block in each.blocks {
      inland -= block.width
      if inland < 0 { return Homeland.all[block.id / 16] }
    }
  }

  none
}

// An age is in steps here. The braid runs from 1.15 to 1.82 planet radii in 10,000 of them.
pub fn ring_radius(age: Int) -> F64 { 1.15 + 0.67 * (1.0 + F64(age) / 5000.0).ln() / (3.0).ln() }

// The homeland whose yarn is nearest in hue, or none for the dark sky. Yarn is bluer in the shade.
pub fn homeland_shown(color: TestColor) -> Homeland? {
  if brightness(color) < 130 { return none }
  seen = hue(srgb(u32(color.r * 65_536 + color.g * 256 + color.b)), 1)
  Homeland.all.min_by(home => {
    misses = [F32(1), 1.2, 1.5, 1.85].map(blue => (hue(srgb(home.color), blue) - seen).length())
    ((misses.min() else 0) * 1000).to_int_clamped(0, 2000)
  })
}

fn hue(color: Rgb, blueness: F32) -> Vec3 {
  vec3(color.r, color.g, color.b * blueness).normalize_or_zero()
}

// The circle of the braid that's one age. Its radius is in pixels.
data Ring { canvas: BoundingBox, radius: F64, steps_per_pixel: Int, meters_per_pixel: Int }

// The view draws back as the braid widens.
fn Ring.new(tab: BrowserTab, age: Int, planet_age: Int) -> Ring {
  canvas = tab.bounding_box(css("canvas"))
  pixel = 2.0 * max(ring_radius(min(planet_age, 10_000)) + 0.04, 1.4) / canvas.height
  radius = ring_radius(age) / pixel
  Ring {
    canvas,
    radius,
    steps_per_pixel: (pixel / (ring_radius(age + 1) - ring_radius(age))).to_int_clamped(1, 1000),
    meters_per_pixel: (F64(circumference) / (radius * math.tau)).to_int_clamped(1, circumference),
  }
}

fn Ring.point(self, position: Int) -> (F64, F64) {
  angle = F64(position) / F64(circumference) * math.tau
  (@canvas.width / 2.0 + @radius * angle.sin(), @canvas.height / 2.0 - @radius * angle.cos())
}

fn Ring.is_under(self, labels: [BoundingBox], position: Position) -> Bool {
  (x, y) = @point(position)
  near = BoundingBox { x: @canvas.x + x - 6.0, y: @canvas.y + y - 6.0, width: 12.0, height: 12.0 }
  labels.any(label => label.overlaps(near))
}

// A star may be at one of two points that are four pixels apart, but not at both.
fn Ring.read(self, tab: BrowserTab, position: Position) -> Homeland? {
  colors = [0, 4].map(pixels => {
    (x, y) = @point(position + pixels * @meters_per_pixel)
    tab.color_at(css("canvas"), x, y)
  })

  homeland_shown(try colors.min_by(brightness))
}

// Whether the braid is the same for a pixel or two around both of the points that are read. A fast
// strand can be thinner than a pixel, so this looks at many steps.
fn Twin.is_uniform(self, ring: Ring, step: Int, position: Position) -> Bool {
  here = @homeland_at(step, position)
  for other in step - ring.steps_per_pixel..=step + ring.steps_per_pixel by 4 {
    for pixels in -2..=6 by 2 {
      if @homeland_at(other, wrap(position + pixels * ring.meters_per_pixel)) != here {
        return false
      }
    }
  }

  true
}

// Where an event belongs on the canvas.
fn Twin.point_of(self, tab: BrowserTab, event: Event) -> (F64, F64) {
  Ring.new(tab, @planet.steps - event.step, @planet.steps).point(event.eastern.west)
}

// Whether a mark could reach either of the two points that are read for a position.
fn Ring.is_marked(self, marks: [(F64, F64)], position: Position) -> Bool {
  [0, 4].any(pixels => {
    (x, y) = @point(position + pixels * @meters_per_pixel)
    marks.any(mark => (mark.0 - x).hypot(mark.1 - y) < 8.5)
  })
}

// The kind of mark that's at an event's place. No yarn is as bright as a mark's line, and a mark is
// hollow.
pub fn Twin.mark_at(self, tab: BrowserTab, event: Event) -> EventKind? {
  (x, y) = @point_of(tab, event)
  kinds = List.filled_by(7, pixels => {
    color = tab.color_at(css("canvas"), x, y - F64(pixels))
    if color.r < 222 { return none }
    some(if color.b > 200 { EventKind.collision } else { EventKind.rift })
  })

  expect kinds[0] is none
  try kinds.first_where(kind => kind is not none)
}

// Checks that the braid has the continents where they were at a step, at 200 places around the
// planet, less those under a label or a mark, or at a strand's edge. Returns the strands that it
// crossed.
pub fn Twin.check_ring(self, tab: BrowserTab, step: Int) -> List<Homeland> {
  ring = Ring.new(tab, @planet.steps - step, @planet.steps)
  labels = tab.bounding_boxes(css(".slice > span"))
  marks = @events.map(event => @point_of(tab, event))
  var strands = List<Homeland>(), previous: Homeland? = none, checked = 0
  for position in 0..circumference by circumference / 200 {
    if ring.is_under(labels, position) or ring.is_marked(marks, position) { continue }
    if not @is_uniform(ring, step, position) { continue }

    shown = ring.read(tab, position)
    expect (step, position, shown) == (step, position, @homeland_at(step, position))
    if shown is some(home) and shown != previous { strands.push(home) }
    previous = shown
    checked += 1
  }

  expect checked >= 100
  strands
}
