// The braid is read from the picture, and compared with a twin of the page's planet.
import math
import shading { Vec3, srgb, vec3 }
import test_tabs { BoundingBox, BrowserTab, TestColor, css }
import ../rules/atlas { Homeland }
import ../rules/birth { first_seed }
import ../rules/continent { Continent, Position, circumference, wrap }
import ../rules/planet { Event, EventKind, Settings }
import ../testing/actions { PupilAction, PupilActions, perform }
import ../testing/panels { age, headlines, in_mantle, tally }
import ../testing/pixels { brightness, color_at, colors_around }
import ../testing/planets { run, sweep_torch }
import ../testing/pointers { click_at }
import ../testing/tabs { click_and_settle, open_page, play_for, steps_at_opening }
import ../testing/travel { choose_stop }

// It takes the same steps as the page's planet. `trail` has the continents after each one, so that
// nothing here depends on the planet's own history.
data Twin {
  planet: Planet,
  settings: Settings = Settings {},
  trail: List<List<Continent>>,
  events: List<Event> = [],
}

fn Twin.new(steps: Int = steps_at_opening) -> Twin {
  planet = Planet.new(first_seed)
  var twin = Twin { trail: [planet.crust.continents], planet }
  twin.step(steps)
  twin
}

fn Twin.step(edit self, steps: Int) {
  for _ in 0..steps {
    @events.append(@planet.step(@settings))
    @trail.push(@planet.crust.continents)
  }
}

// Plays both planets, and checks that they're still alike.
fn Twin.play(edit self, tab: BrowserTab, seconds: Int) {
  tab.click("2×")
  play_for(tab, 1s * seconds)
  tab.click("Pause")
  play_for(tab, 300ms)
  @step(seconds * 120)
  expect tab.texts(css(".heat .check dd")) == [@planet.heat.cells.sum().with_commas()]
}

fn Twin.homeland_at(self, step: Int, position: Position) -> Homeland? {
  for each in @trail[step] {
    var inland: Int = wrap(position - each.west)
    for block in each.blocks {
      inland -= block.width
      if inland < 0 { return Homeland.all[block.id / 16] }
    }
  }

  none
}

// An age is in steps here. The braid runs from 1.15 to 1.82 planet radii in 10,000 of them.
fn ring_radius(age: Int) -> F64 { 1.15 + 0.67 * (1.0 + F64(age) / 5000.0).ln() / (3.0).ln() }

// The homeland whose yarn is nearest in hue, or none for the dark sky. Yarn is bluer in the shade.
fn homeland_shown(color: TestColor) -> Homeland? {
  if brightness(color) < 130 { return none }
  seen = hue(srgb(u32(color.r * 65_536 + color.g * 256 + color.b)), 1)
  Homeland.all.min_by(home => {
    misses = [F32(1), 1.2, 1.5, 1.85].map(blue => (hue(srgb(home.color), blue) - seen).length())
    ((misses.min() else 0) * 1000).to_int_clamped(0, 2000)
  })
}

fn hue(color: Rgb, blueness: F32) -> Vec3 {
  vec3(color.r, color.g, color.b * blueness).normalize_or_zero()
}

// The circle of the braid that's one age. Its radius is in pixels.
data Ring { canvas: BoundingBox, radius: F64, steps_per_pixel: Int, meters_per_pixel: Int }

// The view draws back as the braid widens.
fn Ring.new(tab: BrowserTab, age: Int, planet_age: Int) -> Ring {
  canvas = tab.bounding_box(css("canvas"))
  pixel = 2.0 * max(ring_radius(min(planet_age, 10_000)) + 0.04, 1.4) / canvas.height
  radius = ring_radius(age) / pixel
  Ring {
    canvas,
    radius,
    steps_per_pixel: (pixel / (ring_radius(age + 1) - ring_radius(age))).to_int_clamped(1, 1000),
    meters_per_pixel: (F64(circumference) / (radius * math.tau)).to_int_clamped(1, circumference),
  }
}

fn Ring.point(self, position: Int) -> (F64, F64) {
  angle = F64(position) / F64(circumference) * math.tau
  (@canvas.width / 2.0 + @radius * angle.sin(), @canvas.height / 2.0 - @radius * angle.cos())
}

fn Ring.is_under(self, labels: [BoundingBox], position: Position) -> Bool {
  (x, y) = @point(position)
  near = BoundingBox { x: @canvas.x + x - 6.0, y: @canvas.y + y - 6.0, width: 12.0, height: 12.0 }
  labels.any(label => label.overlaps(near))
}

// A star may be at one of two points that are four pixels apart, but not at both.
fn Ring.read(self, tab: BrowserTab, position: Position) -> Homeland? {
  colors = [0, 4].map(pixels => {
    (x, y) = @point(position + pixels * @meters_per_pixel)
    tab.color_at(css("canvas"), x, y)
  })

  homeland_shown(try colors.min_by(brightness))
}

// Whether the braid is the same for a pixel or two around both of the points that are read. A fast
// strand can be thinner than a pixel, so this looks at many steps.
fn Twin.is_uniform(self, ring: Ring, step: Int, position: Position) -> Bool {
  here = @homeland_at(step, position)
  for other in step - ring.steps_per_pixel..=step + ring.steps_per_pixel by 4 {
    for pixels in -2..=6 by 2 {
      if @homeland_at(other, wrap(position + pixels * ring.meters_per_pixel)) != here {
        return false
      }
    }
  }

  true
}

// Where an event belongs on the canvas.
fn Twin.point_of(self, tab: BrowserTab, event: Event) -> (F64, F64) {
  Ring.new(tab, @planet.steps - event.step, @planet.steps).point(event.eastern.west)
}

// Whether a mark could reach either of the two points that are read for a position.
fn Ring.is_marked(self, marks: [(F64, F64)], position: Position) -> Bool {
  [0, 4].any(pixels => {
    (x, y) = @point(position + pixels * @meters_per_pixel)
    marks.any(mark => (mark.0 - x).hypot(mark.1 - y) < 8.5)
  })
}

// The kind of mark that's at an event's place. No yarn is as bright as a mark's line, and a mark is
// hollow.
fn Twin.mark_at(self, tab: BrowserTab, event: Event) -> EventKind? {
  (x, y) = @point_of(tab, event)
  kinds = List.filled_by(7, pixels => {
    color = tab.color_at(css("canvas"), x, y - F64(pixels))
    if color.r < 222 { return none }
    some(if color.b > 200 { EventKind.collision } else { EventKind.rift })
  })

  expect kinds[0] is none
  try kinds.first_where(kind => kind is not none)
}

// Checks that the braid has the continents where they were at a step, at 200 places around the
// planet, less those under a label or a mark, or at a strand's edge. Returns the strands that it
// crossed.
fn Twin.check_ring(self, tab: BrowserTab, step: Int) -> List<Homeland> {
  ring = Ring.new(tab, @planet.steps - step, @planet.steps)
  labels = tab.bounding_boxes(css(".slice > span"))
  marks = @events.map(event => @point_of(tab, event))
  var strands = List<Homeland>(), previous: Homeland? = none, checked = 0
  for position in 0..circumference by circumference / 200 {
    if ring.is_under(labels, position) or ring.is_marked(marks, position) { continue }
    if not @is_uniform(ring, step, position) { continue }

    shown = ring.read(tab, position)
    expect (step, position, shown) == (step, position, @homeland_at(step, position))
    if shown is some(home) and shown != previous { strands.push(home) }
    previous = shown
    checked += 1
  }

  expect checked >= 100
  strands
}

fn is_pink(color: TestColor) -> Bool {
  color.r > color.g + 30 and color.b > color.g + 20 and color.r > 90
}

test "the braid widens, and shows where a continent was at each age" with test_tabs {
  set_time_limit(480s)
  tab = open_page(is_drawn: true)
  expect colors_around(tab, 1.2, 24).all(color => brightness(color) < 130)

  // Where Pilbara's west coast was in each of the first twenty seconds.
  var planet = Planet.new(first_seed), coasts = List<F64>()
  for _ in 0..20 {
    coasts.push(F64(planet.history.survey(planet.crust)[80]?.west else 0) / 40_960_000.0)
    _ = run(edit planet, 60)
  }

  play_for(tab, 20s)
  expect (coasts[1] - coasts[18]).abs() > 0.01
  for (second, radius) in [(1, 1.275), (18, 1.165)] {
    expect is_pink(color_at(tab, radius, coasts[second] + 0.005))
    expect not is_pink(color_at(tab, radius, coasts[second] - 0.005))
  }

  expect colors_around(tab, 1.3, 24).all(color => brightness(color) < 130)
}

test "a strand forks at a rift, and every strand is in its place" with test_tabs {
  set_time_limit(15m)
  tab = open_page()
  var twin = Twin.new()
  twin.play(tab, 3)
  tab.type("Crust strength", "25")
  twin.settings.toughness = 25
  twin.play(tab, 12)

  // Laurentia is the first to tear, once the crust has been weakened at step 372.
  rifts = twin.events.filter(event => event.kind == :rift)
  expect 372 < rifts[0].step < 600 and rifts[0].eastern.blocks[0].id < 16 and rifts.size > 5

  // Only one of the places that are read is on its thinner strand, and at 600 that's by a mark.
  rings = [100, 300, 500, 600, 900, 1200, 1400].map(step => twin.check_ring(tab, step))
  expect rings[..3].map(strands => strands.count(home => home == :laurentia)) == [1, 1, 2]
}

test "each event is marked where it happened, and on the timeline, but not on an earlier braid"
    with test_tabs {
  set_time_limit(15m)
  tab = open_page()
  var twin = Twin.new()
  twin.play(tab, 24)
  expect twin.events.map(event => event.step / 10) == [28, 224]
  expect twin.events.map(event => twin.mark_at(tab, event)) == [some(EventKind.collision), :rift]
  expect tab.texts(css(".legend span")) == ["Rift", "Collision"]

  // The slider has 29 past stops, so now is 2,900 steps along it.
  slider = tab.bounding_box("Timeline")
  for event in twin.events {
    mark = tab.bounding_box(css(".marks .mark-{event.kind.name}"))
    share = (mark.x + mark.width / 2.0 - slider.x - 8.0) / (slider.width - 16.0)
    expect (share * 2900.0 - F64(event.step)).abs() < 5.0
  }

  earlier = Twin.new(steps: 2200)
  choose_stop(tab, 220)
  expect twin.events.map(event => earlier.mark_at(tab, event)) == [some(EventKind.collision), none]
  expect tab.count(css(".marks i")) == 2
}

fn Twin.drop_at_bottom(edit self, tab: BrowserTab) {
  tab.click("Drop")
  click_at(tab, 1.1, 0.5)
  @planet.drop_continent(circumference / 2)
}

fn Twin.lift(edit self, tab: BrowserTab, home: Homeland) {
  lifted = @planet.crust.continents.first_where(each => each.ids().has(Int(home) * 16))
    else panic("it isn't afloat")
  tab.click("Lift")
  click_at(tab, 1.1, F64(lifted.middle()) / F64(circumference))
  @planet.lift_continent(lifted.middle())
}

test "a strand starts at a drop, ends at a lift, and starts again where its crust next lands"
    with test_tabs {
  set_time_limit(15m)
  tab = open_page()
  var twin = Twin.new()
  twin.play(tab, 3)
  twin.drop_at_bottom(tab)
  twin.lift(tab, :pilbara)
  twin.play(tab, 4)

  // Pilbara went to the back of the tray, so it's the last of these.
  for _ in 0..4 { twin.drop_at_bottom(tab) }
  twin.play(tab, 6)

  // The two moments were at steps 372 and 852.
  rings = [100, 300, 450, 780, 930, 1250].map(step => twin.check_ring(tab, step))
  expect rings.map(strands => strands.has(:avalonia)) == [false, false, true, true, true, true]
  expect rings.map(strands => strands.has(:pilbara)) == [true, true, false, false, true, true]
  expect Set.of(rings[5]).size == 10
}

// At the usual scale, one record is thinner than a pixel. This goes eight times as close.
fn zoom_to_top(tab: BrowserTab) {
  tab.set_gpu_drawing(false)
  for _ in 0..3 { tab.click("Zoom in") }
  tab.click("Look")
  for _ in 0..5 {
    tab.point_at(css("canvas"), 340.0, 20.0)
    tab.pointer_down()
    tab.point_at(css("canvas"), 340.0, 600.0)
    tab.pointer_up()
  }

  play_for(tab, 200ms)
}

fn Twin.shown_at_top(self, tab: BrowserTab, step: Int) -> Homeland? {
  y = (1.4 - ring_radius(@planet.steps - step)) / 0.35 * 680.0
  homeland_shown(tab.color_at(css("canvas"), 340.0, y))
}

test "seen up close, a strand ends at the last record before its lift" with test_tabs {
  set_time_limit(15m)
  tab = open_page()
  var twin = Twin.new()
  twin.play(tab, 3)
  twin.lift(tab, :baltica)
  twin.play(tab, 6)
  zoom_to_top(tab)

  // It was lifted at step 372, and there's a record at every 25th.
  expect [340, 360].map(step => twin.shown_at_top(tab, step)) == [some(Homeland.baltica), none]
}

test "seen up close, no thread follows crust that's lifted and at once dropped" with test_tabs {
  set_time_limit(15m)
  tab = open_page()
  var twin = Twin.new()
  twin.play(tab, 3)
  for _ in 0..4 { twin.drop_at_bottom(tab) }

  // Laurentia goes from west of the top to east of it, at step 372.
  twin.lift(tab, :laurentia)
  tab.click("Drop")
  click_at(tab, 1.1, 0.25)
  twin.planet.drop_continent(circumference / 4)
  twin.play(tab, 6)
  zoom_to_top(tab)
  expect twin.shown_at_top(tab, 340) == Homeland.baltica
  for step in 356..600 by 2 { expect (step, twin.shown_at_top(tab, step)) == (step, none) }
}

test "after a billion years the oldest records have gone, and the rest are in their places"
    with test_tabs {
  set_time_limit(40m)
  tab = open_page(screen: :picture(1560, 1000))
  var twin = Twin.new()
  at_first = tab.memory()
  twin.play(tab, 105)
  expect twin.planet.history.oldest() > 100
  expect tab.memory() - at_first < 30_000_000

  // The records after step 10,050 have been written over those that were forgotten.
  steps = [3900, 4600, 6000, 7000, 8200, 9400, 9950, 10_300, 11_000, 11_800]
  rings = steps.map(step => twin.check_ring(tab, step))
  expect rings.all(strands => Set.of(strands).size >= 5)

  // A new GPU is sent just the records that are left.
  tab.lose_gpu(missing_for: 1s)
  play_for(tab, 3s)
  for k in [0, 6, 7, 9] { expect twin.check_ring(tab, steps[k]) == rings[k] }

  // The oldest stops have gone too. The tally hasn't forgotten their events.
  expect age(tab) == 1261 and tab.attribute("Timeline", "min") == "270"
  expect headlines(tab) == ["1,112", "775", "614", "516", "435", "424", "349"]
  expect tally(tab) == "From birth to now: Rifts 4 Collisions 5"

  // The oldest that's left has its own braid, which goes back to birth.
  earlier = Twin.new(steps: 2700)
  choose_stop(tab, 270)
  expect in_mantle(tab) == 2_389_385_451
  for step in [150, 1500] { expect Set.of(earlier.check_ring(tab, step)).size == 6 }
  expect twin.events[..3].map(event => earlier.mark_at(tab, event))
    == [some(EventKind.collision), :rift, none]

  // Going on from there brings back two headlines, but not their stops.
  click_and_settle(tab, "Go on from here")
  expect headlines(tab, selector: "button:disabled") == ["224", "28"]
  click_and_settle(tab, "Start again")
  expect age(tab) == 0 and in_mantle(tab) == 2_308_297_386
}

// One broken stitch is too thin to find in the picture, so these tests ask the shader's own rule.
fn shift_of(newer: Spot?, older: Spot?) -> F32? { shift_between(texel_of(newer), texel_of(older)) }

fn spot_at(west: Position) -> Spot { Spot { west, width: 160_000 } }

test "a thread crosses the top of the planet, and is broken only by the tray" {
  over_top = shift_of(spot_at(204_800), spot_at(circumference - 204_800)) else panic("it broke")
  expect (over_top + 0.01).abs() < 1e-5
  dropped = Spot { ..spot_at(0), is_new: true }
  expect shift_of(none, spot_at(0)) is none and shift_of(dropped, none) is none
  expect shift_of(dropped, spot_at(0)) is none and shift_of(spot_at(0), dropped) == 0
  expect shift_of(spot_at(0), spot_at(circumference / 8)) == 0.125
  expect shift_of(spot_at(circumference / 8), spot_at(0)) == -0.125
}

test "the hottest core never moves a block fast enough to break its thread" {
  set_time_limit(10m)
  var planet = Planet.new(first_seed)
  for _ in 0..each(0, 4) { planet.drop_continent(0) }
  _ = run(edit planet, 10_000, settings: Settings { core_degrees: 5500, toughness: 25 })

  // The first record was made before the drops.
  expect planet.history.count == 401
  for number in 2..401 {
    (newer, older) = (planet.history.record(number), planet.history.record(number - 1))
    for id in 0..supply {
      expect (shift_of(newer[id], older[id]) is none) == planet.crust.tray.has(id)
    }
  }
}

// The blocks that have no thread between the two latest records.
fn latest_breaks(planet: Planet) -> List<Int> {
  newest = planet.history.count - 1
  (newer, older) = (planet.history.record(newest), planet.history.record(newest - 1))
  List.filled_by(supply, id => id).filter(id => shift_of(newer[id], older[id]) is none)
}

test "a continent keeps its strand, however fast the torch drives it" {
  var planet = Planet.new(first_seed)
  sweep_torch(edit planet, 50, 68)
  _ = run(edit planet, steps_per_record)
  expect latest_breaks(planet) == List.filled_by(64, k => 96 + k)
}

test "crust that's lifted and at once dropped nearby starts a new strand" {
  var planet = Planet.new(first_seed)
  for _ in 0..4 { planet.drop_continent(circumference / 2) }
  _ = run(edit planet, steps_per_record)

  // Pilbara is moved a little way east.
  planet.lift_continent(184 * 160_000)
  planet.drop_continent(190 * 160_000)
  _ = run(edit planet, steps_per_record)
  expect latest_breaks(planet) == List.filled_by(16, k => 80 + k)
}

test "whatever pupils do, a thread is broken just where its block has been in the tray" (
  actions: PupilActions,
) {
  set_time_limit(10m)
  var planet = Planet.new(first_seed), lifted = Set.of(planet.crust.tray)
  for _ in 0..4 { planet.drop_continent(0) }
  for drawn in actions + [PupilAction.wait(4000, 100, true)] {
    _ = perform(edit planet, drawn, steps_per_wait: steps_per_record)
    for id in planet.crust.tray { lifted.add(id) }
    if drawn is :wait(..) {
      expect latest_breaks(planet) == List.filled_by(supply, id => id).filter(id => lifted.has(id))
      lifted = Set.of(planet.crust.tray)
    }
  }
}
