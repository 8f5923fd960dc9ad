// The braid is read from the picture, and compared with a twin of the page's planet.
import test_tabs { BrowserTab, TestColor, css }
import ../rules/atlas { Homeland }
import ../rules/birth { first_seed }
import ../rules/continent { Position, circumference }
import ../rules/planet { Settings }
import ../testing/actions { PupilAction, PupilActions, perform }
import ../testing/pixels { brightness, color_at, colors_around }
import ../testing/planets { run, sweep_torch }
import ../testing/pointers { click_at }
import ../testing/tabs { open_page, play_for }
import ../testing/twin { Twin, homeland_shown, ring_radius }

fn is_pink(color: TestColor) -> Bool {
  color.r > color.g + 30 and color.b > color.g + 20 and color.r > 90
}

test "the braid widens, and shows where a continent was at each age" with test_tabs {
  set_time_limit(480s)
  tab = open_page(is_drawn: true)
  expect colors_around(tab, 1.2, 24).all(color => brightness(color) < 130)

  // Where Pilbara's west coast was in each of the first twenty seconds.
  var planet = Planet.new(first_seed), coasts = List<F64>()
  for _ in 0..20 {
    coasts.push(F64(planet.history.survey(planet.crust)[80]?.west else 0) / 40_960_000.0)
    _ = run(edit planet, 60)
  }

  play_for(tab, 20s)
  expect (coasts[1] - coasts[18]).abs() > 0.01
  for (second, radius) in [(1, 1.275), (18, 1.165)] {
    expect is_pink(color_at(tab, radius, coasts[second] + 0.005))
    expect not is_pink(color_at(tab, radius, coasts[second] - 0.005))
  }

  expect colors_around(tab, 1.3, 24).all(color => brightness(color) < 130)
}

test "a strand forks at a rift, and every strand is in its place" with test_tabs {
  set_time_limit(15m)
  tab = open_page()
  var twin = Twin.new()
  twin.play(tab, 3)
  tab.type("Crust strength", "25")
  twin.settings.toughness = 25
  twin.play(tab, 12)

  // Laurentia is the first to tear, once the crust has been weakened at step 372.
  rifts = twin.events.filter(event => event.kind == :rift)
  expect 372 < rifts[0].step < 600 and rifts[0].eastern.blocks[0].id < 16 and rifts.size > 5

  // Only one of the places that are read is on its thinner strand, and at 600 that's by a mark.
  rings = [100, 300, 500, 600, 900, 1200, 1400].map(step => twin.check_ring(tab, step))
  expect rings[..3].map(strands => strands.count(home => home == :laurentia)) == [1, 1, 2]
}

fn Twin.drop_at_bottom(edit self, tab: BrowserTab) {
  tab.click("Drop")
  click_at(tab, 1.1, 0.5)
  @planet.drop_continent(circumference / 2)
}

fn Twin.lift(edit self, tab: BrowserTab, home: Homeland) {
  lifted = @planet.crust.continents.first_where(each => each.ids().has(Int(home) * 16))
    else panic("it isn't afloat")
  tab.click("Lift")
  click_at(tab, 1.1, F64(lifted.middle()) / F64(circumference))
  @planet.lift_continent(lifted.middle())
}

test "a strand starts at a drop, ends at a lift, and starts again where its crust next lands"
    with test_tabs {
  set_time_limit(15m)
  tab = open_page()
  var twin = Twin.new()
  twin.play(tab, 3)
  twin.drop_at_bottom(tab)
  twin.lift(tab, :pilbara)
  twin.play(tab, 4)

  // Pilbara went to the back of the tray, so it's the last of these.
  for _ in 0..4 { twin.drop_at_bottom(tab) }
  twin.play(tab, 6)

  // The two moments were at steps 372 and 852.
  rings = [100, 300, 450, 780, 930, 1250].map(step => twin.check_ring(tab, step))
  expect rings.map(strands => strands.has(:avalonia)) == [false, false, true, true, true, true]
  expect rings.map(strands => strands.has(:pilbara)) == [true, true, false, false, true, true]
  expect Set.of(rings[5]).size == 10
}

// At the usual scale, one record is thinner than a pixel. This goes eight times as close.
fn zoom_to_top(tab: BrowserTab) {
  tab.set_gpu_drawing(false)
  for _ in 0..3 { tab.click("Zoom in") }
  tab.click("Look")
  for _ in 0..5 {
    tab.point_at(css("canvas"), 340.0, 20.0)
    tab.pointer_down()
    tab.point_at(css("canvas"), 340.0, 600.0)
    tab.pointer_up()
  }

  play_for(tab, 200ms)
}

fn Twin.shown_at_top(self, tab: BrowserTab, step: Int) -> Homeland? {
  y = (1.4 - ring_radius(@planet.steps - step)) / 0.35 * 680.0
  homeland_shown(tab.color_at(css("canvas"), 340.0, y))
}

test "seen up close, a strand ends at the last record before its lift" with test_tabs {
  set_time_limit(15m)
  tab = open_page()
  var twin = Twin.new()
  twin.play(tab, 3)
  twin.lift(tab, :baltica)
  twin.play(tab, 6)
  zoom_to_top(tab)

  // It was lifted at step 372, and there's a record at every 25th.
  expect [340, 360].map(step => twin.shown_at_top(tab, step)) == [some(Homeland.baltica), none]
}

test "seen up close, no thread follows crust that's lifted and at once dropped" with test_tabs {
  set_time_limit(15m)
  tab = open_page()
  var twin = Twin.new()
  twin.play(tab, 3)
  for _ in 0..4 { twin.drop_at_bottom(tab) }

  // Laurentia goes from west of the top to east of it, at step 372.
  twin.lift(tab, :laurentia)
  tab.click("Drop")
  click_at(tab, 1.1, 0.25)
  twin.planet.drop_continent(circumference / 4)
  twin.play(tab, 6)
  zoom_to_top(tab)
  expect twin.shown_at_top(tab, 340) == Homeland.baltica
  for step in 356..600 by 2 { expect (step, twin.shown_at_top(tab, step)) == (step, none) }
}

// One broken stitch is too thin to find in the picture, so these tests ask the shader's own rule.
fn shift_of(newer: Spot?, older: Spot?) -> F32? { shift_between(texel_of(newer), texel_of(older)) }

fn spot_at(west: Position) -> Spot { Spot { west, width: 160_000 } }

test "a thread crosses the top of the planet, and is broken only by the tray" {
  over_top = shift_of(spot_at(204_800), spot_at(circumference - 204_800)) else panic("it broke")
  expect (over_top + 0.01).abs() < 1e-5
  dropped = Spot { ..spot_at(0), is_new: true }
  expect shift_of(none, spot_at(0)) is none and shift_of(dropped, none) is none
  expect shift_of(dropped, spot_at(0)) is none and shift_of(spot_at(0), dropped) == 0
  expect shift_of(spot_at(0), spot_at(circumference / 8)) == 0.125
  expect shift_of(spot_at(circumference / 8), spot_at(0)) == -0.125
}

test "the hottest core never moves a block fast enough to break its thread" {
  set_time_limit(10m)
  var planet = Planet.new(first_seed)
  for _ in 0..each(0, 4) { planet.drop_continent(0) }
  _ = run(edit planet, 10_000, settings: Settings { core_degrees: 5500, toughness: 25 })

  // The first record was made before the drops.
  expect planet.history.count == 401
  for number in 2..401 {
    (newer, older) = (planet.history.record(number), planet.history.record(number - 1))
    for id in 0..supply {
      expect (shift_of(newer[id], older[id]) is none) == planet.crust.tray.has(id)
    }
  }
}

// The blocks that have no thread between the two latest records.
fn latest_breaks(planet: Planet) -> List<Int> {
  newest = planet.history.count - 1
  (newer, older) = (planet.history.record(newest), planet.history.record(newest - 1))
  List.filled_by(supply, id => id).filter(id => shift_of(newer[id], older[id]) is none)
}

test "a continent keeps its strand, however fast the torch drives it" {
  var planet = Planet.new(first_seed)
  sweep_torch(edit planet, 50, 68)
  _ = run(edit planet, steps_per_record)
  expect latest_breaks(planet) == List.filled_by(64, k => 96 + k)
}

test "crust that's lifted and at once dropped nearby starts a new strand" {
  var planet = Planet.new(first_seed)
  for _ in 0..4 { planet.drop_continent(circumference / 2) }
  _ = run(edit planet, steps_per_record)

  // Pilbara is moved a little way east.
  planet.lift_continent(184 * 160_000)
  planet.drop_continent(190 * 160_000)
  _ = run(edit planet, steps_per_record)
  expect latest_breaks(planet) == List.filled_by(16, k => 80 + k)
}

test "whatever pupils do, a thread is broken just where its block has been in the tray" (
  actions: PupilActions,
) {
  set_time_limit(10m)
  var planet = Planet.new(first_seed), lifted = Set.of(planet.crust.tray)
  for _ in 0..4 { planet.drop_continent(0) }
  for drawn in actions + [PupilAction.wait(4000, 100, true)] {
    _ = perform(edit planet, drawn, steps_per_wait: steps_per_record)
    for id in planet.crust.tray { lifted.add(id) }
    if drawn is :wait(..) {
      expect latest_breaks(planet) == List.filled_by(supply, id => id).filter(id => lifted.has(id))
      lifted = Set.of(planet.crust.tray)
    }
  }
}
