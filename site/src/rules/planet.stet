// The whole planet. The mantle drags the crust, and the crust blankets and brakes the mantle.
import math { tau }
import unicode
import ./birth
import ./block
import ./continent {
  Continent, Currents, Identity, Position, Toughness, circumference, sector_width,
}
import ./convection
import ./crust { Crust }
import ./flow { Flow }
import ./heat { Heat, Ledger, units_per_degree }
import ./history { History }
import ./mesh { Place, sectors }
import ./typed_names

pub const steps_per_second = 60
pub const steps_per_million_years = 10
const step_seconds = 1.0 / F64(steps_per_second)

// Turns radians a second into meters a step.
const current_scale = F64(circumference) / tau * step_seconds

// The units of heat that radioactivity gives each cell at each step.
const decay = 8

// A continent of the usual thickness lets out this share of the heat that the sea floor would.
const blanket_leak = 0.01

// The stress between a continent and the mantle, for each radian a second of slip. It's slip
// that tears a continent, so a high stress lets a large one last until plumes have gathered there.
const stress_per_slip = 350.0

// The share of the way that the stress moves at each step. The higher it is, the less that can
// be without overshooting, which would shake a large continent apart.
const stress_catch_up = 7.0 / stress_per_slip

// A new continent has this many blocks.
pub const continent_size = 16

// What a class can experiment with.
pub data Settings { core_degrees: Int = 4000, toughness: Toughness = 100, blankets: Bool = true }

// Both kinds of event have the two continents as they were while they were apart. `subject` is the
// name of the one that tore, or of the western one in a collision.
pub type EventKind = collision | rift
pub data Event { kind: EventKind, subject: Text, western: Continent, eastern: Continent, step: Int }

pub type Planet {
  pub readonly heat: Heat,
  pub readonly crust: Crust,
  pub readonly flow: Flow,
  pub readonly currents: Currents = List.filled(sectors, 0),
  pub readonly history: History = History.new(),
  pub readonly steps: Int = 0,
  braking: List<F64>,
}

// It begins with one large continent and three small ones.
pub fn Planet.new(seed: Int) -> Planet {
  // The ledger opens with the heat that's in the mantle, and nothing on any other line.
  claim result.heat.ledger == Ledger { at_start: result.heat.ledger.at_start }
  claim result.heat.ledger.at_start == result.heat.cells.sum()
  claim result.crust.lies_apart()

  var crust = Crust.new()
  crust.drop(232 * sector_width, 3 * continent_size)
  for sector in [70, 96, 176] { crust.drop(sector * sector_width, continent_size) }

  // Giving the prover the coasts saves it a long search.
  prove every land in crust.continents {
    land.east() == land.west + land.blocks.size * sector_width
  }

  Planet.with_crust(seed, crust)
}

// The mantle is brought to the boil under a crust that's held still, and then the ledger opens.
fn Planet.with_crust(seed: Int, take crust: Crust) -> Planet {
  (heat, braking) = (birth.young_mantle(seed), List.filled(sectors, 0.0))
  var planet = Planet { flow: Flow.new(heat.cells, braking), heat, crust, braking }
  for _ in 0..100 {
    planet.update_flow()
    planet.move_heat(Settings {}, 0.1)
  }

  planet.heat = Heat.new(planet.heat.cells)
  planet.settle_braking()
  planet.history.add(planet.crust)
  planet
}

// Returns what happened in this step.
pub fn Planet.step(edit self, settings: Settings) -> List<Event> {
  // Time never moves crust on or off the planet, and never opens a new ledger.
  claim @crust.tray == old @crust.tray
  claim @heat.ledger.at_start == old @heat.ledger.at_start

  // It adds nothing from pupils, and takes nothing back from space.
  claim @heat.ledger.from_pupils == old @heat.ledger.from_pupils
  claim @heat.ledger.from_decay == old @heat.ledger.from_decay + decay * mesh.cell_count
  claim @heat.ledger.to_space >= old @heat.ledger.to_space

  // The currents are those of the flow that the mantle's heat makes.
  claim identical(@flow, Flow.new(old @heat.cells, old @braking))
  claim @currents == currents_of(@flow)

  // A seam parts only where those currents pull harder than the strength that was chosen.
  claim @crust.keeps_sound_seams(old @crust.continents, @currents, settings.toughness)

  // Every continent that has such a seam tears at one, and no other rift is announced.
  claim announces_rifts(result, old @crust.continents, @currents, settings.toughness)
  claim @crust.continents.size
    == old @crust.continents.size + count_of(result, :rift) - count_of(result, :collision)

  // Each side of a rift is then a continent of its own, unless a collision followed at once.
  claim if count_of(result, :collision) == 0 {
    every rift in result {
      @crust.has_continent_of(rift.western) and @crust.has_continent_of(rift.eastern)
    }
  }

  // Whatever has run together has been welded, and no other collision is announced.
  claim @crust.lies_apart()
  claim every event in result {
    event.kind == :rift or event.western.lies_over(event.eastern.west)
  }

  // A continent keeps its name, unless it tears or collides.
  claim every land in old @crust.continents {
    @crust.keeps_name_of(land)
      or land.has_overloaded_seam(@currents, settings.toughness)
      or collides_in(result, land)
  }

  @steps += 1
  @update_flow()
  @move_heat(settings, step_seconds)
  @heat.add_decay(decay)

  rifts = @open_rifts(settings.toughness)
  @crust.drift(@currents)
  happened = rifts + @weld_collisions()
  if @steps % history.steps_per_record == 0 { @history.add(@crust) }
  happened
}

spec fn count_of(events: [Event], kind: EventKind) -> Int {
  events.count(event => event.kind == kind)
}

// Whether these events have a collision of this continent, under this name.
spec fn collides_in(events: [Event], land: Continent) -> Bool {
  any event in events {
    event.kind == :collision
      and (event.western.ids() == land.ids() and event.subject == land.name
        or event.eastern.ids() == land.ids() and event.eastern.name == land.name)
  }
}

// The rifts among these events are those of the overloaded continents, one each and in order.
spec fn announces_rifts(
  events: [Event],
  lands: [Continent],
  currents: Currents,
  toughness: Toughness,
) -> Bool {
  rifts = events.filter(event => event.kind == :rift)
  torn = lands.filter(land => land.has_overloaded_seam(currents, toughness))
  rifts.size == torn.size and every k, rift in rifts {
    rift.western.blocks + rift.eastern.blocks == torn[k].blocks
      and rift.subject == torn[k].name
      and torn[k].is_overloaded(rift.western.blocks.size, currents, toughness)
  }
}

pub fn Planet.million_years(self) -> F64 { F64(@steps) / F64(steps_per_million_years) }

pub fn Planet.mean_degrees(self) -> Int { @heat.in_mantle() / mesh.cell_count / units_per_degree }

fn Planet.update_flow(edit self) {
  @flow = Flow.new(@heat.cells, @braking)
  @currents = currents_of(@flow)
  @brake_mantle()
}

// Lets the braking catch up with a new continent, which unbraked currents would tear at once.
fn Planet.settle_braking(edit self) {
  for _ in 0..20 { @update_flow() }
}

fn currents_of(flow: Flow) -> Currents {
  List.filled_by(sectors, sector => {
    speed = (flow.surface_speed(sector) + flow.surface_speed(mesh.east_of(sector))) / 2.0
    (speed * current_scale).round().to_int() else panic("the flow isn't finite")
  })
}

fn Planet.move_heat(edit self, settings: Settings, seconds: F64) {
  exposure = @exposure(settings)
  convection.circulate(edit @heat, @flow, seconds)
  convection.warm_from_core(edit @heat, settings.core_degrees, seconds)
  convection.cool_to_space(edit @heat, exposure, seconds)
}

// How freely each sector loses heat, where bare sea floor is 1.0. Thick crust loses the least.
pub fn Planet.exposure(self, settings: Settings) -> List<F64> {
  var exposure = List.filled(sectors, 1.0)
  if not settings.blankets { return exposure }

  for land in @crust.continents {
    leak = blanket_leak * F64(land.width()) / F64(land.blocks.size * sector_width)
    for sector in land.sectors_under() { exposure[sector] = leak }
  }

  exposure
}

// A continent resists rock that slides beneath it, which turns cold slabs down at its coasts. The
// stress and the flow depend on each other, so each step moves the stress part of the way.
fn Planet.brake_mantle(edit self) {
  var wanted = List.filled(sectors, 0.0)
  for land in @crust.continents {
    speed = land.speed(@currents)
    for sector in land.sectors_under() {
      stress = stress_per_slip * F64(@currents[sector] - speed) / current_scale
      wanted[sector] += stress / 2.0
      wanted[mesh.east_of(sector)] += stress / 2.0
    }
  }

  for corner in 0..sectors {
    @braking[corner] += (wanted[corner] - @braking[corner]) * stress_catch_up
  }
}

fn Planet.open_rifts(edit self, toughness: Toughness) -> List<Event> {
  spec before = old @crust.continents
  claim @crust.keeps_sound_seams(before, @currents, toughness)
  claim announces_rifts(result, before, @currents, toughness)
  claim result.all(event => event.kind == :rift)
  claim if (old @crust).lies_apart() { @crust.lies_apart() }
  claim @crust.continents.size == before.size + result.size
  claim every k, land in before {
    @crust.continents[k] == land or land.has_overloaded_seam(@currents, toughness)
  }

  claim every rift in result {
    @crust.continents.has(rift.western) and @crust.continents.has(rift.eastern)
  }

  var events = List<Event>()
  for index in 0..@crust.continents.size {
    invariant @crust.continents.size == before.size + events.size
    invariant if (old @crust).lies_apart() { @crust.lies_apart() }
    invariant every k in index..before.size { @crust.continents[k] == before[k] }
    invariant every k in 0..index {
      @crust.continents[k] == before[k] or before[k].has_overloaded_seam(@currents, toughness)
    }

    invariant every k in 0..index {
      every seam in 1..before[k].blocks.size {
        (west, east) = (before[k].blocks[seam - 1].id, before[k].blocks[seam].id)
        before[k].is_overloaded(seam, @currents, toughness)
          or @crust.continents[k].joins(west, east)
          or any j in before.size..@crust.continents.size { @crust.continents[j].joins(west, east) }
      }
    }

    invariant announces_rifts(events, before[..index], @currents, toughness)
    invariant every k, rift in events {
      @crust.continents[..index].has(rift.western)
        and @crust.continents[before.size + k] == rift.eastern
    }

    subject = @crust.continents[index].name
    if @crust.rift(index, @currents, toughness) is none { continue }

    (western, eastern) = (@crust.continents[index], @crust.continents[@crust.continents.size - 1])
    events.push(Event { kind: :rift, subject, western, eastern, step: @steps })
  }

  events
}

fn Planet.weld_collisions(edit self) -> List<Event> {
  claim @crust.keeps_seams_of(old @crust)
  claim result.all(event => event.kind == :collision)
  claim @crust.continents.size == old @crust.continents.size - result.size
  claim every event in result { event.western.lies_over(event.eastern.west) }
  claim every land in old @crust.continents {
    @crust.continents.has(land) or collides_in(result, land)
  }

  claim terminates
  claim if result.is_empty() { @crust == old @crust }
  claim @crust.lies_apart()

  var events = List<Event>()
  while @crust.find_collision() is some((west, east)) {
    invariant every land in old @crust.continents {
      @crust.continents.has(land) or collides_in(events, land)
    }

    (western, eastern) = (@crust.continents[west], @crust.continents[east])
    events.push(Event { kind: :collision, subject: western.name, western, eastern, step: @steps })
    @crust.weld(west, east)
  }

  events
}

// Holds a pupil's torch to a place for a moment.
pub fn Planet.warm(edit self, place: Place, seconds: F64) {
  claim @heat.is_warmed_by_hand_from(old @heat)
  claim identical(self, Planet { ..old self, heat: @heat })

  convection.apply_torch(edit @heat, place, seconds)
}

pub type Refusal = empty_tray | no_room | no_continent | gone | no_name | long_name | taken_name

pub fn Planet.landing_near(self, position: Position) -> Continent? {
  @crust.landing_near(position, continent_size)
}

pub fn Planet.drop_continent(edit self, near: Position) {
  claim @heat == old @heat
  claim if fails { identical(self, old self) }

  // It's refused only if the tray is empty, or no sea is wide enough.
  spec before = old @crust
  spec meters = min(continent_size, before.tray.size) * block.usual_width
  claim if fails {
    meters == 0 or every west: Position { not before.has_room(west, meters) }
  }

  // One new continent lands in open sea, and the others stay as they were.
  claim if succeeds {
    @crust.continents.size == before.continents.size + 1
      and @crust.continents[..before.continents.size] == before.continents
      and @crust.tray == before.tray[min(continent_size, before.tray.size)..]
  }

  claim if before.lies_apart() { @crust.lies_apart() }

  if @crust.tray.is_empty() { fail Refusal.empty_tray }
  land = @landing_near(near) else fail Refusal.no_room
  @crust.drop(land.west, land.blocks.size)
  @history.note_drop(land.ids())
  @settle_braking()
}

pub fn Planet.lift_continent(edit self, at: Position) {
  claim @heat == old @heat
  claim if fails { identical(self, old self) }

  // The continent that's there goes whole, and the others stay as they were.
  spec before = old @crust
  claim succeeds == any land in before.continents { land.lies_over(at) }
  claim if succeeds {
    any k, land in before.continents {
      land.lies_over(at) and @crust.continents == before.continents.without(k)
    }
  }

  claim if before.lies_apart() { @crust.lies_apart() }

  index = @crust.continents.find_where(land => land.covers(at)) else fail Refusal.no_continent
  @crust.lift(index)
}

pub fn Planet.rename_continent(edit self, which: Identity, typed: Str) {
  // No heat moves, and neither the flow nor the braid changes.
  claim identical(self, Planet { ..old self, crust: @crust })
  claim if fails { identical(self, old self) }

  // It's refused only if that continent has gone, or the name is the wrong length or is another's.
  spec before = old @crust
  spec wanted = typed_names.tidy(typed)
  claim succeeds
    == (1 <= unicode.grapheme_count(wanted) <= 20
      and (any land in before.continents { land.name == which.name and land.ids() == which.ids })
      and every land in before.continents { land.name == which.name or land.name != wanted })

  // That continent gets the name. No crust moves, and every other keeps its own.
  claim if succeeds {
    any k, land in before.continents {
      land.name == which.name
        and @crust.is_renamed_from(before, k)
        and @crust.continents[k].name == wanted
    }
  }

  claim if before.lies_apart() { @crust.lies_apart() }

  index = @crust.continents.find_where(land => land.identity() == which) else fail Refusal.gone
  name = typed_names.tidy(typed)
  length = unicode.grapheme_count(name)
  if length == 0 { fail Refusal.no_name }
  if length > typed_names.most_characters { fail Refusal.long_name }
  if name != which.name and @crust.continents.any(land => land.name == name) {
    fail Refusal.taken_name
  }

  @crust.rename(index, name)
}
