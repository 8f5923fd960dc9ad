// What drawn tests have pupils do to a planet. These go straight to the planet, and not through a
// `Move`, so that the torch can reach any cell and a drop any meter of the rim.
import ../rules/atlas
import ../rules/block { BlockId }
import ../rules/continent { Continent, Position, Toughness }
import ../rules/mesh { Cell }
import ../rules/planet { Event, Planet, Settings }
import ./planets { run, sweep_torch }

// How far around the planet a place is.
pub type Hundredths = Int where 0 <= it <= 100

type SweepLength = Int where 0 <= it <= 25
type CoreDegrees = Int where 2500 <= it <= 5500

// `which` counts round and round the continents that are afloat.
pub type PupilAction =
  | drop(near: Position)
  | lift_at(Position)
  | lift(which: u8)
  | rename(which: u8, after: BlockId?)
  | warm(Cell)
  | sweep(from: Hundredths, length: SweepLength)
  | wait(CoreDegrees, Toughness, blankets: Bool)

pub type PupilActions = List<PupilAction> where it.size <= 12

// What a model has to know, to follow an action. A continent is known by its blocks.
pub type Outcome =
  | nothing
  | dropped(List<BlockId>)
  | lifted(List<BlockId>)
  | tried_name(List<BlockId>, Text)
  | waited(List<Event>)

pub fn perform(edit planet: Planet, drawn: PupilAction, steps_per_wait: Int = 10) -> Outcome {
  match drawn {
    :drop(near) => {
      planet.drop_continent(near) catch :empty_tray | :no_room { return :nothing }
      :dropped(planet.crust.continents[planet.crust.continents.size - 1].ids())
    }
    :lift_at(at) => {
      ids = planet.crust.continents.first_where(land => land.covers(at)).map(land => land.ids())
      planet.lift_continent(at) catch :no_continent { return :nothing }
      :lifted(ids else panic("it lifted the sea"))
    }
    :lift(which) => {
      land = pick(planet, which) else return :nothing
      planet.lift_continent(land.middle())
      :lifted(land.ids())
    }
    :rename(which, after) => {
      land = pick(planet, which) else return :nothing

      // The name of a part of a homeland may be taken, or be wanted later.
      name = if after is some(id) { atlas.name_of([id]) } else { "Group {which}" }
      planet.rename_continent(land.identity(), name) catch :taken_name {}
      :tried_name(land.ids(), name)
    }
    :warm(cell) => {
      planet.warm(mesh.middle_of(cell), 1.0)
      :nothing
    }
    :sweep(from, length) => {
      sweep_torch(edit planet, from, from + length)
      :nothing
    }
    :wait(core_degrees, toughness, blankets) => {
      settings = Settings { core_degrees, toughness, blankets }
      :waited(run(edit planet, steps_per_wait, settings: settings))
    }
  }
}

pub fn pick(planet: Planet, which: u8) -> Continent? {
  if planet.crust.continents.is_empty() { return none }
  planet.crust.continents[which % planet.crust.continents.size]
}
