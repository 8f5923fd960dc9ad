// Continents and currents for tests to use.
import ../rules/block { Block, BlockId }
import ../rules/continent { Continent, Currents, sector_width }
import ../rules/mesh { Sector, sectors }

// Each of its blocks covers one sector.
pub fn raft(west: Sector, first_id: Int, size: Size) -> Continent {
  Continent.new(west * sector_width, List.filled_by(size, k => Block { id: first_id + k }), [])
}

pub fn steady(speed: Int) -> Currents { List.filled(sectors, speed) }

// Currents that run away from a sector's west side, or toward it if the speed is negative.
pub fn parting_at(sector: Sector, speed: Int) -> Currents {
  List.filled_by(sectors, k => if k < sector { -speed } else { speed })
}

// Every block that's afloat, going east around the rim from the lowest id.
pub fn around_the_rim(continents: [Continent]) -> List<BlockId> {
  ids = continents.sorted_by(land => land.west).flat_map(land => land.ids())
  first = ids.find(ids.min() else return []) else panic("it's one of them")
  ids[first..] + ids[..first]
}
