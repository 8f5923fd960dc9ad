// Continents and currents for tests to use.
import ../rules/block { Block, BlockId, Width, supply }
import ../rules/continent { Continent, Currents, Position, sector_width, wrap }
import ../rules/mesh { Sector, sectors }

// Each of its blocks covers one sector.
pub fn raft(west: Sector, first_id: Int, size: Size) -> Continent {
  Continent.new(west * sector_width, List.filled_by(size, k => Block { id: first_id + k }), [])
}

type BlockCount = Int where 1 <= it <= 24
type Strait = Int where 0 <= it <= 500_000

// For drawn tests, a continent whose blocks are all one width, and the sea to its east.
pub data Raft { blocks: BlockCount, width: Width, strait: Strait }

// Lays them out going east, for as long as there are blocks enough.
pub fn in_a_row(start: Position, rafts: [Raft]) -> List<Continent> {
  var continents = List<Continent>(), west = start, used = 0
  for each in rafts {
    if used + each.blocks > supply { break }
    blocks = List.filled_by(each.blocks, k => Block { id: used + k, width: each.width })
    continents.push(Continent.new(west, blocks, continents.map(other => other.name)))
    west = wrap(west + each.blocks * each.width + each.strait)
    used += each.blocks
  }

  continents
}

pub fn steady(speed: Int) -> Currents { List.filled(sectors, speed) }

// Currents that run away from a sector's west side, or toward it if the speed is negative.
pub fn parting_at(sector: Sector, speed: Int) -> Currents {
  List.filled_by(sectors, k => if k < sector { -speed } else { speed })
}

// Every block that's afloat, going east around the rim from the lowest id.
pub fn around_the_rim(continents: [Continent]) -> List<BlockId> {
  ids = continents.sorted_by(land => land.west).flat_map(land => land.ids())
  first = ids.find(ids.min() else return []) else panic("it's one of them")
  ids[first..] + ids[..first]
}
