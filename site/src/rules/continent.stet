// A continent is a raft of blocks that the mantle drags around the rim. Positions are in meters
// east of the top of the planet.
import ./atlas
import ./block { Block, BlockId }
import ./mesh { Sector, sectors }

pub const sector_width = 160_000
pub const circumference = sectors * sector_width

pub type Position = Int where 0 <= it < circumference

pub fn wrap(meters: Int) -> Position { meters.floor_mod(circumference) }

// How far east it is from one position to another by the shorter way, or negative if that's west.
pub fn offset(from: Position, to: Position) -> Int {
  wrap(to - from + circumference / 2) - circumference / 2
}

// How far the top of the mantle moves east in one step, in each sector.
pub type Currents = List<Int> where it.size == sectors

// Its blocks run from west to east.
pub data Continent { name: Text, west: Position, blocks: List<Block> } where blocks.size > 0

// A continent is named once, when it comes to be. `taken` has the names of the others afloat.
pub fn Continent.new(west: Position, take blocks: List<Block>, taken: [Text]) -> Continent {
  require blocks.size > 0
  claim not taken.has(result.name)

  name = atlas.first_free(atlas.name_of(blocks.map(each => each.id)), taken)
  Continent { name, west, blocks }
}

// Picks out one continent, wherever it has drifted. Its name alone wouldn't, and nor would its
// first block, since either may pass to another in a rift or a collision.
pub data Identity { name: Text, ids: List<BlockId> }

pub fn Continent.identity(self) -> Identity { Identity { name: @name, ids: @ids() } }

pub fn span(blocks: [Block]) -> Int { blocks.sum(each => Int(each.width)) }

pub fn Continent.width(self) -> Int { span(@blocks) }
pub fn Continent.middle(self) -> Position { wrap(@west + @width() / 2) }
pub fn Continent.ids(self) -> List<BlockId> { @blocks.map(each => each.id) }

pub fn Continent.covers(self, position: Position) -> Bool {
  claim result == @lies_over(position)

  wrap(position - @west) < @width()
}

// Its east coast may be past the top of the planet, where positions start again from 0.
pub spec fn Continent.east(self) -> Int { @west + @blocks.sum(each => Int(each.width)) }

pub spec fn Continent.lies_over(self, position: Position) -> Bool {
  @west <= position < @east() or position + circumference < @east()
}

pub spec fn Continent.is_clear_of(self, other: Continent) -> Bool {
  every position: Position { not (@lies_over(position) and other.lies_over(position)) }
}

// Two continents overlap just if one of them covers the other's west coast.
pub proof fn overlap_starts_at_a_coast(one: Continent, other: Continent) {
  about one.is_clear_of(other)
  claim one.is_clear_of(other) == not (one.lies_over(other.west) or other.lies_over(one.west))
}

// Whether it has these two blocks side by side, in this order.
pub spec fn Continent.joins(self, western: BlockId, eastern: BlockId) -> Bool {
  any seam in 1..@blocks.size {
    @blocks[seam - 1].id == western and @blocks[seam].id == eastern
  }
}

// Where each block's west side is.
pub fn Continent.edges(self) -> List<Position> {
  var edges = List<Position>(), edge = @west
  for each in @blocks {
    edges.push(edge)
    edge = wrap(edge + each.width)
  }

  edges
}

// The sectors whose middles it covers.
pub fn Continent.sectors_under(self) -> List<Sector> {
  first = (@west - sector_width / 2).ceil_div(sector_width)
  end = (@west + @width() - sector_width / 2).ceil_div(sector_width)
  List.filled_by(end - first, k => (first + k) % sectors)
}

// The current under the middle of each block.
pub spec fn Continent.currents_under(self, currents: Currents) -> [Int] {
  claim result.size == @blocks.size

  range_list(0, @blocks.size).map(k => {
    middle = @west + @blocks[..k].sum(each => Int(each.width)) + @blocks[k].width / 2
    currents[middle.floor_mod(circumference) / sector_width]
  })
}

fn Continent.drags(self, currents: Currents) -> List<Int> {
  claim result == @currents_under(currents)

  var drags = List<Int>(), edge: Int = @west
  for k, each in @blocks {
    invariant edge == @west + @blocks[..k].sum(other => Int(other.width))

    drags.push(currents[wrap(edge + each.width / 2) / sector_width])
    edge += each.width
  }

  drags
}

// A rigid raft moves at the mean speed of the currents under it, since their drags then cancel.
pub fn Continent.speed(self, currents: Currents) -> Int { @drags(currents).sum() / @blocks.size }

// The tension at a seam is the force with which the currents hold back the blocks to its west, as
// the raft carries them along. Seam k is on the west side of block k.
pub spec fn pull_at(drags: [Int], seam: Int) -> Int {
  require 0 <= seam < drags.size

  seam * drags.sum() / drags.size - drags[..seam].sum()
}

pub proof fn even_drags_pull_nothing(drags: [Int], speed: Int, seam: Int) {
  require 0 <= seam < drags.size
  require every drag in drags { drag == speed }
  claim pull_at(drags, seam) == 0

  prove every n in 0..=drags.size { drags[..n].sum() == n * speed }
}

// The tension at each seam. It's negative where the continent is squeezed.
pub fn Continent.pulls(self, currents: Currents) -> List<Int> {
  claim result.size == @blocks.size
  claim every seam in 0..@blocks.size { result[seam] == pull_at(@currents_under(currents), seam) }

  drags = @drags(currents)
  total = drags.sum()
  var pulls = List<Int>(), to_the_west = 0
  for seam, drag in drags {
    pulls.push(seam * total / drags.size - to_the_west)
    to_the_west += drag
  }

  pulls
}

const toughest = 300

// How strong the crust is, as a percentage of its usual strength.
pub type Toughness = Int where 25 <= it <= toughest

// The tension that a seam can bear. Crust that's thin or scarred is weaker.
pub fn Continent.strength(self, seam: Int, toughness: Toughness) -> Int {
  require 0 < seam < @blocks.size
  claim result > 0

  // It's the chosen percentage of the weaker side's strength, rounded down.
  spec weaker = min(@blocks[seam - 1].strength(), @blocks[seam].strength())
  claim result * 100 <= weaker * toughness < (result + 1) * 100

  min(@blocks[seam - 1].strength(), @blocks[seam].strength()) * toughness / 100
}

// Each seam's pull, as a share of its strength.
pub fn Continent.loads(self, currents: Currents, toughness: Toughness) -> List<F64> {
  pulls = @pulls(currents)
  List.filled_by(pulls.size, seam => {
    if seam == 0 { 0.0 } else { F64(pulls[seam]) / F64(@strength(seam, toughness)) }
  })
}

// The seam that's pulled furthest past its strength, if any is.
pub fn Continent.failing_seam(self, currents: Currents, toughness: Toughness) -> Int? {
  claim if result is some(seam) { @is_overloaded(seam, currents, toughness) }
  claim if result is none {
    every seam in 1..@blocks.size { not @is_overloaded(seam, currents, toughness) }
  }

  pulls = @pulls(currents)
  var worst: Int? = none, most = 0
  for seam in 1..@blocks.size {
    invariant if worst is some(found) { most > 0 and @is_overloaded(found, currents, toughness) }
    invariant if worst is none {
      most == 0 and every k in 1..seam { not @is_overloaded(k, currents, toughness) }
    }

    excess = pulls[seam] - @strength(seam, toughness)
    if excess > most { (worst, most) = (seam, excess) }
  }

  worst
}

pub spec fn Continent.is_overloaded(
  self,
  seam: Int,
  currents: Currents,
  toughness: Toughness,
) -> Bool {
  0 < seam < @blocks.size and pull_at(@currents_under(currents), seam) > @strength(seam, toughness)
}

pub spec fn Continent.has_overloaded_seam(self, currents: Currents, toughness: Toughness) -> Bool {
  any seam in 1..@blocks.size { @is_overloaded(seam, currents, toughness) }
}

// Each side of a tear springs back this far. Without that gap, crust that's still stretching would
// close the rift as soon as it opened.
const recoil = 30_000

// The meters of open sea on each side of a continent.
pub data Seas { to_west: Int, to_east: Int }

// Whether these seas around a continent stop short of another's coasts.
pub spec fn Seas.end_by(self, land: Continent, other: Continent) -> Bool {
  0 <= @to_west <= (land.west - other.east()).floor_mod(circumference)
    and 0 <= @to_east <= (other.west - land.east()).floor_mod(circumference)
}

// The two continents on either side of a seam. Neither springs back over more than half of the sea
// behind it, which may be a rift that has only just opened. The western one is named first.
pub fn Continent.split_at(self, seam: Int, seas: Seas, taken: [Text]) -> (Continent, Continent) {
  require 0 < seam < @blocks.size
  claim result.0.blocks + result.1.blocks == @blocks
  claim result.0.blocks.size == seam
  claim not taken.has(result.0.name) and not taken.has(result.1.name)
  claim result.0.name != result.1.name
  claim every other in 1..@blocks.size {
    (west, east) = (@blocks[other - 1].id, @blocks[other].id)
    other == seam or result.0.joins(west, east) or result.1.joins(west, east)
  }

  // The two sides stay clear of each other, and of any continent beyond those seas.
  claim if seas.end_by(self, self) and @east() < @west + circumference {
    result.0.is_clear_of(result.1)
  }

  claim every other: Continent {
    if seas.end_by(self, other) and @is_clear_of(other) {
      result.0.is_clear_of(other) and result.1.is_clear_of(other)
    }
  }

  (western, eastern) = (@blocks[..seam], @blocks[seam..])
  prove span(western) + span(eastern) == @width() and span(western) > 0 and span(eastern) > 0
  first = Continent.new(wrap(@west - min(recoil, seas.to_west / 2)), western, taken)
  rift_coast = wrap(@west + span(western) + min(recoil, seas.to_east / 2))
  (first, Continent.new(rift_coast, eastern, taken + [first.name]))
}

// Carries the continent for one step, and stretches or squeezes it about its middle.
pub fn Continent.drift(edit self, currents: Currents) {
  claim @ids() == old @ids() and @name == old @name

  (speed, pulls, width_before) = (@speed(currents), @pulls(currents), @width())
  for k in 0..@blocks.size {
    // The east coast is free, so nothing pulls there.
    pull = (pulls[k] + (pulls.get(k + 1) else 0)) / 2

    // A continent tears once a step, so its sides may be pulled far harder than any crust can
    // bear. That will tear them again, and mustn't stretch them back over the rift.
    @blocks[k].creep(min(pull, @blocks[k].strength() * toughest / 100))
  }

  @west = wrap(@west + speed - (@width() - width_before) / 2)
}

// A collision scars and crumples this many blocks on each side.
const scar_reach = 5

// The continent that's made when this one runs into its neighbor to the east.
pub fn Continent.joined_to(self, neighbor: Continent, taken: [Text]) -> Continent {
  claim result.ids() == @ids() + neighbor.ids()
  claim not taken.has(result.name)

  var blocks = @blocks + neighbor.blocks
  for k in 0..blocks.size {
    nearness = max(scar_reach - max(k - @blocks.size, @blocks.size - 1 - k), 0)
    blocks[k].scar = max(blocks[k].scar, block.fresh_scar * nearness / scar_reach)
    blocks[k].crumple += block.full_crumple * nearness / scar_reach
  }

  // The smaller of the two gives way more.
  overlap = @width() - wrap(neighbor.west - @west)
  Continent.new(wrap(@west - overlap * neighbor.blocks.size / blocks.size), blocks, taken)
}
