// All the continental crust: the continents on the planet, and the tray of spare blocks that pupils
// make new ones from. Other modules can only change it through these methods.
import ./block { Block, BlockId, supply, usual_width }
import ./continent { Continent, Currents, Position, Seas, Toughness, circumference, wrap }

pub type Crust { pub readonly continents: List<Continent>, pub readonly tray: List<BlockId> }
  // Each block of the supply is in exactly one place, so no crust is ever made or lost.
  claim every id in 0..supply { times_afloat(@continents, id) + times_in(@tray, id) == 1 }
  // No two continents have the same name.
  claim every j, land in @continents {
    every k, other in @continents { j == k or land.name != other.name }
  }

pub spec fn times_in(ids: [BlockId], id: Int) -> Int { ids.count(each => each == id) }

spec fn times_afloat(continents: [Continent], id: Int) -> Int {
  continents.sum(land => times_in(land.ids(), id))
}

// Whether some continent has these two blocks side by side, in this order.
pub spec fn Crust.joins(self, western: BlockId, eastern: BlockId) -> Bool {
  any land in @continents { land.joins(western, eastern) }
}

// Whether some continent has just the same blocks as this one, wherever it has drifted.
pub spec fn Crust.has_continent_of(self, land: Continent) -> Bool {
  any other in @continents { other.ids() == land.ids() }
}

// Whether this continent is still afloat, with the same blocks and the same name.
pub spec fn Crust.keeps_name_of(self, land: Continent) -> Bool {
  any other in @continents { other.ids() == land.ids() and other.name == land.name }
}

// Nothing differs but the name of one continent.
pub spec fn Crust.is_renamed_from(self, before: Crust, index: Int) -> Bool {
  0 <= index < @continents.size
    and @continents.size == before.continents.size
    and @tray == before.tray
    and every k, land in @continents {
      was = before.continents[k]
      land.west == was.west and land.blocks == was.blocks and (k == index or land.name == was.name)
    }
}

pub spec fn Crust.keeps_seams_of(self, before: Crust) -> Bool {
  every western: BlockId, eastern: BlockId {
    if before.joins(western, eastern) { @joins(western, eastern) }
  }
}

// Each seam of these continents is still joined, unless it was pulled harder than its strength.
pub spec fn Crust.keeps_sound_seams(
  self,
  before: [Continent],
  currents: Currents,
  toughness: Toughness,
) -> Bool {
  every land in before {
    every seam in 1..land.blocks.size {
      land.is_overloaded(seam, currents, toughness)
        or @joins(land.blocks[seam - 1].id, land.blocks[seam].id)
    }
  }
}

// No place on the rim is under two continents.
pub spec fn Crust.lies_apart(self) -> Bool {
  every j, land in @continents {
    every k, other in @continents { j == k or land.is_clear_of(other) }
  }
}

// Whether there's open sea for this many meters, going east from a position.
pub spec fn Crust.has_room(self, west: Position, meters: Int) -> Bool {
  every land in @continents {
    not land.lies_over(west) and (land.west - west).floor_mod(circumference) >= meters
  }
}

spec fn distance(one: Int, other: Int) -> Int {
  min((one - other).floor_mod(circumference), (other - one).floor_mod(circumference))
}

// However the continents are ordered, their blocks and the tray's make up the supply.
pub proof fn all_present(crust: Crust, lands: [Continent], afloat: [BlockId]) {
  require is_permutation(lands, crust.continents)
  require afloat == lands.flat_map(land => land.ids())
  claim every id in 0..supply { times_in(afloat, id) + times_in(crust.tray, id) == 1 }
  claim afloat.size + crust.tray.size == supply

  prove every id in 0..supply { times_in(afloat, id) == times_afloat(crust.continents, id) } by {
    counted_by_continent(lands, id)
  }

  one_of_each_below(afloat + crust.tray, supply)
}

proof fn counted_by_continent(lands: [Continent], id: Int) {
  claim times_in(lands.flat_map(land => land.ids()), id) == times_afloat(lands, id)

  if lands.size > 0 { counted_by_continent(lands[..lands.size - 1], id) }
}

proof fn one_of_each_below(ids: [BlockId], end: Int) {
  require 0 <= end and every id in 0..end { times_in(ids, id) == 1 }
  claim ids.count(id => id < end) == end

  if end > 0 {
    one_of_each_below(ids, end - 1)
    prove ids.count(id => id < end) == ids.count(id => id < end - 1) + times_in(ids, end - 1)
  }
}

// Even the whole supply, stretched as far as it goes, can't reach around the planet.
proof fn leaves_some_sea(crust: Crust, index: Int) {
  require 0 <= index < crust.continents.size
  claim crust.continents[index].east() < crust.continents[index].west + circumference

  all_present(crust, crust.continents, crust.continents.flat_map(land => land.ids()))
  none_outnumbers_all(crust.continents)
}

proof fn none_outnumbers_all(lands: [Continent]) {
  claim every one in lands { one.blocks.size <= lands.flat_map(land => land.ids()).size }

  if lands.size > 0 { none_outnumbers_all(lands[..lands.size - 1]) }
}

pub fn Crust.new() -> Crust {
  Crust { continents: [], tray: List.filled_by(supply, id => id) }
}

// The names that are still taken once these have been freed.
fn Crust.names_except(self, freed: [Text]) -> List<Text> {
  claim every land in @continents { result.has(land.name) == not freed.has(land.name) }

  @continents.map(land => land.name).filter(name => not freed.has(name))
}

fn Crust.from_tray(self, west: Position, size: Int) -> Continent {
  Continent.new(west, @tray[..size].map(id => Block { id }), @names_except([]))
}

// The continent of up to this many blocks that the tray could make, in the open sea nearest to a
// position. It's none if the tray is empty or no sea is wide enough.
pub fn Crust.landing_near(self, middle: Position, most_blocks: Size) -> Continent? {
  claim if result is some(new) {
    new == @from_tray(new.west, min(most_blocks, @tray.size))
      and every land in @continents { land.is_clear_of(new) }
  }

  // If there's room anywhere, it lands, and there's no room that's nearer.
  spec meters = min(most_blocks, @tray.size) * usual_width
  claim every west: Position {
    if meters > 0 and @has_room(west, meters) {
      result is some(new)
        and distance(new.west + meters / 2, middle) <= distance(west + meters / 2, middle)
    }
  }

  size = min(most_blocks, @tray.size)
  if size == 0 { return none }

  width = size * usual_width
  west = try @room_near(wrap(middle - width / 2), width)
  @from_tray(west, size)
}

// The nearest room is where it's wanted, or else right against a coast.
fn Crust.room_near(self, wanted: Position, width: Int) -> Position? {
  require 0 < width <= circumference
  claim if result is some(found) { @has_room(found, width) }
  claim every west: Position {
    if @has_room(west, width) {
      result is some(found) and distance(found, wanted) <= distance(west, wanted)
    }
  }

  places = [wanted]
    + @continents.map(land => wrap(land.west + land.width()))
    + @continents.map(land => wrap(land.west - width))
  free = places.filter(west => {
    not @continents.any(land => land.covers(west) or wrap(land.west - west) < width)
  })

  prove every west: Position {
    if @has_room(west, width) {
      any place in free { distance(place, wanted) <= distance(west, wanted) }
    }
  } by {
    if @has_room(west, width) { slides_to_a_place(self, places, wanted, width, west) }
  }

  free.min_by(west => continent.offset(wanted, west).abs())
}

// From any room, a continent can slide nearer until it's where it's wanted, or against a coast.
proof fn slides_to_a_place(
  crust: Crust,
  places: [Position],
  wanted: Position,
  width: Int,
  west: Position,
) {
  require 0 < width <= circumference and crust.has_room(west, width) and places.has(wanted)
  require every land in crust.continents {
    places.has(land.east() % circumference) and places.has(wrap(land.west - width))
  }

  claim any place in places {
    crust.has_room(place, width) and distance(place, wanted) <= distance(west, wanted)
  }

  decreases distance(west, wanted)

  if not places.has(west) {
    nearer = wrap(if continent.offset(west, wanted) > 0 { west + 1 } else { west - 1 })
    slides_to_a_place(crust, places, wanted, width, nearer)
  }
}

// Makes a continent from the first blocks in the tray.
pub fn Crust.drop(edit self, west: Position, size: Int) {
  require 0 < size <= @tray.size
  claim @tray == (old @tray)[size..]
  claim @continents.size == old @continents.size + 1
  claim every k, land in old @continents { @continents[k] == land }
  claim @continents[@continents.size - 1] == (old self).from_tray(west, size)

  @continents.push(@from_tray(west, size))
  @tray.remove_range(0, size)
}

// Puts a whole continent back in the tray.
pub fn Crust.lift(edit self, index: Int) {
  require 0 <= index < @continents.size
  claim @tray == old @tray + (old @continents)[index].ids()
  claim @continents == (old @continents).without(index)

  @tray.append(@continents.remove(index).ids())
}

pub fn Crust.rename(edit self, index: Int, name: Str) {
  require 0 <= index < @continents.size
  proved require every k, other in @continents { k == index or other.name != name }
  claim @is_renamed_from(old self, index) and @continents[index].name == name

  @continents[index].name = name
}

pub fn Crust.drift(edit self, currents: Currents) {
  // Drifting and piling up never take a continent apart, or rename it.
  claim @continents.size == old @continents.size and @tray == old @tray
  claim every k, land in old @continents { @continents[k].ids() == land.ids() }
  claim every k, land in old @continents { @continents[k].name == land.name }
  claim @keeps_seams_of(old self)

  for k in 0..@continents.size {
    var moved = @continents[k]
    moved.drift(currents)
    @continents[k] = @held_in_line(k, moved)
  }
}

// Continents can't pass through each other, so one that moves stops short of the west coasts on
// either side of its own. That matters only for an island in a very fast current.
fn Crust.held_in_line(self, index: Int, take moved: Continent) -> Continent {
  require 0 <= index < @continents.size
  claim result.blocks == old moved.blocks and result.name == old moved.name

  from = @continents[index].west
  var shift = continent.offset(from, moved.west)
  for k, other in @continents {
    ahead = wrap(other.west - from)
    if k != index { shift = shift.clamp(ahead - circumference + 1, ahead - 1) }
  }

  Continent { ..moved, west: wrap(from + shift) }
}

fn Crust.seas_beside(self, land: Continent) -> Seas {
  claim every other in @continents { result.end_by(land, other) }

  var seas = Seas { to_west: circumference, to_east: circumference }
  for k, other in @continents {
    invariant seas.to_west >= 0 and seas.to_east >= 0
    invariant every earlier in @continents[..k] { seas.end_by(land, earlier) }

    seas.to_west = min(seas.to_west, wrap(land.west - other.west - other.width()))
    seas.to_east = min(seas.to_east, wrap(other.west - land.west - land.width()))
  }

  seas
}

// Splits a continent if the currents pull harder than its strength, and returns the seam that tore.
// The western part keeps its place in the list, and the eastern part goes at the end.
pub fn Crust.rift(edit self, index: Int, currents: Currents, toughness: Toughness) -> Int? {
  require 0 <= index < @continents.size
  spec whole = (old @continents)[index]
  claim if result is some(seam) { whole.is_overloaded(seam, currents, toughness) }
  claim if result is some(seam) {
    sides =
      whole.split_at(seam, (old self).seas_beside(whole), (old self).names_except([whole.name]))
    @continents == (old @continents).with_item_at(index, sides.0) + [sides.1]
  }

  claim if result is none {
    @continents == old @continents
      and every seam in 1..whole.blocks.size { not whole.is_overloaded(seam, currents, toughness) }
  }

  claim @tray == old @tray

  // A tear never pushes either of its sides into another continent.
  claim if (old self).lies_apart() { @lies_apart() }

  // A continent that's only being carried along never tears, however fast it goes.
  claim if currents.all(speed => speed == currents[0]) { result is none }

  torn = try @continents[index].failing_seam(currents, toughness)
  prove if currents.all(speed => speed == currents[0]) {
    continent.pull_at(whole.currents_under(currents), torn) == 0
  } by {
    continent.even_drags_pull_nothing(whole.currents_under(currents), currents[0], torn)
  }

  proof leaves_some_sea(self, index)
  taken = @names_except([@continents[index].name])
  (western, eastern) = @continents[index].split_at(torn, @seas_beside(@continents[index]), taken)
  @continents[index] = western
  @continents.push(eastern)
  torn
}

// Makes one continent of two that have met.
pub fn Crust.weld(edit self, western: Int, eastern: Int) {
  require 0 <= western < @continents.size and 0 <= eastern < @continents.size
  require western != eastern
  spec before = old @continents
  spec others = (old self).names_except([before[western].name, before[eastern].name])
  spec joined = (old self).held_in_line(western, before[western].joined_to(before[eastern], others))
  claim @continents == before.with_item_at(western, joined).without(eastern)
  claim @tray == old @tray
  claim @keeps_seams_of(old self)

  taken = @names_except([@continents[western].name, @continents[eastern].name])
  @continents[western] =
    @held_in_line(western, @continents[western].joined_to(@continents[eastern], taken))
  @continents.remove(eastern)
}

// A continent that has run into another, and that other, which is the next to its east.
pub fn Crust.find_collision(self) -> (Int, Int)? {
  claim (result is none) == @lies_apart()
  claim if result is some((west, east)) {
    west != east and @continents[west].lies_over(@continents[east].west)
  }

  for western, land in @continents {
    invariant every j in 0..western {
      every k, other in @continents { j == k or not @continents[j].lies_over(other.west) }
    }

    eastern = @next_to_east(western) else continue
    if land.covers(@continents[eastern].west) { return (western, eastern) }
  }

  none
}

// The continent whose west coast comes next after this one's, unless it's alone.
fn Crust.next_to_east(self, index: Int) -> Int? {
  require 0 <= index < @continents.size
  spec from = @continents[index].west
  claim (result is none) == (@continents.size == 1)
  claim if result is some(next) {
    next != index and every k, other in @continents {
      k == index or wrap(@continents[next].west - from) <= wrap(other.west - from)
    }
  }

  var nearest: Int? = none, least = circumference
  for k, other in @continents {
    invariant if nearest is some(found) {
      0 <= found < k and found != index and least == wrap(@continents[found].west - from)
    } else {
      least == circumference
    }

    invariant every j in 0..k { j == index or least <= wrap(@continents[j].west - from) }

    ahead = wrap(other.west - @continents[index].west)
    if k != index and ahead < least { (nearest, least) = (k, ahead) }
  }

  nearest
}
