// Where every block of crust has been, for the last billion years.
import ./block { BlockId, Width, supply }
import ./continent { Position }
import ./crust { Crust }

pub const steps_per_record = 25

// This many records span 10,000 steps.
pub const records_kept = 401

// A block is new if it has come from the tray since the record before.
pub data Spot { west: Position, width: Width, is_new: Bool = false }

// Each block's spot, by its id. A block in the tray has none.
pub type Record = List<Spot?>

// Records are numbered from 0, and `count` includes those that have been forgotten. A record never
// changes, so the copies of a planet that the timeline keeps can share it.
pub type History {
  kept: List<Frozen<Record>> = [],
  pub readonly count: Int = 0,
  dropped_since_record: Set<BlockId> = Set(),
}

pub fn History.new() -> History { History {} }

pub fn History.note_drop(edit self, ids: [BlockId]) {
  for id in ids { @dropped_since_record.add(id) }
}

// The record that would be added now.
pub fn History.survey(self, crust: Crust) -> Record {
  var record: Record = List.filled(supply, none)
  for land in crust.continents {
    for k, west in land.edges() {
      each = land.blocks[k]
      record[each.id] = Spot { west, width: each.width, is_new: @dropped_since_record.has(each.id) }
    }
  }

  record
}

pub fn History.add(edit self, crust: Crust) {
  @kept.push(Frozen.of(@survey(crust)))
  @dropped_since_record = Set()
  @count += 1
  if @kept.size > records_kept { @kept.remove(0) }
}

pub fn History.oldest(self) -> Int { @count - @kept.size }

pub fn History.record(self, number: Int) -> read Record {
  require @oldest() <= number < @count

  @kept[number - @oldest()]
}

test "records keep their numbers as the oldest are forgotten" {
  var crust = Crust.new(), history = History.new()
  crust.drop(0, 2)
  for _ in 0..records_kept + 3 {
    history.add(crust)
    crust.drift(List.filled(256, 1000))
  }

  expect history.oldest() == 3
  expect history.record(7)[1] == Spot { west: 167_000, width: 160_000 }
  expect history.record(7)[2] is none
}
