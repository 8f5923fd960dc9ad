// Names and colors. Each block keeps its homeland's color for good, so it can be followed through
// every collision and rift.
import ./block { BlockId }
import ./planet { continent_size }

pub table Homeland | head: Str | tail: Str | color: u32 {
  laurentia        | "Lauren"  | "rentia"  | 0xf2c14e
  baltica          | "Balti"   | "tica"    | 0x6fd08c
  amazonia         | "Ama"     | "zonia"   | 0xff8468
  siberia          | "Sibe"    | "beria"   | 0xb59aff
  kalahari         | "Kala"    | "hari"    | 0x4fd6cf
  pilbara          | "Pil"     | "bara"    | 0xff8fc7
  avalonia         | "Ava"     | "lonia"   | 0xc9e65a
  cimmeria         | "Cim"     | "meria"   | 0x74b4ff
  zealandia        | "Zea"     | "landia"  | 0xf0dfc0
  yilgarn          | "Yil"     | "garn"    | 0xff9f38
}

pub fn homeland_of(id: BlockId) -> Homeland { Homeland.all[id / continent_size] }

fn Homeland.title(self) -> Text { @name.first_bytes(1).upper_ascii() + @name[1..] }

// A continent of several homelands blends the names at its two ends, leaving out any slivers.
pub fn name_of(ids: [BlockId]) -> Text {
  require ids.size > 0

  homelands = ids.map(homeland_of)
  sizable = homelands.filter(home => homelands.count(other => other == home) > continent_size / 4)
  named = if sizable.is_empty() { homelands } else { sizable }
  (western, eastern) = (named[0], named[named.size - 1])
  if western != eastern { return "{western.head}{eastern.tail}" }

  "{part_name(ids.filter(id => homeland_of(id) == western))}{western.title()}"
}

// Which part of their homeland these blocks are, unless they're most of it.
fn part_name(ids: [BlockId]) -> Str {
  if ids.size >= continent_size * 3 / 4 { return "" }
  middle = ids.sum(id => id % continent_size) / ids.size
  if middle < continent_size / 2 { "West " } else { "East " }
}

// A name that's taken gets the lowest free number after it, from 2.
pub fn first_free(plain: Str, taken: [Text]) -> Text {
  claim terminates
  claim not taken.has(result)
  claim if not taken.has(plain) { result == plain }
  claim if taken.has(plain) {
    any number: Int {
      number >= 2
        and result == "{plain} {number}"
        and every lower in 2..number { taken.has("{plain} {lower}") }
    }
  }

  if not taken.has(plain) { return plain }

  var number = 2
  while taken.has("{plain} {number}") {
    // Each try passes one of the names that are taken.
    decreases taken.count(name => any later: Int { later >= number and name == "{plain} {later}" })

    number += 1
  }

  "{plain} {number}"
}

test "a name that's taken gets the lowest number that's free" {
  expect first_free("Baltica", ["Baltica 2", "West Baltica"]) == "Baltica"
  expect first_free("Baltica", ["Baltica 3", "Baltica"]) == "Baltica 2"
  expect first_free("Baltica", ["Baltica 3", "Baltica 5", "Baltica", "Baltica 2"]) == "Baltica 4"
}

test "a continent is named for the homelands that it's made of" {
  ids = List.filled_by(block.supply, id => BlockId(id))
  expect name_of(ids[16..32]) == "Baltica"
  expect name_of(ids[14..33]) == "Baltica"
  expect name_of(ids[0..48]) == "Laurenzonia"
  expect name_of(ids[16..23]) == "West Baltica"
  expect name_of(ids[159..]) == "East Yilgarn"
}
