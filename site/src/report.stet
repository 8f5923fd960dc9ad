// The figures and words that the panels show, worked out from the planet.
import fields
import ./rules/atlas { Homeland }
import ./rules/block { BlockId }
import ./rules/continent { Continent, Identity }
import ./rules/crust { times_in }
import ./rules/heat { Ledger }
import ./rules/planet { Planet, Settings }

// Some blocks in a row that come from the same homeland.
pub data Stripe { homeland: Homeland, blocks: Int }

pub fn stripes_of(ids: [BlockId]) -> List<Stripe> {
  var stripes = List<Stripe>()
  for id in ids {
    homeland = atlas.homeland_of(id)
    if stripes.last()?.homeland != homeland { stripes.push(Stripe { homeland, blocks: 0 }) }
    stripes[stripes.size - 1].blocks += 1
  }

  stripes
}

// `strain` is the pull at its most loaded seam, as a percentage of that seam's strength.
pub data Landmass { ids: List<BlockId>, name: Text, blocks: Int, thickest_km: Int, strain: Int }
pub Landmass is fields.Fields

pub fn Landmass.identity(self) -> Identity { Identity { name: @name, ids: @ids } }

pub data Report {
  mean_degrees: Int,
  landmasses: List<Landmass>,
  afloat: List<BlockId>,
  tray: List<BlockId>,
  ledger: Ledger,
  in_mantle: Int,
}

pub fn Report.new(planet: Planet, settings: Settings) -> Report {
  // The heat that the class sees is the planet's own, line for line, and adds up exactly.
  claim result.ledger == planet.heat.ledger and result.in_mantle == planet.heat.cells.sum()
  claim result.in_mantle + result.ledger.to_space
    == result.ledger.at_start
      + result.ledger.from_core
      + result.ledger.from_decay
      + result.ledger.from_pupils

  // The crust that it sees comes to 160 blocks, with each one shown once, in its true place.
  claim result.afloat.size + result.tray.size == 160
  claim every id in 0..160 { times_in(result.afloat, id) + times_in(result.tray, id) == 1 }
  claim result.tray == planet.crust.tray
  claim result.landmasses.size == planet.crust.continents.size
  claim result.landmasses.sum(land => land.blocks) == result.afloat.size

  // No two rows of the table have the same name.
  claim every j, one in result.landmasses {
    every k, other in result.landmasses { j == k or one.name != other.name }
  }

  continents = planet.crust.continents.sorted_by(land => (-land.blocks.size, land.blocks[0].id))
  afloat = continents.flat_map(land => land.ids())
  proof crust.all_present(planet.crust, continents, afloat)
  landmasses = continents.map(land => landmass(land, planet, settings))
  Report {
    mean_degrees: planet.mean_degrees(),
    landmasses,
    afloat,
    tray: planet.crust.tray,
    ledger: planet.heat.ledger,
    in_mantle: planet.heat.in_mantle(),
  }
}

fn landmass(land: Continent, planet: Planet, settings: Settings) -> Landmass {
  claim result.blocks == land.blocks.size and result.name == land.name
  claim result.identity() == land.identity()

  percents = land.loads(planet.currents, settings.toughness)
    .map(load => (load * 100.0).to_int_clamped(0, 100))
  Landmass {
    ids: land.ids(),
    name: land.name,
    blocks: land.blocks.size,
    thickest_km: (land.blocks.map(each => each.thickness()).max() else 0) / 1000,
    strain: percents.max() else 0,
  }
}

test "the first report lists the continents from the largest down" {
  report = Report.new(Planet.new(4), Settings {})
  expect report.landmasses.map(land => "{land.name} {land.blocks} {land.thickest_km}")
    == ["Laurenzonia 48 35", "Siberia 16 35", "Kalahari 16 35", "Pilbara 16 35"]
  expect report.afloat.size == 96 and report.tray.size == 64
}

test "stripes follow the order of the blocks" {
  expect stripes_of([14, 15, 16, 0]).map(stripe => "{stripe.homeland.name} {stripe.blocks}")
    == ["laurentia 2", "baltica 1", "laurentia 1"]
}
