// What a pupil's hand does to the planet with each tool.
import math { tau }
import ./rules/continent { Continent, Position, circumference }
import ./rules/mesh { Place }
import ./rules/planet { Planet }

pub table Tool | label: Str | hint: Str {
  heat         | "Heat"     | "Hold on the mantle to warm it. Can you tear a continent from below?"
  drop         | "Drop"     | "Click on a sea to drop in a new continent from the tray."
  lift         | "Lift"     | "Click on a continent to put it back in the tray."
  look         | "Look"     | "Scroll or pinch to zoom in, and drag to move around."
}

// What a press would act on.
pub type Aim = nothing | torch(Place) | landing(Continent) | lifting(Continent)

pub fn aim(planet: Planet, tool: Tool, place: Place) -> Aim {
  position = position_of(place)
  match tool {
    :look => :nothing
    :heat => :torch(in_mantle(place))
    :drop => :landing(planet.landing_near(position) else return :nothing)
    :lift => :lifting(
      planet.crust.continents.first_where(land => land.covers(position)) else return :nothing
    )
  }
}

// Even the quickest click gives enough heat to start a plume.
const click_seconds = 0.15

pub fn press(edit planet: Planet, tool: Tool, place: Place) {
  // Only the torch changes the heat, and it changes nothing else.
  claim if tool == :heat {
    is_only_warmed(old planet, planet)
  } else {
    planet.heat == old planet.heat
  }

  claim if tool == :look or fails { identical(planet, old planet) }

  match tool {
    :look => {}
    :heat => planet.warm(in_mantle(place), click_seconds)
    :drop => planet.drop_continent(position_of(place))
    :lift => planet.lift_continent(position_of(place))
  }
}

pub fn hold(edit planet: Planet, tool: Tool, place: Place, seconds: F64) {
  claim if tool == :heat {
    is_only_warmed(old planet, planet)
  } else {
    identical(planet, old planet)
  }

  if tool == :heat { planet.warm(in_mantle(place), seconds) }
}

spec fn is_only_warmed(before: Planet, after: Planet) -> Bool {
  after.heat.is_warmed_by_hand_from(before.heat) and after.crust == before.crust
}

// Pointing at the core or the sky warms the nearest rock.
fn in_mantle(place: Place) -> Place {
  Place { ..place, radius: place.radius.clamp(mesh.core_radius + 0.04, 0.92) }
}

fn position_of(place: Place) -> Position {
  continent.wrap((place.angle / tau * F64(circumference)).to_int() else panic("no such angle"))
}
