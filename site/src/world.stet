// A planet with its settings, and the moves that change them. Nothing else does, so the same moves
// from the same world always have the same outcome.
import ./hand { Tool }
import ./rules/continent { Identity }
import ./rules/mesh { Place }
import ./rules/planet { Event, Planet, Settings }

pub type Move =
  | step
  | adjust(Settings)
  | press(Tool, Place)
  | hold(Tool, Place, seconds: F64)
  | rename(Identity, typed: Text)

// `moves_made` counts from the planet's birth.
pub data World { planet: Planet, settings: Settings, moves_made: Int = 0 }

// Returns the rifts and collisions that came of it. A drop, a lift or a name may be refused.
pub fn World.make(edit self, move: Move) -> List<Event> {
  claim if fails { identical(self, old self) } else { @moves_made == old @moves_made + 1 }
  claim @planet.steps == old @planet.steps + if move is :step { 1 } else { 0 }

  var happened = List<Event>()
  match move {
    :step => happened = @planet.step(@settings)
    :adjust(settings) => @settings = settings
    :press(tool, place) => hand.press(edit @planet, tool, place)
    :hold(tool, place, seconds) => hand.hold(edit @planet, tool, place, seconds)
    :rename(which, typed) => @planet.rename_continent(which, typed)
  }

  @moves_made += 1
  happened
}

// The world that a move leads to, or none if it's refused.
pub fn World.after(self, move: Move) -> World? {
  var next = copy self
  _ = next.make(move) catch _ { return none }
  next
}
