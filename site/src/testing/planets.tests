// The torch works while time is paused, so pupils can heat a great deal of rock between two steps.
// That drives currents several times as fast as any core.
import math { tau }
import ../rules/mesh { Place }
import ../rules/planet { Planet }

// Torches the whole depth of the mantle, between two places that are in hundredths of a turn.
pub fn sweep_torch(edit planet: Planet, from: Int, to: Int) {
  for hundredths in from..to {
    for radius in [0.64, 0.73, 0.82, 0.91] {
      planet.warm(Place { radius, angle: F64(hundredths) / 100.0 * tau }, 0.3)
    }
  }
}
