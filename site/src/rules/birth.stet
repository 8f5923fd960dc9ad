// A first sketch of a planet's mantle, which a few seconds of convection turn into a natural one.
import random
import ./heat { Heat, Units, units_per_degree }
import ./mesh { Place }

// The page opens on this planet, which has a collision and a rift in its first minute.
pub const first_seed = 4

const plume_count = 6.0

pub fn young_mantle(seed: Int) -> Heat {
  var rng = random.new(seed)
  phases = List.filled_by(4, _ => rng.float() * 100.0)
  Heat.new(List.filled_by(mesh.cell_count, cell => sketch(mesh.middle_of(cell), phases)))
}

// A hot floor and a cold roof, with warm and cool columns spaced unevenly between them.
fn sketch(place: Place, phases: [F64]) -> Units {
  uneven = (place.angle + phases[0]).sin() + (2.0 * place.angle + phases[1]).sin() * 0.8
  lean = (3.0 * place.angle + phases[2]).sin() * place.radius * 0.5
  wave = (plume_count * place.angle + uneven + lean + phases[3]).sin()
  floor = ((mesh.core_radius - place.radius) / 0.017).exp()
  roof = ((place.radius - 1.0) / 0.017).exp()
  degrees = (2350.0 + 1650.0 * floor + 400.0 * wave.powi(31)) * (1.0 - roof)
  degrees.to_int_clamped(0, 5000) * units_per_degree
}
