// Places in the picture. The planet's center is the origin, its radius is 1, and y runs down.
import math
import shading { Vec2, cos, fract, sin, vec2 }
import ../rules/continent { circumference }
import ../rules/mesh { Place }

pub const tau = F32(math.tau)

// `turn` goes clockwise from 0 at the top of the planet to 1.
pub data Polar { radius: F32, turn: F32 }

pub fn Polar.of(at: Vec2) -> Polar {
  Polar { radius: at.length(), turn: fract(at.x.atan2(-at.y) / tau) }
}

pub fn Polar.of_place(place: Place) -> Polar {
  Polar { radius: F32(place.radius), turn: F32(place.angle) / tau }
}

pub fn Polar.place(self) -> Place { Place { radius: F64(@radius), angle: F64(@turn * tau) } }

pub fn Polar.point(self) -> Vec2 { vec2(sin(@turn * tau), -cos(@turn * tau)) * @radius }

pub fn turn_of(meters: Int) -> F32 { F32(meters) / circumference }

test "a quarter turn is to the right of the planet" {
  expect (Polar { radius: 2, turn: 0.25 }.point() - vec2(2, 0)).length() < 1e-5
  expect (Polar.of(vec2(-2, 0)).turn - 0.75).abs() < 1e-5
}
