// The fast Hartley transform, which takes a ring of values apart into waves. It's the Fourier
// transform for real numbers, and doing it twice gives back the values, times their count.
import ./mesh { sector_angle, sectors }

const cosines: List<F64> = List.filled_by(sectors, k => (F64(k) * sector_angle).cos())
const sines: List<F64> = List.filled_by(sectors, k => (F64(k) * sector_angle).sin())
const partners: List<Int> = List.filled_by(sectors, k => with_bits_reversed(k))

fn with_bits_reversed(index: Int) -> Int {
  var reversed = 0, bit = 1
  while bit < sectors {
    reversed = reversed * 2 + index / bit % 2
    bit *= 2
  }

  reversed
}

// Transforms one ring in place, in a list that has its rings one after another.
pub fn transform(edit rings: List<F64>, ring: Int) {
  first = ring * sectors
  for k, partner in partners {
    if k < partner { rings.swap(first + k, first + partner) }
  }

  var half = 1
  while half < sectors {
    for run in 0..sectors / (2 * half) { merge_halves(edit rings, first + run * 2 * half, half) }
    half *= 2
  }
}

// Makes one transform out of two that lie side by side.
inline fn merge_halves(edit values: List<F64>, low: Int, half: Int) {
  high = low + half
  butterfly(edit values, low, high, values[high])
  if half == 1 { return }

  (quarter, stride) = (half / 2, sectors / (2 * half))
  butterfly(edit values, low + quarter, high + quarter, values[high + quarter])
  for k in 1..quarter {
    (cosine, sine) = (cosines[k * stride], sines[k * stride])
    (value, mirrored) = (values[high + k], values[high + half - k])
    butterfly(edit values, low + k, high + k, value * cosine + mirrored * sine)
    butterfly(edit values, high - k, high + half - k, value * sine - mirrored * cosine)
  }
}

inline fn butterfly(edit values: List<F64>, low: Int, high: Int, turned: F64) {
  value = values[low]
  values[low] = value + turned
  values[high] = value - turned
}

test "it agrees with the definition, and leaves other rings alone" {
  before = List.filled_by(2 * sectors, k => F64(k * k % 17))
  var after = copy before
  transform(edit after, 1)

  expect after[..sectors] == before[..sectors]
  for wave in 0..sectors {
    var sum = 0.0
    for k in 0..sectors {
      angle = F64(wave * k) * sector_angle
      sum += before[sectors + k] * (angle.cos() + angle.sin())
    }

    expect (after[sectors + wave] - sum).abs() < 1e-8
  }
}
