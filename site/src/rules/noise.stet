// Chance that repeats exactly, so that the same twigs always grow the same terraces.
import ./point { ease, mix }

pub type Roll = Int where 0 <= it < 1024

// A number that looks random, but depends only on `a` and `b`.
pub fn roll(a: Int, b: Int) -> Roll {
  seed = u32.wrap(a) *% 374_761_393 +% u32.wrap(b) *% 668_265_263
  stirred = (seed ^ (seed >> 13)) *% 1_274_126_177
  Int((stirred ^ (stirred >> 16)) & 1023)
}

// The same, as a fraction from 0 to 1.
pub fn fraction(a: Int, b: Int) -> F64 { F64(roll(a, b)) / 1023.0 }

// Smooth bumps between -1 and 1, about one unit apart.
pub fn bumps(x: F64, y: F64) -> F64 {
  (column, row) = (x.floor().to_int_clamped(-9999, 9999), y.floor().to_int_clamped(-9999, 9999))
  across = ease(x - F64(column), 0.0, 1.0)
  upper = mix(fraction(column, row), fraction(column + 1, row), across)
  lower = mix(fraction(column, row + 1), fraction(column + 1, row + 1), across)
  mix(upper, lower, ease(y - F64(row), 0.0, 1.0)) * 2.0 - 1.0
}

test "rolls are spread evenly" {
  var quarters = [0; 4]
  for turn in 0..4000 { quarters[roll(turn % 50, turn / 50) / 256] += 1 }
  expect quarters.all(count => 900 < count < 1100)
}
