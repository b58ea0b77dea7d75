// Student's t distribution.
import math { pi }

// More degrees of freedom than this would narrow a margin by well under 1%, and take longer.
const max_degrees = 1000

// Returns the t that's exceeded, in either direction, with the given chance.
pub fn critical_value(chance: F64, degrees: Int) -> F64 {
  require 0.0 < chance < 1.0, degrees >= 1

  used = min(degrees, max_degrees)
  var low = 0.0, high = pi / 2.0
  for _ in 0..60 {
    middle = (low + high) / 2.0
    if 1.0 - chance_within(middle, used) > chance { low = middle } else { high = middle }
  }

  F64(used).sqrt() * high.tan()
}

// The chance that |t| is below sqrt(degrees) * tan(angle). Abramowitz and Stegun, 26.7.3 and 4.
fn chance_within(angle: F64, degrees: Int) -> F64 {
  is_odd = degrees % 2 == 1
  cosine = angle.cos()
  var sum = 0.0, term = if is_odd { cosine } else { 1.0 }
  for power in degrees % 2..degrees - 1 by 2 {
    sum += term
    term *= cosine * cosine * F64(power + 1) / F64(power + 2)
  }

  if is_odd { (angle + angle.sin() * sum) * 2.0 / pi } else { angle.sin() * sum }
}

test "it agrees with the published tables" {
  expect [1, 2, 3, 10, 29, 1000].map(degrees => critical_value(0.05, degrees).to_fixed(3))
    == ["12.706", "4.303", "3.182", "2.228", "2.045", "1.962"]
  expect critical_value(0.01, 5).to_fixed(3) == "4.032"
  expect critical_value(0.001, 120).to_fixed(3) == "3.373"
}
