// Makes the random draws that Thompson sampling needs.

import random { Rng }

// A parameter of a beta or gamma distribution. The method below doesn't work for those under 1.
pub type Shape = F64 where it.is_finite() and it >= 1.0

// Returns a number from 0 to 1, from the beta distribution whose mean is a / (a + b).
pub fn beta(edit rng: Rng, a: Shape, b: Shape) -> F64 {
  tested claim 0.0 <= result <= 1.0

  x = gamma(edit rng, a)
  y = gamma(edit rng, b)

  // This is x / (x + y), without a sum that could overflow.
  1.0 / (1.0 + y / x)
}

// The rejection method of Marsaglia and Tsang, with the names from their paper, "A Simple Method
// for Generating Gamma Variables" (2000). Each pass succeeds over 95% of the time.
fn gamma(edit rng: Rng, shape: Shape) -> F64 {
  d = shape - 1.0 / 3.0
  c = 1.0 / (3.0 * d.sqrt())
  loop {
    x = rng.normal()
    v = (1.0 + c * x).powi(3)
    if v <= 0.0 { continue }

    // The first test is a shortcut that usually saves the logarithms.
    u = rng.float()
    if u < 1.0 - 0.0331 * x.powi(4) or u.ln() < 0.5 * x * x + d * (1.0 - v + v.ln()) {
      return d * v
    }
  }
}

// Returns the position of the highest rate, or none if there are no rates. If several tie for it,
// each is equally likely. Draws from large shapes often round to the same rate.
pub fn pick_highest(edit rng: Rng, rates: [F64]) -> Size? {
  claim (result is none) == rates.is_empty()
  claim if result is some(found) {
    found < rates.size and every rate in rates { not (rate > rates[found]) }
  }

  if rates.is_empty() { return none }
  var best: Size = 0, tied = 1
  for turn in 1..rates.size {
    if rates[turn] > rates[best] {
      best = turn
      tied = 1
    } else if rates[turn] == rates[best] {
      tied += 1
      if rng.below(tied) == 0 { best = turn }
    }
  }

  best
}
