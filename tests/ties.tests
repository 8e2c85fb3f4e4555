// With enough evidence, different draws round to the same rate.

import bandit { Bandit, Evidence }
import random
import ./helpers { expires_3h_closes_5h, start }

// Checks that options with the same prior get equal shares, to within six standard errors.
fn expect_equal_shares(count: Size, prior: Evidence) {
  var options = Bandit<Int>.new(expires_3h_closes_5h)
  var rng = random.new(1)
  var times = List.filled(count, 0)
  for n in 0..count { _ = options.add(n, prior) }
  for _ in 0..1000 { times[options.choose(edit rng, start).option] += 1 }
  fair = 1.0 / F64(count)
  tolerance = 6.0 * (fair * (1.0 - fair) / 1000.0).sqrt()
  for chosen in times { expect (F64(chosen) / 1000.0).is_near(fair, tolerance) }
}

test "two options that are both sure to succeed share the choices" {
  expect_equal_shares(2, Evidence { successes: 1e18 })
}

type OptionCount = Int where 2 <= it <= 5
type Exponent = Int where -1 <= it <= 308

test "options with the same evidence get equal shares, however much of it there is" (
  count: OptionCount,
  successes: Exponent,
  failures: Exponent,
) {
  prior = Evidence { successes: 10.0.powi(successes), failures: 10.0.powi(failures) }
  expect_equal_shares(count, prior)
}
