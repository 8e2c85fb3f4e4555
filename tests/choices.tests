// The seeds are fixed, and each tolerance is about four standard errors.

import bandit { Bandit, Evidence, OptionId, Outcome }
import random
import ./helpers { hourly, start }

// Returns how often an option is chosen when nothing more is reported.
fn share(take options: Bandit<Text>, id: OptionId, now: Moment) -> F64 {
  var rng = random.new(2), times = 0
  for _ in 0..10_000 {
    if options.choose(edit rng, now).id == id { times += 1 }
  }

  F64(times) / 10_000.0
}

// Returns a bandit with an option that had these outcomes at the start, and an untried one.
fn tried_and_untried(outcomes: [Outcome]) -> (Bandit<Text>, OptionId) {
  var options = Bandit<Text>.new(hourly), rng = random.new(1)
  tried = options.add("tried")
  for outcome in outcomes {
    options.report(options.choose(edit rng, start).ticket, outcome, start)
  }

  _ = options.add("untried")
  (options, tried)
}

// An untried option's rate is uniform, so another beats it as often as its own mean rate, which is
// (successes + 1) / (outcomes + 2).
test "an option is chosen as often as it's likely to be the best" {
  (successes, failures) = each((0, 0), (1, 0), (0, 3), (7, 1), (20, 60))
  outcomes = List.filled(successes, Outcome.success) + List.filled(failures, Outcome.failure)
  (options, tried) = tried_and_untried(outcomes)
  expect share(options, tried, start).is_near(F64(successes + 1) / F64(outcomes.size + 2), 0.02)
}

test "old evidence fades, until the option is as good as untried" {
  (options, tried) = tried_and_untried(List.filled(8, Outcome.failure))
  (age, expected) = each((0s, 1.0 / 10.0), (2h, 1.0 / 4.0), (100h, 1.0 / 2.0))
  expect share(options, tried, start + age).is_near(expected, 0.02)
}

test "pending tickets don't count against an option" {
  var options = Bandit<Text>.new(hourly), rng = random.new(1)
  waiting = options.add("waiting")
  for _ in 0..500 { _ = options.choose(edit rng, start) }
  _ = options.add("untried")
  expect share(options, waiting, start).is_near(0.5, 0.02)
}

test "a prior counts as evidence that never fades" {
  var options = Bandit<Text>.new(hourly)
  doubted = options.add("doubted", Evidence { successes: 1.0, failures: 7.0 })
  _ = options.add("untried")
  expect share(options, doubted, start + each(0s, 100h)).is_near(0.2, 0.02)
}

// The largest of Beta(a, 1) draws is each one's with a chance of its a over their sum.
test "every option takes part in the draw, after another retires" {
  var options = Bandit<Text>.new(hourly)
  retired = options.add("retired")
  ids = List.filled_by(4, n => options.add("option {n}", Evidence { successes: F64(n) }))
  _ = options.retire(retired)
  n = each(0..4)
  expect share(options, ids[n], start).is_near(F64(n + 1) / 10.0, 0.02)
}
