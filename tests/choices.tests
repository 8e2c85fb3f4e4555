// The seeds are fixed, and each tolerance is about four standard errors.

import bandit { Bandit, Evidence, OptionId, Outcome, Policy }
import random
import ./helpers { expires_3h_closes_5h, start }

// Whether the choices follow one another, or each is the first since the bandit was left.
type Choices = in_a_row | each_the_first

// Returns how often an option is chosen when nothing more is reported.
fn share(options: Bandit<Text>, id: OptionId, now: Moment, choices: Choices = :in_a_row) -> F64 {
  var chooser = copy options, rng = random.new(2), times = 0
  for _ in 0..10_000 {
    if choices == :each_the_first { chooser = copy options }
    if chooser.choose(edit rng, now).id == id { times += 1 }
  }

  F64(times) / 10_000.0
}

// Returns a bandit with an option that had these outcomes at the start, and an untried one.
fn tried_and_untried(
  outcomes: [Outcome],
  prior: Evidence = Evidence {},
) -> (Bandit<Text>, OptionId) {
  var options = Bandit<Text>.new(expires_3h_closes_5h), rng = random.new(1)
  tried = options.add("tried", prior)
  for outcome in outcomes {
    options.report(options.choose(edit rng, start).ticket, outcome, start)
  }

  _ = options.add("untried")
  (options, tried)
}

fn some_of_each(successes: Size, failures: Size) -> List<Outcome> {
  List.filled(successes, Outcome.success) + List.filled(failures, Outcome.failure)
}

// An untried option's rate is uniform, so another beats it as often as its own mean rate, which is
// (successes + 1) / (outcomes + 2).
test "an option is chosen as often as it's likely to be the best" {
  (successes, failures) = each((0, 0), (1, 0), (0, 3), (7, 1), (20, 60))
  outcomes = some_of_each(successes, failures)
  (options, tried) = tried_and_untried(outcomes)
  expect share(options, tried, start).is_near(F64(successes + 1) / F64(outcomes.size + 2), 0.02)
}

test "old evidence fades, until the option is as good as untried" {
  (options, tried) = tried_and_untried(List.filled(8, Outcome.failure))
  (age, expected) = each((0s, 1.0 / 10.0), (2h, 1.0 / 4.0), (100h, 1.0 / 2.0))
  expect share(options, tried, start + age).is_near(expected, 0.02)
}

test "the first choice after a quiet spell sees how the evidence has faded" {
  (options, tried) = tried_and_untried(List.filled(8, Outcome.failure))
  expect share(options, tried, start + 2h, :each_the_first).is_near(1.0 / 4.0, 0.02)
}

test "the first choice after a quiet spell sees the tickets that have expired" {
  (outcome, once_expired) = each((Outcome.failure, 0.1), (Outcome.success, 0.9))
  policy = Policy { ..expires_3h_closes_5h, unanswered: :counted_as(outcome), half_life: none }
  var options = Bandit<Text>.new(policy), rng = random.new(1)
  silent = options.add("silent")
  for _ in 0..8 { _ = options.choose(edit rng, start) }
  _ = options.add("untried")
  (age, expected) = each((3h - 1us, 0.5), (3h, once_expired))
  expect share(options, silent, start + age, :each_the_first).is_near(expected, 0.02)
}

test "pending tickets don't count against an option" {
  var options = Bandit<Text>.new(expires_3h_closes_5h), rng = random.new(1)
  waiting = options.add("waiting")
  for _ in 0..500 { _ = options.choose(edit rng, start) }
  _ = options.add("untried")
  expect share(options, waiting, start).is_near(0.5, 0.02)
}

test "a prior counts as evidence that never fades" {
  var options = Bandit<Text>.new(expires_3h_closes_5h)
  doubted = options.add("doubted", Evidence { successes: 1.0, failures: 7.0 })
  _ = options.add("untried")
  expect share(options, doubted, start + each(0s, 100h)).is_near(0.2, 0.02)
}

test "a prior is added to the record, and is what's left when that has faded" {
  prior = Evidence { successes: 3.0, failures: 5.0 }
  (successes, failures, age, expected) = each(
    (4, 0, 0s, 8.0 / 14.0),
    (0, 4, 0s, 4.0 / 14.0),
    (8, 2, 0s, 12.0 / 20.0),
    (8, 2, 1h, 8.0 / 15.0),
    (8, 2, 100h, 4.0 / 10.0),
  )

  (options, tried) = tried_and_untried(some_of_each(successes, failures), prior)
  expect share(options, tried, start + age).is_near(expected, 0.02)
}

test "an option that joins late has its prior too" {
  var (options, tried) = tried_and_untried(some_of_each(2, 2))
  _ = options.retire(tried)
  doubted = options.add("doubted", Evidence { successes: 1.0, failures: 7.0 })
  expect share(options, doubted, start).is_near(0.2, 0.02)
}

test "the largest prior can still be drawn from, with a record on top" {
  prior = Evidence { successes: F64.max_value(), failures: F64.max_value() }
  (options, tried) = tried_and_untried(some_of_each(2, 2), prior)
  expect share(options, tried, start).is_near(0.5, 0.02)
}

test "a long record counts in full" {
  (options, tried) = tried_and_untried(some_of_each(30_000, 10_000))
  expect share(options, tried, start).is_near(0.75, 0.02)
}

// Rates this small are nearly exponential, so the first is the higher with a chance of 3 in 4.
test "rates of a few in a million are told apart" {
  var options = Bandit<Text>.new(expires_3h_closes_5h)
  better = options.add("better", Evidence { failures: 1e6 })
  _ = options.add("worse", Evidence { failures: 3e6 })
  expect share(options, better, start).is_near(0.75, 0.02)
}

test "the best of many options is found wherever it stands" {
  best = each(0, 500, 999)
  var options = Bandit<Int>.new(expires_3h_closes_5h), rng = random.new(1)
  for n in 0..1000 {
    _ = options.add(n, Evidence { failures: if n == best { 0.0 } else { 1e9 } })
  }

  expect options.choose(edit rng, start).option == best
}

test "choose and choose_id make the same choices, and leave the generator in the same state" {
  var (copying, _) = tried_and_untried(some_of_each(1, 1)), rng = random.new(1)
  var by_id = copy copying, same_rng = copy rng
  for _ in 0..50 {
    choice = copying.choose(edit rng, start)
    expect by_id.choose_id(edit same_rng, start) == (choice.id, choice.ticket)
  }

  expect rng.next() == same_rng.next()
}

// The largest of Beta(a, 1) draws is each one's with a chance of its a over their sum.
test "every option takes part in the draw, after another retires" {
  var options = Bandit<Text>.new(expires_3h_closes_5h)
  retired = options.add("retired")
  ids = List.filled_by(4, n => options.add("option {n}", Evidence { successes: F64(n) }))
  _ = options.retire(retired)
  n = each(0..4)
  expect share(options, ids[n], start).is_near(F64(n + 1) / 10.0, 0.02)
}
