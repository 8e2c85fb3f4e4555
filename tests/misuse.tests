// What a caller is told when something is wrong.

import bandit { Bandit, Evidence, NoOptions, Policy, Refusal }
import sim
import tasks
import ./helpers { expires_3h_closes_5h }

expect "{NoOptions {}}" == "the bandit has no options to choose from"
expect "{Refusal.unknown}" == "this bandit didn't issue the ticket"
expect "{Refusal.expired}" == "the ticket has expired, and the policy refuses late reports"
expect "{Refusal.closed}" == "the ticket is closed, since it's older than the policy's close_after"

fn panics(work: concurrent fn() -> Bool) -> Bool {
  sim.allow_panics(2)
  _ = tasks.isolated(work) catch stop { return stop.reason is :panic }
  false
}

test "a policy's times have to be in range" {
  (expire_after, close_after, half_life, is_valid) = each(
    (1us, 1us, 1us, true),
    (0s, 1h, 1h, false),
    (-1h, 1h, 1h, false),
    (1h, 1h - 1us, 1h, false),
    (1h, 1h, 0s, false),
    (1h, 1h, -1h, false),
  )

  expect panics(() => {
    policy = Policy { ..expires_3h_closes_5h, expire_after, close_after, half_life }
    Bandit<Int>.new(policy).ids().is_empty()
  }) == not is_valid
}

test "a prior's weights have to be finite, and not negative" {
  (weight, is_valid) = each(
    (0.0, true),
    (F64.max_value(), true),
    (-0.5, false),
    (F64.infinity(), false),
    (0.0 / 0.0, false),
  )

  expect panics(() => Evidence { successes: weight }.successes == weight) == not is_valid
  expect panics(() => Evidence { failures: weight }.failures == weight) == not is_valid
}

test "an id that a bandit never gave has no standing, and retires nothing" {
  var colors = Bandit<Text>.new(expires_3h_closes_5h), sizes = Bandit<Int>.new(expires_3h_closes_5h)
  red = colors.add("red")
  _ = sizes.add(12)
  large = sizes.add(16)
  expect colors.retire(large) is none and colors.ids() == [red]
  expect panics(() => colors.standing(large).successes == 0)
}
