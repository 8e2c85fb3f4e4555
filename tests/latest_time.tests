import bandit { Bandit, NoOptions, Ticket }
import random
import ./helpers { expires_10m_closes_1h, expires_3h_closes_5h, forever, start }

test "there's no latest time until one is given, and any time counts" {
  var colors = Bandit<Text>.new(expires_3h_closes_5h)
  _ = colors.retire(colors.add("red"))
  expect colors.latest_time() is none
  time = each(start - forever, start, start + forever)
  colors.advance(time)
  expect colors.latest_time() == time
}

test "a failed choice moves the latest time on, and a refused report or a stale call leaves it" {
  policy = each(expires_3h_closes_5h, expires_10m_closes_1h)
  var colors = Bandit<Text>.new(policy), rng = random.new(1)
  never_issued = Ticket { number: 0, stamp: 0 }
  expect colors.report(never_issued, :success, start + 1m) fails :unknown
  expect colors.latest_time() is none

  expect colors.choose(edit rng, start + 1m) fails NoOptions {}
  expect colors.latest_time() == start + 1m

  expect colors.report(never_issued, :success, start + 2m) fails :unknown
  colors.advance(start)
  expect colors.latest_time() == start + 1m
}
