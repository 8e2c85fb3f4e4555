// A refused report changes nothing, though it's judged at the later of its time and the bandit's.

import bandit { Bandit, Counts, Evidence, Policy, Standing, Ticket }
import random
import ./helpers { expires_10m_closes_1h, save_texts, start }

test "a refused report that's dated a year ahead leaves the evidence and the tickets alone" {
  var options = Bandit<Text>.new(expires_10m_closes_1h), rng = random.new(1)
  a = options.add("A")
  options.report(options.choose(edit rng, start).ticket, :success, start + 1m)
  ticket = options.choose(edit rng, start + 30m).ticket
  save = save_texts(options)

  wrong_time = start + 525_600m
  if each(true, false) {
    expect options.report(Ticket { ..ticket, number: 99 }, :success, wrong_time) fails :unknown
  } else {
    expect options.report(ticket, :success, wrong_time) fails :closed
  }

  expect options.latest_time() == start + 30m and save_texts(options) == save
  expect options.counts() == Counts { issued: 2, pending: 1, settled: 1 }
  expect options.standing(a).faded.successes == 0.5

  expect options.report(ticket, :success, start + 31m) == :recorded
  expect options.latest_time() == start + 31m
  expect options.counts() == Counts { issued: 2, settled: 2 }
}

test "a report is judged at the later of its own time and the bandit's" {
  var options = Bandit<Text>.new(Policy { ..expires_10m_closes_1h, late_reports: :refused })
  var rng = random.new(1)
  _ = options.add("A")
  ticket = options.choose(edit rng, start).ticket
  other_stamp = Ticket { ..ticket, stamp: ticket.stamp ^ 1 }
  expect options.report(ticket, :success, start + 10m) fails :expired
  expect options.report(other_stamp, :success, start + 59m) fails :unknown
  expect options.report(other_stamp, :success, start + 60m) fails :closed
  expect options.latest_time() == start and options.status(ticket) == :pending

  options.advance(start + 10m)
  expect options.counts() == Counts { issued: 1, expired: 1 }
  expect options.report(ticket, :success, start + 5m) fails :expired
}

test "a repeated report isn't refused, so it moves the time on" {
  var options = Bandit<Text>.new(expires_10m_closes_1h), rng = random.new(1)
  a = options.add("A")
  tickets = List.filled_by(2, _ => options.choose(edit rng, start).ticket)
  expect options.report(tickets[0], :success, start + 1m) == :recorded
  expect options.report(tickets[0], :success, start + 30m) == :repeated
  expect options.latest_time() == start + 30m
  expect options.counts() == Counts { issued: 2, settled: 1, expired: 1 }
  expect options.standing(a)
    == Standing { successes: 1, failures: 1, faded: Evidence { successes: 0.5, failures: 0.5 } }
}
