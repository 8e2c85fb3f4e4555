const start = Moment.epoch()

const hourly = Policy {
  expire_after: 3h,
  unanswered: :ignored,
  late_reports: :accepted,
  close_after: 5h,
  half_life: 1h,
}

// Returns a ledger that has one option and one pending ticket, which was issued at the start.
fn with_ticket(policy: Policy) -> (Ledger, Ticket) {
  var ledger = Ledger.new(policy)
  ledger.advance(start)
  ticket = ledger.issue(ledger.add_option(), 7)
  (ledger, ticket)
}

fn Ledger.successes_and_failures(self) -> (Int, Int) {
  (@records[0].successes.count, @records[0].failures.count)
}

test "a pending ticket counts as nothing" {
  (ledger, ticket) = with_ticket(hourly)
  expect ledger.status(ticket) == :pending
  expect ledger.counts == Counts { issued: 1, pending: 1 }
  expect ledger.successes_and_failures() == (0, 0)
}

test "a report that's repeated counts once" {
  var (ledger, ticket) = with_ticket(hourly)
  expect ledger.report(ticket, :success) == :recorded
  expect ledger.report(ticket, :success) == :repeated
  expect ledger.counts == Counts { issued: 1, settled: 1 }
  expect ledger.successes_and_failures() == (1, 0)
}

test "a correction replaces the earlier report, and is as old as its ticket" {
  var (ledger, ticket) = with_ticket(hourly)
  _ = ledger.report(ticket, :success)
  ledger.advance(start + 2h)
  expect ledger.report(ticket, :failure) == :corrected
  expect ledger.status(ticket) == :settled(:failure)
  expect ledger.counts == Counts { issued: 1, settled: 1 }
  expect ledger.successes_and_failures() == (0, 1)
  expect ledger.records[0].failures.weight_at(ledger.now, 1h) == 0.25
}

test "a ticket that wasn't issued is refused" {
  var (ledger, ticket) = with_ticket(hourly)
  other = each(Ticket { ..ticket, number: 1 }, Ticket { ..ticket, stamp: 8 })
  expect ledger.status(other) is none
  expect ledger.report(other, :success) fails :unknown
  expect ledger.counts == Counts { issued: 1, pending: 1 }
}

test "time never goes back" {
  var (ledger, _) = with_ticket(hourly)
  ledger.advance(start - 1h)
  expect ledger.now == start
}

const strict = Policy { ..hourly, unanswered: :counted_as(:failure) }

test "a ticket counts as nothing until its deadline, and then as the policy says" {
  (unanswered, expected) = each(
    (hourly.unanswered, (0, 0)),
    (:counted_as(:success), (1, 0)),
    (:counted_as(:failure), (0, 1)),
  )

  var (ledger, ticket) = with_ticket(Policy { ..hourly, unanswered })
  ledger.advance(start + 3h - 1us)
  expect ledger.status(ticket) == :pending and ledger.successes_and_failures() == (0, 0)
  ledger.advance(start + 3h)
  expect ledger.status(ticket) == :expired and ledger.successes_and_failures() == expected
  expect ledger.counts == Counts { issued: 1, expired: 1 }
}

test "a ticket that was answered doesn't expire" {
  var (ledger, ticket) = with_ticket(strict)
  _ = ledger.report(ticket, :success)
  ledger.advance(start + 3h)
  expect ledger.status(ticket) == :settled(:success) and ledger.successes_and_failures() == (1, 0)
}

test "a late report replaces what the expiry counted as" {
  var (ledger, ticket) = with_ticket(strict)
  ledger.advance(start + 3h)
  (outcome, expected) = each((Outcome.success, (1, 0)), (Outcome.failure, (0, 1)))
  expect ledger.report(ticket, outcome) == :recorded_late
  expect ledger.successes_and_failures() == expected
  expect ledger.counts == Counts { issued: 1, settled: 1 }
}

test "a policy that refuses late reports still takes corrections" {
  var (ledger, answered) = with_ticket(Policy { ..strict, late_reports: :refused })
  unanswered = ledger.issue(0, 8)
  _ = ledger.report(answered, :success)
  ledger.advance(start + 3h)
  expect ledger.report(unanswered, :success) fails :expired
  expect ledger.report(answered, :failure) == :corrected
  expect ledger.counts == Counts { issued: 2, settled: 1, expired: 1 }
  expect ledger.successes_and_failures() == (0, 2)
}

test "a closed ticket takes no more reports, and still counts" {
  var (ledger, ticket) = with_ticket(hourly)
  ledger.advance(start + 5h - 1us)
  younger = ledger.issue(0, 8)
  expect ledger.report(ticket, :success) == :recorded_late
  ledger.advance(start + 5h)
  expect ledger.status(ticket) is none and ledger.status(younger) == :pending
  expect ledger.report(ticket, :failure) fails :closed
  expect ledger.counts == Counts { issued: 2, pending: 1, settled: 1 }
  expect ledger.successes_and_failures() == (1, 0)
}

test "a jump far into the future expires a ticket before closing it" {
  var (ledger, _) = with_ticket(strict)
  ledger.advance(start + Duration.from_seconds(Int.max_value()))
  expect ledger.counts == Counts { issued: 1, expired: 1 }
  expect ledger.successes_and_failures() == (0, 1) and ledger.open.is_empty()
}

test "steady traffic needs only the memory for the tickets that are open" {
  var (ledger, _) = with_ticket(hourly)
  for minute in 1..=2000 {
    ledger.advance(start + minute * 1m)
    _ = ledger.issue(0, 0)
  }

  expect ledger.open.size == 300
  expect ledger.counts == Counts { issued: 2001, pending: 180, expired: 1821 }
}
