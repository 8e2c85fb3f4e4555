import ../tests/helpers { expires_3h_closes_5h, forever, start }

// Returns a ledger that has one option and one pending ticket, which was issued at the start.
fn with_ticket(policy: Policy) -> (Ledger, Ticket) {
  var ledger = Ledger.new(policy)
  ledger.advance(start)
  ticket = ledger.issue(ledger.add_option(), 7)
  (ledger, ticket)
}

fn Ledger.successes_and_failures(self) -> (Int, Int) {
  (@records[0].successes.count, @records[0].failures.count)
}

test "a pending ticket counts as nothing" {
  (ledger, ticket) = with_ticket(expires_3h_closes_5h)
  expect ledger.status(ticket) == :pending
  expect ledger.counts == Counts { issued: 1, pending: 1 }
  expect ledger.successes_and_failures() == (0, 0)
}

test "a report that's repeated counts once" {
  var (ledger, ticket) = with_ticket(expires_3h_closes_5h)
  expect ledger.report(ticket, :success, ledger.now) == :recorded
  expect ledger.report(ticket, :success, ledger.now) == :repeated
  expect ledger.counts == Counts { issued: 1, settled: 1 }
  expect ledger.successes_and_failures() == (1, 0)
}

test "a correction replaces the earlier report, and is as old as its ticket" {
  var (ledger, ticket) = with_ticket(expires_3h_closes_5h)
  _ = ledger.report(ticket, :success, ledger.now)
  ledger.advance(start + 2h)
  expect ledger.report(ticket, :failure, ledger.now) == :corrected
  expect ledger.status(ticket) == :settled(:failure)
  expect ledger.counts == Counts { issued: 1, settled: 1 }
  expect ledger.successes_and_failures() == (0, 1)
  expect ledger.records[0].failures.weight_at(ledger.now, 1h) == 0.25
}

test "a ticket that wasn't issued is refused" {
  var (ledger, ticket) = with_ticket(expires_3h_closes_5h)
  other = each(Ticket { ..ticket, number: 1 }, Ticket { ..ticket, stamp: 8 })
  expect ledger.status(other) is none
  expect ledger.report(other, :success, ledger.now) fails :unknown
  expect ledger.counts == Counts { issued: 1, pending: 1 }
}

test "time never goes back" {
  var (ledger, _) = with_ticket(expires_3h_closes_5h)
  ledger.advance(start - 1h)
  expect ledger.now == start
}

const strict = Policy { ..expires_3h_closes_5h, unanswered: :counted_as(:failure) }

test "a ticket counts as nothing until its deadline, and then as the policy says" {
  (unanswered, expected) = each(
    (policy.Unanswered.ignored, (0, 0)),
    (:counted_as(:success), (1, 0)),
    (:counted_as(:failure), (0, 1)),
  )

  var (ledger, ticket) = with_ticket(Policy { ..expires_3h_closes_5h, unanswered })
  ledger.advance(start + 3h - 1us)
  expect ledger.status(ticket) == :pending and ledger.successes_and_failures() == (0, 0)
  ledger.advance(start + 3h)
  expect ledger.status(ticket) == :expired and ledger.successes_and_failures() == expected
  expect ledger.counts == Counts { issued: 1, expired: 1 }
}

test "a ticket that was answered doesn't expire" {
  var (ledger, ticket) = with_ticket(strict)
  _ = ledger.report(ticket, :success, ledger.now)
  ledger.advance(start + 3h)
  expect ledger.status(ticket) == :settled(:success) and ledger.successes_and_failures() == (1, 0)
}

test "a late report replaces what the expiry counted as" {
  var (ledger, ticket) = with_ticket(strict)
  ledger.advance(start + 3h)
  (outcome, expected) = each((Outcome.success, (1, 0)), (Outcome.failure, (0, 1)))
  expect ledger.report(ticket, outcome, ledger.now) == :recorded_late
  expect ledger.successes_and_failures() == expected
  expect ledger.counts == Counts { issued: 1, settled: 1 }
}

test "a policy that refuses late reports still takes corrections" {
  var (ledger, answered) = with_ticket(Policy { ..strict, late_reports: :refused })
  unanswered = ledger.issue(0, 8)
  _ = ledger.report(answered, :success, ledger.now)
  ledger.advance(start + 3h)
  expect ledger.report(unanswered, :success, ledger.now) fails :expired
  expect ledger.report(answered, :failure, ledger.now) == :corrected
  expect ledger.counts == Counts { issued: 2, settled: 1, expired: 1 }
  expect ledger.successes_and_failures() == (0, 2)
}

test "a closed ticket takes no more reports, and still counts" {
  var (ledger, ticket) = with_ticket(expires_3h_closes_5h)
  ledger.advance(start + 5h - 1us)
  younger = ledger.issue(0, 8)
  expect ledger.report(ticket, :success, ledger.now) == :recorded_late
  ledger.advance(start + 5h)
  expect ledger.status(ticket) is none and ledger.status(younger) == :pending
  expect ledger.report(ticket, :failure, ledger.now) fails :closed
  expect ledger.counts == Counts { issued: 2, pending: 1, settled: 1 }
  expect ledger.successes_and_failures() == (1, 0)
}

test "a jump far into the future expires a ticket before closing it" {
  var (ledger, _) = with_ticket(strict)
  ledger.advance(start + forever)
  expect ledger.counts == Counts { issued: 1, expired: 1 }
  expect ledger.successes_and_failures() == (0, 1) and ledger.open.is_empty()
}

test "steady traffic needs only the memory for the tickets that are open" {
  var (ledger, _) = with_ticket(expires_3h_closes_5h)
  for minute in 1..=2000 {
    ledger.advance(start + minute * 1m)
    _ = ledger.issue(0, 0)
  }

  expect ledger.open.size == 300
  expect ledger.counts == Counts { issued: 2001, pending: 180, expired: 1821 }
}

// Returns a ledger at 6h. Each of its two options has a success, a failure and an unanswered ticket
// from 0h, which are closed, and the same from 2h and from 6h, which are open.
fn busy(policy: Policy) -> Ledger {
  var ledger = Ledger.new(policy)
  options = [ledger.add_option(), ledger.add_option()]
  for time in [0h, 2h, 6h] {
    ledger.advance(start + time)
    for option in options {
      for outcome in Outcome.all {
        _ = ledger.report(ledger.issue(option, 7), outcome, ledger.now) catch _ {
          panic("the ticket is new")
        }
      }

      _ = ledger.issue(option, 8)
    }
  }

  ledger
}

test "a restored ledger saves as its original did" {
  ledger = busy(Policy {
    ..expires_3h_closes_5h,
    unanswered: each(policy.Unanswered.ignored, :counted_as(:success), :counted_as(:failure)),
    half_life: each(expires_3h_closes_5h.half_life, none, 1us),
  })

  restored = Ledger.restore(ledger.saved())
  expect restored.saved() == ledger.saved() and restored.overdue == ledger.overdue
}

test "a save whose counts aren't those of its tickets is refused" {
  var saved = busy(each(expires_3h_closes_5h, strict)).saved()
  change = each(-1, 1)
  match each(0..7) {
    0 => saved.counts.issued += change
    1 => saved.counts.expired += change
    2 => saved.records[1].successes.count += change
    3 => saved.records[0].failures.count += change
    4 => saved.counts = Counts { ..saved.counts, issued: 18 + change, pending: 2 + change }
    5 => saved.counts = Counts { ..saved.counts, issued: 18 + change, settled: 12 + change }
    else => _ = saved.open.pop()
  }

  expect Ledger.restore(saved) fails :damaged
}

test "a save is refused if more tickets expired as failures than there are failures" {
  var saved = busy(strict).saved()
  saved.counts = Counts { issued: 18, pending: 2, settled: 9, expired: 7 }
  expect Ledger.restore(saved) fails :damaged
}

test "a save with a ticket that couldn't be open is refused" {
  (status, age, is_possible) = each(
    (Status.pending, 0s, true),
    (Status.pending, -1us, false),
    (Status.pending, 3h - 1us, true),
    (Status.pending, 3h, false),
    (Status.expired, 3h - 1us, false),
    (Status.expired, 3h, true),
    (Status.expired, 5h - 1us, true),
    (Status.expired, 5h, false),
  )

  var saved = with_ticket(expires_3h_closes_5h).0.saved()
  saved.latest_time = start + age
  saved.open[0].status = status
  saved.counts = Counts { issued: 1 }
  saved.counts.of(status) = 1
  if is_possible {
    expect Ledger.restore(saved).saved() == saved
  } else {
    expect Ledger.restore(saved) fails :damaged
  }
}

test "a save is refused if a ticket is out of order, or has no option" {
  var saved = busy(expires_3h_closes_5h).saved()
  match each(0..3) {
    0 => saved.open.swap(5, 6)
    1 => saved.open[0].option = 2
    else => saved.open[11].option = 2
  }

  expect Ledger.restore(saved) fails :damaged
}

test "a save can't have a ticket before it has a time, or a closed one before any could close" {
  var saved = with_ticket(expires_3h_closes_5h).0.saved()
  saved.open[0].issued_at = earliest_time
  saved.latest_time = none
  expect Ledger.restore(saved) fails :damaged

  saved.open = []
  saved.counts = Counts { issued: 1, expired: 1 }
  saved.latest_time = earliest_time + 5h - 1us
  expect Ledger.restore(saved) fails :damaged
  saved.latest_time = earliest_time + 5h
  expect Ledger.restore(saved).saved() == saved
}

// These successes weigh 1 + 1/16 from the open tickets, and at most 1/32 from the closed one.
test "a save with a weight that its tickets couldn't have is refused" {
  var saved = busy(expires_3h_closes_5h).saved()
  saved.records[0].successes.weight = each(-1.0, 0.0, 1.05, 1.11, 1e300, F64.infinity(), 0.0 / 0.0)
  expect Ledger.restore(saved) fails :damaged
}

test "a saved weight is exact if nothing fades, or if there are no outcomes" {
  var unfaded = busy(Policy { ..expires_3h_closes_5h, half_life: none }).saved()
  unfaded.records[0].successes.weight += each(-1e-9, 1e-9)
  expect Ledger.restore(unfaded) fails :damaged

  var waiting = with_ticket(expires_3h_closes_5h).0.saved()
  waiting.records[0].failures.weight = 1e-9
  expect Ledger.restore(waiting) fails :damaged
}

test "a saved weight can't be even slightly negative" {
  var (ledger, _) = with_ticket(strict)
  ledger.advance(start + 5h)
  var saved = ledger.saved()
  saved.records[0].failures.weight = -1e-300
  expect Ledger.restore(saved) fails :damaged
}

test "a saved sum can't be dated in the future, or before one of its outcomes" {
  var saved = busy(expires_3h_closes_5h).saved()
  saved.records[0].successes.newest += each(-1us, 1us)
  expect Ledger.restore(saved) fails :damaged
}

test "any real number of closed tickets restores at once, and leaves room for more" {
  var saved = with_ticket(expires_3h_closes_5h).0.saved()
  saved.counts = Counts { issued: 1 << 53, pending: 1, expired: (1 << 53) - 1 }
  var restored = Ledger.restore(saved)
  expect restored.issue(0, 8).number == 1 << 53

  issued = each((1 << 53) + 1, Size.largest())
  saved.counts = Counts { issued, pending: 1, expired: issued - 1 }
  expect Ledger.restore(saved) fails :damaged
}
