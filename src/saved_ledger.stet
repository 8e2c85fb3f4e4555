// Saves a ledger, and rebuilds it from a save that may have been forged.
//
// The save's totals aren't trusted. Its tickets are put into a new ledger, by steps that keep the
// ledger's rules, and it's refused unless they add up to what it says.

part of ledger

// No real bandit gets this far, and it leaves the counts years of room before they could overflow.
const most_issued = 1 << 53

pub data SavedLedger {
  policy: Policy,
  latest_time: Moment?,
  counts: Counts,
  records: List<SavedRecord>,
  open: List<Entry>,
}

pub data SavedRecord { successes: SavedTally, failures: SavedTally }

pub fn Ledger.saved(self) -> SavedLedger {
  claim @is_saved_as(result)

  SavedLedger {
    policy: @policy,
    latest_time: @latest_time(),
    counts: @counts,
    records: @records.map(record => SavedRecord {
      successes: record.successes.saved(),
      failures: record.failures.saved(),
    }),
    open: @open.map(entry => entry),
  }
}

pub fn Ledger.restore(saved: SavedLedger) -> Ledger fails BadSave {
  claim if succeeds { result.is_up_to_date() }
  claim if succeeds { result.is_saved_as(saved) }
  claim never panics

  var ledger = Ledger(saved.policy)
  if saved.latest_time is some(time) { ledger.advance(time) }
  closed = closed_outcomes(saved)
  var expired = Size.of(saved.counts.expired - saved.open.count(entry => entry.status is :expired))
    else fail :damaged

  for option, outcomes in closed {
    invariant ledger.records.size == option

    ledger.restore_option(outcomes, edit expired)
  }

  ledger.open.reserve(saved.open.size)
  for entry in saved.open {
    invariant ledger.records.size == closed.size

    ledger.restore_open(entry)
  }

  if ledger.counts != saved.counts { fail :damaged }
  for option, record in saved.records {
    invariant every done in 0..option { saved.records[done].is_of(ledger.records[done]) }

    ledger.restore_sum(option, :success, record.successes, closed[option].successes)
    ledger.restore_sum(option, :failure, record.failures, closed[option].failures)
  }

  ledger
}

data Outcomes { successes: Size, failures: Size }

fn Outcomes.of(self, outcome: Outcome) -> edit Size {
  match outcome {
    :success => @successes
    :failure => @failures
  }
}

// Returns each option's outcomes that no open ticket accounts for.
fn closed_outcomes(saved: SavedLedger) -> List<Outcomes> fails BadSave {
  claim if succeeds { result.size == saved.records.size }

  var closed = saved.records.map(record => Outcomes {
    successes: record.successes.count,
    failures: record.failures.count,
  })

  for entry in saved.open {
    outcome = counted_as(entry.status, saved.policy) else continue
    edit outcomes = closed.get(entry.option) else fail :damaged
    if outcomes.of(outcome) == 0 { fail :damaged }
    outcomes.of(outcome) -= 1
  }

  closed
}

// Adds an option, with closed tickets that give it these outcomes. Nothing says which options the
// closed tickets expired for, and nothing depends on it, so each takes as many of those as it can.
fn Ledger.restore_option(edit self, closed: Outcomes, edit expired_left: Size) fails BadSave {
  proved require @has_only_stand_ins()
  claim @has_only_stand_ins() and @records.size == old @records.size + 1

  var settled = closed, expired = expired_left
  if @policy.unanswered is :counted_as(outcome) {
    expired = min(expired, closed.of(outcome))
    settled.of(outcome) -= expired
  }

  option = @add_option()
  @restore_closed(option, :settled(:success), settled.successes)
  @restore_closed(option, :settled(:failure), settled.failures)
  @restore_closed(option, :expired, expired)
  expired_left -= expired
}

// Counts some closed tickets. Their stamps and times are gone, so the history gets stand-ins that
// are dated at the earliest time.
fn Ledger.restore_closed(edit self, option: Size, status: Status, count: Size) fails BadSave {
  proved require option < @records.size and status is not :pending and @has_only_stand_ins()
  claim @has_only_stand_ins()

  if count == 0 { return }
  if @now - earliest_time < @policy.close_after { fail :damaged }
  if count > most_issued - @counts.issued { fail :damaged }

  entry = Entry { option, stamp: 0, issued_at: earliest_time, status }
  if counted_as(status, @policy) is some(outcome) {
    @records[option].tally(outcome).add_weightless(count, entry.issued_at, @policy.half_life)
  }

  spec stand_ins = proof_lists.filled(count, entry)

  // The prover can find this for itself, but only after a long search.
  prove every other in 0..@records.size {
    every outcome: Outcome {
      stand_ins.count(added => gives(added, other, outcome, @policy))
        == if gives(entry, other, outcome, @policy) { count } else { 0 }
    }
  }

  @history = proof_only(@history + stand_ins)
  @counts.issued += count
  @counts.of(status) += count
}

// Adds an open ticket, which has to be the newest so far.
fn Ledger.restore_open(edit self, entry: Entry) fails BadSave {
  proved require @is_up_to_date()
  claim @is_up_to_date() and @records.size == old @records.size
  claim if succeeds { @open.items() == (old @open).items() + [entry] }

  if not @could_be_open(entry) or @counts.issued >= most_issued { fail :damaged }
  if @open.last() is some(newest) and entry.issued_at < newest.issued_at { fail :damaged }

  @push_pending(Entry { ..entry, status: :pending })
  if entry.status is not :pending { @set_status(@open.size - 1, entry.status) }
  if @now - entry.issued_at >= @policy.expire_after { @overdue = @open.size }
}

fn Ledger.could_be_open(self, entry: Entry) -> Bool {
  age = @now - entry.issued_at
  suits_its_age = match entry.status {
    :pending => age < @policy.expire_after
    :settled(_) => true
    :expired => age >= @policy.expire_after
  }

  @has_time and entry.option < @records.size and 0s <= age < @policy.close_after and suits_its_age
}

// Puts a saved sum in place of the one that was just worked out from the open tickets, which lacks
// the closed ones and has rounded differently.
fn Ledger.restore_sum(edit self, option: Size, outcome: Outcome, saved: SavedTally, closed: Size)
    fails BadSave {
  edit record = @records[option]
  margin = Margin {
    closed,
    closed_by: @now - @policy.close_after,
    largest_sum: F64(record.successes.count) + F64(record.failures.count),
  }

  record.tally(outcome).restore_sum(saved, margin, @now, @policy.half_life)
}

// The claims are written in terms of these definitions, which are never compiled.

// Whether the save holds all that the ledger's answers depend on.
pub spec fn Ledger.is_saved_as(self, saved: SavedLedger) -> Bool {
  @policy == saved.policy
    and @latest_time() == saved.latest_time
    and @counts == saved.counts
    and @open.items() == saved.open
    and @records.size == saved.records.size
    and every option, record in @records { saved.records[option].is_of(record) }
}

spec fn SavedRecord.is_of(self, record: Record) -> Bool {
  record.successes.is_saved_as(@successes) and record.failures.is_saved_as(@failures)
}

spec fn Ledger.has_only_stand_ins(self) -> Bool {
  @open.is_empty() and every entry in @history { entry.issued_at == earliest_time }
}
