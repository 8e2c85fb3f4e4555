// Keeps the tickets, and the record that they add up to for each option. It knows options only by
// number, and makes no choices.

part saved_ledger

import ./envelope { BadSave }
import ./policy { Policy }
import ./proof_lists
import ./record { Outcome, Record }
import ./tally { Margin, SavedTally, Term }
import ./ticket { Ticket }

const earliest_time = Moment.epoch() - Duration.from_seconds(Int.max_value())

pub type Status = pending | settled(Outcome) | expired

// What a report did. It's `recorded_late` if the ticket had expired, and `repeated` if the last
// report said the same, so that nothing changed.
pub type Effect = recorded | recorded_late | corrected | repeated

// Why a report was refused. A closed ticket's stamp is gone, so only its number says it's `closed`.
pub type Refusal = unknown | expired | closed

Refusal is Shown {
  fn text(self) -> Text {
    match self {
      :unknown => "this bandit didn't issue the ticket"
      :expired => "the ticket has expired, and the policy refuses late reports"
      :closed => "the ticket is closed, since it's older than the policy's close_after"
    }
  }
}

pub data Counts { issued: Size = 0, pending: Size = 0, settled: Size = 0, expired: Size = 0 }

pub data Entry { option: Size, stamp: u32, issued_at: Moment, status: Status }

pub type Ledger {
  pub readonly policy: Policy,
  pub readonly now: Moment = earliest_time,
  has_time: Bool = false,  // `now` can't say, since a caller may give the earliest time.
  pub readonly counts: Counts = Counts {},
  pub readonly records: List<Record> = [],
  open: Deque<Entry> = Deque(),  // The tickets that haven't been closed, oldest first.
  overdue: Size = 0,  // How many of those are past their time to expire. None of them is pending.
  most_open: Size = 0,  // The most that have been open at once, since spare memory was last freed.

  // Every ticket that was ever issued, by its number. Only proofs see this, so it takes no memory.
  pub readonly history: ProofOnly<List<Entry>> = proof_only([]),
}
  claim @has_time or @now == earliest_time

  // No ticket goes missing, and each is counted under the status that it has.
  claim @counts.issued == @counts.pending + @counts.settled + @counts.expired
  claim @counts.issued == @history.size
  claim @counts.pending == @history.count(entry => entry.status is :pending)
  claim @counts.settled == @history.count(entry => entry.status is :settled(_))
  claim @counts.expired == @history.count(entry => entry.status is :expired)

  // An option's record has one outcome for each of its tickets that counts, and no others.
  claim every entry in @history { entry.option < @records.size }
  claim every option, record in @records {
    record.successes.count == @tickets_giving(option, :success)
      and record.failures.count == @tickets_giving(option, :failure)
  }

  // Its weights are summed from those same tickets, each dated at its issue and fading as the
  // policy says.
  claim every option, record in @records {
    every term: Term {
      record.successes.copies_of(term) == @tickets_weighing(option, :success, term)
        and record.failures.copies_of(term) == @tickets_weighing(option, :failure, term)
    }
  }

  claim every record in @records {
    record.successes.is_no_later_than(@now) and record.failures.is_no_later_than(@now)
  }

  // The open tickets are the newest ones.
  claim @open.size <= @history.size
    and every i in 0..@open.size { @open[i] == @history[@history.size - @open.size + i] }

  // Tickets are in the order of their deadlines, and none expires or closes early.
  claim every i, entry in @history {
    entry.issued_at <= @now and every j in 0..i { @history[j].issued_at <= entry.issued_at }
  }

  claim every number, entry in @history {
    (if entry.status is :expired { @now - entry.issued_at >= @policy.expire_after })
      and (if number < @history.size - @open.size { @now - entry.issued_at >= @policy.close_after })
  }

  claim @overdue <= @open.size and every number in 0..@history.size - @open.size + @overdue {
    @history[number].status is not :pending
  }

pub fn Ledger.new(policy: Policy) -> Ledger { Ledger { policy } }

pub fn Ledger.latest_time(self) -> Moment? {
  if @has_time { @now } else { none }
}

// Starts an empty record, and returns the number of its option.
pub fn Ledger.add_option(edit self) -> Size {
  @records.push(Record {})
  @records.size - 1
}

pub fn Ledger.issue(edit self, option: Size, stamp: u32) -> Ticket {
  proved require option < @records.size
  claim result == Ticket { number: old @counts.issued, stamp }
  claim @history == old @history + [Entry { option, stamp, issued_at: @now, status: :pending }]
  claim identical(@records, old @records) and @now == old @now and @policy == old @policy

  ticket = Ticket { number: @counts.issued, stamp }
  @push_pending(Entry { option, stamp, issued_at: @now, status: :pending })
  ticket
}

fn Ledger.push_pending(edit self, entry: Entry) {
  proved require entry.status is :pending and entry.option < @records.size
  proved require entry.issued_at <= @now
  proved require every earlier in @history { earlier.issued_at <= entry.issued_at }

  @open.push_back(entry)
  @most_open = max(@most_open, @open.size)
  @history = proof_only(@history + [entry])
  @counts.issued += 1
  @counts.pending += 1
}

pub fn Ledger.status(self, ticket: Ticket) -> Status? { @open_entry(ticket)?.status }

// Returns the number of a ticket's option, or none if the ticket is closed or unknown.
pub fn Ledger.option_of(self, ticket: Ticket) -> Size? { @open_entry(ticket)?.option }

// Moves the time on only for a report that's taken, since a refused one may have any time at all.
pub fn Ledger.report(edit self, ticket: Ticket, outcome: Outcome, now: Moment) -> Effect
    fails Refusal {
  claim if fails { identical(self, old self) }
  claim if succeeds {
    @history.size == old @history.size and every number, entry in old @history {
      @history[number]
        == if number == ticket.number {
          Entry { ..entry, status: :settled(outcome) }
        } else {
          aged(entry, @now, @policy)
        }
    }
  }

  effect = @judge(ticket, outcome, now)
  @advance(now)

  // Older tickets may have just closed, so this one may no longer be where it was judged.
  @set_status(@position(ticket.number), :settled(outcome))
  effect
}

// Returns what a report would do once the time had moved on, or fails if it would be refused.
fn Ledger.judge(self, ticket: Ticket, outcome: Outcome, now: Moment) -> Effect fails Refusal {
  position = @position(ticket.number)
  if position < 0 { fail :closed }
  entry = @open.get(position) else fail :unknown
  age = max(@now, now) - entry.issued_at
  if age >= @policy.close_after { fail :closed }
  if entry.stamp != ticket.stamp { fail :unknown }
  match entry.status {
    :settled(earlier) => if earlier == outcome { :repeated } else { :corrected }
    :pending if age < @policy.expire_after => :recorded
    :pending | :expired => if @policy.late_reports == :accepted {
      :recorded_late
    } else {
      fail :expired
    }
  }
}

// Moves the time on, and expires and closes the tickets that are due. An earlier time changes
// nothing, which keeps the tickets in the order of their deadlines.
pub fn Ledger.advance(edit self, now: Moment) {
  claim @now == max(old @now, now) and @has_time and @policy == old @policy
  claim @history.size == old @history.size and @records.size == old @records.size
  claim every number, entry in old @history { @history[number] == aged(entry, @now, @policy) }
  claim every number, entry in @history {
    (number < @closed_count()) == (@now - entry.issued_at >= @policy.close_after)
  }

  @now = max(@now, now)
  @has_time = true
  while @overdue < @open.size and @now - @open[@overdue].issued_at >= @policy.expire_after {
    invariant every number, entry in old @history {
      @history[number] == entry or @history[number] == aged(entry, @now, @policy)
    }

    if @open[@overdue].status is :pending { @set_status(@overdue, :expired) }
    @overdue += 1
  }

  while @overdue > 0 and @now - @open[0].issued_at >= @policy.close_after {
    @open.pop_front()
    @overdue -= 1
  }

  // The prover can find these for itself, but only after a long search.
  prove @closed_count() == @history.size - @open.size
  prove every number in 0..@history.size - @open.size { @age_of(number) >= @policy.close_after }
  prove @open.is_empty() or @age_of(@history.size - @open.size) < @policy.close_after

  @free_spare_memory()
}

// Freeing moves the open tickets, so it waits until several times as many have closed.
fn Ledger.free_spare_memory(edit self) {
  if @open.size < @most_open / 4 {
    @open.shrink_to_fit()
    @most_open = @open.size
  }
}

fn Ledger.closed_count(self) -> Size { @counts.issued - @open.size }

// Returns where the ticket with this number is among the open ones. That's negative if it's closed,
// and past their end if it hasn't been issued.
fn Ledger.position(self, number: Size) -> Int { number - @closed_count() }

// Returns none if the ticket is closed or unknown.
fn Ledger.open_entry(self, ticket: Ticket) -> read Entry? {
  entry = try @open.get(@position(ticket.number))
  if entry.stamp == ticket.stamp { entry } else { none }
}

// Every change to a ticket comes through here, which keeps the counts and the records in step.
fn Ledger.set_status(edit self, position: Size, status: Status) {
  proved require position < @open.size and status is not :pending
  proved require if status is :expired { @now - @open[position].issued_at >= @policy.expire_after }

  edit entry = @open[position]
  before = counted_as(entry.status, @policy)
  after = counted_as(status, @policy)
  @records[entry.option].recount(before, after, entry.issued_at, @policy.half_life)
  @counts.of(entry.status) -= 1
  @counts.of(status) += 1
  entry.status = status
  @history =
    proof_only(@history.with_item_at(@history.size - @open.size + position, @open[position]))
}

fn Counts.of(self, status: Status) -> edit Size {
  match status {
    :pending => @pending
    :settled(_) => @settled
    :expired => @expired
  }
}

// Returns the outcome that a ticket adds to its option's record, if any.
fn counted_as(status: Status, policy: Policy) -> Outcome? {
  match status {
    :pending => none
    :settled(outcome) => outcome
    :expired => if policy.unanswered is :counted_as(outcome) { outcome } else { none }
  }
}

// The claims are written in terms of these definitions, which are never compiled.

pub spec fn Ledger.age_of(self, number: Int) -> Duration { @now - @history[number].issued_at }

// Whether every ticket that's due has expired, and every one that's due has been closed. This is
// false partway through `advance`, so it can't be one of the ledger's own claims.
pub spec fn Ledger.is_up_to_date(self) -> Bool {
  every number, entry in @history {
    (if entry.status is :pending { @age_of(number) < @policy.expire_after })
      and (if number >= @history.size - @open.size { @age_of(number) < @policy.close_after })
  }
}

pub spec fn Ledger.tickets_giving(self, option: Int, outcome: Outcome) -> Int {
  @history.count(entry => gives(entry, option, outcome, @policy))
}

pub spec fn Ledger.tickets_weighing(self, option: Int, outcome: Outcome, term: Term) -> Int {
  @history.count(
    entry => gives(entry, option, outcome, @policy)
      and term.attempted_at == entry.issued_at
      and term.half_life == @policy.half_life
  )
}

pub spec fn Ledger.weight_of(self, option: Int, outcome: Outcome) -> F64 {
  record = @records[option]
  tally = if outcome == :success { record.successes } else { record.failures }
  tally.weight_at(@now, @policy.half_life)
}

// Whether a ticket gives an option this outcome. A pending one gives none, and none gives two.
spec fn gives(entry: Entry, option: Int, outcome: Outcome, policy: Policy) -> Bool {
  entry.option == option
    and (entry.status == :settled(outcome)
      or (entry.status == :expired and policy.unanswered == :counted_as(outcome)))
}

// What a ticket has become by a later time, if nothing is reported for it.
pub spec fn aged(entry: Entry, now: Moment, policy: Policy) -> Entry {
  is_due = entry.status is :pending and now - entry.issued_at >= policy.expire_after
  if is_due { Entry { ..entry, status: :expired } } else { entry }
}
