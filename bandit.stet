// Shifts choices toward the most successful option by Thompson sampling, while outcomes arrive
// late, get corrected or never come at all.
//
// The caller supplies the time and the random numbers, so the same calls always give the same
// choices. A time that's earlier than one already given counts as that later one.

pub module

import random { Rng }
import ./src/ledger { Entry, Ledger, aged }
import ./src/policy
import ./src/record
import ./src/sampling
import ./src/tally
import ./src/ticket

pub type Counts = ledger.Counts
pub type Effect = ledger.Effect
pub type HalfLife = tally.HalfLife
pub type LateReports = policy.LateReports
pub type Outcome = record.Outcome
pub type Policy = policy.Policy
pub type Refusal = ledger.Refusal
pub type Status = ledger.Status
pub type Ticket = ticket.Ticket
pub type Unanswered = policy.Unanswered

// Options are numbered from 0 in the order that they were added, and no number is used twice. Use
// an id only with the bandit that it came from.
pub type OptionId { pub readonly number: Size }

OptionId is Equal

// An amount of evidence, where one fresh outcome weighs 1.
pub type Weight = F64 where it.is_finite() and it >= 0.0

pub data Evidence { successes: Weight = 0.0, failures: Weight = 0.0 }

// How an option has done. The counts never fade. `faded` is what those outcomes weigh now.
pub data Standing { successes: Size, failures: Size, faded: Evidence }

pub data Choice<T: Owned> { option: T, id: OptionId, ticket: Ticket }

pub data NoOptions {}

NoOptions is Shown {
  fn text(self) -> Text { "the bandit has no options to choose from" }
}

type Candidate<T: Owned> { option: T, prior: Evidence }

pub type Bandit<T: Owned> { active: Map<OptionId, Candidate<T>>, ledger: Ledger }
  claim every id, _ in @active { id.number < @ledger.records.size }

  // Nothing brings a retired option back, or changes the policy.
  claim every pub method {
    @ledger.policy == old @ledger.policy and every id: OptionId {
      if (old self).has_retired(id) { @has_retired(id) }
    }
  }

pub fn Bandit.new(policy: Policy) -> Bandit<T> {
  claim result.ledger.policy == policy and result.active.is_empty() and result.counts().issued == 0

  Bandit { active: Map(), ledger: Ledger(policy) }
}

// Adds an option, which can be chosen from now on. The prior is added to its record for each draw,
// and never fades. With none, every success rate from 0 to 1 starts out equally plausible.
pub fn Bandit.add(edit self, take option: T, prior: Evidence = Evidence {}) -> OptionId {
  claim identical(@get(result), some(old option)) and (old self).get(result) is none
  claim every other: OptionId {
    other == result or identical(@get(other), (old self).get(other))
  }

  claim @ledger.history == old @ledger.history and @ledger.now == old @ledger.now

  id = OptionId { number: @ledger.add_option() }
  @active[id] = Candidate { option, prior }
  id
}

// Stops an option from being chosen and returns it, or returns none if it had already retired. Its
// tickets carry on as before.
pub fn Bandit.retire(edit self, id: OptionId) -> T? {
  claim (result is none) == ((old self).get(id) is none) and @get(id) is none
  claim if result is some(option) {
    identical(some(option), (old self).get(id)) and @has_retired(id)
  }

  claim every other: OptionId { other == id or identical(@get(other), (old self).get(other)) }
  claim identical(@ledger, old @ledger)

  candidate = try @active.swap_remove(id)
  take candidate.option
}

// Returns an option, or none if it has retired.
pub fn Bandit.get(self, id: OptionId) -> read T? { (try @active.get(id)).option }

// Returns the ids of the options that haven't retired, oldest first.
pub fn Bandit.ids(self) -> List<OptionId> { @active.keys().sorted_by(id => id.number) }

// Draws a plausible success rate for each option, and returns a copy of the one that drew the
// highest, with a ticket for reporting how it went.
pub fn Bandit.choose<T: Owned + Copy>(edit self, edit rng: Rng, now: Moment) -> Choice<T>
    fails NoOptions {
  claim fails == @active.is_empty() and @has_aged(old self, now, except: none)
  claim @counts().issued == (old self).counts().issued + Int(succeeds)
  claim if succeeds { identical(@get(result.id), some(result.option)) }
  claim if succeeds {
    not @has_retired(result.id) and @has_just_issued(result.id, result.ticket)
  }

  (id, ticket) = @choose_id(edit rng, now)
  Choice { option: @active[id].option, id, ticket }
}

// Does the same as `choose`, for options that are too large to copy or that can't be copied.
pub fn Bandit.choose_id(edit self, edit rng: Rng, now: Moment) -> (OptionId, Ticket)
    fails NoOptions {
  claim fails == @active.is_empty() and @has_aged(old self, now, except: none)
  claim @counts().issued == (old self).counts().issued + Int(succeeds)
  claim if succeeds { @get(result.0) is not none }
  claim if succeeds {
    not @has_retired(result.0) and @has_just_issued(result.0, result.1)
  }

  @advance(now)
  rates = @active.map((id, candidate) => draw_rate(edit rng, candidate.prior, @faded(id)))
  best = rates.find_max_by(rate => rate) else fail NoOptions {}
  id = @active.key_at(best)
  (id, @ledger.issue(id.number, u32.wrap(rng.next())))
}

// Records how a ticket's attempt went. A second report for a ticket replaces the first.
pub fn Bandit.report(edit self, ticket: Ticket, outcome: Outcome, now: Moment) -> ignorable Effect
    fails Refusal {
  claim succeeds == (old self).takes_report(ticket, now)
  claim @has_aged(old self, now, except: if succeeds { some(ticket.number) } else { none })
  claim @counts().issued == (old self).counts().issued
  claim if succeeds {
    @ledger.history[ticket.number]
      == Entry { ..old @ledger.history[ticket.number], status: :settled(outcome) }
  }

  @advance(now)
  @ledger.report(ticket, outcome)
}

// Moves the bandit's time on, and expires and closes the tickets that are due. `choose` and
// `report` do this too, so it's only needed to bring `status`, `counts` and `standing` up to date.
pub fn Bandit.advance(edit self, now: Moment) {
  claim @has_aged(old self, now, except: none) and @counts().issued == (old self).counts().issued

  @ledger.advance(now)
}

// Returns none for a ticket that's closed, or that this bandit didn't issue.
pub fn Bandit.status(self, ticket: Ticket) -> Status? {
  claim if result is some(found) { found == @ledger.history[ticket.number].status }
  claim if @takes_report(ticket, @ledger.now) { result is not none }

  @ledger.status(ticket)
}

// Counts all the tickets that were ever issued.
pub fn Bandit.counts(self) -> Counts {
  claim result.issued == @ledger.history.size
  claim result.pending == @ledger.history.count(entry => entry.status is :pending)
  claim result.expired == @ledger.history.count(entry => entry.status is :expired)
  claim result.issued == result.pending + result.settled + result.expired

  @ledger.counts
}

// Returns how an option has done, even if it has retired. Its prior isn't included.
pub fn Bandit.standing(self, id: OptionId) -> Standing {
  claim result.successes == @ledger.tickets_giving(id.number, :success)
  claim result.failures == @ledger.tickets_giving(id.number, :failure)

  // No ticket counts twice, and no pending one counts at all.
  claim result.successes + result.failures
    <= @ledger.history.count(entry => entry.option == id.number and entry.status is not :pending)
  claim if result.failures == 0 { result.faded.failures == 0.0 }

  outcomes = @record_of(id)
  Standing {
    successes: outcomes.successes.count,
    failures: outcomes.failures.count,
    faded: @faded(id),
  }
}

fn Bandit.record_of(self, id: OptionId) -> read record.Record {
  @ledger.records.get(id.number) else panic("the option's id is from another bandit")
}

fn Bandit.faded(self, id: OptionId) -> Evidence {
  outcomes = @record_of(id)
  Evidence {
    successes: outcomes.successes.weight_at(@ledger.now, @ledger.policy.half_life),
    failures: outcomes.failures.weight_at(@ledger.now, @ledger.policy.half_life),
  }
}

// Draws a success rate, each as likely as the evidence makes it.
fn draw_rate(edit rng: Rng, prior: Evidence, seen: Evidence) -> F64 {
  sampling.beta(
    edit rng,
    1.0 + prior.successes + seen.successes,
    1.0 + prior.failures + seen.failures,
  )
}

// The claims above are written in terms of these definitions, which are never compiled.

pub spec fn Bandit.has_retired(self, id: OptionId) -> Bool {
  id.number < @ledger.records.size and not @active.has(id)
}

// Whether the time has moved on, and the earlier tickets have changed only by expiring when due.
// The options are as they were.
spec fn Bandit.has_aged(self, before: Bandit<T>, now: Moment, except: Size?) -> Bool {
  @ledger.now == max(before.ledger.now, now)
    and identical(@active, before.active)
    and @ledger.history.size >= before.ledger.history.size
    and every number, entry in before.ledger.history {
      except == number or @ledger.history[number] == aged(entry, @ledger.now, @ledger.policy)
    }
}

// Whether this is the newest ticket, and is pending for this option.
spec fn Bandit.has_just_issued(self, id: OptionId, ticket: Ticket) -> Bool {
  ticket.number == @ledger.history.size - 1
    and @ledger.history[ticket.number]
      == Entry { option: id.number, stamp: ticket.stamp, issued_at: @ledger.now, status: :pending }
}

// A report is taken if its ticket was issued and isn't closed, unless it's late and those are
// refused.
spec fn Bandit.takes_report(self, ticket: Ticket, now: Moment) -> Bool {
  entry = @ledger.history.get(ticket.number) else return false
  rules = @ledger.policy
  age = max(@ledger.now, now) - entry.issued_at
  entry.stamp == ticket.stamp
    and age < rules.close_after
    and (entry.status is :settled(_) or age < rules.expire_after or rules.late_reports == :accepted)
}
