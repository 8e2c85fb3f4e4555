// Shifts choices toward the most successful option by Thompson sampling, while outcomes arrive
// late, get corrected or never come at all.
//
// The caller supplies the time and the random numbers, so the same calls always give the same
// choices. A time that's earlier than one already given counts as that later one.
//
// The public calls are here, apart from `save` and `restore`, which are in src/saved_bandit.stet.
// The rates are drawn in src/drawing.stet, and the tickets are kept in src/ledger.stet.

pub module

part src/drawing, src/saved_bandit

import bytes { Bytes }
import random { Rng }
import ./src/envelope
import ./src/ledger { Entry, Ledger, SavedLedger, aged }
import ./src/policy
import ./src/record
import ./src/sampling
import ./src/tally
import ./src/ticket

pub type BadSave = envelope.BadSave
pub type Counts = ledger.Counts
pub type Effect = ledger.Effect
pub type HalfLife = tally.HalfLife
pub type LateReports = policy.LateReports
pub type Outcome = record.Outcome
pub type Policy = policy.Policy
pub type Refusal = ledger.Refusal
pub type Status = ledger.Status
pub type Ticket = ticket.Ticket
pub type Unanswered = policy.Unanswered

// Options are numbered from 0 in the order that they were added, and no number is used twice. Use
// an id only with the bandit that it came from.
pub type OptionId { pub readonly number: Size }

OptionId is Equal

// An amount of evidence, where one fresh outcome weighs 1.
pub type Weight = F64 where it.is_finite() and it >= 0.0

pub data Evidence { successes: Weight = 0.0, failures: Weight = 0.0 }

// How an option has done. The counts never fade. `faded` is what those outcomes weigh now.
pub data Standing { successes: Size, failures: Size, faded: Evidence }

pub data Choice<T: Owned> { option: T, id: OptionId, ticket: Ticket }

// Whether a returning visitor has their earlier ticket's option, or one from an ordinary choice.
pub type Origin = kept | drawn

pub data ReturnChoice<T: Owned> { option: T, id: OptionId, ticket: Ticket, origin: Origin }

pub data NoOptions {}

NoOptions is Shown {
  fn text(self) -> Text { "the bandit has no options to choose from" }
}

type Candidate<T: Owned> { option: T, prior: Evidence }

pub type Bandit<T: Owned> { active: Map<OptionId, Candidate<T>>, ledger: Ledger }
  claim every id, _ in @active { id.number < @ledger.records.size }

  // Between calls, no ticket is still waiting to expire or to be closed.
  claim @ledger.is_up_to_date()

  // Nothing brings a retired option back, or changes the policy.
  claim every pub method {
    @ledger.policy == old @ledger.policy and every id: OptionId {
      if (old self).has_retired(id) { @has_retired(id) }
    }
  }

pub fn Bandit.new(policy: Policy) -> Bandit<T> {
  claim result.ledger.policy == policy and result.active.is_empty() and result.counts().issued == 0

  // It has no time of its own, so the first call's is the one that counts.
  claim every time: Moment { result.ledger.now <= time }
  claim result.latest_time() is none

  Bandit { active: Map(), ledger: Ledger(policy) }
}

// Adds an option, which can be chosen from now on. The prior is added to its record for each draw,
// and never fades. With none, every success rate from 0 to 1 starts out equally plausible.
pub fn Bandit.add(edit self, take option: T, prior: Evidence = Evidence {}) -> OptionId {
  claim identical(@get(result), some(old option)) and (old self).get(result) is none
  claim every other: OptionId {
    other == result or identical(@get(other), (old self).get(other))
  }

  claim @ledger.history == old @ledger.history and @ledger.now == old @ledger.now
  claim @latest_time() == (old self).latest_time()

  // It starts with the prior that was given and an empty record, and the others keep theirs.
  claim identical(@prior_of(result), some(prior))
  claim every other: OptionId {
    other == result or identical(@prior_of(other), (old self).prior_of(other))
  }

  claim result.number == old @ledger.records.size
  claim identical(@ledger.records, old @ledger.records + [record.Record {}])

  id = OptionId { number: @ledger.add_option() }
  @active[id] = Candidate { option, prior }
  id
}

// Stops an option from being chosen and returns it, or returns none if it had already retired. Its
// tickets carry on as before.
pub fn Bandit.retire(edit self, id: OptionId) -> T? {
  claim (result is none) == ((old self).get(id) is none) and @get(id) is none
  claim if result is some(option) {
    identical(some(option), (old self).get(id)) and @has_retired(id)
  }

  claim every other: OptionId { other == id or identical(@get(other), (old self).get(other)) }
  claim every other: OptionId {
    other == id or identical(@prior_of(other), (old self).prior_of(other))
  }

  claim identical(@ledger, old @ledger)

  candidate = try @active.swap_remove(id)
  take candidate.option
}

// Returns an option, or none if it has retired.
pub fn Bandit.get(self, id: OptionId) -> read T? { (try @active.get(id)).option }

// Returns the ids of the options that haven't retired, oldest first.
pub fn Bandit.ids(self) -> List<OptionId> {
  claim every id: OptionId { result.has(id) == (@get(id) is not none) }
  claim every i in 1..result.size { result[i - 1].number < result[i].number }

  @active.keys().sorted_by(id => id.number)
}

// Returns the id that has this number, even if its option has retired, or none if the number was
// never given out.
pub fn Bandit.id_of(self, number: Int) -> OptionId? {
  claim if result is some(id) { id.number == number }
  claim every id: OptionId {
    if id.number == number { (result == id) == (@get(id) is not none or @has_retired(id)) }
  }

  if 0 <= number < @ledger.records.size { OptionId { number } } else { none }
}

// Draws a plausible success rate for each option, and returns a copy of the one that drew the
// highest, with a ticket for reporting how it went.
pub fn Bandit.choose<T: Owned + Copy>(edit self, edit rng: Rng, now: Moment) -> Choice<T>
    fails NoOptions {
  claim if succeeds { @has_chosen(old self, now, result.id, result.ticket) }
  claim if fails { @had_no_options(old self, now) }
  claim if succeeds { identical(@get(result.id), some(result.option)) }

  // It chooses just as `choose_id` does.
  claim Bandit<T>.choose_id.calls.size == 1
  claim before Bandit<T>.choose_id(seen, given, time) {
    identical(seen, old self) and identical(given, old rng) and time == now
  }

  claim every Bandit<T>.choose_id(left, used, _) returned made {
    succeeds
      and made == (result.id, result.ticket)
      and identical(left, self)
      and identical(used, rng)
  }

  (id, ticket) = @choose_id(edit rng, now)
  Choice { option: @active[id].option, id, ticket }
}

// Does the same as `choose`, for options that are too large to copy or that can't be copied.
pub fn Bandit.choose_id(edit self, edit rng: Rng, now: Moment) -> (OptionId, Ticket)
    fails NoOptions {
  claim if succeeds { @has_chosen(old self, now, result.0, result.1) }
  claim if fails { @had_no_options(old self, now) }

  // The choice is the winner of one draw, made with the caller's generator. That draw saw the
  // standings that this call leaves, so it missed no fading and no expiry.
  claim Bandit<T>.draw_best.calls.size == 1
  claim before Bandit<T>.draw_best(_, given) { identical(given, old rng) }
  claim if succeeds {
    last Bandit<T>.draw_best(seen, _) returned some(winner)
      and winner == result.0
      and @has_evidence_of(seen)
  }

  // The stamp is 32 bits from the generator, which goes on from the draw, and is handed back as the
  // stamp left it. So the next choice doesn't use these numbers again.
  claim before Rng.next(given) {
    every Bandit<T>.draw_best(_, left) returned _ { identical(given, left) }
  }

  claim if succeeds {
    last Rng.next(left) returned bits and result.1.stamp == u32.wrap(bits) and identical(left, rng)
  }

  @advance(now)
  id = @draw_best(edit rng) else fail NoOptions {}
  (id, @issue(edit rng, id))
}

// Chooses for a visitor who has come back. If their earlier ticket is open and its option hasn't
// retired, they keep that option, and otherwise this is `choose`. Either way, the ticket is new.
pub fn Bandit.choose_again<T: Owned + Copy>(
  edit self,
  edit rng: Rng,
  earlier: Ticket,
  now: Moment,
) -> ReturnChoice<T> fails NoOptions {
  claim if succeeds { @has_chosen(old self, now, result.id, result.ticket) }
  claim if fails { @had_no_options(old self, now) }
  claim if succeeds { identical(@get(result.id), some(result.option)) }

  // It chooses just as `choose_id_again` does.
  claim Bandit<T>.choose_id_again.calls.size == 1
  claim before Bandit<T>.choose_id_again(seen, given, shown, time) {
    identical(seen, old self) and identical(given, old rng) and shown == earlier and time == now
  }

  claim every Bandit<T>.choose_id_again(left, used, _, _) returned made {
    succeeds
      and made == (result.id, result.ticket, result.origin)
      and identical(left, self)
      and identical(used, rng)
  }

  (id, ticket, origin) = @choose_id_again(edit rng, earlier, now)
  ReturnChoice { option: @active[id].option, id, ticket, origin }
}

// Does the same as `choose_again`, for options that are too large to copy or that can't be copied.
pub fn Bandit.choose_id_again(
  edit self,
  edit rng: Rng,
  earlier: Ticket,
  now: Moment,
) -> (OptionId, Ticket, Origin) fails NoOptions {
  spec is_kept = (old self).keeps_option(earlier, now)

  claim if succeeds { @has_chosen(old self, now, result.0, result.1) }
  claim if fails { @had_no_options(old self, now) }

  // A visitor whose ticket still has a status is never moved off an option that's still here.
  claim if @status(earlier) is not none {
    seen = OptionId { number: @ledger.history[earlier.number].option }
    if @get(seen) is not none { succeeds and result.0 == seen }
  }

  // A kept option is the earlier ticket's, and the generator gives nothing but the new stamp.
  claim if succeeds { (result.2 == :kept) == is_kept }
  claim if is_kept {
    succeeds
      and result.0.number == old @ledger.history[earlier.number].option
      and Rng.next.calls.size == 1
      and last Rng.next(left) returned bits
      and result.1.stamp == u32.wrap(bits)
      and identical(left, rng)
  }

  claim before Rng.next(given) {
    if is_kept { identical(given, old rng) }
  }

  // Any other return is one ordinary choice, made once the time has moved on.
  claim Bandit<T>.choose_id.calls.size == Int(not is_kept)
  claim before Bandit<T>.choose_id(seen, given, time) {
    seen.has_aged(old self, now)
      and seen.counts().issued == (old self).counts().issued
      and identical(given, old rng)
      and time == now
  }

  claim every Bandit<T>.choose_id(left, used, _) returned made {
    succeeds and made == (result.0, result.1) and identical(left, self) and identical(used, rng)
  }

  @advance(now)
  if @option_to_keep(earlier) is some(id) { return (id, @issue(edit rng, id), :kept) }
  (id, ticket) = @choose_id(edit rng, now)
  (id, ticket, :drawn)
}

// Records how a ticket's attempt went. A second report for a ticket replaces the first. A
// report that's refused changes nothing, not even the time.
pub fn Bandit.report(edit self, ticket: Ticket, outcome: Outcome, now: Moment) -> ignorable Effect
    fails Refusal {
  claim succeeds == (old self).takes_report(ticket, now)
  claim if fails { identical(self, old self) }
  claim if succeeds { @has_aged_except(old self, now, ticket.number) }
  claim @counts().issued == (old self).counts().issued
  claim if succeeds {
    @ledger.history[ticket.number]
      == Entry { ..old @ledger.history[ticket.number], status: :settled(outcome) }
  }

  // The answer says truly what the report did, or why it was refused.
  claim if succeeds {
    match aged(old @ledger.history[ticket.number], @ledger.now, @ledger.policy).status {
      :pending => result == :recorded
      :expired => result == :recorded_late
      :settled(earlier) => result == if earlier == outcome { :repeated } else { :corrected }
    }
  }

  spec is_too_old = (old self).is_closed(ticket.number, now)

  claim (fails :closed) == is_too_old
  claim (fails :unknown) == (not is_too_old and not (old self).is_open(ticket, now))

  // Tickets come back from outside, so this has to hold whatever is in one.
  claim never panics

  @ledger.report(ticket, outcome, now)
}

// Moves the bandit's time on, and expires and closes the tickets that are due. Choices do this
// too, as do reports that are taken, so it's only needed to bring `status`, `counts` and `standing`
// up to date.
pub fn Bandit.advance(edit self, now: Moment) {
  claim @has_aged(old self, now) and @counts().issued == (old self).counts().issued
  claim never panics

  @ledger.advance(now)
}

// Returns the latest time that the bandit was given, or none if it hasn't been given one. A refused
// report's time doesn't count.
pub fn Bandit.latest_time(self) -> Moment? { @ledger.latest_time() }

// Returns the policy that's in use. A restored bandit has its save's.
pub fn Bandit.policy(self) -> Policy {
  claim result == @ledger.policy

  @ledger.policy
}

// Returns none for a ticket that's closed, or that this bandit didn't issue.
pub fn Bandit.status(self, ticket: Ticket) -> Status? {
  claim if result is some(found) { found == @ledger.history[ticket.number].status }
  claim if @takes_report(ticket, @ledger.now) { result is not none }
  claim (result is not none) == @is_open(ticket, @ledger.now)
  claim never panics

  // A ticket never looks pending after its deadline, or expired before it.
  claim if result is some(found) and found is not :settled(_) {
    (found is :pending) == (@ledger.age_of(ticket.number) < @ledger.policy.expire_after)
  }

  @ledger.status(ticket)
}

// Counts all the tickets that were ever issued.
pub fn Bandit.counts(self) -> Counts {
  claim result.issued == @ledger.history.size
  claim result.pending == @ledger.history.count(entry => entry.status is :pending)
  claim result.settled == @ledger.history.count(entry => entry.status is :settled(_))
  claim result.expired == @ledger.history.count(entry => entry.status is :expired)
  claim result.issued == result.pending + result.settled + result.expired

  @ledger.counts
}

// Returns how an option has done, even if it has retired. Its prior isn't included.
pub fn Bandit.standing(self, id: OptionId) -> Standing {
  claim result.successes == @ledger.tickets_giving(id.number, :success)
  claim result.failures == @ledger.tickets_giving(id.number, :failure)

  // No ticket counts twice, and no pending one counts at all.
  claim result.successes + result.failures
    <= @ledger.history.count(entry => entry.option == id.number and entry.status is not :pending)
  claim if result.failures == 0 { result.faded.failures == 0.0 }
  claim if result.successes == 0 { result.faded.successes == 0.0 }

  // The weights are this option's own, as of the latest time and by the policy's half-life.
  claim result.faded.successes == @ledger.weight_of(id.number, :success)
  claim result.faded.failures == @ledger.weight_of(id.number, :failure)

  outcomes = @record_of(id)
  Standing {
    successes: outcomes.successes.count,
    failures: outcomes.failures.count,
    faded: @faded_evidence(id),
  }
}

fn Bandit.record_of(self, id: OptionId) -> read record.Record {
  @ledger.records.get(id.number) else panic("the option's id is from another bandit")
}

fn Bandit.faded_evidence(self, id: OptionId) -> Evidence {
  outcomes = @record_of(id)
  Evidence {
    successes: outcomes.successes.weight_at(@ledger.now, @ledger.policy.half_life),
    failures: outcomes.failures.weight_at(@ledger.now, @ledger.policy.half_life),
  }
}

fn Bandit.issue(edit self, edit rng: Rng, id: OptionId) -> Ticket {
  proved require @active.has(id)

  @ledger.issue(id.number, u32.wrap(rng.next()))
}

// Returns an open ticket's option, unless it has retired, since a ticket can outlast its option.
fn Bandit.option_to_keep(self, earlier: Ticket) -> OptionId? {
  id = OptionId { number: try @ledger.option_of(earlier) }
  if @active.has(id) { id } else { none }
}

// The claims above are written in terms of these definitions, which are never compiled.

pub spec fn Bandit.has_retired(self, id: OptionId) -> Bool {
  id.number < @ledger.records.size and not @active.has(id)
}

spec fn Bandit.prior_of(self, id: OptionId) -> Evidence? { (try @active.get(id)).prior }

// Whether the time has moved on, and the earlier tickets have changed only by expiring when due.
// The options are as they were.
spec fn Bandit.has_aged(self, before: Bandit<T>, now: Moment) -> Bool {
  @has_aged_except(before, now, none)
}

// The same, but says nothing of the ticket that has the reported number.
spec fn Bandit.has_aged_except(self, before: Bandit<T>, now: Moment, reported: Size?) -> Bool {
  @ledger.now == max(before.ledger.now, now)
    and @latest_time() == max(before.latest_time() else now, now)
    and identical(@active, before.active)
    and @ledger.records.size == before.ledger.records.size
    and @ledger.history.size >= before.ledger.history.size
    and every number, entry in before.ledger.history {
      reported == number or @ledger.history[number] == aged(entry, @ledger.now, @ledger.policy)
    }
}

// What every kind of choice does if it succeeds. It issues one ticket, for an option that hasn't
// retired, and otherwise only moves the time on.
spec fn Bandit.has_chosen(
  self,
  before: Bandit<T>,
  now: Moment,
  id: OptionId,
  ticket: Ticket,
) -> Bool {
  @get(id) is not none
    and not @has_retired(id)
    and @has_aged(before, now)
    and @counts().issued == before.counts().issued + 1
    and @has_just_issued(id, ticket)
}

// The only way for a choice to fail. It issues no ticket, but still moves the time on.
spec fn Bandit.had_no_options(self, before: Bandit<T>, now: Moment) -> Bool {
  @active.is_empty() and @has_aged(before, now) and @counts().issued == before.counts().issued
}

// Whether this is the newest ticket, and is pending for this option.
spec fn Bandit.has_just_issued(self, id: OptionId, ticket: Ticket) -> Bool {
  ticket.number == @ledger.history.size - 1
    and @ledger.history[ticket.number]
      == Entry { option: id.number, stamp: ticket.stamp, issued_at: @ledger.now, status: :pending }
}

// Whether a ticket with this number was issued, and is too old to be open at this time or at the
// bandit's own.
spec fn Bandit.is_closed(self, number: Size, now: Moment) -> Bool {
  entry = @ledger.history.get(number) else return false
  max(@ledger.now, now) - entry.issued_at >= @ledger.policy.close_after
}

// Whether this very ticket was issued, and isn't closed.
spec fn Bandit.is_open(self, ticket: Ticket, now: Moment) -> Bool {
  entry = @ledger.history.get(ticket.number) else return false
  entry.stamp == ticket.stamp and not @is_closed(ticket.number, now)
}

// A return keeps its option if its ticket is open, and the option hasn't retired.
spec fn Bandit.keeps_option(self, earlier: Ticket, now: Moment) -> Bool {
  @is_open(earlier, now)
    and not @has_retired(OptionId { number: @ledger.history[earlier.number].option })
}

// A report is taken if its ticket is open, unless it's late and those are refused.
spec fn Bandit.takes_report(self, ticket: Ticket, now: Moment) -> Bool {
  if not @is_open(ticket, now) { return false }
  entry = @ledger.history[ticket.number]
  rules = @ledger.policy
  age = max(@ledger.now, now) - entry.issued_at
  entry.status is :settled(_) or age < rules.expire_after or rules.late_reports == :accepted
}
