// Counts outcomes of one kind, both exactly and with the old ones faded.

import ./envelope { BadSave }
import ./proof_lists

pub type HalfLife = Duration where it > 0s

// An outcome weighs 1 at the time of its attempt, and half as much after each half-life. The
// weights are kept as one sum, as of the newest attempt, so that time can pass with no work here.
pub type Tally {
  pub readonly count: Size = 0,
  weight: F64 = 0.0,
  newest: Moment = Moment.epoch(),

  // The outcomes that are in the sum. Only proofs see this, so it takes no memory.
  terms: ProofOnly<List<Term>> = proof_only([]),
}
  claim @count == @terms.size and every term in @terms { term.attempted_at <= @newest }

// All that an outcome's weight depends on.
pub data Term { attempted_at: Moment, half_life: HalfLife? }

pub fn Tally.new() -> Tally { Tally {} }

pub fn Tally.add(edit self, attempted_at: Moment, half_life: HalfLife?) {
  // No sum is too large to add to, which tests can't show.
  claim if half_life is none and old @count > 0 { identical(@weight, old @weight + 1.0) }

  newest = if @count == 0 { attempted_at } else { max(@newest, attempted_at) }
  @weight = @weight_at(newest, half_life) + outcome_weight(newest - attempted_at, half_life)
  @newest = newest
  @count += 1
  @terms = proof_only(@terms + [Term { attempted_at, half_life }])
}

// Takes back an outcome that was added with the same time.
pub fn Tally.remove(edit self, attempted_at: Moment, half_life: HalfLife?) {
  require @count > 0
  proved require @copies_of(Term { attempted_at, half_life }) > 0
  claim every term: Term {
    @copies_of(term) == (old self).copies_of(term) - Int(term == Term { attempted_at, half_life })
  }

  // A negative weight would make the next standing or choice panic.
  claim @weight >= 0.0

  // Rounding can leave a trace of the outcome, or take a trace too much.
  rest = @weight - outcome_weight(@newest - attempted_at, half_life)
  @weight = if @count > 1 and rest > 0.0 { rest } else { 0.0 }
  @count -= 1
  @terms = proof_only(without_one(@terms, Term { attempted_at, half_life }))
}

// Returns what the outcomes weigh at a time that's no earlier than any of their attempts.
pub fn Tally.weight_at(self, now: Moment, half_life: HalfLife?) -> F64 {
  proved require @is_no_later_than(now)

  if @count == 0 { 0.0 } else { @weight * outcome_weight(now - @newest, half_life) }
}

pub data SavedTally { count: Size, weight: F64, newest: Moment }

pub fn Tally.saved(self) -> SavedTally {
  SavedTally { count: @count, weight: @weight, newest: @newest }
}

// Counts outcomes whose weights aren't known, and leaves it to `restore_sum` to supply those.
pub fn Tally.add_weightless(edit self, count: Size, attempted_at: Moment, half_life: HalfLife?) {
  proved require @count == 0 or attempted_at <= @newest
  claim every term: Term {
    @copies_of(term)
      == (old self).copies_of(term)
        + if term == Term { attempted_at, half_life } { count } else { 0 }
  }

  if @count == 0 { @newest = attempted_at }
  @count += count
  @terms = proof_only(@terms + proof_lists.filled(count, Term { attempted_at, half_life }))
}

// Why a saved sum may differ from one that's worked out again.
pub data Margin {
  closed: Size,       // How many outcomes were added with no weight.
  closed_by: Moment,  // None of those was attempted later than this.
  largest_sum: F64,   // The most that the sum can ever have been, which its rounding error follows.
}

// A step rounds by about 1e-16 of the largest sum, so this allows for a trillion steps that all err
// the same way. Refusing a real save would do far more harm than taking a slightly wrong one.
const most_rounding = 1e-3

// Takes on a saved sum, or fails if these outcomes can't have come to it.
pub fn Tally.restore_sum(
  edit self,
  saved: SavedTally,
  margin: Margin,
  now: Moment,
  half_life: HalfLife?,
) fails BadSave {
  is_possible = if @count == 0 {
    saved.weight == 0.0
  } else {
    @newest <= saved.newest <= now and @could_weigh(saved, margin, half_life)
  }

  if saved.count != @count or not is_possible { fail :damaged }
  @weight = saved.weight
  @newest = saved.newest
}

fn Tally.could_weigh(self, saved: SavedTally, margin: Margin, half_life: HalfLife?) -> Bool {
  proved require @is_no_later_than(saved.newest)

  if half_life is none { return saved.weight == F64(@count) }
  least = @weight_at(saved.newest, half_life)
  most =
    least + F64(margin.closed) * outcome_weight(max(saved.newest - margin.closed_by, 0s), half_life)
  rounding = most_rounding * margin.largest_sum
  saved.weight >= 0.0 and least - rounding <= saved.weight <= most + rounding
}

// Returns what one outcome of this age weighs. With no half-life, nothing fades.
fn outcome_weight(age: Duration, half_life: HalfLife?) -> F64 {
  period = half_life else return 1.0
  (-F64(age.micros()) / F64(period.micros())).exp2()
}

// The claims are written in terms of these definitions, which are never compiled.

pub spec fn Tally.copies_of(self, term: Term) -> Int { @terms.count(other => other == term) }

pub spec fn Tally.is_no_later_than(self, now: Moment) -> Bool { @count == 0 or @newest <= now }

pub spec fn Tally.is_saved_as(self, saved: SavedTally) -> Bool {
  @count == saved.count and identical(@weight, saved.weight) and @newest == saved.newest
}

spec fn without_one(terms: [Term], term: Term) -> [Term] {
  at = terms.find(term) else return terms
  terms[..at] + terms[at + 1..]
}
