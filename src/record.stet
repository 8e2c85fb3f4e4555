// What's known about one option.

import ./tally { HalfLife, Tally, Term }

pub type Outcome = success | failure

pub data Record { successes: Tally = Tally(), failures: Tally = Tally() }

pub fn Record.tally(self, outcome: Outcome) -> edit Tally {
  match outcome {
    :success => @successes
    :failure => @failures
  }
}

// Changes what one attempt counts as. None means that it counts as nothing.
pub fn Record.recount(
  edit self,
  before: Outcome?,
  after: Outcome?,
  attempted_at: Moment,
  half_life: HalfLife?,
) {
  proved require if before is some(outcome) {
    @tally(outcome).copies_of(Term { attempted_at, half_life }) > 0
  }

  if before == after { return }
  if before is some(outcome) { @tally(outcome).remove(attempted_at, half_life) }
  if after is some(outcome) { @tally(outcome).add(attempted_at, half_life) }
}
