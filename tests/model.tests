// Compares the package with a model that keeps every ticket for ever, and works out each answer
// from the whole list. It shares no code with the package.

import bandit { Bandit, Counts, Effect, OptionId, Outcome, Policy, Refusal, Status, Ticket }
import bandit { LateReports, Unanswered }
import bytes
import random
import ./helpers { start }

// Times are in whole ticks and limits are small, so that steps often land right on a deadline.
type Limit = Int where 1 <= it <= 6
type Jump = Int where -2 <= it <= 4

// How long a tick is, and when the run begins. No answer should depend on either.
table Scale    | tick: Duration | first: Moment {
  minutes      | 1m             | start
  microseconds | 1us            | start + 500_000h
  uneven       | 1_234_567us    | start - 5s
  years        | 365 * 24h      | start - 1_000_000h
}

data Rules {
  scale: Scale,
  expire_after: Limit,
  unanswered: Unanswered,
  late_reports: LateReports,
  close_after: Limit,
  half_life: Limit?,
} where expire_after <= close_after

data Attempt { ticket: Ticket, id: OptionId, time: Int, last_report: Outcome? = none }

type Model { rules: Rules, time: Int = 0, attempts: List<Attempt> = [] }

fn Model.status(self, attempt: Attempt) -> Status {
  if attempt.last_report is some(outcome) { return :settled(outcome) }
  if @time < attempt.time + @rules.expire_after { :pending } else { :expired }
}

fn Model.is_closed(self, attempt: Attempt) -> Bool { @time >= attempt.time + @rules.close_after }

fn Model.report(edit self, ticket: Ticket, outcome: Outcome) -> Effect fails Refusal {
  number = ticket.number
  if number >= @attempts.size { fail :unknown }
  status = @status(@attempts[number])
  if @is_closed(@attempts[number]) { fail :closed }
  if ticket != @attempts[number].ticket { fail :unknown }
  if status == :expired and @rules.late_reports == :refused { fail :expired }
  @attempts[number].last_report = outcome
  if status == :pending { return :recorded }
  if status == :expired { return :recorded_late }
  if status == :settled(outcome) { :repeated } else { :corrected }
}

// Returns the option that a visitor keeps, if they come back with this ticket.
fn Model.kept_option(self, earlier: Ticket, active: [OptionId]) -> OptionId? {
  attempt = try @attempts.first_where(attempt => attempt.ticket == earlier)
  if not @is_closed(attempt) and active.has(attempt.id) { attempt.id } else { none }
}

// Returns the weight of each attempt that counts as this outcome for this option.
fn Model.weights(self, id: OptionId, outcome: Outcome) -> List<F64> {
  counted = @attempts.filter(
    attempt => attempt.id == id
      and (attempt.last_report == outcome
        or (@status(attempt) == :expired and @rules.unanswered == :counted_as(outcome)))
  )

  counted.map(attempt => match @rules.half_life {
    some(half_life) => 0.5.pow(F64(@time - attempt.time) / F64(half_life))
    none => 1.0
  })
}

fn Model.expect_same(self, real: Bandit<Int>, ids: [OptionId]) {
  expect real.latest_time() == @rules.scale.first + @time * @rules.scale.tick
  for number in -1..=ids.size { expect real.id_of(number) == ids.get(number) }
  expect real.counts() == Counts {
    issued: @attempts.size,
    pending: @attempts.count(attempt => @status(attempt) is :pending),
    settled: @attempts.count(attempt => @status(attempt) is :settled(_)),
    expired: @attempts.count(attempt => @status(attempt) is :expired),
  }

  for attempt in @attempts {
    expect real.status(attempt.ticket)
      == if @is_closed(attempt) { none } else { some(@status(attempt)) }
  }

  for id in ids {
    standing = real.standing(id)
    successes = @weights(id, :success)
    failures = @weights(id, :failure)
    expect standing.successes == successes.size and standing.failures == failures.size
    expect standing.faded.successes.is_near(successes.sum(), 1e-12)
    expect standing.faded.failures.is_near(failures.sum(), 1e-12)
  }
}

// A step's number picks an option or a ticket, counting back from the newest. Its jump is how far
// the caller's clock is from the latest time so far.
type Step =
  | add
  | retire(u8)
  | choose(Jump)
  | come_back(u8, Stamp, Jump)
  | report(u8, Outcome, Jump)
  | report_unissued(u8, Jump)
  | advance(Jump)
  | restart

type Stamp = as_issued | altered

fn compare(rules: Rules, steps: [Step]) {
  var real = Bandit<Int>.new(Policy {
    expire_after: rules.expire_after * rules.scale.tick,
    unanswered: rules.unanswered,
    late_reports: rules.late_reports,
    close_after: rules.close_after * rules.scale.tick,
    half_life: rules.half_life.map(ticks => ticks * rules.scale.tick),
  })

  real.advance(rules.scale.first)
  var model = Model { rules }, rng = random.new(1), ids = [real.add(0)].list(), active = copy ids
  for step in steps {
    match step {
      :add => {
        id = real.add(ids.size)
        ids.push(id)
        active.push(id)
      }
      :retire(pick) => {
        number = picked(ids.size, pick)
        expect real.retire(ids[number]) == if active.has(ids[number]) { some(number) } else { none }
        active.retain(id => id != ids[number])
      }
      :choose(jump) => {
        now = model.read_clock(jump)
        choice = (some(real.choose(edit rng, now))) catch _ { none }
        expect (choice is none) == active.is_empty()
        if choice is some(made) {
          expect active.has(made.id) and ids[made.option] == made.id
          model.attempts.push(Attempt { ticket: made.ticket, id: made.id, time: model.time })
        }
      }
      :come_back(pick, stamp, jump) => if not model.attempts.is_empty() {
        now = model.read_clock(jump)
        var earlier = copy model.attempts[picked(model.attempts.size, pick)].ticket
        if stamp == :altered { earlier.stamp ^= 1 }
        var twin = copy real, same_rng = copy rng
        choice = (some(real.choose_again(edit rng, earlier, now))) catch _ { none }
        expect (choice is none) == active.is_empty()
        if choice is some(made) {
          expect ids[made.option] == made.id and made.ticket.number == model.attempts.size
          if model.kept_option(earlier, active) is some(id) {
            expect made.origin == :kept and made.id == id
          } else {
            expect made.origin == :drawn
            expect twin.choose_id(edit same_rng, now) == (made.id, made.ticket)
          }

          model.attempts.push(Attempt { ticket: made.ticket, id: made.id, time: model.time })
        }
      }
      :report(pick, outcome, jump) => if not model.attempts.is_empty() {
        ticket = model.attempts[picked(model.attempts.size, pick)].ticket
        model.compare_report(edit real, ticket, outcome, jump)
      }
      :report_unissued(pick, jump) => {
        // This has an issued ticket's number and another stamp, or else the next number.
        number = picked(model.attempts.size + 1, pick)
        stamp = ~(model.attempts.get(number)?.ticket.stamp else 0)
        model.compare_report(edit real, Ticket { number, stamp }, :success, jump)
      }
      :advance(jump) => real.advance(model.read_clock(jump))
      :restart => {
        save = real.save(option => bytes.encode(option))
        real = Bandit<Int>.restore(save, written => bytes.try_decode<Int>(written))
      }
    }

    expect real.ids() == active
    model.expect_same(real, ids)
  }
}

type Answer = done(Effect) | refused(Refusal)

// A report is judged by a model whose time has moved on, which is kept only if the report is taken.
fn Model.compare_report(
  edit self,
  edit real: Bandit<Int>,
  ticket: Ticket,
  outcome: Outcome,
  jump: Jump,
) {
  var later = copy self
  now = later.read_clock(jump)
  answer = (Answer.done(real.report(ticket, outcome, now))) catch why { :refused(why) }
  expect answer == ((Answer.done(later.report(ticket, outcome))) catch why { :refused(why) })
  if answer is :done(_) { self = later }
}

fn picked(size: Int, pick: u8) -> Int { size - 1 - Int(pick) % size }

fn Model.read_clock(edit self, jump: Jump) -> Moment {
  now = @rules.scale.first + (@time + jump) * @rules.scale.tick
  if jump > 0 { @time += jump }
  now
}

test "it agrees with the model" (rules: Rules, steps: List<Step>) { compare(rules, steps) }

// Generated lists are short, so they seldom have many tickets open at once.
test "it agrees with the model over a long and busy run, under each kind of policy" {
  rules = Rules {
    scale: each(Scale.all),
    expire_after: 2,
    unanswered: each(Unanswered.ignored, :counted_as(:success), :counted_as(:failure)),
    late_reports: each(LateReports.all),
    close_after: each(2, 5),
    half_life: 3,
  }

  var rng = random.new(3)
  steps = List.filled_by(400, _ => {
    jump = if rng.chance(0.2) { rng.between(-1, 2) } else { 0 }
    outcome: Outcome = if rng.chance(0.5) { :success } else { :failure }
    match rng.below(42) {
      0 | 1 => Step.add
      2 => Step.retire(u8(rng.below(4)))
      3..=15 => Step.choose(jump)
      30..=32 => Step.restart
      33..=38 => Step.come_back(u8(rng.below(40)), :as_issued, jump)
      39 => Step.come_back(u8(rng.below(4)), :altered, jump)
      40 | 41 => Step.report_unissued(u8(rng.below(25)), rng.between(-2, 4))
      else => Step.report(u8(rng.below(25)), outcome, jump)
    }
  })

  compare(rules, steps)
}
