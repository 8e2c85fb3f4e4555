// Compares the package with a model that keeps every ticket for ever, and works out each answer
// from the whole list. It shares no code with the package.

import bandit { Bandit, Counts, Effect, OptionId, Outcome, Policy, Refusal, Status, Ticket }
import bandit { LateReports, Unanswered }
import bytes
import random { Rng }
import ./helpers { start }

// Times are in whole ticks and limits are small, so that steps often land right on a deadline.
type Limit = Int where 1 <= it <= 6
type Jump = Int where -2 <= it <= 4

// How long a tick is, and when the run begins. No answer should depend on either.
table Scale    | tick: Duration | first: Moment {
  minutes      | 1m             | start
  microseconds | 1us            | start + 500_000h
  uneven       | 1_234_567us    | start - 5s
  years        | 365 * 24h      | start - 1_000_000h
}

data Rules {
  scale: Scale,
  expire_after: Limit,
  unanswered: Unanswered,
  late_reports: LateReports,
  close_after: Limit,
  half_life: Limit?,
} where expire_after <= close_after

fn Rules.policy(self) -> Policy {
  Policy {
    expire_after: @expire_after * @scale.tick,
    unanswered: @unanswered,
    late_reports: @late_reports,
    close_after: @close_after * @scale.tick,
    half_life: @half_life.map(ticks => ticks * @scale.tick),
  }
}

data Attempt { ticket: Ticket, id: OptionId, time: Int, last_report: Outcome? = none }

type Model { rules: Rules, time: Int = 0, attempts: List<Attempt> = [] }

// Returns what a caller's clock shows if it's this far from the latest time.
fn Model.clock(self, jump: Jump) -> Moment {
  @rules.scale.first + (@time + jump) * @rules.scale.tick
}

fn Model.advance(edit self, jump: Jump) { @time += max(jump, 0) }

fn Model.status(self, attempt: Attempt) -> Status {
  if attempt.last_report is some(outcome) { return :settled(outcome) }
  if @time < attempt.time + @rules.expire_after { :pending } else { :expired }
}

fn Model.is_closed(self, attempt: Attempt) -> Bool { @time >= attempt.time + @rules.close_after }

fn Model.report(edit self, ticket: Ticket, outcome: Outcome) -> Effect fails Refusal {
  number = ticket.number
  if number >= @attempts.size { fail :unknown }
  status = @status(@attempts[number])
  if @is_closed(@attempts[number]) { fail :closed }
  if ticket != @attempts[number].ticket { fail :unknown }
  if status == :expired and @rules.late_reports == :refused { fail :expired }
  @attempts[number].last_report = outcome
  if status == :pending { return :recorded }
  if status == :expired { return :recorded_late }
  if status == :settled(outcome) { :repeated } else { :corrected }
}

// Returns the option that a visitor keeps, if they come back with this ticket.
fn Model.kept_option(self, earlier: Ticket, active: [OptionId]) -> OptionId? {
  attempt = try @attempts.first_where(attempt => attempt.ticket == earlier)
  if not @is_closed(attempt) and active.has(attempt.id) { attempt.id } else { none }
}

// Returns the weight of each attempt that counts as this outcome for this option.
fn Model.weights(self, id: OptionId, outcome: Outcome) -> List<F64> {
  counted = @attempts.filter(
    attempt => attempt.id == id
      and (attempt.last_report == outcome
        or (@status(attempt) == :expired and @rules.unanswered == :counted_as(outcome)))
  )

  counted.map(attempt => match @rules.half_life {
    some(half_life) => 0.5.pow(F64(@time - attempt.time) / F64(half_life))
    none => 1.0
  })
}

fn Model.expect_same(self, real: Bandit<Int>, ids: [OptionId]) {
  expect real.latest_time() == @clock(0)
  for number in -1..=ids.size { expect real.id_of(number) == ids.get(number) }
  expect real.counts() == Counts {
    issued: @attempts.size,
    pending: @attempts.count(attempt => @status(attempt) is :pending),
    settled: @attempts.count(attempt => @status(attempt) is :settled(_)),
    expired: @attempts.count(attempt => @status(attempt) is :expired),
  }

  for attempt in @attempts {
    expect real.status(attempt.ticket)
      == if @is_closed(attempt) { none } else { some(@status(attempt)) }
  }

  for id in ids {
    standing = real.standing(id)
    successes = @weights(id, :success)
    failures = @weights(id, :failure)
    expect standing.successes == successes.size and standing.failures == failures.size
    expect standing.faded.successes.is_near(successes.sum(), 1e-12)
    expect standing.faded.failures.is_near(failures.sum(), 1e-12)
  }
}

// A step's number picks an option or a ticket, counting back from the newest. Its jump is how far
// the caller's clock is from the latest time so far.
type Step =
  | add
  | retire(u8)
  | choose(Jump)
  | come_back(u8, Stamp, Jump)
  | report(u8, Outcome, Jump)
  | report_unissued(u8, Jump)
  | advance(Jump)
  | restart

type Stamp = as_issued | altered

fn compare(rules: Rules, steps: [Step]) {
  var pair = Pair(rules)
  for step in steps {
    pair.apply(step)
    expect pair.real.ids() == pair.active
    pair.model.expect_same(pair.real, pair.ids)
  }
}

// A bandit and its model. Each method takes a step in both, and checks the bandit's answer.
type Pair {
  real: Bandit<Int>,
  model: Model,
  rng: Rng,
  ids: List<OptionId> = [],  // Every id that was given out. An option's value is its place here.
  active: List<OptionId> = [],
}

fn Pair.new(rules: Rules) -> Pair {
  var pair = Pair {
    real: Bandit<Int>.new(rules.policy()),
    model: Model { rules },
    rng: random.new(1),
  }

  pair.advance(0)
  pair.add()
  pair
}

fn Pair.apply(edit self, step: Step) {
  match step {
    :add => @add()
    :retire(pick) => @retire(pick)
    :choose(jump) => @choose(jump)
    :come_back(pick, stamp, jump) => @come_back(pick, stamp, jump)
    :report(pick, outcome, jump) => if @picked_ticket(pick) is some(ticket) {
      @report(ticket, outcome, jump)
    }
    :report_unissued(pick, jump) => @report(@unissued_ticket(pick), :success, jump)
    :advance(jump) => @advance(jump)
    :restart => @restart()
  }
}

fn Pair.add(edit self) {
  id = @real.add(@ids.size)
  @ids.push(id)
  @active.push(id)
}

fn Pair.retire(edit self, pick: u8) {
  option = picked(@ids.size, pick)
  id = @ids[option]
  expect @real.retire(id) == if @active.has(id) { some(option) } else { none }
  @active.retain(other => other != id)
}

fn Pair.choose(edit self, jump: Jump) {
  now = @model.clock(jump)
  @model.advance(jump)
  choice = @real.choose(edit @rng, now) catch _ {
    expect @active.is_empty()
    return
  }

  @add_attempt(choice.option, choice.id, choice.ticket)
}

fn Pair.come_back(edit self, pick: u8, stamp: Stamp, jump: Jump) {
  var earlier = @picked_ticket(pick) else return
  if stamp == :altered { earlier.stamp ^= 1 }
  now = @model.clock(jump)
  @model.advance(jump)
  var twin = copy @real, same_rng = copy @rng
  choice = @real.choose_again(edit @rng, earlier, now) catch _ {
    expect @active.is_empty()
    return
  }

  if @model.kept_option(earlier, @active) is some(id) {
    expect choice.origin == :kept and choice.id == id
  } else {
    expect choice.origin == :drawn
    expect twin.choose_id(edit same_rng, now) == (choice.id, choice.ticket)
  }

  @add_attempt(choice.option, choice.id, choice.ticket)
}

// Checks what's true of any choice or return, and gives the model its ticket.
fn Pair.add_attempt(edit self, option: Int, id: OptionId, ticket: Ticket) {
  expect @active.has(id) and @ids[option] == id and ticket.number == @model.attempts.size
  @model.attempts.push(Attempt { ticket, id, time: @model.time })
}

type Answer = done(Effect) | refused(Refusal)

// A report is judged by a model whose time has moved on, which is kept only if the report is taken.
fn Pair.report(edit self, ticket: Ticket, outcome: Outcome, jump: Jump) {
  now = @model.clock(jump)
  var later = copy @model
  later.advance(jump)
  answer = (Answer.done(@real.report(ticket, outcome, now))) catch why { :refused(why) }
  expect answer == ((Answer.done(later.report(ticket, outcome))) catch why { :refused(why) })
  if answer is :done(_) { @model = later }
}

fn Pair.advance(edit self, jump: Jump) {
  @real.advance(@model.clock(jump))
  @model.advance(jump)
}

// This leaves the model alone, since a restart should change nothing.
fn Pair.restart(edit self) {
  save = @real.save(option => bytes.encode(option))
  @real = Bandit<Int>.restore(save, written => bytes.try_decode<Int>(written))
}

fn Pair.picked_ticket(self, pick: u8) -> Ticket? {
  if @model.attempts.is_empty() { return none }
  @model.attempts[picked(@model.attempts.size, pick)].ticket
}

// This has an issued ticket's number and another stamp, or else the next number.
fn Pair.unissued_ticket(self, pick: u8) -> Ticket {
  number = picked(@model.attempts.size + 1, pick)
  Ticket { number, stamp: ~(@model.attempts.get(number)?.ticket.stamp else 0) }
}

fn picked(size: Int, pick: u8) -> Int { size - 1 - Int(pick) % size }

test "it agrees with the model" (rules: Rules, steps: List<Step>) { compare(rules, steps) }

// The long run's mix. Each kind of step comes up in proportion to its weight.
table StepKind      | weight: Size {
  add               | 2
  retire            | 1
  choose            | 13
  report            | 14
  restart           | 3
  come_back         | 6
  come_back_altered | 1
  report_unissued   | 2
}

fn random_step(edit rng: Rng) -> Step {
  jump = if rng.chance(0.2) { rng.between(-1, 2) } else { 0 }
  outcome: Outcome = if rng.chance(0.5) { :success } else { :failure }
  kinds = StepKind.all.flat_map(kind => List.filled(kind.weight, kind))
  match kinds[rng.below(kinds.size)] {
    :add => :add
    :retire => :retire(u8(rng.below(4)))
    :choose => :choose(jump)
    :report => :report(u8(rng.below(25)), outcome, jump)
    :restart => :restart
    :come_back => :come_back(u8(rng.below(40)), :as_issued, jump)
    :come_back_altered => :come_back(u8(rng.below(4)), :altered, jump)
    :report_unissued => :report_unissued(u8(rng.below(25)), rng.between(-2, 4))
  }
}

// Generated lists are short, so they seldom have many tickets open at once.
test "it agrees with the model over a long and busy run, under each kind of policy" {
  rules = Rules {
    scale: each(Scale.all),
    expire_after: 2,
    unanswered: each(Unanswered.ignored, :counted_as(:success), :counted_as(:failure)),
    late_reports: each(LateReports.all),
    close_after: each(2, 5),
    half_life: 3,
  }

  var rng = random.new(3)
  compare(rules, List.filled_by(400, _ => random_step(edit rng)))
}
