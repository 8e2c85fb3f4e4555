// Compares a bandit with a twin that's saved and restored after every call.

import bandit { Bandit, Evidence, LateReports, Outcome, Policy, Ticket, Unanswered }
import random { Rng }
import ./helpers { expires_3h_closes_5h, forever, restore_texts, save_texts, start }

// A call's number picks an option, or a ticket, counting back from the newest.
type Call = add(Evidence) | retire(u8) | choose | come_back(u8) | report(u8, Outcome) | advance

type Run { options: Bandit<Text>, rng: Rng, added: Size = 0, tickets: List<Ticket> = [] }

fn Run.picked_ticket(self, pick: u8) -> Ticket? {
  if @tickets.is_empty() { return none }
  @tickets[@tickets.size - 1 - Int(pick) % @tickets.size]
}

// Makes a call, and returns its answer as text.
fn Run.make(edit self, call: Call, now: Moment) -> Text {
  match call {
    :add(prior) => {
      @added += 1
      "{@options.add("option {@added}", prior).number}"
    }
    :retire(pick) => {
      id = @options.id_of(pick % 8) else return "no such id"
      @options.retire(id) else "already retired"
    }
    :choose => {
      choice = @options.choose(edit @rng, now) catch refusal { return "{refusal}" }
      @tickets.push(choice.ticket)
      "{choice.option}, {choice.id.number}, {choice.ticket}"
    }
    :come_back(pick) => {
      earlier = @picked_ticket(pick) else return "no tickets"
      choice = @options.choose_again(edit @rng, earlier, now) catch refusal { return "{refusal}" }
      @tickets.push(choice.ticket)
      "{choice.option}, {choice.id.number}, {choice.ticket}, {choice.origin}"
    }
    :report(pick, outcome) => {
      ticket = @picked_ticket(pick) else return "no tickets"
      effect = @options.report(ticket, outcome, now) catch refusal { return "{refusal}" }
      "{effect}"
    }
    :advance => {
      @options.advance(now)
      "advanced"
    }
  }
}

fn compare(policy: Policy, calls: [(Call, Moment)]) {
  var steady = Run { options: Bandit<Text>.new(policy), rng: random.new(1) }, twin = copy steady
  twin.options = restore_texts(save_texts(twin.options))
  for (call, now) in calls {
    expect twin.make(call, now) == steady.make(call, now)
    twin.options = restore_texts(save_texts(twin.options))
    expect save_texts(twin.options) == save_texts(steady.options)
    expect twin.options.counts() == steady.options.counts()
    expect twin.options.latest_time() == steady.options.latest_time()
  }

  expect twin.options.ids() == steady.options.ids()
  for ticket in steady.tickets {
    expect twin.options.status(ticket) == steady.options.status(ticket)
  }

  for number in 0..steady.added {
    id = twin.options.id_of(number) else panic("the number was given out")
    expect twin.options.standing(id) == steady.options.standing(id)
  }
}

test "a twin gives the same answers over a thousand choices, under each kind of policy" {
  set_time_limit(120s)
  policy = Policy {
    expire_after: 10m,
    unanswered: each(Unanswered.ignored, :counted_as(:success), :counted_as(:failure)),
    late_reports: each(LateReports.all),
    close_after: 25m,
    half_life: each<Duration?>(30m, 10s, none),
  }

  var rng = random.new(2), now = start
  var calls = List.filled_by(5, n => (Call.add(Evidence { failures: F64(n) / 3.0 }), now))
  calls.push((:retire(1), now))
  for _ in 0..1000 {
    now += rng.between(-30_000_000, 150_000_000) * 1us
    calls.push((:choose, now))
    if rng.chance(0.2) { calls.push((:come_back(u8(rng.below(60))), now)) }
    for _ in 0..rng.below(3) {
      calls.push((:report(u8(rng.below(30)), Outcome.all[rng.below(2)]), now))
    }
  }

  compare(policy, calls)
}

test "a twin gives the same answers, whatever the policy, priors and times" (
  policy: Policy,
  calls: List<(Call, Moment)>,
) {
  compare(policy, calls)
}

test "a twin gives the same answers at the first and last possible times" {
  limit = each(1us, forever)
  policy = Policy {
    ..expires_3h_closes_5h,
    expire_after: limit,
    close_after: limit,
    half_life: each(1us, forever),
  }

  var calls = [(Call.add(Evidence { successes: F64.max_value() }), start)].list()
  for now in [start - forever, start - forever + 1us, start + forever] {
    for call in [Call.choose, :choose, :report(0, :success), :report(0, :failure), :come_back(0)] {
      calls.push((call, now))
    }
  }

  compare(policy, calls)
}

test "a weight that rounding has left above its count still restores" {
  var calls = [(Call.add(Evidence {}), start)].list()
  for n in 1..=200 {
    for call in [Call.choose, :report(0, :success)] { calls.push((call, start + n * 1s)) }
  }

  for pick in 1..200 { calls.push((:report(u8(pick), :failure), start)) }
  var run = Run { options: Bandit<Text>.new(expires_3h_closes_5h), rng: random.new(1) }
  for (call, now) in calls { _ = run.make(call, now) }
  standing = run.options.standing(run.options.ids()[0])
  expect standing.successes == 1 and standing.faded.successes > 1.0
  compare(expires_3h_closes_5h, calls)
}
