// Simulates an outage, to see what an example's policy does about an option that stops answering.

import bandit { Bandit, Outcome, Policy, Ticket }
import random

pub type Percent = Int where 75 <= it <= 100

// Two mirrors succeed at these rates, until north goes silent after three half-lives.
pub data Outage { north: Percent, south: Percent, seed: Int }

data Report { ticket: Ticket, outcome: Outcome, arrives: Moment }

// Returns north's share of the choices in the second half-life of its silence.
pub fn Outage.silent_share(self, policy: Policy, between_choices: Duration) -> F64 {
  half_life = policy.half_life else panic("the examples' evidence fades")
  var mirrors = Bandit<Text>.new(policy), rng = random.new(@seed), on_the_way = Deque<Report>()
  north = mirrors.add("north")
  _ = mirrors.add("south")
  silent_from = Moment.epoch() + 3 * half_life
  var now = Moment.epoch(), choices = 0, wasted = 0
  while now < silent_from + 2 * half_life {
    while on_the_way.first() is some(report) and report.arrives <= now {
      mirrors.report(report.ticket, report.outcome, now)
      _ = on_the_way.pop_front()
    }

    choice = mirrors.choose(edit rng, now)
    is_north = choice.id == north
    rate = if is_north { @north } else { @south }
    outcome: Outcome = if rng.below(100) < rate { :success } else { :failure }
    arrives = now + 30s
    if not (is_north and arrives >= silent_from) {
      on_the_way.push_back(Report { ticket: choice.ticket, outcome, arrives })
    }

    if now >= silent_from + half_life {
      choices += 1
      wasted += Int(is_north)
    }

    now += between_choices
  }

  F64(wasted) / F64(choices)
}

// With so few choices, exploring alone can give the silent mirror a sixth of them.
pub fn Outage.is_escaped_by(self, policy: Policy) -> Bool { @silent_share(policy, 5m) < 0.25 }
