import bandit { Bandit, Policy }
import random

const policy = Policy {
  // A mirror that's down reports nothing, so silence has to count as a failure.
  expire_after: 10m,
  unanswered: :counted_as(:failure),
  late_reports: :accepted,
  close_after: 1h,
  half_life: 24h,
}

// Unlike the wall clock, this can't be set to a wrong time. But it starts from zero in each run, so
// a bandit that's saved needs the clock under "Restarting".
fn steady_time(began: MonotonicTime) -> Moment { Moment.epoch() + (Clock.monotonic() - began) }

fn main() {
  began = Clock.monotonic()
  var rng = random.new(Random.bytes(8).load_le64(0))
  var mirrors = Bandit<Text>.new(policy)
  _ = mirrors.add("north")
  _ = mirrors.add("south")

  choice = mirrors.choose(edit rng, steady_time(began))
  Console.print("trying {choice.option}, with ticket {choice.ticket}")

  // Later, when the outcome is known. Reporting again corrects it.
  _ = mirrors.report(choice.ticket, :success, steady_time(began)) catch refusal {
    Log.line("dropped a report: {refusal}")
  }
}
