// Each run takes the tickets that have succeeded as its arguments, and makes one more choice.

import bandit { Bandit, Policy, Ticket }
import io
import random

const policy = Policy {
  expire_after: 10m,
  unanswered: :counted_as(:failure),
  late_reports: :accepted,
  close_after: 1h,
  half_life: 24h,
}

// This reads the wall clock once, to count the time between runs, and is steady from then on.
type SteadyClock { first: Moment, began: MonotonicTime }

// It starts no earlier than the bandit's time. If the wall clock is behind that, the true downtime
// can't be known, so time between runs doesn't count until the wall clock catches up.
fn SteadyClock.new(latest_time: Moment?) -> SteadyClock {
  wall_time = Clock.now()
  first = max(wall_time, latest_time else wall_time)
  if wall_time < first {
    gap = first - wall_time
    Log.line("the wall clock is {gap} behind the save, so downtime won't count until it catches up")
  }

  SteadyClock { first, began: Clock.monotonic() }
}

fn SteadyClock.now(self) -> Moment { @first + (Clock.monotonic() - @began) }

// Only a missing file starts afresh. A save that's refused stops the program, and is left as it is.
fn load() -> Bandit<Text> {
  save = io.read("mirrors.save") catch io.Error { reason: :missing, .. } {
    var mirrors = Bandit<Text>.new(policy)
    for name in ["north", "south"] { _ = mirrors.add(name) }
    return mirrors
  }

  Bandit<Text>.restore(save, written => written.utf8())
}

fn main() {
  // Runs take turns, or one would write over another's ticket. The lock ends with its run, even one
  // that's killed. It has a file of its own, since saving replaces the save's file.
  _lock = io.lock("mirrors.lock")
  var mirrors = load()
  if mirrors.policy() != policy {
    Log.line("the save's policy differs from this program's, and stays in use: {mirrors.policy()}")
  }

  clock = SteadyClock(mirrors.latest_time())

  // Each run needs a new seed, so that its tickets differ from any that a crash has lost.
  var rng = random.new(Random.bytes(8).load_le64(0))

  for argument in Env.args() {
    ticket = Ticket.read("{argument}") else {
      Log.line("{argument} isn't a ticket")
      continue
    }

    _ = mirrors.report(ticket, :success, clock.now()) catch refusal {
      Log.line("dropped a report: {refusal}")
    }
  }

  choice = mirrors.choose(edit rng, clock.now())
  io.save("mirrors.save", mirrors.save(name => copy name.bytes))
  Console.print("trying {choice.option}, with ticket {choice.ticket}")
}
