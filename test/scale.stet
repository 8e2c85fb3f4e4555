// Runs the package at sizes that the other tests don't reach, and prints how long each part takes.

import bandit { Bandit, Counts, Policy }
import bytes
import random

const start = Moment.epoch()

const policy = Policy {
  expire_after: 1h,
  unanswered: :counted_as(:failure),
  late_reports: :accepted,
  close_after: 2h,
  half_life: 24h,
}

data WrongAnswer { about: Text }

fn main() {
  many_tickets(2_000_000)
  many_options(100_000)
  many_returns(2_000_000, 100_000)
  large_save(2_000_000)
}

fn many_tickets(count: Size) {
  var options = Bandit<Int>.new(policy), rng = random.new(1)
  ids = List.filled_by(10, n => options.add(n))
  var tickets = timed("{count} choices among 10 options", () => {
    List.filled_by(count, n => options.choose(edit rng, start + n * 1us).ticket)
  })

  rng.shuffle(edit tickets)
  answered = tickets[..count / 2]
  timed("{answered.size} reports and as many corrections, in any order", () => {
    for ticket in answered { options.report(ticket, :success, start + 10m) }
    for ticket in answered { options.report(ticket, :failure, start + 20m) }
  })

  // The corrections have left as much rounding error as any test does.
  options = restarted(options)

  timed("expiring and closing all the tickets at once", () => options.advance(start + 24h))
  expected = Counts { issued: count, settled: answered.size, expired: count - answered.size }
  if options.counts() != expected { fail WrongAnswer { about: "the counts" } }

  // Every ticket ended as a failure, and is within seconds of one half-life old.
  successes = ids.sum(id => options.standing(id).faded.successes)
  failures = ids.sum(id => options.standing(id).faded.failures)
  if successes != 0.0 or not (failures / F64(count)).is_near(0.5, 1e-4) {
    fail WrongAnswer { about: "the faded evidence" }
  }
}

fn many_options(count: Size) {
  var options = Bandit<Int>.new(policy), rng = random.new(1)
  ids = List.filled_by(count, n => options.add(n))
  timed("100 choices among {count} options", () => {
    for _ in 0..100 { _ = options.choose(edit rng, start) }
  })

  options = timed("saving and restoring them", () => restarted(options))
  timed("retiring all but one", () => {
    for id in ids[1..] { _ = options.retire(id) }
  })

  if options.choose(edit rng, start).id != ids[0] { fail WrongAnswer { about: "the last option" } }
}

// Drawing among this many options at each return would take hours.
fn many_returns(count: Size, option_count: Size) {
  var options = Bandit<Int>.new(policy), rng = random.new(1)
  for n in 0..option_count { _ = options.add(n) }
  first = options.choose(edit rng, start)
  var latest = first.ticket
  timed("{count} returns among {option_count} options", () => {
    for n in 0..count {
      earlier = if n % 2 == 0 { first.ticket } else { latest }
      again = options.choose_again(edit rng, earlier, start + n * 1us)
      if again.origin != :kept or again.id != first.id { fail WrongAnswer { about: "a return" } }
      latest = again.ticket
    }
  })

  again = options.choose_again(edit rng, latest, start + 24h)
  expected = Counts { issued: count + 2, pending: 1, expired: count + 1 }
  if again.origin != :drawn or options.counts() != expected {
    fail WrongAnswer { about: "a return after all the tickets have closed" }
  }
}

fn restarted(options: Bandit<Int>) -> Bandit<Int> {
  save = options.save(option => bytes.encode(option))
  Bandit<Int>.restore(save, written => bytes.try_decode<Int>(written))
}

// A ticket takes the most room when it's settled, and its time is far from 1970.
fn large_save(count: Size) {
  now = start + 17_000 * 365 * 24h
  var colors = Bandit<Text>.new(policy), rng = random.new(1)
  for color in ["red", "green", "blue"] { _ = colors.add(color) }
  for n in 0..count {
    ticket = colors.choose(edit rng, now + n * 1ms).ticket
    colors.report(ticket, if rng.chance(0.05) { :success } else { :failure }, now)
  }

  check_save("{count} open tickets", colors, 64_000_000)
  colors.advance(now + 24h)
  check_save("{count} closed tickets", colors, 999)
}

fn check_save(what: Str, colors: Bandit<Text>, most_bytes: Size) {
  save = timed("saving {what}", () => colors.save(color => copy color.bytes))
  if save.size > most_bytes { fail WrongAnswer { about: "the size of {what}" } }
  restored = timed("restoring those {save.size} bytes", () => {
    Bandit<Text>.restore(save, written => written.utf8())
  })

  if restored.counts() != colors.counts() or restored.save(color => copy color.bytes) != save {
    fail WrongAnswer { about: "restoring {what}" }
  }
}

fn timed<R, E>(what: Str, work: fn() -> R fails E) -> R fails E {
  began = Clock.monotonic()
  answer = work()
  Console.print("{what}: {(Clock.monotonic() - began).ms()} ms")
  answer
}
