import bandit { Bandit, Ticket }
import random
import sim
import ./helpers { expires_3h_closes_5h, start }

// A copy has as much room for tickets as its original, so its cost shows what the original holds.
fn bytes_held(options: Bandit<Int>) -> Int {
  var copies = List<Bandit<Int>>()
  copies.reserve(1)
  sim.bytes_allocated(() => copies.push(options))
}

test "a burst's memory is freed when its tickets close" {
  var options = Bandit<Int>.new(expires_3h_closes_5h), rng = random.new(1)
  _ = options.add(0)
  for _ in 0..10_000 { _ = options.choose(edit rng, start) }
  expect bytes_held(options) > 100_000
  options.advance(start + expires_3h_closes_5h.close_after)
  expect bytes_held(options) < 2000
}

type Burst = Int where 0 <= it <= 600
type Minutes = Int where 0 <= it <= 400

// Each of these but the last moves the time on, and so can close tickets.
type Call = advance | choose | report | refused_report

data Spell { choices: Burst, pause: Minutes, ended_by: Call }

test "whatever the traffic, memory is in proportion to the open tickets" (spells: [Spell; 8]) {
  var options = Bandit<Int>.new(expires_3h_closes_5h)
  var rng = random.new(1)
  var tickets = List<Ticket>()
  var now = start
  _ = options.add(0)
  for spell in spells {
    for _ in 0..spell.choices { tickets.push(options.choose(edit rng, now).ticket) }
    now += spell.pause * 1m
    match spell.ended_by {
      :advance => options.advance(now)
      :choose => tickets.push(options.choose(edit rng, now).ticket)
      :report => if tickets.last() is some(newest) {
        _ = options.report(newest, :success, now) catch refusal { expect refusal == :closed }
      }
      :refused_report => {
        never_issued = Ticket { number: Size.largest(), stamp: 0 }
        expect options.report(never_issued, :success, now) fails :unknown
      }
    }

    // A test's build takes 40 bytes for a ticket, and there may be room for eight times as many.
    tickets.retain(ticket => options.status(ticket) is not none)
    expect bytes_held(options) <= 2000 + 8 * 40 * tickets.size
  }
}

// Freeing too eagerly would move all of the open tickets in every call.
test "traffic that's steady or dying away allocates little for each ticket" {
  var options = Bandit<Int>.new(expires_3h_closes_5h), rng = random.new(1)
  _ = options.add(0)
  allocated = sim.bytes_allocated(() => {
    for n in 0..4000 { _ = options.choose(edit rng, start + n * 10s) }
    for n in 4000..6000 { options.advance(start + n * 10s) }
  })

  expect allocated <= 4000 * 200
}
