// A ticket's stamp is all that tells it from another bandit's ticket with the same number.

import bandit { Bandit, Counts, Ticket }
import random
import ./helpers { expires_3h_closes_5h, start }

// Returns a new bandit and its first ticket.
fn with_ticket(seed: Int) -> (Bandit<Text>, Ticket) {
  var colors = Bandit<Text>.new(expires_3h_closes_5h), rng = random.new(seed)
  _ = colors.add("red")
  ticket = colors.choose(edit rng, start).ticket
  (colors, ticket)
}

// With 16 random bits, about 30 of these pairs would match. With 32, one run in 2,000 has a match.
test "among two thousand bandits, no two issue the same first ticket" {
  expect Set.of(List.filled_by(2000, seed => with_ticket(seed).1.stamp)).size == 2000
}

// The tolerance is about four standard errors.
test "each of a stamp's 32 bits is set half the time" {
  var (colors, _) = with_ticket(1), rng = random.new(2)
  stamps = List.filled_by(4000, _ => colors.choose(edit rng, start).ticket.stamp)
  for bit in 0..32 {
    expect (stamps.count(stamp => ((stamp >> bit) & 1) == 1) - 2000).abs() <= 130
  }
}

test "a ticket is unknown if any one bit of its stamp is wrong" {
  var (colors, ticket) = with_ticket(1)
  other = Ticket { ..ticket, stamp: ticket.stamp ^ (u32(1) << each(0..32)) }
  expect colors.status(other) is none
  expect colors.report(other, :success, start) fails :unknown
  expect colors.counts() == Counts { issued: 1, pending: 1 }
}

test "a ticket is unknown if its number hasn't been reached" {
  var (colors, ticket) = with_ticket(1)
  other = Ticket { ..ticket, number: each(1, 2, 1 << 32, Size.largest()) }
  expect colors.status(other) is none
  expect colors.report(other, :success, start) fails :unknown
}
