import bandit { Bandit }
import random
import sim
import ./helpers { hourly, start }

// A copy has as much room for tickets as its original, so its cost shows what the original holds.
fn bytes_held(options: Bandit<Int>) -> Int {
  var copies = List<Bandit<Int>>()
  copies.reserve(1)
  sim.bytes_allocated(() => copies.push(options))
}

test "a burst's memory is freed when its tickets close" {
  var options = Bandit<Int>.new(hourly), rng = random.new(1)
  _ = options.add(0)
  for _ in 0..10_000 { _ = options.choose(edit rng, start) }
  expect bytes_held(options) > 100_000
  options.advance(start + hourly.close_after)
  expect bytes_held(options) < 2000
}
