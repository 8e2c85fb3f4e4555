import ../tests/helpers { forever, start }

test "an outcome's weight halves with each half-life, and its count stays" {
  var tally = Tally()
  tally.add(start, 1h)
  expect tally.weight_at(start, 1h) == 1.0
  expect tally.weight_at(start + 30m, 1h).is_near(0.5.sqrt(), 1e-15)
  expect tally.weight_at(start + 3h, 1h) == 0.125
  expect tally.count == 1
}

test "with no half-life, nothing fades" {
  var tally = Tally()
  tally.add(start, none)
  tally.add(start + 1000h, none)
  expect tally.weight_at(start + 9000h, none) == 2.0
}

test "an outcome that's added late weighs as if it had been added on time" {
  var tally = Tally()
  tally.add(start + 2h, 1h)
  tally.add(start, 1h)
  expect tally.weight_at(start + 2h, 1h) == 1.25
}

test "removing an outcome takes away what it weighs by then" {
  var tally = Tally()
  tally.add(start, 1h)
  tally.add(start + 2h, 1h)
  tally.remove(start, 1h)
  expect tally.count == 1 and tally.weight_at(start + 2h, 1h) == 1.0
}

test "removing a fresh outcome leaves one that has nearly faded" {
  half_lives = each(1..=52)
  now = start + half_lives * 1h
  var tally = Tally()
  tally.add(start, 1h)
  tally.add(now, 1h)
  tally.remove(now, 1h)
  expect tally.weight_at(now, 1h) == 0.5.powi(half_lives)
}

// The old outcomes are lost in the fresh one's rounding, so there's too little left to take one
// from.
test "removing an outcome that was rounded away doesn't make the weight negative" {
  half_lives = each(55, 60, 1000)
  now = start + half_lives * 1h
  var tally = Tally()
  for time in [start, start, now] { tally.add(time, 1h) }
  for time in [now, start] { tally.remove(time, 1h) }
  expect tally.count == 1 and 0.0 <= tally.weight_at(now, 1h) <= 0.5.powi(half_lives)
}

test "the first and last possible times work with the shortest half-life" {
  first = start - forever
  last = start + forever
  var tally = Tally()
  tally.add(first, 1us)
  expect tally.weight_at(first, 1us) == 1.0 and tally.weight_at(last, 1us) == 0.0
  tally.add(last, 1us)
  tally.remove(first, 1us)
  expect tally.weight_at(last, 1us) == 1.0
}

// Adds an outcome at each minute, and then removes them one by one.
fn expect_weights_of_the_rest(minutes: [u8]) {
  times = minutes.map(minute => start + Int(minute) * 1m)
  weights = minutes.map(minute => 0.5.pow(F64(255 - minute) / 20.0))
  now = start + 255m

  // Each step of a sum may round in the total's last place, and each power in a few more.
  tolerance = F64(2 * minutes.size + 32) * F64.epsilon() * weights.sum()
  var tally = Tally()
  for time in times { tally.add(time, 20m) }
  for index, time in times {
    tally.remove(time, 20m)
    expect tally.weight_at(now, 20m).is_near(weights[index + 1..].sum(), tolerance)
    expect tally.weight_at(now, 20m) >= 0.0
  }

  expect tally.count == 0 and tally.weight_at(now, 20m) == 0.0
}

test "the weight is that of the outcomes that remain" (minutes: List<u8>) {
  expect_weights_of_the_rest(minutes)
}

test "thousands of outcomes leave no more than rounding error" {
  pattern: [u8; 6] = [226, 128, 168, 204, 129, 0]
  expect_weights_of_the_rest(List.filled_by(3080, n => pattern[n % 6]))
}

// A busy option's sum is faded a little at a time, so an error in each step would add up.
test "a million outcomes in steady traffic weigh what the geometric series says" {
  (gap, half_life) = each((1us, 100ms), (1ms, 24h), (1s, 1h), (1s, 365 * 24h))
  count = 1_000_000
  var tally = Tally()
  for n in 1..=count { tally.add(start + n * gap, half_life) }
  rate = 2.0.ln() * gap.float_seconds() / half_life.float_seconds()
  expected = (-rate * F64(count)).expm1() / (-rate).expm1()
  tolerance = F64(2 * count) * F64.epsilon() * expected
  expect tally.weight_at(start + count * gap, half_life).is_near(expected, tolerance)
}

test "with no half-life, the weight is exactly the count" (minutes: List<u8>) {
  times = minutes.map(minute => start + Int(minute) * 1m)
  var tally = Tally()
  for time in times { tally.add(time, none) }
  for time in times {
    expect tally.weight_at(start + 255m, none) == F64(tally.count)
    tally.remove(time, none)
  }
}
