import random

const draw_count = 20_000

fn draws(a: Shape, b: Shape) -> List<F64> {
  var rng = random.new(1)
  List.filled_by(draw_count, _ => beta(edit rng, a, b))
}

// The Kolmogorov-Smirnov test, which a true sample fails one time in a thousand.
fn follows(sample: [F64], share_below: fn(F64) -> F64) -> Bool {
  size = F64(sample.size)
  for rank, x in sample.sorted_by(x => x) {
    if not share_below(x).is_near(F64(rank) / size, 1.95 / size.sqrt()) { return false }
  }

  true
}

test "draws follow the distribution, wherever it has a simple formula" {
  shape = each(1.0, 1.3, 2.0, 7.5, 1000.0, 1e9)
  expect follows(draws(shape, 1.0), x => x.pow(shape))
  expect follows(draws(1.0, shape), x => 1.0 - (1.0 - x).pow(shape))
}

test "the test of the distribution notices a shape that's a tenth off" {
  expect not follows(draws(1.1, 1.0), x => x)
}

test "draws have the right mean and variance" {
  (a, b) = each((2.0, 2.0), (3.5, 40.25), (900.0, 100.0), (2e10, 8e10))
  mean = a / (a + b)
  variance = mean * (1.0 - mean) / (a + b + 1.0)
  sample = draws(a, b)
  size = F64(draw_count)
  expect (sample.sum() / size - mean).abs() < 4.0 * (variance / size).sqrt()
  expect (sample.sum(x => (x - mean).powi(2)) / size / variance - 1.0).abs() < 0.05
}

test "a draw is from 0 to 1, for any shapes and any seed" (a: Shape, b: Shape, seed: Int) {
  var rng = random.new(seed)
  expect 0.0 <= beta(edit rng, a, b) <= 1.0
}

test "the largest shapes don't overflow" {
  var rng = random.new(1)
  expect beta(edit rng, F64.max_value(), F64.max_value()) == 0.5
  expect beta(edit rng, F64.max_value(), 1.0) == 1.0
  expect beta(edit rng, 1.0, F64.max_value()) < 1e-300
}

// The tolerance is about four standard errors.
test "the highest rates share the picks equally, whatever ties there are below them" {
  rates = [0.2, 0.2, 0.2, 0.7, 0.1, 0.7, 0.2, 0.7]
  var rng = random.new(1), times = List.filled(rates.size, 0)
  for _ in 0..9000 {
    times[pick_highest(edit rng, rates) else panic("there are rates")] += 1
  }

  for turn, rate in rates {
    expect if rate == 0.7 { (times[turn] - 3000).abs() <= 180 } else { times[turn] == 0 }
  }
}
