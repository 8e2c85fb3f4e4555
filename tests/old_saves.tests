// The first version of the format wrote these saves. Every later one has to read them, so never
// write them again.

import bandit { Bandit, Counts, Evidence, Standing, Ticket }
import ./helpers { restore_texts, save_texts }

// In both, red had a success, a failure and an unanswered ticket at each of 0, 30 and 60 minutes,
// and then retired. Tickets expire after 10 minutes, and close after 60.
const fading: [u8] = embed "version_1/fading.save"
const lasting: [u8] = embed "version_1/lasting.save"

const saved_at = Moment.from_seconds(1_800_000_000) + 1h
const expired = Ticket { number: 5, stamp: 0xa7e9a1af }
const pending = Ticket { number: 8, stamp: 0xcbe4b175 }

fn standing_of_red(colors: Bandit<Text>) -> Standing? { colors.standing(try colors.id_of(0)) }

test "a save of version 1 restores its options and tickets" {
  save = each(fading, lasting)
  colors = restore_texts(save)
  expect colors.latest_time() == saved_at
  expect colors.ids().map(id => "{id.number} {colors.get(id) else ""}") == ["1 green", "2 blue"]
  expect colors.counts() == Counts { issued: 9, pending: 1, settled: 6, expired: 2 }
  expect colors.status(expired) == :expired and colors.status(pending) == :pending

  // This line alone goes when there's a version 2. Until then, it catches a change of format.
  expect save_texts(colors) == save
}

test "a save of version 1 restores a policy that fades, counts silence and takes late reports" {
  var colors = restore_texts(fading)
  expect standing_of_red(colors)
    == Standing { successes: 3, failures: 5, faded: Evidence { successes: 1.75, failures: 2.5 } }
  expect colors.report(expired, :success, saved_at) == :recorded_late
}

test "a save of version 1 restores a policy that does none of those" {
  var colors = restore_texts(lasting)
  expect standing_of_red(colors)
    == Standing { successes: 3, failures: 3, faded: Evidence { successes: 3.0, failures: 3.0 } }
  expect colors.report(expired, :success, saved_at) fails :expired
}
