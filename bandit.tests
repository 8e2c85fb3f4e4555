// These know what's inside a save. The tests in tests/ see only what an application does.

import sim
import ./tests/helpers { restore_texts, save_texts }

const start = Moment.from_seconds(1_800_000_000)

// Returns a bandit that has a retired option, a prior, and tickets of every kind.
fn sample(unanswered: Unanswered, late_reports: LateReports, half_life: HalfLife?) -> Bandit<Text> {
  policy = Policy { expire_after: 10m, unanswered, late_reports, close_after: 1h, half_life }
  var colors = Bandit<Text>.new(policy), rng = random.new(1)
  red = colors.add("red")
  for now in [start, start + 30m, start + 1h] {
    for outcome in Outcome.all {
      colors.report(colors.choose(edit rng, now).ticket, outcome, now)
    }

    _ = colors.choose(edit rng, now)
  }

  _ = colors.add("green", Evidence { successes: 0.1, failures: 50.0 })
  _ = colors.add("blue")
  _ = colors.retire(red)
  colors
}

fn sample_contents() -> List<u8> {
  copy envelope.unwrap(save_texts(sample(:counted_as(:failure), :accepted, 30m)))
}

test "a forged option number is refused, before any option is read" {
  var saved = bytes.try_decode<SavedBandit>(sample_contents()) else panic("it was just saved")
  saved.options[1].number = each(saved.options[0].number, 3, Size.largest())
  expect Bandit<Text>.restore(envelope.wrap(bytes.encode(saved)), _ => none) fails :damaged
}

// Gives the contents a true checksum. If they then restore, it tries every call on the result.
fn expect_sound_or_refused(contents: [u8]) {
  var colors = restore_texts(envelope.wrap(contents)) catch _ { return }
  var rng = random.new(1)
  now = colors.latest_time() else start
  open = colors.ledger.saved().open
  first_open = colors.counts().issued - open.size
  for at, entry in open {
    ticket = Ticket { number: first_open + at, stamp: entry.stamp }
    expect colors.status(ticket) == entry.status
    for outcome in Outcome.all {
      _ = colors.report(ticket, outcome, now) catch refusal { expect refusal == :expired }
    }
  }

  _ = colors.add("yellow")
  expect colors.ids().has(colors.choose(edit rng, now).id)
  for at, entry in open {
    earlier = Ticket { number: first_open + at, stamp: entry.stamp }
    expect colors.ids().has(colors.choose_again(edit rng, earlier, now).id)
  }

  colors.advance(now + 1h)
  counts = colors.counts()
  expect counts.issued == counts.pending + counts.settled + counts.expired

  standings =
    List.filled_by(colors.ledger.records.size, number => colors.standing(OptionId { number }))
  outcomes = standings.sum(standing => standing.successes + standing.failures)
  expiries = if colors.ledger.policy.unanswered == :ignored { 0 } else { counts.expired }
  expect outcomes == counts.settled + expiries
  expect save_texts(restore_texts(save_texts(colors))) == save_texts(colors)
}

test "a save with any one byte forged is sound or refused" {
  set_time_limit(120s)
  contents = sample_contents()
  for at in 0..contents.size {
    var forged = copy contents
    for byte in 0..=255 {
      forged[at] = u8(byte)
      expect_sound_or_refused(forged)
    }
  }
}

test "a save with a run of bytes forged is sound or refused" (at: u16, size: u8, run: List<u8>) {
  contents = sample_contents()
  from = Int(at) % contents.size
  to = min(from + Int(size), contents.size)
  expect_sound_or_refused(concat([contents[..from], run, contents[to..]]))
}

// Each of these begins some bytes, a list or a list of records, and says that it has 16 million.
test "a forged length takes memory only in proportion to the save" {
  head: [u8; 4] = [each(90, 122, 186), 255, 255, 255]
  contents = sample_contents()
  for at in 0..contents.size {
    forged = envelope.wrap(concat([contents[..at], head, contents[at + 1..]]))
    expect sim.bytes_allocated(() => {
      _ = restore_texts(forged) catch _ {}
    }) <= 50 * forged.size
  }
}
