import bandit { Outcome, Ticket }

const readme: Str = embed "../README.md"
const source: Str = embed "mirrors.stet"

data Report { ticket: Ticket, outcome: Outcome, arrives: Moment }

test "a mirror that goes silent gets under 1% of the choices on the second day" {
  var mirrors = Bandit<Text>.new(policy), rng = random.new(1), on_the_way = Deque<Report>()
  north = mirrors.add("north")
  _ = mirrors.add("south")
  silent_from = Moment.epoch() + 3 * 24h
  var now = Moment.epoch(), choices = 0, wasted = 0
  while now < silent_from + 48h {
    while on_the_way.first() is some(report) and report.arrives <= now {
      mirrors.report(report.ticket, report.outcome, now)
      _ = on_the_way.pop_front()
    }

    choice = mirrors.choose(edit rng, now)
    is_north = choice.id == north
    outcome: Outcome = if rng.chance(if is_north { 0.99 } else { 0.9 }) {
      :success
    } else {
      :failure
    }

    arrives = now + 30s
    if not (is_north and arrives >= silent_from) {
      on_the_way.push_back(Report { ticket: choice.ticket, outcome, arrives })
    }

    if now >= silent_from + 24h {
      choices += 1
      wasted += Int(is_north)
    }

    now += 10s
  }

  expect F64(wasted) / F64(choices) < 0.01
}

test "the README shows this program" {
  expect readme.contains(source.replace("import bandit", "import local/bandit"))
}
