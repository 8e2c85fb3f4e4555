// A newsletter learns which subject line gets opened. Readers take up to six hours to open a mail,
// most never do, and a few opens turn out to have been a spam filter's.

import bandit { Bandit, Outcome, Policy, Ticket }
import random { Rng }

const mails_per_hour = 200

const policy = Policy {
  // Nobody reports that they didn't open a mail, so silence has to count as a failure.
  expire_after: 4h,
  unanswered: :counted_as(:failure),
  late_reports: :accepted,
  close_after: 24h,
  half_life: 48h,
}

fn main() {
  // A real program would seed this from Random and use a steady clock, as mirrors.stet does.
  var rng = random.new(1), readers = Readers { rng: random.new(2) }
  var subjects = Bandit<Text>.new(policy)
  _ = subjects.add("News")
  sale = subjects.add("Sale")
  _ = subjects.add("Tips")

  for day in 1..=12 {
    if day == 5 { Console.print("Readers tire of Sale.") }
    if day == 9 {
      Console.print("Sale retires, and Quiz joins.")
      _ = subjects.retire(sale)
      _ = subjects.add("Quiz")
    }

    var sent = Map<Text, Int>()
    for hour in 0..24 {
      now = Moment.epoch() + day * 24h + hour * 1h
      for news in readers.news_by(now) {
        _ = subjects.report(news.ticket, news.outcome, now) catch refusal {
          Log.line("dropped a report for {news.ticket}: {refusal}")
        }
      }

      for _ in 0..mails_per_hour {
        choice = subjects.choose(edit rng, now)
        readers.send(choice.ticket, open_rate(choice.option, day), now)
        sent.increment(choice.option)
      }
    }

    Console.print("Day {day.zero_pad(2)}: {shares(sent)}")
  }

  counts = subjects.counts()
  Console.print(
    "{counts.issued} issued = {counts.pending} pending + {counts.settled} settled"
      + " + {counts.expired} expired"
  )
}

fn shares(sent: Map<Text, Int>) -> Text {
  total = sent.values().sum()
  sent.keys()
    .sorted()
    .map(subject => {
      percent = (100.0 * F64(sent[subject]) / F64(total)).to_fixed(0)
      "{subject} {percent.pad_start(3)}%"
    })
    .join("   ")
}

// The rest stands in for the real world, which the bandit knows nothing about.

table open_rate(subject: Str, day: Int) -> F64 {
  "Sale" | 1..=4 => 0.30
  "Sale" | _     => 0.10
  "Tips" | _     => 0.22
  "Quiz" | _     => 0.35
  _      | _     => 0.15
}

data News { ticket: Ticket, outcome: Outcome, arrives: Moment }

type Readers { rng: Rng, on_the_way: List<News> = [] }

fn Readers.send(edit self, ticket: Ticket, rate: F64, now: Moment) {
  if not @rng.chance(rate) { return }
  opened = now + @rng.between(1, 6) * 1h
  @on_the_way.push(News { ticket, outcome: :success, arrives: opened })
  if @rng.chance(0.05) {
    @on_the_way.push(News { ticket, outcome: :failure, arrives: opened + 8h })
  }
}

fn Readers.news_by(edit self, now: Moment) -> List<News> {
  arrived = @on_the_way.filter(news => news.arrives <= now)
  @on_the_way.retain(news => news.arrives > now)
  arrived
}
