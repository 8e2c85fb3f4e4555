import bandit { Bandit, Counts, Evidence, LateReports, NoOptions, OptionId, Origin, Policy }
import bandit { ReturnChoice, Standing, Ticket }
import random { Rng }
import ./helpers { Connection, expires_10m_closes_1h, restore_texts, save_texts, start }

const all_but_certain = Evidence { successes: 1e9 }

data Scene { options: Bandit<Text>, rng: Rng, a: OptionId, b: OptionId, first: Ticket }

// A was chosen at the start, with the first ticket. B has joined since, and wins any draw.
fn Scene.new(late_reports: LateReports = :accepted) -> Scene {
  var options = Bandit<Text>.new(Policy { ..expires_10m_closes_1h, late_reports })
  var rng = random.new(1)
  a = options.add("A")
  first = options.choose(edit rng, start).ticket
  b = options.add("B", all_but_certain)
  Scene { options, rng, a, b, first }
}

fn Scene.come_back(edit self, earlier: Ticket, after: Duration) -> ReturnChoice<Text> {
  @options.choose_again(edit @rng, earlier, start + after)
}

fn summary(choice: ReturnChoice<Text>) -> Text {
  "{choice.option}, {choice.origin.name}, ticket {choice.ticket.number}"
}

// Makes a return that has to be just like the ordinary choice that a twin makes.
fn Scene.expect_ordinary(edit self, earlier: Ticket, after: Duration) -> ReturnChoice<Text> {
  var twin = copy self
  ordinary = twin.options.choose(edit twin.rng, start + after)
  choice = @come_back(earlier, after)
  expect (choice.option, choice.id, choice.ticket)
    == (ordinary.option, ordinary.id, ordinary.ticket)
  expect save_texts(@options) == save_texts(twin.options)
  expect @rng.next() == twin.rng.next()
  choice
}

test "a pending ticket keeps its option, and the new ticket has its own deadline" {
  var scene = Scene()
  again = scene.come_back(scene.first, 5m)
  expect summary(again) == "A, kept, ticket 1" and again.id == scene.a
  expect scene.options.counts() == Counts { issued: 2, pending: 2 }

  scene.options.advance(start + 10m)
  expect scene.options.status(scene.first) == :expired
  expect scene.options.status(again.ticket) == :pending
  scene.options.advance(start + 15m)
  expect scene.options.status(again.ticket) == :expired
}

test "a settled ticket keeps its option, and the new ticket has its own outcome" {
  var scene = Scene()
  scene.options.report(scene.first, :success, start + 1m)
  again = scene.come_back(scene.first, 30m)
  expect summary(again) == "A, kept, ticket 1"
  expect scene.options.report(again.ticket, :failure, start + 30m) == :recorded
  expect scene.options.counts() == Counts { issued: 2, settled: 2 }
  expect scene.options.standing(scene.a)
    == Standing { successes: 1, failures: 1, faded: Evidence { successes: 0.5, failures: 1.0 } }
}

test "an expired ticket keeps its option, even if late reports are refused" {
  var scene = Scene(:refused)
  again = scene.come_back(scene.first, 59m)
  expect summary(again) == "A, kept, ticket 1"
  expect scene.options.status(scene.first) == :expired
  expect summary(scene.come_back(again.ticket, 118m)) == "A, kept, ticket 2"
  expect scene.options.counts() == Counts { issued: 3, pending: 1, expired: 2 }
}

test "a ticket keeps its option, though a report with a later time was refused as closed" {
  var scene = Scene()
  expect scene.first.number == 0
  expect scene.options.report(scene.first, :success, start + 60m) fails :closed
  expect summary(scene.come_back(scene.first, 5m)) == "A, kept, ticket 1"
  expect scene.options.latest_time() == start + 5m
  expect scene.options.counts() == Counts { issued: 2, pending: 2 }
}

test "a ticket that closes in this very call gives an ordinary choice" {
  var scene = Scene()
  expect summary(scene.expect_ordinary(scene.first, 60m)) == "B, drawn, ticket 1"
  expect scene.options.counts() == Counts { issued: 2, pending: 1, expired: 1 }
}

test "a return doesn't hold the earlier ticket open" {
  var scene = Scene()
  expect summary(scene.come_back(scene.first, 60m - 1us)) == "A, kept, ticket 1"
  expect summary(scene.expect_ordinary(scene.first, 60m)) == "B, drawn, ticket 2"
}

test "an unknown ticket gives an ordinary choice" {
  var scene = Scene()
  other_stamp = Ticket { ..scene.first, stamp: scene.first.stamp ^ 1 }
  other_number = Ticket { ..scene.first, number: each(99, Size.largest()) }
  expect summary(scene.expect_ordinary(other_stamp, 5m)) == "B, drawn, ticket 1"
  expect summary(scene.expect_ordinary(other_number, 5m)) == "B, drawn, ticket 2"
  expect scene.options.counts() == Counts { issued: 3, pending: 3 }
}

test "with no options, a return fails and issues nothing" {
  var empty = Bandit<Text>.new(expires_10m_closes_1h), rng = random.new(1)
  expect empty.choose_again(edit rng, Scene().first, start + 5m) fails NoOptions {}
  expect empty.counts() == Counts {} and empty.latest_time() == start + 5m
}

test "a ticket from before a restore serves for several returns, even at a stale time" {
  var scene = Scene()
  scene.options = restore_texts(save_texts(scene.options))
  first = Ticket.read("{scene.first}") else panic("it was just printed")
  expect summary(scene.come_back(first, 5m)) == "A, kept, ticket 1"
  expect summary(scene.come_back(first, 5m)) == "A, kept, ticket 2"

  scene.options.advance(start + 20m)
  stale = scene.come_back(first, 0m)
  expect summary(stale) == "A, kept, ticket 3"
  scene.options.advance(start + 29m)
  expect scene.options.status(stale.ticket) == :pending
  scene.options.advance(start + 30m)
  expect scene.options.status(stale.ticket) == :expired
  expect restore_texts(save_texts(scene.options)).counts() == Counts { issued: 4, expired: 4 }
}

test "a retired option isn't kept, though its ticket is open and its value has joined again" {
  var scene = Scene()
  _ = scene.options.retire(scene.a)
  if each(false, true) { _ = scene.options.add("A") }
  if each(false, true) { scene.options = restore_texts(save_texts(scene.options)) }
  expect summary(scene.expect_ordinary(scene.first, 5m)) == "B, drawn, ticket 1"
  expect scene.options.status(scene.first) == :pending
}

test "once every option has retired, a return fails, though its ticket is open" {
  var scene = Scene()
  for id in [scene.a, scene.b] { _ = scene.options.retire(id) }
  expect scene.come_back(scene.first, 5m) fails NoOptions {}
  expect scene.options.counts() == Counts { issued: 1, pending: 1 }
}

test "keeping an option takes only the new ticket's stamp from the generator" {
  var scene = Scene(), same_rng = copy scene.rng
  expect scene.come_back(scene.first, 5m).ticket.stamp == u32.wrap(same_rng.next())
  expect scene.rng.next() == same_rng.next()
}

test "an option that can't be copied can be kept" {
  var mirrors = Bandit<Connection>.new(expires_10m_closes_1h), rng = random.new(1)
  north = mirrors.add(Connection { host: "north" })
  (_, first) = mirrors.choose_id(edit rng, start)
  south = mirrors.add(Connection { host: "south" }, all_but_certain)
  (after, expected) = each((5m, (north, Origin.kept)), (60m, (south, Origin.drawn)))
  (id, ticket, origin) = mirrors.choose_id_again(edit rng, first, start + after)
  expect (id, origin) == expected and ticket.number == 1
}
