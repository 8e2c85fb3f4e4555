import bandit { Bandit, Counts, Evidence, NoOptions, OptionId, Policy, Standing, Ticket }
import random
import ./helpers { Connection, expires_10m_closes_1h, restore_texts, save_texts, start }

data Scene {
  original: Bandit<Text>,
  a: OptionId,
  b: OptionId,
  tickets: List<Ticket>,
  save: List<u8>,
}

// A has three tickets, of which the first succeeded. It has retired, and B has joined.
fn Scene.new() -> Scene {
  var original = Bandit<Text>.new(expires_10m_closes_1h), rng = random.new(1)
  a = original.add("A")
  tickets = List.filled_by(3, _ => original.choose(edit rng, start).ticket)
  original.report(tickets[0], :success, start + 5m)
  b = original.add("B", Evidence { successes: 1.0, failures: 50.0 })
  _ = original.retire(a)
  Scene { original, a, b, tickets, save: save_texts(original) }
}

test "a retired option isn't written" {
  var written = List<Text>()
  _ = Scene().original.save(option => {
    written.push(option)
    copy option.bytes
  })

  expect written == ["B"]
}

test "a restored bandit has the time, counts, ids and records that were saved" {
  scene = Scene()
  restored = restore_texts(scene.save)
  expect restored.latest_time() == start + 5m
  expect restored.counts() == Counts { issued: 3, pending: 2, settled: 1 }
  expect restored.ids() == [scene.b] and restored.get(scene.b) == "B"
  expect restored.id_of(0) == scene.a and restored.get(scene.a) is none
  expect restored.id_of(2) is none

  standing = restored.standing(scene.a)
  expect standing.successes == 1 and standing.faded.successes.is_near(0.890899, 1e-6)
  expect standing.failures == 0 and standing.faded.failures == 0.0
  expect save_texts(restored) == scene.save
}

test "a bandit tells its policy, both before and after a restore" (other: Policy) {
  declared = each(expires_10m_closes_1h, other)
  original = Bandit<Text>.new(declared)
  expect original.policy() == declared
  expect restore_texts(save_texts(original)).policy() == declared
}

test "tickets from before a restart can be reported and corrected" {
  scene = Scene()
  var restored = restore_texts(scene.save)
  tickets = scene.tickets.filter_map(ticket => Ticket.read("{ticket}"))
  expect restored.report(tickets[1], :success, start + 6m) == :recorded
  expect restored.report(tickets[0], :success, start + 6m) == :repeated
  expect restored.report(tickets[0], :failure, start + 6m) == :corrected
  expect restored.counts() == Counts { issued: 3, pending: 1, settled: 2 }

  standing = restored.standing(scene.a)
  expect standing.successes == 1 and standing.faded.successes.is_near(0.870551, 1e-6)
  expect standing.failures == 1 and standing.faded.failures.is_near(0.870551, 1e-6)
}

test "a report that's redelivered after a restart undoes its correction" {
  var original = Bandit<Text>.new(expires_10m_closes_1h), rng = random.new(1)
  a = original.add("A")
  ticket = original.choose(edit rng, start).ticket
  expect original.report(ticket, :success, start + 1m) == :recorded
  expect original.report(ticket, :failure, start + 2m) == :corrected

  var restored = restore_texts(save_texts(original))
  expect restored.report(ticket, :success, start + 30m) == :corrected
  expect restored.counts() == Counts { issued: 1, settled: 1 }
  expect restored.standing(a)
    == Standing { successes: 1, failures: 0, faded: Evidence { successes: 0.5 } }
}

test "a value that was added twice is two options, even after a restart" {
  var original = Bandit<Text>.new(expires_10m_closes_1h), rng = random.new(1)
  first = original.add("A")
  second = original.add("A")
  expect first.number == 0 and second.number == 1
  expect original.retire(first) == "A"

  var restored = restore_texts(save_texts(original))
  expect restored.ids() == [second]
  choice = restored.choose(edit rng, start)
  expect choice.option == "A" and choice.id == second
  restored.report(choice.ticket, :success, start)
  expect restored.standing(second)
    == Standing { successes: 1, failures: 0, faded: Evidence { successes: 1.0 } }
  expect restored.standing(first) == Standing { successes: 0, failures: 0, faded: Evidence {} }
}

test "a ticket that a failed choice closed is still closed after a restart" {
  var original = Bandit<Text>.new(expires_10m_closes_1h), rng = random.new(1)
  a = original.add("A")
  ticket = original.choose(edit rng, start).ticket
  _ = original.retire(a)
  expect original.choose(edit rng, start + 60m) fails NoOptions {}

  var restored = restore_texts(save_texts(original))
  expect restored.counts() == Counts { issued: 1, expired: 1 }
  expect restored.standing(a)
    == Standing { successes: 0, failures: 1, faded: Evidence { failures: 0.25 } }
  expect restored.report(ticket, :success, start + 5m) fails :closed
}

test "downtime expires, closes and fades, like any quiet spell" {
  scene = Scene()
  var restored = restore_texts(scene.save)
  restored.advance(start + 30m)
  expect restored.counts() == Counts { issued: 3, settled: 1, expired: 2 }
  expect restored.standing(scene.a)
    == Standing { successes: 1, failures: 2, faded: Evidence { successes: 0.5, failures: 1.0 } }

  expect restored.report(scene.tickets[1], :success, start + 30m) == :recorded_late
  restored.advance(start + 60m)
  for _ in 0..2 {
    expect restored.report(scene.tickets[2], :success, start + 60m) fails :closed
    expect restored.counts() == Counts { issued: 3, settled: 2, expired: 1 }
    expect restored.standing(scene.a)
      == Standing { successes: 2, failures: 1, faded: Evidence { successes: 0.5, failures: 0.25 } }

    restored = restore_texts(save_texts(restored))
  }
}

test "a ticket from after the save is refused, even once its number is used again" {
  var scene = Scene(), rng = random.new(2), other_rng = random.new(3)
  forgotten = scene.original.choose(edit rng, start + 6m).ticket
  var restored = restore_texts(scene.save)
  expect restored.report(forgotten, :success, start + 6m) fails :unknown

  restored.advance(start + 6m)
  choice = restored.choose(edit other_rng, start)
  expect choice.option == "B" and choice.ticket.number == 3 and forgotten.number == 3
  restored.advance(start + 15m)
  expect restored.status(choice.ticket) == :pending
  restored.advance(start + 16m)
  expect restored.status(choice.ticket) == :expired
  expect restored.report(forgotten, :success, start + 16m) fails :unknown

  again = restored.add("A")
  expect again.number == 2
  expect restored.standing(again) == Standing { successes: 0, failures: 0, faded: Evidence {} }
}

test "a retirement or an option from after the save is forgotten" {
  var scene = Scene()
  _ = scene.original.retire(scene.b)
  added = scene.original.add("C")
  restored = restore_texts(scene.save)
  expect restored.ids() == [scene.b] and restored.id_of(added.number) is none
}

test "other data isn't a save, and a save of the wrong length is damaged" {
  save = Scene().save
  expect restore_texts("this is only a shopping list, and nothing more") fails :not_a_save
  expect restore_texts(save[..save.size - 1]) fails :damaged
  expect restore_texts(save + [0]) fails :damaged
  for size in 0..8 { expect restore_texts(save[..size]) fails :not_a_save }
  for size in 8..save.size { expect restore_texts(save[..size]) fails :damaged }
}

test "a save with any one bit flipped is refused" {
  save = Scene().save
  bit = each(0..8)
  for at in 0..save.size {
    var flipped = copy save
    flipped[at] ^= u8(1) << bit
    if at < 8 {
      expect restore_texts(flipped) fails :not_a_save
    } else if at < 12 and (at, bit) != (8, 0) {
      expect restore_texts(flipped) fails :later_version
    } else {
      expect restore_texts(flipped) fails :damaged
    }
  }
}

fn restore_knowing(save: [u8], known: Text) -> Bandit<Text> {
  Bandit<Text>.restore(save, written => if written == known.bytes { known } else { none })
}

test "an application has to be able to read the options, apart from retired ones" {
  scene = Scene()
  expect restore_knowing(scene.save, "A") fails :unreadable_option(1)
  expect restore_knowing(scene.save, "B").ids() == [scene.b]
}

test "a restored bandit has a latest time only if the saved one did" {
  var original = Bandit<Text>.new(expires_10m_closes_1h)
  restored = restore_texts(save_texts(original))
  expect restored.latest_time() is none and restored.counts() == Counts {}
  expect restored.ids().is_empty()

  time = start + Duration.from_seconds(each(Int.min_value(), 0, Int.max_value()))
  original.advance(time)
  expect restore_texts(save_texts(original)).latest_time() == time
}

test "options that can't be copied can be saved" {
  var mirrors = Bandit<Connection>.new(expires_10m_closes_1h)
  id = mirrors.add(Connection { host: "north" })
  save = mirrors.save(connection => copy connection.host.bytes)
  restored = Bandit<Connection>.restore(save, written => Connection { host: try written.utf8() })
  expect restored.get(id)?.host == "north" and mirrors.get(id)?.host == "north"
}

test "an option may be none, and be written as no bytes" {
  var discounts = Bandit<u8?>.new(expires_10m_closes_1h)
  ids = [discounts.add(none), discounts.add(10)]
  save = discounts.save(discount => if discount is some(percent) { [percent] } else { [] })
  restored = Bandit<u8?>.restore(save, written => some(written.first()))
  expect restored.get(ids[0]) is some(none) and restored.get(ids[1]) is some(some(10))
}

data Unwritable {}

test "a writer's own failure reaches the application" {
  expect Scene().original.save(_ => fail Unwritable {}) fails Unwritable {}
}
