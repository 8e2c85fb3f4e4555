import bandit { Bandit, Counts, NoOptions, OptionId }
import random
import ./helpers { Connection, expires_3h_closes_5h, start }

test "with no options, there's no choice and no ticket" {
  var colors = Bandit<Text>.new(expires_3h_closes_5h), rng = random.new(1)
  expect colors.choose(edit rng, start) fails NoOptions {}
  _ = colors.retire(colors.add("red"))
  expect colors.choose(edit rng, start) fails NoOptions {}
  expect colors.counts() == Counts {}
}

test "a retired option is never chosen, however well its last tickets turn out" {
  var colors = Bandit<Text>.new(expires_3h_closes_5h), rng = random.new(1)
  red = colors.add("red")
  tickets = List.filled_by(50, _ => colors.choose(edit rng, start).ticket)
  others = [colors.add("green"), colors.add("blue")]
  expect colors.retire(red) == "red"
  expect colors.retire(red) is none
  expect colors.get(red) is none and colors.ids() == others

  for ticket in tickets { colors.report(ticket, :success, start) }
  expect colors.standing(red).successes == 50
  for _ in 0..200 { expect colors.choose(edit rng, start).option != "red" }
}

test "a value that joins again has a new id and an empty record" {
  var colors = Bandit<Text>.new(expires_3h_closes_5h), rng = random.new(1)
  first = colors.add("red")
  ticket = colors.choose(edit rng, start).ticket
  _ = colors.retire(first)
  second = colors.add("red")
  colors.report(ticket, :failure, start)
  expect first != second and colors.get(first) is none
  expect colors.standing(first).failures == 1 and colors.standing(second).failures == 0
}

test "options needn't be comparable or copyable" {
  var mirrors = Bandit<Connection>.new(expires_3h_closes_5h), rng = random.new(1)
  _ = mirrors.add(Connection { host: "north" })
  (id, _) = mirrors.choose_id(edit rng, start)
  expect mirrors.get(id)?.host == "north"
  expect mirrors.retire(id)?.host == "north"
}

test "another bandit's ticket is refused, though it has the same number" {
  var colors = Bandit<Text>.new(expires_3h_closes_5h)
  var sizes = Bandit<Int>.new(expires_3h_closes_5h)
  var rng = random.new(1)
  _ = colors.add("red")
  _ = sizes.add(12)
  color = colors.choose(edit rng, start)
  size = sizes.choose(edit rng, start)
  expect color.ticket.number == size.ticket.number
  expect colors.report(size.ticket, :success, start) fails :unknown
}

test "an application can key its own data by id" {
  var colors = Bandit<Text>.new(expires_3h_closes_5h)
  var rng = random.new(1)
  var prices = Map<OptionId, Int>()
  prices[colors.add("red")] = 5
  expect prices.get(colors.choose(edit rng, start).id) == 5
}

test "a number gives its id back, even a retired one, unless it was never given out" {
  var colors = Bandit<Text>.new(expires_3h_closes_5h)
  red = colors.add("red")
  green = colors.add("green")
  _ = colors.retire(red)
  expect colors.id_of(red.number) == red and colors.id_of(green.number) == green
  expect colors.id_of(each(2, -1, Int.max_value(), Int.min_value())) is none
}
