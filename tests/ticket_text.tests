import bandit { Ticket }
import bytes { Bytes }
import json { Json }

expect "{Ticket { number: 17, stamp: 0xbc }}" == "17-000000bc"

test "a ticket reads back from its text" (ticket: Ticket) {
  expect Ticket.read("{ticket}") == ticket
}

test "text that isn't a ticket is refused" {
  text = each(
    "",
    "17",
    "17-",
    "-000000bc",
    "-1-000000bc",
    "17-00000bc",
    "17-0000000bc",
    "17-000000zz",
    "17-+00000bc",
    " 17-000000bc",
    "9223372036854775807-000000bc",
    "99999999999999999999-000000bc",
  )

  expect Ticket.read(text) is none
}

data Job is Json, Bytes { ticket: Ticket }

test "a ticket can travel inside an application's own messages" {
  job = Job { ticket: Ticket { number: 17, stamp: 0xbc } }
  expect json.encode(job) == `{"ticket":"17-000000bc"}`
  expect json.try_decode<Job>(json.encode(job)) == job
  expect bytes.try_decode<Job>(bytes.encode(job)) == job
}
