// What an application keeps between a choice and its outcome.

// Tickets are numbered from 0 in the order of their issue. The stamp is random, so that a ticket
// from another bandit, or one that a restore forgot, isn't taken for the one that has its number.
pub data Ticket { number: Size, stamp: u32 }

// A ticket prints as in "17-9f3a01bc", which can go in a URL, a message or a database.
pub Ticket is Shown, FromText {
  misfit = "must be a ticket"

  fn text(self) -> Text { "{@number}-{@stamp.hex(8)}" }

  // Reads a ticket's text, or returns none if it isn't one.
  fn read(text: Str) -> Ticket? {
    claim never panics

    (digits, rest) = text.cut('-')
    hex = try rest
    if hex.size != 8 { return none }
    Ticket {
      number: try Size.of(try digits.parse_digits(10)),
      stamp: try u32.of(try hex.parse_digits(16)),
    }
  }
}
