// Saves a bandit, and restores it from bytes that may have been forged. The options are handled
// here, the tickets and records in saved_ledger.stet, and the header and checksum in envelope.stet.

part of bandit

// What a save holds. Later versions have to keep reading this, and all the types inside it.
data SavedBandit is Bytes {
  // These are in the order that they draw in, which decides the random numbers that each gets.
  options: List<SavedOption>,
  ledger: SavedLedger,
}

data SavedOption { number: Size, prior: Evidence, written: List<u8> }

// Returns bytes that `restore` turns back into this bandit. `write_option` is called once for each
// option that hasn't retired.
pub fn Bandit.save<T: Owned, E>(self, write_option: fn(T) -> List<u8> fails E) -> List<u8> fails E {
  claim if succeeds {
    any contents: SavedBandit { is_save_of(result, contents) and @is_saved_as(contents) }
  }

  options = @active.map((id, candidate) => SavedOption {
    number: id.number,
    prior: candidate.prior,
    written: write_option(candidate.option),
  })

  envelope.wrap(bytes.encode(SavedBandit { options, ledger: @ledger.saved() }))
}

// Returns the bandit as it was when it was saved, at the latest time that it had then.
// `read_option` is given what `write_option` wrote, and returns none if it can't read that.
pub fn Bandit.restore(save: [u8], read_option: fn([u8]) -> T?) -> Bandit<T> fails BadSave {
  claim if succeeds {
    every contents: SavedBandit {
      if is_save_of(save, contents) { result.is_saved_as(contents) }
    }
  }

  claim if not envelope.is_intact(save) { fails }
  claim never panics

  saved = bytes.try_decode<SavedBandit>(envelope.unwrap(save)) else fail :damaged
  restored = Ledger.restore(saved.ledger)
  if not has_valid_numbers(saved.options, restored.records.size) { fail :damaged }

  var active = Map<OptionId, Candidate<T>>()
  for turn, found in saved.options {
    invariant are_saved_as(active, saved.options[..turn])

    option = read_option(found.written) else fail :unreadable_option(found.number)
    active[OptionId { number: found.number }] = Candidate { option, prior: found.prior }
  }

  Bandit { active, ledger: restored }
}

// Whether each option has a number that was given out, and no two have the same one.
fn has_valid_numbers(options: [SavedOption], given_out: Size) -> Bool {
  claim if result {
    every option in options { option.number < given_out }
  }

  claim if result {
    every i, option in options {
      every j in 0..i { options[j].number != option.number }
    }
  }

  var is_taken = List.filled(given_out, false)
  for option in options {
    if option.number >= given_out or is_taken[option.number] { return false }
    is_taken[option.number] = true
  }

  true
}

// The claims are written in terms of these definitions, which are never compiled.

// Whether these bytes are a save with these contents.
spec fn is_save_of(save: [u8], saved: SavedBandit) -> Bool {
  envelope.is_intact(save) and bytes.spells(envelope.contents_of(save), saved)
}

// Whether the save has all of this bandit, apart from what the application writes for each option.
spec fn Bandit.is_saved_as(self, saved: SavedBandit) -> Bool {
  @ledger.is_saved_as(saved.ledger) and are_saved_as(@active, saved.options)
}

spec fn are_saved_as<T: Owned>(
  active: Map<OptionId, Candidate<T>>,
  options: [SavedOption],
) -> Bool {
  active.size == options.size and every turn, entry in active.entry_list() {
    entry.key.number == options[turn].number and identical(entry.value.prior, options[turn].prior)
  }
}
