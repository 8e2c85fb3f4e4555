// Draws a success rate for each of a bandit's options, and finds the one that drew the highest.

part of bandit

// Returns the option that draws the highest rate, or none if there are no options.
fn Bandit.draw_best(self, edit rng: Rng) -> OptionId? {
  claim (result is none) == @active.is_empty()

  // Each option has one turn, and draws from its prior and its faded record.
  claim sampling.beta.calls.size == @active.size
  claim before sampling.beta(_, a, b) {
    turn = sampling.beta.calls.size
    id = @active.entry_list()[turn].key
    prior = @active[id].prior
    faded = @standing(id).faded
    a == 1.0 + prior.successes + faded.successes and b == 1.0 + prior.failures + faded.failures
  }

  // Each step goes on from where the last one left the generator.
  claim before sampling.beta(given, _, _) { is_after_draws(given, old rng) }
  claim before sampling.pick_highest(given, _) { is_after_draws(given, old rng) }
  claim last sampling.pick_highest(left, _) returned _ and identical(left, rng)

  // No option drew a higher rate than the winner.
  claim if result is some(winner) {
    any turn, entry in @active.entry_list() { entry.key == winner and drew_highest(turn) }
  }

  rates = @active.map((id, candidate) => draw_rate(edit rng, candidate.prior, @faded_evidence(id)))
  prove rates.size == sampling.beta.calls.size
    and every turn, rate in rates { identical(sampling.beta.calls[turn].result, some(rate)) }
  best = try sampling.pick_highest(edit rng, rates)
  prove every rate in rates { not (rate > rates[best]) }
  prove drew_highest(best)
  @active.key_at(best)
}

// Draws a success rate, each as likely as the evidence makes it.
fn draw_rate(edit rng: Rng, prior: Evidence, seen: Evidence) -> F64 {
  sampling.beta(
    edit rng,
    1.0 + prior.successes + seen.successes,
    1.0 + prior.failures + seen.failures,
  )
}

// The claims are written in terms of these definitions, which are never compiled.

// Whether the two bandits have the same options, priors and standings.
spec fn Bandit.has_evidence_of(self, other: Bandit<T>) -> Bool {
  identical(@active, other.active)
    and identical(@ledger.records, other.ledger.records)
    and @ledger.now == other.ledger.now
    and @ledger.policy == other.ledger.policy
}

// Whether a generator is as the latest draw left it, or as it began if there has been no draw.
spec fn is_after_draws(rng: Rng, began: Rng) -> Bool {
  (sampling.beta never called and identical(rng, began))
    or (last sampling.beta(left, _, _) returned _ and identical(rng, left))
}

// Whether no other draw gave a higher rate than this one.
spec fn drew_highest(turn: Int) -> Bool {
  draws = sampling.beta.calls
  draws.get(turn) is some(winner)
    and winner.result is some(highest)
    and every draw in draws { draw.result is some(rate) and not (rate > highest) }
}
