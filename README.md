# bandit
This Stet package is for a program that has several ways to do something, such as mirrors to download from or subject lines to send, and learns only later whether each attempt worked. It shifts your choices toward the most successful option, even if outcomes arrive late, get corrected or never come at all.

It uses Thompson sampling, which draws a plausible success rate for each option from its record, and picks the highest. Options can join or retire at any time, and old evidence fades.

## Getting started
Add the package to your project with `stet add PATH_TO_THIS_FOLDER local/bandit`.

Make a bandit with a policy, and add your options, which can be of any type. To get a choice, give it the time and a random generator. Each choice comes with a ticket, which you keep until you can report how the attempt went.

```stet
import local/bandit { Bandit, Policy }
import random

const policy = Policy {
  // A mirror that's down reports nothing, so silence has to count as a failure.
  expire_after: 10m,
  unanswered: :counted_as(:failure),
  late_reports: :accepted,
  close_after: 1h,
  half_life: 24h,
}

// Unlike the wall clock, this can't be set to a wrong time. But it starts from zero in each run, so
// a bandit that's saved needs the clock under "Restarting".
fn steady_time(began: MonotonicTime) -> Moment { Moment.epoch() + (Clock.monotonic() - began) }

fn main() {
  began = Clock.monotonic()
  var rng = random.new(Random.bytes(8).load_le64(0))
  var mirrors = Bandit<Text>.new(policy)
  _ = mirrors.add("north")
  _ = mirrors.add("south")

  choice = mirrors.choose(edit rng, steady_time(began))
  Console.print("trying {choice.option}, with ticket {choice.ticket}")

  // Later, when the outcome is known. Reporting again corrects it.
  _ = mirrors.report(choice.ticket, :success, steady_time(began)) catch refusal {
    Log.line("dropped a report: {refusal}")
  }
}
```

Save this as src/main.stet, and run it with `stet run src/main.stet`. It prints a line such as `trying north, with ticket 0-9f3a01bc`.

In this folder, the same program is demo/mirrors.stet. In a longer example, a newsletter follows its best subject line as tastes change. Run that with `stet run demo/newsletter.stet`.

A ticket is *pending* until you report it, and is then *settled*. If no report comes in time, it has *expired*. In all three states it's *open*, until it's old enough to be *closed*, after which it takes no more reports. The policy sets both deadlines.

## Warnings
**Silence and new options**
- **Count silence as failure, unless it says nothing about the option.** If you ignore it, a mirror that stops answering keeps its good record, and can keep its traffic for weeks. And if you only hear of successes, as with clicks, every option will seem to succeed every time.
- **Where silence counts as failure, keep `expire_after` a small part of the half-life,** and accept late reports. Such a failure takes `expire_after` to show, which flatters what was chosen lately. With rates of 5% and 3% and a half-life of a day, the better option got 96% of the choices with `expire_after` at an hour, 91% at four hours and 65% at a day.
- **A prior only softens a poor newcomer's rush of choices.** A new option might have any rate, so where rates are low it can get most of the choices until its first outcomes arrive. A short `expire_after` helps too.

**Reports and returns**
- **Drop stale reports, since a redelivered report undoes its correction.** The report that's given last wins, so take care if your queue can reorder or redeliver them.
- **Check who is reporting.** A ticket isn't a secret.
- **Limit one visitor's returns.** Each counts as a separate attempt, so a frequent visitor weighs more in an option's record. Twenty thousand unanswered ones kept the best option under 1% of the choices for five days.
- **A visitor who keeps coming back stays on a poor option until you retire it.** Kept options aren't spread by how likely each is to be the best, as drawn ones are.

**Time**
- **Use a steady clock, and never a time that came with a report.** A wrong time can't be told from a quiet spell, so it counts in any call but a refused report. That includes a report that's taken, and a choice that fails with `NoOptions`. One that's far in the future fades the evidence away and closes every ticket, and then nothing expires, fades or is freed until your clock catches up. A save keeps that time too.
- **If you save a bandit, your clock has to carry on from run to run.** One that starts from zero would stall the bandit until it caught up. The example under "Restarting" has a clock to copy, which trusts the wall clock not to be far ahead when a run starts.
- **A wall clock that's behind the save hides the true downtime,** as after it's been set back. That example doesn't guess the downtime, so until the clock catches up, tickets expire and evidence fades only while a run lasts.

**Saves and ids**
- **A restore forgets all that happened after the save,** including reports and retirements. So an option that you retired since can be chosen again.
- **Drop stale ids.** An id is only for the bandit that gave it, and those restored from its later saves. An option that you added after a save is gone once you restore it, and its number goes to the next that's added. A stale id, or another bandit's, names a different option or none, so `retire` may take out the wrong one, and `standing` may panic.
- **Seed each run afresh.** A ticket that another bandit issued, or that a restore forgot, is refused only if the random numbers differed. If you repeat a seed, it can be taken for the new ticket with its number, and credit the wrong option.
- **A restored bandit uses its save's policy and options,** whatever your program now declares. Options can still be added and retired, but changing the policy means starting afresh, without the save's evidence or tickets.
- **Protect your saves.** Their checksum is only against accidents. Someone who can write to them can forge evidence, though not a bandit that breaks what's proved below.

## The policy
Every field has to be declared. Times run from a ticket's issue, and `0s < expire_after <= close_after`.

| Field | What it says |
|-|-|
| `expire_after` | When a pending ticket expires. |
| `unanswered` | What an expired ticket counts as: `:ignored`, `:counted_as(:failure)` or `:counted_as(:success)`. |
| `late_reports` | Whether a report for an expired ticket is `:accepted`, which settles it, or `:refused`. |
| `close_after` | When a ticket is closed. Its memory is freed, it takes no more reports, and what it counted as stands. |
| `half_life` | How long it takes an outcome's weight to halve, or `none` if evidence never fades. Make it well over the usual delay, or outcomes will have faded when they arrive. |

## The calls
| Call | What it does |
|-|-|
| `add(option, prior)` | Adds an option, and returns its id. |
| `retire(id)` | Takes an option out and returns it. Its tickets can still be reported. |
| `choose(edit rng, now)` | Draws a rate for each option from Beta(1 + successes, 1 + failures), by their faded weights. It returns the `option` that drew the highest, its `id` and a `ticket`, or fails with `NoOptions`. |
| `choose_id(edit rng, now)` | Does the same, but returns `(id, ticket)` and doesn't copy the option. |
| `choose_again(edit rng, earlier, now)` | Chooses for a visitor who has come back with an earlier ticket. It returns what `choose` does, and an `origin` of `:kept` or `:drawn`. See "Return visits". |
| `choose_id_again(edit rng, earlier, now)` | Does the same, but returns `(id, ticket, origin)` and doesn't copy the option. |
| `report(ticket, outcome, now)` | Records `:success` or `:failure`, in place of any earlier report. It returns `:recorded`, `:recorded_late`, `:corrected` or `:repeated`, or fails with `:unknown`, `:expired` or `:closed`, and then changes nothing. |
| `advance(now)` | Expires and closes the tickets that are due, as choices also do, and reports that are taken. |
| `get(id)`, `ids()` | Return an option, and the ids of those that haven't retired. |
| `id_of(number)` | Returns the id that has this `number`, even a retired option's, or none if the number was never given out. |
| `save(write_option)` | Returns the bandit as bytes, for you to store, and changes nothing. |
| `Bandit<T>.restore(save, read_option)` | Returns the bandit that was saved, or fails with a `BadSave`. |
| `policy()` | Returns the policy that's in use, and changes nothing. A restored bandit has its save's. |
| `latest_time()` | Returns the latest time that the bandit was given, or none if it hasn't been given one. A refused report's time doesn't count. |
| `status(ticket)` | Returns `:pending`, `:settled(outcome)` or `:expired`, or none if the ticket is closed or unknown. |
| `counts()` | Returns how many tickets were `issued`, and are `pending`, `settled` and `expired`. |
| `standing(id)` | Returns an option's `successes` and `failures`, and their `faded` weights. |

The last three answer as of that latest time.

- **The time** never goes back for a bandit. A report is judged at the later of its own time and the bandit's, and leaves the time alone if it's refused. So a ticket whose report was refused as expired or closed can still be pending, until another call moves the time.
- **The prior** is optional, and doesn't fade. `Evidence { successes: 1.0, failures: 50.0 }` says to expect a rate of about 4%. Without one, every rate starts out equally plausible.
- **A ticket** can leave the process as text: print it, and read it back with `Ticket.read(text)`. It also fits in your own JSON or Bytes types. It has a number, and a random stamp that tells it from another bandit's ticket with that number.
- **An id** can be stored as its `number`, which `id_of` turns back.
- **A bandit** takes 24 to 48 bytes of memory for each open ticket. After a busy spell, it frees the spare memory once under a quarter as many are open. It keeps a small record for each option that it ever had. A choice takes about 30 ns for each option, and a report takes constant time, apart from the tickets that come due.

## Return visits
To show a visitor what they saw before, give their earlier ticket to `choose_again`.

```stet
choice = mirrors.choose_again(edit rng, earlier, steady_time(began))
if choice.origin == :drawn { Log.line("this visitor may see something new") }
Console.print("trying {choice.option}, with ticket {choice.ticket}")
```

The time moves on first, as in any choice.

| The earlier ticket | The answer |
|-|-|
| Open, whether pending, settled or expired | Its option, `:kept`. No rates are drawn, so a better option doesn't displace it, and the call takes no longer with more options. |
| Open, but its option has retired | An ordinary choice, `:drawn`, since a retired option is never chosen. |
| Closed or unknown | An ordinary choice, `:drawn`. |

An ordinary choice is just what `choose` would give, including its `NoOptions`. It may happen to draw the same option.

- **The new ticket** is like any other, with the next number, its own stamp and its own deadlines. Report this visit's outcome with it. The earlier ticket is left as it was, and still takes its own report or expires.
- **The next return** can use either ticket while it's open, even after a restore. Store the newest, since it closes last. `close_after` is then how long a visitor can stay away and keep their option.

## Restarting
A save holds the policy, the latest time, the options with their ids and priors, every record, the counts and the open tickets. A restored bandit carries on exactly: the same calls, times and random numbers give the same answers, to the last digit. The generator stays yours, and isn't saved.

This program is demo/restart.stet. Run it with `stet run demo/restart.stet`, and then again with `-- TICKET`. Runs that overlap wait their turn. In your own project, `stet needs src/main.stet --fix` lets it use its two files.

```stet
// Each run takes the tickets that have succeeded as its arguments, and makes one more choice.

import local/bandit { Bandit, Policy, Ticket }
import io
import random

const policy = Policy {
  expire_after: 10m,
  unanswered: :counted_as(:failure),
  late_reports: :accepted,
  close_after: 1h,
  half_life: 24h,
}

// This reads the wall clock once, to count the time between runs, and is steady from then on.
type SteadyClock { first: Moment, began: MonotonicTime }

// It starts no earlier than the bandit's time. If the wall clock is behind that, the true downtime
// can't be known, so time between runs doesn't count until the wall clock catches up.
fn SteadyClock.new(latest_time: Moment?) -> SteadyClock {
  wall_time = Clock.now()
  first = max(wall_time, latest_time else wall_time)
  if wall_time < first {
    gap = first - wall_time
    Log.line("the wall clock is {gap} behind the save, so downtime won't count until it catches up")
  }

  SteadyClock { first, began: Clock.monotonic() }
}

fn SteadyClock.now(self) -> Moment { @first + (Clock.monotonic() - @began) }

// Only a missing file starts afresh. A save that's refused stops the program, and is left as it is.
fn load() -> Bandit<Text> {
  save = io.read("mirrors.save") catch io.Error { reason: :missing, .. } {
    var mirrors = Bandit<Text>.new(policy)
    for name in ["north", "south"] { _ = mirrors.add(name) }
    return mirrors
  }

  Bandit<Text>.restore(save, written => written.utf8())
}

fn main() {
  // Runs take turns, or one would write over another's ticket. The lock ends with its run, even one
  // that's killed. It has a file of its own, since saving replaces the save's file.
  _lock = io.lock("mirrors.lock")
  var mirrors = load()
  if mirrors.policy() != policy {
    Log.line("the save's policy differs from this program's, and stays in use: {mirrors.policy()}")
  }

  clock = SteadyClock(mirrors.latest_time())

  // Each run needs a new seed, so that its tickets differ from any that a crash has lost.
  var rng = random.new(Random.bytes(8).load_le64(0))

  for argument in Env.args() {
    ticket = Ticket.read("{argument}") else {
      Log.line("{argument} isn't a ticket")
      continue
    }

    _ = mirrors.report(ticket, :success, clock.now()) catch refusal {
      Log.line("dropped a report: {refusal}")
    }
  }

  choice = mirrors.choose(edit rng, clock.now())
  io.save("mirrors.save", mirrors.save(name => copy name.bytes))
  Console.print("trying {choice.option}, with ticket {choice.ticket}")
}
```

- **The example warns** on standard error, and carries on, if the save's policy isn't its own. It also says how far the wall clock is behind the save, in each run where it is. To start it afresh, remove mirrors.save.
- **Options** can be of any type. `write_option` returns an option's bytes, and `read_option` turns them back, or returns none. A retired option isn't written, though its record and its tickets are.
- **Downtime** counts like any quiet spell. Restoring doesn't move the time, and the next choice, `advance` or report that's taken does.
- **The size** is about 21 bytes for each open ticket, and nothing for a closed one. Each option that the bandit ever had adds a small record. Two million open tickets take 42 MB, and well under a second to save and restore.

A bad save is refused whole, with one of these. Damage to the first 12 bytes may give any of the first three.

| `BadSave` | What it means |
|-|-|
| `:not_a_save` | The bytes don't begin as a save does. |
| `:later_version` | A later version of the package wrote it. Later versions will keep reading today's saves. |
| `:damaged` | It was cut short, added to or altered, or what it holds doesn't add up. |
| `:unreadable_option(number)` | `read_option` returned none for the option with this number. |

## What's proved
These hold after any series of calls that return. Each proof is checked for options of type Int or Text. To check the proofs again in a project that imports the package, run `stet prove deps`.

They hold for a restored bandit too, but only starting from what its save says. An older save undoes later reports and brings back options that you've since retired, and a forged one can invent tickets and evidence. For closed tickets, a save has only totals, which are taken on trust if they add up.

**Options**
- A retired option is never chosen, and never comes back under its id. `choose` and `choose_again` fail only if there are no options.
- A new option has an empty record and the prior that it was given, and keeps that prior until it retires. `ids` lists exactly the options that haven't retired, oldest first.
- `id_of` gives an id exactly when its option is present or has retired.

**Choices**
- An ordinary choice draws one rate for each option, by asking for Beta(1 + successes, 1 + failures), where each is the prior plus the faded weight. No option drew a higher rate than the one that's chosen.
- Those weights are the ones that `standing` gives right after the call, so even the first choice after a quiet spell sees all the fading and every expiry.
- Your generator is passed to each draw in turn, and then gives the ticket its 32-bit stamp. It's never wound back between those steps, or after them.

**Returns**
- A return says `:kept` exactly when its earlier ticket is open once the time has moved on, and that ticket's option hasn't retired. It then gives that option, and takes just one number from your generator, for the stamp.
- Any other return moves the time on, makes one ordinary choice with your generator, and gives that choice.
- A return that succeeds issues one ticket, which has the next number, and is pending from the latest time. All that's said of tickets and evidence below holds for it too. A return changes no option, and earlier tickets only expire or close when they're due.

**Tickets**
- Issued tickets equal the pending, settled and expired ones combined, and each of those is the true number of such tickets.
- A ticket changes only by its own report, or by expiring, which happens as soon as the bandit's time reaches its deadline.
- `status` gives a ticket's true status, and gives none exactly when the ticket is closed or no ticket with its number and stamp was issued.
- A report is taken exactly when its ticket was issued and isn't closed, unless it's late and the policy refuses that. That's judged at the later of its time and the bandit's. Its result, or its reason for a refusal, is the true one, except that any ticket with a closed ticket's number is refused as `:closed`, whatever its stamp.
- A refused report leaves the bandit exactly as it was, including its latest time.
- `report`, `advance`, `status` and `Ticket.read` never panic, whatever ticket, text or time they're given.

**Evidence**
- An option's counts of successes and failures are exactly what its tickets give: nothing for a pending one, the latest report for a settled one, and what the policy says for an expired one. So no ticket counts twice, and a correction replaces the earlier report.
- Its faded weights come from those same tickets, each dated at its issue, and fade by the policy's half-life up to the latest time. It's proved that the arithmetic is given just those outcomes and times, that a count of 0 weighs 0, and that a correction never leaves a negative weight. That a weight is otherwise right is only tested.

**Saves and time**
- `policy` gives the policy that the bandit was made or restored with, and no call changes that.
- `latest_time` is none for a new bandit, and then the latest that a choice, a return, `advance` or a report that's taken was given.
- If a save restores, the bandit has the policy, latest time, counts, records and open tickets of the one that was saved, and its options have the same ids, priors and order of drawing. Weights and priors are the same to the last bit. That each id gets its own option's value back is only tested.
- A save with any one byte changed is refused.
- `restore` never panics, whatever bytes it's given, unless your `read_option` does.

## What's only tested
The proofs don't cover these.
- **The arithmetic of fading** is in src/tally.stet. Tests check that an outcome adds its weight, that this halves on time, and that a correction takes it away. Weights are compared with a model that keeps every ticket, at half-lives from a microsecond to years, and with a formula over a million outcomes.
- **The randomness** is in src/sampling.stet. The proofs say what `beta` is asked for, but nothing about its answer, or that it ends. Tests check that the draws follow the beta distribution, that each option is chosen as often as it's likely to be the best, that ties are shared equally, and that stamps differ from one bandit to another.
- **A drawn return should match `choose` to the last bit.** It moves the time on twice, and the proofs don't say that the second changes nothing. Tests compare the answer, the generator and the save with those of a twin that calls `choose`.
- **A real save should never be refused.** A twin that's restored after every call is compared with a bandit that never is, and two saves of the first version are kept in tests/version_1/.
- **Refusing a bad save** is only partly proved. Tests cover which reason is given, saves that are cut short or added to, the memory that forged ones take, and forged weights. A weight is checked on every restore against what its tickets could weigh, with the allowance for rounding that NOTES.md gives.
- **The examples** have no proofs of their own. Tests check that their policies move away from a silent option, that the restart example saves every ticket that it prints, however its runs overlap or are killed, and that it warns of another policy or a clock that's behind.
- **Other tests** check that closed tickets' memory is freed, that a ticket reads back from its text, and that failures have the right messages. The script test/scale.stet tries two million open tickets, with the size of their save, and as many returns.

## What's checked at run time
It isn't proved that a call never panics, except for the five named above. Each of these panics if it's false.
- A policy's times and a prior's weights are in range.
- The id that's given to `standing` has a number that this bandit has given out.
- A faded weight is finite and not negative, whenever it's read or drawn from.
- No index is out of range, and no count overflows.
