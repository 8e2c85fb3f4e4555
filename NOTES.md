# Notes

## Open questions
SPEC.md is silent on these. Each says what the package does today.
- **How long can a report be corrected?** For ever would mean keeping every ticket, so the policy says how long (`close_after`). After that, reports are refused, and what the ticket counted for stands.
- **Can an expired ticket still be answered?** The policy says (`late_reports`). If so, it moves from expired to settled, and the report replaces whatever its expiry counted as.
- **Which of two reports is the correction?** The one that's given last. An application whose queue can reorder or redeliver them has to drop the stale ones, or a redelivered report will undo its correction. The alternative is for each report to carry a revision number.
- **How old is a late outcome?** As old as its ticket, since it says how the option did when it was chosen. So a correction doesn't make old evidence fresh.
- **What if the clock goes back?** The bandit stays at the latest time that it was given. So after one time that's far in the future, every earlier ticket is closed, and nothing more expires, fades or is freed until the clock catches up. It can't tell a corrected clock from a caller whose time is stale. The alternative is for the calls to take a MonotonicTime, which would change every caller, and make it harder to replay a log.
- **Should another bandit's id be refused?** It's taken as this bandit's id with the same number, so `retire` can silently take out the wrong option. The alternative is for `new` to take a generator, and put a random stamp in each id, which would change every caller.
- **Should a bandit outlive its process?** It can't be saved, so a restart loses its evidence and its open tickets. The old tickets are refused, unless the new run repeats the old one's random numbers. The alternative is a saved format, which later versions would have to keep reading.

## Rules that must always hold
1. An attempt that I'm still waiting on never counts as a failure, or as anything else.
2. An option that I've retired is never chosen.
3. A ticket counts for one outcome at most, however often I report it, and my correction replaces my earlier report.
4. No ticket goes missing: the issued ones equal the pending, settled and expired ones combined.
5. A ticket that I don't answer expires when my policy says, never sooner, and counts as my policy says.
6. Each option is chosen as often as its record makes it likely to be the best.
7. An outcome's weight halves with each half-life, whenever it was reported.

## Other rules
- A deadline belongs to what follows it: at exactly `expire_after` a ticket has expired, and at exactly `close_after` it's closed.
- A call that's refused still moves the bandit's time on, so other tickets may expire in it.
- Adding the same value twice makes two options. A retired value that's added again is a new option, with an empty record.
- Of the options that tie for the highest rate, each is equally likely to be chosen. A rate has about 16 digits, so options whose rates differ by less than that share the choices as equals.
- A faded weight is a running sum, so its rounding error follows the largest that the sum has been, and corrections don't take that error away. After a correction, outcomes that are over 52 half-lives older than the corrected one may weigh 0, though they're still counted.
