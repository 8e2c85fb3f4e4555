# Notes

## Rules that must always hold
1. An attempt that I'm still waiting on never counts as a failure, or as anything else.
2. An option that I've retired is never chosen, even for a returning visitor, unless I go back to a save from before it retired.
3. A ticket counts for one outcome at most, however often I report it, and my correction replaces my earlier report.
4. No ticket goes missing: the issued ones equal the pending, settled and expired ones combined.
5. A ticket that I don't answer expires when my policy says, never sooner, and counts as my policy says.
6. Each option is drawn as often as its record makes it likely to be the best.
7. An outcome's weight halves with each half-life from its ticket's issue, so a late report or a correction doesn't make old evidence fresh.
8. A report that's refused leaves the bandit exactly as it was.
9. A visitor who returns with an open ticket gets its option again, with no draw, unless that has retired. Any other return is exactly an ordinary choice.
10. A return's ticket is counted and weighed like any other, and the earlier ticket is left as the passing of time alone would leave it.
11. A bandit that I restore behaves exactly as the saved one would have, so all of these rules hold across any number of restores.
12. Whatever bytes I restore, I get either a sound bandit or a refusal. They never cause a panic, or take memory out of proportion to their length.
13. A save that I make today can be read by every later version.
14. Every ticket that the restart example prints is in its save, however runs overlap.

## Other rules
- A deadline belongs to what follows it: at exactly `expire_after` a ticket has expired, and at exactly `close_after` it's closed.
- Adding the same value twice makes two options. A retired value that's added again is a new option, with an empty record, so a return with the retired one's ticket is an ordinary choice.
- A rate has about 16 digits, so options whose rates differ by less than that tie, and share the choices as equals.
- A faded weight is a running sum, so its rounding error follows the largest that the sum has been, and corrections don't take that error away. After a correction, outcomes that are over 52 half-lives older than the corrected one may weigh 0, though they're still counted.
- No option is read from a save until all the rest of it has been found sound. Reading stops at the first option that can't be read, which needn't be the one with the lowest number.
- A save is refused as damaged if a weight is outside what its tickets could weigh, by over a thousandth for each outcome that its option has. That allows for rounding. With no half-life, it has to be exact.
- A save is refused as damaged if it says that over 2^53 tickets were issued. One that's forged right at this limit or the one above may restore, and then have its own later saves refused.
- Runs of the restart example take their turns in no set order, and wait as long as it takes. One that has waited 10 seconds says so on standard error. Their lock is mirrors.lock, which stays afterwards, and which only the user who made it can open.
