# Notes

## Open questions
Each says what the package does today.
- **How far off may a saved weight be?** A real weight has rounding error, and closed tickets' times are gone, so it can't be worked out again. A save is refused as damaged if a weight is outside what its tickets could weigh, by over a thousandth for each outcome that its option has. Rounding would take a trillion reports to get that far. With no half-life, it has to be exact. A tighter limit would catch more forgeries, but might refuse a real save.
- **How many tickets may a save say were issued?** Up to 2^53, which would take over ten years of doing nothing but choosing. More is refused as damaged, since a forged count could otherwise overflow in the next choice. A save that's forged right at this limit or the one above may restore, and then have its own later saves refused.

## Rules that must always hold
1. An attempt that I'm still waiting on never counts as a failure, or as anything else.
2. An option that I've retired is never chosen, unless I go back to a save from before it retired.
3. A ticket counts for one outcome at most, however often I report it, and my correction replaces my earlier report.
4. No ticket goes missing: the issued ones equal the pending, settled and expired ones combined.
5. A ticket that I don't answer expires when my policy says, never sooner, and counts as my policy says.
6. Each option is chosen as often as its record makes it likely to be the best.
7. An outcome's weight halves with each half-life, whenever it was reported.
8. A bandit that I restore behaves exactly as the saved one would have.
9. Each of these rules holds across any number of restores.
10. Whatever bytes I restore, I get either a sound bandit or a refusal. They never cause a panic, or take memory out of proportion to their length.
11. A save that I make today can be read by every later version.

## Other rules
- Of two reports, the one that's given last wins. An application whose queue can reorder or redeliver them has to drop the stale ones, or a redelivered report will undo its correction.
- An outcome is as old as its ticket, so a late report or a correction doesn't make old evidence fresh.
- A deadline belongs to what follows it: at exactly `expire_after` a ticket has expired, and at exactly `close_after` it's closed.
- A call that's refused still moves the bandit's time on, so other tickets may expire in it.
- Adding the same value twice makes two options. A retired value that's added again is a new option, with an empty record.
- Of the options that tie for the highest rate, each is equally likely to be chosen. A rate has about 16 digits, so options whose rates differ by less than that share the choices as equals.
- A faded weight is a running sum, so its rounding error follows the largest that the sum has been, and corrections don't take that error away. After a correction, outcomes that are over 52 half-lives older than the corrected one may weigh 0, though they're still counted.
- No option is read from a save until all the rest of it has been found sound. Reading stops at the first option that can't be read, which needn't be the one with the lowest number.
