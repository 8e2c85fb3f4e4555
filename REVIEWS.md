# Reviews

## 2027-01-06, at 031986e
I found no bug in the package itself, and a small one in the example that the README gives callers to copy.

### Bug: the restart example stalls while the wall clock is behind its save
- **Input.** Give demo/restart.stet a mirrors.save whose latest time is a day ahead, as it is once the wall clock has been set back a day. I made one with the example's policy, one option and `advance(Clock.now() + 24h)`. Run the example, which issues ticket 0. I ran it three more times, 10 s apart, and again 10 min 23 s after the first.
- **The right answer.** In the last run, ticket 0 has expired and counts as a failure, since `expire_after` is 10 minutes. The README says that downtime counts like any quiet spell, and the comment on its clock says that "a wall clock that was set back can't stall" the bandit's time. Its only warning is about a wall clock that's far ahead when a run starts.
- **What it did.** All five tickets were pending, and the bandit's time had moved by 18 microseconds in all. It gave no warning. Until the wall clock catches up, nothing expires, fades or closes, so under this policy only successes count.

### For the owner to decide
The README or NOTES.md names each of these gaps. I tried them, and each could hurt a user. The policy is the restart example's.

1. **One wrong time wipes out the evidence, and a restart doesn't help.** A report for an unknown ticket, dated a year ahead, was refused, but left the weights at 1e-110. After a restore, a minute-old ticket was `:closed`, and a new one was still pending 30 days later. Should a refused call move the time, and should a jump have a limit?
2. **One visitor's returns can sink the best option for everyone.** With rates of 5% and 3%, and a new visitor every 10 s, the better option had 8,318 of the third day's 8,640 choices. One visitor then returned 20,000 times and never clicked, as a crawler might. On the next five days, that option got 61, 0, 0, 4 and 37. Should returns have a limit, or should the README tell applications to set one?
3. **A redelivered report undoes its correction.** A success, its correction and the success again leave one success, and the last is answered `:corrected`. Should reports carry a revision?
4. **A stale id retires the wrong option, with no warning.** Save, add B, restore, add C and retire B's id: C is retired. Another bandit's id does the same. Should ids have a stamp?
5. **After a restore, a repeated seed credits a lost ticket to the wrong option.** A ticket for B was issued after the save. Once its number had gone to A, its success was `:recorded` for A, and a return with it said `:kept`. That restore also brought A back from retirement. Is the README's warning enough?
6. **Runs of the restart example that overlap lose tickets.** Twenty at once each printed a ticket, and the save held three. The README says to run one at a time. Should the example take a lock?

### What I tried, and found right
All of this was from a separate project that imports the package.
- **A model of my own,** over 10,000 runs of 400 steps, with deadlines microseconds apart, stale times, every kind of policy, retirements, corrections, returns and restores. Answers and counts matched exactly, and weights to 1e-9. Each drawn return matched `choose`, including its save.
- **Shares with a known answer:** a million choices for each of seven sets of priors, with rates near 0 and 1, and a four-way tie.
- **Size:** ten million open tickets, saved and restored at four half-lives, a million options that joined and retired, and options of 100 MB. No step took over 5 s.
- **Saves** that were cut short, empty, doubled, reached through a link, or held in another bandit's save. Of two million forgeries with a correct checksum, 331,837 restored. None caused a panic, or had its next save refused.
- **Odd ticket texts, and odd options:** NaN, a map, a function and one that can't be copied. The importing project's proofs passed with those types, and the README's two programs ran.

### What's called proved
In a scratch copy, I made corrections leave the old outcome's weight in place, and made a restore read every option from the first one's bytes. The tests failed, but every proof passed. The README named both gaps, but apart from the rules that read as if they were proved, so each rule now says which part is. It also said that a retired option never comes back after "restores of any bytes", though an older save brings one back.
