# Reviews

## 2027-01-06, at 031986e
I found no bug in the package itself, and a small one in the example that the README gives callers to copy.

### Bug: the restart example stalls while the wall clock is behind its save
- **Input.** Give demo/restart.stet a mirrors.save whose latest time is a day ahead, as it is once the wall clock has been set back a day. I made one with the example's policy, one option and `advance(Clock.now() + 24h)`. Run the example, which issues ticket 0. I ran it three more times, 10 s apart, and again 10 min 23 s after the first.
- **The right answer.** In the last run, ticket 0 has expired and counts as a failure, since `expire_after` is 10 minutes. The README says that downtime counts like any quiet spell, and the comment on its clock says that "a wall clock that was set back can't stall" the bandit's time. Its only warning is about a wall clock that's far ahead when a run starts.
- **What it did.** All five tickets were pending, and the bandit's time had moved by 18 microseconds in all. It gave no warning. Until the wall clock catches up, nothing expires, fades or closes, so under this policy only successes count.

### For the owner to decide
The README or NOTES.md names each of these gaps. I tried them, and each could hurt a user. The policy is the restart example's.

1. **One wrong time wipes out the evidence, and a restart doesn't help.** A report for an unknown ticket, dated a year ahead, was refused, but left the weights at 1e-110. After a restore, a minute-old ticket was `:closed`, and a new one was still pending 30 days later. Should a refused call move the time, and should a jump have a limit?
2. **One visitor's returns can sink the best option for everyone.** With rates of 5% and 3%, and a new visitor every 10 s, the better option had 8,318 of the third day's 8,640 choices. One visitor then returned 20,000 times and never clicked, as a crawler might. On the next five days, that option got 61, 0, 0, 4 and 37. Should returns have a limit, or should the README tell applications to set one?
3. **A redelivered report undoes its correction.** A success, its correction and the success again leave one success, and the last is answered `:corrected`. Should reports carry a revision?
4. **A stale id retires the wrong option, with no warning.** Save, add B, restore, add C and retire B's id: C is retired. Another bandit's id does the same. Should ids have a stamp?
5. **After a restore, a repeated seed credits a lost ticket to the wrong option.** A ticket for B was issued after the save. Once its number had gone to A, its success was `:recorded` for A, and a return with it said `:kept`. That restore also brought A back from retirement. Is the README's warning enough?
6. **Runs of the restart example that overlap lose tickets.** Twenty at once each printed a ticket, and the save held three. The README says to run one at a time. Should the example take a lock?

### What I tried, and found right
All of this was from a separate project that imports the package.
- **A model of my own,** over 10,000 runs of 400 steps, with deadlines microseconds apart, stale times, every kind of policy, retirements, corrections, returns and restores. Answers and counts matched exactly, and weights to 1e-9. Each drawn return matched `choose`, including its save.
- **Shares with a known answer:** a million choices for each of seven sets of priors, with rates near 0 and 1, and a four-way tie.
- **Size:** ten million open tickets, saved and restored at four half-lives, a million options that joined and retired, and options of 100 MB. No step took over 5 s.
- **Saves** that were cut short, empty, doubled, reached through a link, or held in another bandit's save. Of two million forgeries with a correct checksum, 331,837 restored. None caused a panic, or had its next save refused.
- **Odd ticket texts, and odd options:** NaN, a map, a function and one that can't be copied. The importing project's proofs passed with those types, and the README's two programs ran.

### What's called proved
In a scratch copy, I made corrections leave the old outcome's weight in place, and made a restore read every option from the first one's bytes. The tests failed, but every proof passed. The README named both gaps, but apart from the rules that read as if they were proved, so each rule now says which part is. It also said that a retired option never comes back after "restores of any bytes", though an older save brings one back.

## 2027-01-06, a second review, at 04e47fd
I looked where the review above didn't, and found no new bug. The code hasn't changed, so its bug and its six questions still stand.

### For the owner to decide
The README mentions each of these, but not what it can cost. The simulations make a choice every 10 s and accept late reports. The half-life is a day unless I give another.

7. **Under the README's first policy, a mirror that stops answering keeps its traffic.** North succeeded 99% of the time and south 90%, with outcomes reported after 30 s. After three days north went silent. In each of three runs it got over 96% of the choices for eight more days, and still got 10% on day 30. With `:counted_as(:failure)` in place of `:ignored`, it was under 0.2% after one day. The README only warns those who never hear of failures. Should the example that callers copy count silence as failure?
8. **A long `expire_after` hands the traffic to the worse option, again and again.** The rates were a steady 5% and 3%, successes came after 30 s, and silence counted as failure. The README says that this "flatters what was chosen lately, so keep it short", but not how short. Should it say a small part of the half-life? These are ten runs of a year each:

   | `expire_after` | `half_life` | The better option's share |
   |-|-|-|
   | 10 minutes | a day | 96% |
   | a day | a day | 66 to 67%. In the run that I followed, it kept falling under 1% for two or three days. |
   | 10 minutes | a week | 99% |
   | a week | a week | 63 to 68%. In the run that I followed, it was under 1% for a month. |

9. **Once there's a save, an edited policy is ignored with no warning.** I ran the restart example with `expire_after: 1s` and `close_after: 2s`, and then as it's committed, with `10m` and `1h`. The second program's own ticket was refused as closed 3 s later. An edited list of options is ignored too. A save does hold the policy, as the README says, but no call reads or changes it. So an application can't detect the difference, and mending 7 or 8 means giving up the save and its open tickets. Should there be such calls, or should the README say so?
10. **A poor newcomer takes most of the choices even with the README's prior.** An option with a rate of 1% joined one of 5% that had three days' record, and silence counted as failure after 4 hours. In twenty runs it got 1,405 to 1,440 of those hours' 1,440 choices with no prior, and still 511 to 1,216 with a prior of 1 success and 50 failures. Should the README say that a prior only softens this?

### What I tried, and found right
All of this was from separate projects that import the package.
- **Four cores at once,** sharing a bandit through a locked port: 400,000 tickets, with returns, corrections and 40 restores among them. The counts and records were exact.
- **The ends of time:** 20,000 policies with times from a microsecond to the largest Duration, run from the first Moment to the last, with 378,750 restores. Refusals matched my model, and weights did to 1e-9.
- **A hundred million reports** of random outcomes for a thousand tickets. The weight drifted by 4e-10, and the save restored.
- **Two thousand bursts and lulls,** with 15 million tickets. As memory grew and was freed, each open ticket kept its option and its deadlines. Steady traffic took 27 to 48 bytes for each open ticket. With two million open, saving and restoring raised the peak from about 50 MB to 180 MB.
- **A save of 4.3 GB,** with one option of over 2^32 bytes. It restored, and each option had its own size.
- **The open question in NOTES.md.** Returns with a retired option's ticket were always drawn, though its value had joined again. A visitor who used their newest ticket then stayed on one option.
- **The largest ticket,** as a map's key and in a set, through JSON and Bytes.
- **A release of the restart example.** `stet release` and `stet prove deps` passed. I killed 1,186 of 2,000 runs partway, and no printed ticket was lost, nor any save damaged. A failed write kept the old save and printed no ticket. Empty, repeated and non-UTF-8 arguments did no harm.

I tried only native builds, and not JavaScript or Wasm.
