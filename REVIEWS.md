# Reviews

## 2027-01-07, after changes of size were added (1239f82)
I found one bug, which is slowness. I found no wrong answer, lost data or panic.

Unless an item says otherwise, a pool has a capacity of 100, at most 1,000 promised, a risk limit of
1% and a minimum history of 30, and promises are of one unit and made at time 0. "The records" are
500 claimed and 500 lapsed at 24 hours.

### What I tried
- 1,377 random runs of 250 calls against a plain model of my own, with several pools, ties, clocks
  set back, odd names, policy changes and restarts. They had 69,000 calls of `resize`. Every
  decision, total and risk agreed, and so did the order of ids and pools. The model took its caution
  level from the adviser.
- 1,500 simulated events with declines, changes of size and daily top-ups. 0.3% overflowed.
- 300 random advisers saved by each of six earlier commits. All opened with the same books and
  caution, and could be resized. Files cut short were refused.
- The earliest and latest times, the extreme risk limits, and README.md's examples from another
  project.

### Bugs
1. **An increase takes 100 times as long as a new promise when its pool holds many claims.**
   - Input: a capacity of 1,001,000, and at most 2,000,000 promised. Make 1,000,000 promises of
     another class, claim them all and release none, as with quotas that are in use. Learn the
     records, and make 1,200 promises. Then change one of those to 2 and back to 1, 10,000 times.
   - Right answer: a second or two. README.md says that a decision looks at the open promises, and
     that an increase took up to one and a half times as long. Making and declining 10,000 new
     promises in that same pool took 1.2 s.
   - What it did: 92 s, or 9 ms for each increase. That's 0.1 ms with no claims held, and 0.8 ms
     with 100,000. A named pool is as slow. The answers were right.

### For the owner to decide
These follow the rules as they're written, but could hurt a user.

1. **Lapses that are reported late can cause a near-certain overflow.** With no records, make 100
   promises in "mon". 60 claim at the event on day 7, and I only close it on day 14. Then put "tue"
   on sale more than 8 days ahead, and make the 125 that it allows. Eight days later their rate is
   0.12, as only lapses lasted that long. It allows 101 more, and calls the risk 0.7%. If 60% come
   again, 136 are expected and the risk is over 99.99%. Nothing tells a user to give `close_pool`
   and `settle` the time of the deadline, and not the time of the call.
2. **If the parties that grow are the ones that come, it overbooks.** Rates count promises, and a
   changed one can't move to another class. With the records, make 60. After an hour, the 30 that
   will come each grow to 3. It then allows 28 more, and calls the risk 0.9%. If half of those come,
   the risk is 91%.
3. **A party that turns up larger is refused even with most seats empty** (the open question in
   NOTES.md). With the records, make 120. At 24 hours 20 have claimed, and a party of 1 that arrives
   just then or later can't become 2, since all who are left are assumed to come. README.md says to
   `record` the extra units, which has two traps:
   - It ends an overflow that's under way, as `resize` must not. With the records, make 160 in each
     of "mon" and "tue", and have 101 claim in each. The caution level is 1, but it's 2 if an extra
     guest is recorded in "tue" between the two.
   - For a party in a named pool, it has to be `record_in`. Plain `record` counts the units in the
     adviser's own pool, without warning.
4. **A decrease can raise the risk and take room away, at everyday sizes too.** README.md only shows
   this for gigabytes. With the records, a capacity of 15,000 and at most 1,000,000 promised, make
   159 promises of 150. The risk is 0.76%, and there's room for one more. Change one to 149, and
   it's 1.02%, with no room. Likewise a smaller increase can be refused where a larger one is
   approved: of 18 promises of a gigabyte, with a capacity of 15, one may grow to 2,000,000,000
   bytes but not to 1,999,999,999. Both err toward safety.
5. **Two gaps in saving are as README.md and NOTES.md say.** An adviser that was saved before pools,
   inside a user's type without `is_saved`, no longer opens. And a consistent edit isn't noticed:
   changing the records' 500 claims to 100 in the file takes the room from 160 to 647.
