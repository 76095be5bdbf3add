# Reviews

## 2027-01-07, after changes of size were added (1239f82)
I found one bug, which is slowness. I found no wrong answer, lost data or panic.

Unless an item says otherwise, a pool has a capacity of 100, at most 1,000 promised, a risk limit of
1% and a minimum history of 30, and promises are of one unit and made at time 0. "The records" are
500 claimed and 500 lapsed at 24 hours.

### What I tried
- 1,377 random runs of 250 calls against a plain model of my own, with several pools, ties, clocks
  set back, odd names, policy changes and restarts. They had 69,000 calls of `resize`. Every
  decision, total and risk agreed, and so did the order of ids and pools. The model took its caution
  level from the adviser.
- 1,500 simulated events with declines, changes of size and daily top-ups. 0.3% overflowed.
- 300 random advisers saved by each of six earlier commits. All opened with the same books and
  caution, and could be resized. Files cut short were refused.
- The earliest and latest times, the extreme risk limits, and README.md's examples from another
  project.

### Bugs
1. **An increase takes 100 times as long as a new promise when its pool holds many claims.**
   - Input: a capacity of 1,001,000, and at most 2,000,000 promised. Make 1,000,000 promises of
     another class, claim them all and release none, as with quotas that are in use. Learn the
     records, and make 1,200 promises. Then change one of those to 2 and back to 1, 10,000 times.
   - Right answer: a second or two. README.md says that a decision looks at the open promises, and
     that an increase took up to one and a half times as long. Making and declining 10,000 new
     promises in that same pool took 1.2 s.
   - What it did: 92 s, or 9 ms for each increase. That's 0.1 ms with no claims held, and 0.8 ms
     with 100,000. A named pool is as slow. The answers were right.

### For the owner to decide
These follow the rules as they're written, but could hurt a user.

1. **Lapses that are reported late can cause a near-certain overflow.** With no records, make 100
   promises in "mon". 60 claim at the event on day 7, and I only close it on day 14. Then put "tue"
   on sale more than 8 days ahead, and make the 125 that it allows. Eight days later their rate is
   0.12, as only lapses lasted that long. It allows 101 more, and calls the risk 0.7%. If 60% come
   again, 136 are expected and the risk is over 99.99%. Nothing tells a user to give `close_pool`
   and `settle` the time of the deadline, and not the time of the call.
2. **If the parties that grow are the ones that come, it overbooks.** Rates count promises, and a
   changed one can't move to another class. With the records, make 60. After an hour, the 30 that
   will come each grow to 3. It then allows 28 more, and calls the risk 0.9%. If half of those come,
   the risk is 91%.
3. **A party that turns up larger is refused even with most seats empty** (the open question in
   NOTES.md). With the records, make 120. At 24 hours 20 have claimed, and a party of 1 that arrives
   just then or later can't become 2, since all who are left are assumed to come. README.md says to
   `record` the extra units, which has two traps:
   - It ends an overflow that's under way, as `resize` must not. With the records, make 160 in each
     of "mon" and "tue", and have 101 claim in each. The caution level is 1, but it's 2 if an extra
     guest is recorded in "tue" between the two.
   - For a party in a named pool, it has to be `record_in`. Plain `record` counts the units in the
     adviser's own pool, without warning.
4. **A decrease can raise the risk and take room away, at everyday sizes too.** README.md only shows
   this for gigabytes. With the records, a capacity of 15,000 and at most 1,000,000 promised, make
   159 promises of 150. The risk is 0.76%, and there's room for one more. Change one to 149, and
   it's 1.02%, with no room. Likewise a smaller increase can be refused where a larger one is
   approved: of 18 promises of a gigabyte, with a capacity of 15, one may grow to 2,000,000,000
   bytes but not to 1,999,999,999. Both err toward safety.
5. **Two gaps in saving are as README.md and NOTES.md say.** An adviser that was saved before pools,
   inside a user's type without `is_saved`, no longer opens. And a consistent edit isn't noticed:
   changing the records' 500 claims to 100 in the file takes the room from 160 to 647.

## 2027-01-07, a second look at the same code (6c25396)
I found three bugs: one loses history without warning, and two are slowness. I found no wrong
decision or panic. The defaults and "the records" are as in the review above.

### What I tried
- Caution, which the last review took on trust, against a count of my own in exact fractions: 3,000
  runs of 400 calls, with four pools, policy changes and restarts. Every level agreed.
- 12,000 answers of `chance_above` against a plain calculation, with up to 600 mixed sizes, from
  seats to terabytes. None was too low. In those 1,500 books, every batch that I tried up to `room`
  was approved, and every larger one was refused.
- Advisers that five commits saved alone, in a Map, in a List, and in a user's type with and without
  `is_saved`. Also saves of over 1 GiB, odd names, and extreme ages, dates and sizes.
- Long runs of events with surges and late top-ups, and the same decisions timed in the adviser's
  own pool and a named one. The slowest call was `room`, at 29 s with 20,000 classes and a million
  promises open.

### Bugs
1. **An older save can open with all of its history gone, and no error.**
   - Input: with 4a39826 (the last version before pools) or 5284c92, learn the records and 500
     declines at 1 hour, and make 50 promises. Save the adviser with `json.encode` inside
     `data State { adviser: Adviser }`, which is plain `is Json`. Upgrade, and the file is refused.
     Then give State `is_saved = true`, the mark that README.md asks for, and decode it again.
   - Right answer: it's still refused, or it opens with its history, and room for 158 at 2 hours.
     README.md says that the mark won't mend such a file, but not that it opens and loses data, and
     NOTES.md says that history is never forgotten.
   - What it did: it opened with the right books, and none of its 1,500 answers. The rate was 1 and
     the room was 50. The next save had no answers in it, so saving over the file loses them for
     good. Decoding just the adviser's part of the file, with `Node.decode<Adviser>`, does the same.
2. **With many classes, a decision takes 60 times as long in a named pool as in the adviser's own.**
   - Input: 1,000 classes, each with 2,000 old records. About half are claimed and the rest lapsed,
     at ages spread evenly on a log scale from a second to 30 days. Five times over, open a pool
     with a capacity of 1,000 and at most 10,000 promised, and call `promise_in` with random classes
     until one is refused. Then lapse them all, and close it.
   - Right answer: a few seconds. The same 9,035 promises took 2.6 s in the adviser's own pool.
   - What it did: 155 s, with under 2,000 promises open. With 200 classes of 5,000 records, filling
     200 events of 100 seats took 27 s against 0.9 s. With three classes it was 1.1 s against 0.3 s.
3. **The slow increase of the review above stays slow after the claims are released.**
   - Input: make and claim 1,000,000 promises of another class, and call `release_all`. Set the
     capacity to 100, learn the records, and make 120 promises. Change one of those to 2 and back to
     1, 10,000 times.
   - Right answer: 0.1 s, which is what it takes without that past, or after saving and restoring.
   - What it did: 56 s, though only 120 promises were on the books.

### For the owner to decide
These follow the rules as they're written, but could hurt a user.

1. **With many events on sale together, caution never catches up with a surge that recurs.** The
   pools' overflows add one level between them, but each pool wears it off separately. With the
   records, fill some pools to their room together, settle and close them, and repeat. In every
   tenth round 75% come, and otherwise 50%. With one pool a round, the level climbs to 3, and 0.7%
   of events overflow. With 5 pools it's 2.8%, and with 10 it's 5.3%. With 20 or 30 the level is
   back to 0 before each surge, and 10% overflow, which is every event of every surge. That was
   still so after 1,000 rounds of 30. The stated risk was always within 1%.
2. **A pool that can't overflow wears off everyone's caution.** With the records, make 160 and have
   101 claim. Then open "parking", with a capacity of 1 and at most 1 promised, for another class.
   After its one space has been claimed and released 100 times, the level is 0, and a new event's
   room is back from 152 to 160, though no guest has answered since the overflow.
3. **A promise that's made after a cancellation deadline is still expected to cancel.** Old records
   have 500 declined on day 10, and 450 claimed and 50 lapsed on day 14. Make 100, and report 45
   declines on day 10. On day 11 it allows 78 more, and calls the risk 0.8%. If 90% of those come
   too, about 120 are expected. In a run of 200 such events, 5 overflowed. README.md encourages
   topping up, and doesn't say that late promises need a class of their own.
4. **Adding `is_saved` also locks out a file that this version wrote without it.** It's refused with
   `"adviser.books": is needed`, and opens again if the mark is taken off. README.md only warns of
   files from earlier versions.
