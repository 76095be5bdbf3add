# Notes

## Open questions about the spec
None.

## Rules that must always hold
1. A promise or an increase is approved exactly when it leaves its pool's total promised and
   estimated risk of overflow within that pool's limits. That goes even for a party that has already
   turned up larger. An increase is judged at the age that its promise has.
2. A class without enough history is assumed to claim everything, so no promise or increase
   overbooks me on a guess.
3. A promise never looks less likely to be claimed than those that lasted as long were, whatever
   declines and lapses it has outlasted, and whether the answers that came at exactly its age are
   counted or left out.
4. Each promise is settled once. Reporting it again changes nothing.
5. Claimed units are always counted in full, even past capacity.
6. An overflow makes the adviser more cautious, and never makes any pool bolder. Caution isn't back
   to 0 until every pool's overflow has been worn off, each on its own.
7. A named pool's answers speak for no other pool until it's closed, and then each counts exactly
   once in every pool. Those of a pool that's called off never do.
8. Making a promise never changes another pool's books or risk.
9. Changing a promise's size changes no other promise, no other pool, and nothing that's been
   learned. A change that fails changes nothing at all.
10. A saved adviser never opens with less than it knew. Any save, from any version, however it was
    wrapped, opens with all that it held or is refused.

Rules 2 and 3 are about the answers that a pool is judged by: its own, and the shared ones.

## Other rules that a user would notice
**Limits and books**
- The total promised is the units of the open promises, plus the claimed units that haven't been
  released.
- The limits apply at the moment of approval. Risk may rise afterward, as promises age or are
  claimed, and nothing is withdrawn.
- A risk or a total that's exactly at its limit is allowed. Claims that equal the capacity aren't an
  overflow.
- Risk assumes that nothing will be released before the open promises are settled.
- A promise is claimed whole, at its latest size, or not at all. One that has lapsed can't be
  claimed late: `record` a new one and claim that. Its class then learns of both a lapse and a
  claim.
- Chances below about 1e-20 are counted as overflows, so a risk limit near that allows no
  overcommitment. Those chances may add up to a little less after an overflow or one more promise.
- Sizes and each pool's totals go up to 2^56, the most that Stet's `Size` holds.

**Names and order**
- Class names and pool names are compared exactly, with their case. Any text is a pool's name, even
  an empty one, and none of them means the adviser's own pool. The list of open pools leaves that
  one out.
- Ending a pool gives the ids that were still open in the order that they were made.

**History**
- A decline and a lapse teach the same thing. Rates count promises and not units, so sizes that
  behave differently belong in different classes.
- Ages are told apart to the microsecond. A time before a promise was made counts as age 0.
- Until a class has had a moment with nothing open and enough history, or has been taught by
  `learn`, its rate at some age counts as claims the open promises that are at least that old, and
  may count those up to an eighth younger.
- A lasting rise in claims is met first by caution, since history is never forgotten.
- The claim that overflows is learned from, like any other. It may be the one that gives its class
  enough history, or finishes a round, and then there can be more room after it than before. Rule 6
  compares with an adviser that has the same history and didn't overflow.

**Caution**
- An overflow that adds a level is under way in every pool that's open then, the adviser's own
  included. It ends in each when a promise is made or recorded there with claims within capacity,
  and in all of them when the level returns to 0.
- A new level holds one overflow. A pool counts only once until the overflow that's under way there
  ends, even if other levels are added meanwhile. In an earlier version's save, any pool where an
  overflow is under way has already counted.
- Where no overflow is under way, each claim within capacity wears off its size times its pool's
  `max_risk`, over its pool's capacity, of one of the present level's overflows. One that's worn off
  is gone for good. Part-done wear adds up across pools, ended ones included, and starts again from
  nothing when an overflow is worn off or a level is added, but not when a level comes to hold one
  more. After a change of policy, that pool's next such claim weighs its earlier ones by the new
  policy too.
- Lowering the capacity below the claimed units isn't an overflow until the next claim.

**Saving**
- An edit that leaves a saved adviser consistent isn't noticed.
