# Notes

## Open questions about the spec
- **Do claimed units ever come back?** SPEC.md doesn't say. If they never did, an adviser would fill
  up once and have no use for what it learned. So they count in full until the user releases them.
- **What is "the total promised"?** Here it's the units of the open promises, plus the claimed units
  that haven't been released.
- **Does caution ever wear off?** A risk limit of 1% expects some overflows, so caution that only
  grew would end all overcommitment in time. Here it wears off, slowly.

## Rules that must always hold
1. No promise is approved that takes the total promised past my limit.
2. No promise is approved that takes the estimated risk of overflow past my limit.
3. A class without enough history is assumed to claim everything, so I'm never overbooked on a guess.
4. Each promise is settled once. Reporting it again changes nothing.
5. Claimed units are always counted in full, even past capacity.
6. An overflow makes the adviser more cautious, and never bolder.
7. A promise that's within both limits is approved.

## Other rules that a user would notice
- The limits apply at the moment of approval. Risk may rise afterward, as promises age or are
  claimed, and nothing is withdrawn.
- A risk or a total that's exactly at its limit is allowed. Claims that equal the capacity aren't an
  overflow.
- Risk assumes that nothing will be released before the open promises are settled.
- A promise is claimed whole or not at all. One that has lapsed can't be claimed late: `record` a new
  one and claim that.
- A decline and a lapse teach the same thing. Rates count promises and not units, so sizes that
  behave differently belong in different classes.
- Class names are compared exactly, with their case.
- Ages within an eighth of each other share a band, and a promise gets the higher rate of its own
  band and the next. A time before a promise was made counts as age 0.
- A promise that outlives its class's history is assumed to be claimed.
- Until a class has had a moment with nothing open and enough history, or has been taught by `learn`,
  its rate counts its open promises as claims, and those as old as its oldest answers are assumed to
  be claimed.
- History is never forgotten. A lasting rise in claims is met first by caution.
- An overflow lasts until the next promise is made with claims within capacity, and counts once.
- Chances below about 1e-20 are counted as overflows, so a risk limit near that allows no
  overcommitment.
- Sizes and totals go up to 2^56, the most that Stet's `Size` holds.
