# Notes

## Open questions about the spec
- **Has a promise of age 0 outlasted the answers that came at age 0?** Here it hasn't, since I asked
  that all history count at age 0. So if half decline at once and the rest come, and I invite,
  report declines and top up, all with the same time, I end with about 160 sure guests for 100
  seats, at a risk of under 1%. Topping up at any later time avoids that. The safer choice is to
  judge the promises that are already open by later answers alone, but then `risk` just after an
  approval could be over the limit.
- **Should `learn` trust answers from a round that's still under way?** Here it does, since it can't
  tell them from old ones. If I `learn` 40 early declines and `record` the 60 who haven't answered,
  there's room for 237 more in a hall of 100, where recording all 100 and settling the 40 gives 43.
  The safer choice is to count open promises as claims until a round has finished here, which would
  give up most of what old records are worth in the first round.
- **May the adviser learn from the claim that overflows?** Here it does, and rule 6 compares it with
  an adviser that has the same history and didn't overflow. That claim may be the one that gives its
  class enough history, or finishes a round, and then there can be more room after it than before:
  in a hall of 100, 29 lapses and then one claim that overflows take the room from 100 to 380. The
  other choice is not to learn from that claim, which would make its class look less likely to
  claim.

## Rules that must always hold
1. No promise is approved that takes the total promised past my limit.
2. No promise is approved that takes the estimated risk of overflow past my limit.
3. A class without enough history is assumed to claim everything, so I'm never overbooked on a guess.
4. Each promise is settled once. Reporting it again changes nothing.
5. Claimed units are always counted in full, even past capacity.
6. An overflow makes the adviser more cautious, and never bolder.
7. A promise that's within both limits is approved.
8. Declines and lapses that a promise has already outlasted never make it look less likely to be
   claimed than the promises that outlasted it were.
9. A promise never looks less likely to be claimed than those that lasted as long were.

## Other rules that a user would notice
- The total promised is the units of the open promises, plus the claimed units that haven't been
  released.
- The limits apply at the moment of approval. Risk may rise afterward, as promises age or are
  claimed, and nothing is withdrawn.
- A risk or a total that's exactly at its limit is allowed. Claims that equal the capacity aren't an
  overflow.
- Risk assumes that nothing will be released before the open promises are settled.
- A promise is claimed whole or not at all. One that has lapsed can't be claimed late: `record` a
  new one and claim that. Its class then learns of both a lapse and a claim.
- A decline and a lapse teach the same thing. Rates count promises and not units, so sizes that
  behave differently belong in different classes.
- Class names are compared exactly, with their case.
- Ages are told apart to the microsecond. A time before a promise was made counts as age 0.
- A promise that outlives its class's history is assumed to be claimed.
- Until a class has had a moment with nothing open and enough history, or has been taught by
  `learn`, its rate at some age counts as claims the open promises that are at least that old, and
  may count those up to an eighth younger. Answers that came at age 0 aren't enough history by
  themselves then.
- History is never forgotten. A lasting rise in claims is met first by caution.
- An overflow lasts until the next promise is made with claims within capacity, and counts once.
- Lowering the capacity below the claimed units isn't an overflow until the next claim.
- A saved adviser is refused if its books don't add up, or if its history contradicts itself. An
  edit that leaves it consistent isn't noticed.
- Chances below about 1e-20 are counted as overflows, so a risk limit near that allows no
  overcommitment. Those chances may add up to a little less after an overflow or one more promise.
- Sizes and totals go up to 2^56, the most that Stet's `Size` holds.
