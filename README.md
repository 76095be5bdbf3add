# overcommit
Invitations, quota grants and reservations often go unused, so promising only what exists wastes
capacity. This Stet package learns what fraction of promises get claimed, and decides how many more
to make while keeping the estimated chance of exceeding capacity below your limit.

Add it to your program with `stet add PATH/TO/THIS/FOLDER local/overcommit`.

```stet
import local/overcommit { Adviser, Policy }

fn main() {
  var adviser = Adviser(Policy { capacity: 100, max_promised: 200, max_risk: 0.01 })
  now = Clock.now()
  Console.print("{adviser.room("guest", 1, now)}")  // 100, as it knows nothing about guests.

  // Old records are optional, since it also learns from each promise that's settled.
  for _ in 0..500 {
    adviser.learn("guest", :claimed, 24h)
    adviser.learn("guest", :lapsed, 24h)
  }

  Console.print("{adviser.room("guest", 1, now)}")  // 160

  id = adviser.promise("guest", 2, now) catch refusal {
    Console.print("refused: {refusal}")
    return
  }

  adviser.settle(id, :claimed, now + 3h)  // Or :declined, or :lapsed at the deadline's time.
  adviser.release(id)  // The two seats are free again.
}
```

demo/main.stet runs a hall for 14 weeks, through an overflow. Build it with
`stet build demo/main.stet -o tmp/demo`, and run `tmp/demo`.

| Call | What it does |
|-|-|
| `promise(class, size, now)` | Makes a promise and returns its id, or fails with `:over_max_promised` or `:too_risky(risk)`. |
| `promise_many(class, size, count, now)` | Makes all of a batch, or none of it. |
| `room(class, size, now)` | Says how many more can be made. |
| `refusal(class, size, count, now)` | Says why a batch would be refused, and makes nothing. |
| `resize(id, size, now)` | Changes the size of an open promise. An increase can be refused, like a new promise. |
| `settle(id, outcome, now)` | Reports that a promise was claimed, declined or left to lapse. Nothing lapses until you say so. For a lapse, give the deadline's time, and not the time of your call. |
| `release(id)`, `release_all()` | Gives back claimed units that are no longer in use. |
| `learn(class, outcome, age)` | Learns from a promise in your old records, of a round that's over. For a lapse, give its age at the deadline. |
| `record(class, size, made_at)` | Counts a promise that you made without asking. This approves nothing, and may pass the limits. |
| `risk(now)`, `chance_above(units, now)`, `expected_demand(now)` | Reads the distribution of total demand. |
| `claim_rate(class, age, now)`, `caution()` | Shows what it has learned. |
| `promised()`, `claimed()`, `is_open(id)`, `is_settled(id)` | Reads the books. |
| `set_policy(policy)` | Changes the capacity or the limits. |

**For a lapse or a closing, give the deadline's time, and not the time of your call.** The adviser
can't know your deadline, so it dates a lapse at the time that you give. With a later one, it learns
that promises which last past the deadline's age are never claimed, and overbooks any event that's
on sale for longer, with no warning. Say that 60 of 100 claim on day 7, and you close that event
with day 8 as the time. Seven and a half days into the next sale, it allows 226 promises for 100
seats and calls the risk 0.7%, though at the same turnout an overflow is all but certain. With day 7
as the time, it allows no more than the 125 that were made at the start. History is never forgotten,
so a wrong time can't be taken back.

To start partway through a round, `record` all of its promises, and then `settle` those that have
been answered. Don't give its early answers to `learn`, which trusts them as a fair sample.

The package reads no clock and no file. Save an adviser with `json.encode`, and restore it with
`json.decode<Adviser>`. An id only means something to the adviser that issued it.

However it's wrapped, a save either opens with all that it held or is refused. If you save an
adviser inside a type of your own, give that type `is Json { is_saved = true }` from the start.
Otherwise Stet records no versions, and a file from before pools is refused. Adding the mark won't
mend such a file, and it locks out later ones that were written without it. So before you upgrade or
add the mark, have your program save the adviser by itself.

An adviser that an earlier version saved opens with the same books, and follows the rules below. The
first version only kept ages to within an eighth, or a millisecond, so rates may err high that close
to its answers, on either side. The second couldn't tell an answer at age 0 from one at a
microsecond, so rates may err high at those two ages. Each level of caution in an earlier save holds
one overflow. No earlier version can read what this one saves.

## A party that changes its size
```stet
import local/overcommit { Adviser, Policy }

fn main() {
  var adviser = Adviser(Policy { capacity: 100, max_promised: 1000 })
  now = Clock.now()
  id = adviser.promise("guest", 4, now)

  // A table for four becomes six.
  adviser.resize(id, 6, now)
  Console.print("{adviser.room("guest", 1, now)}")  // 94

  // There's no room for 120, so it stays at six.
  adviser.resize(id, 120, now) catch reason { Console.print("refused: {reason}") }

  // It turns up as three.
  adviser.resize(id, 3, now + 24h)
  adviser.settle(id, :claimed, now + 24h)
  Console.print("{adviser.claimed()}")  // 3
}
```

The promise keeps its id, class, pool, age and place in the order. A change teaches nothing, leaves
caution alone and ends no overflow. One that fails changes nothing, and says why:

| Failure | When |
|-|-|
| `:unknown_promise` | No promise has that id. |
| `:already_settled` | It isn't open, even if its claim hasn't been released. |
| `:over_max_promised` | It's an increase, and its pool's total would be past `max_promised`. |
| `:too_risky(risk)` | It's an increase, and its pool's risk would be past `max_risk`. |

An open promise can always shrink or keep its size, even in a pool that's past its limits. With very
large sizes, an odd one can turn an exact risk into an upper bound (see Demand, below), so `risk`
may read higher after a decrease: 19 promises of a gigabyte went from 0.6% to 2.1% when one gave up
a byte.

If a party has already turned up larger and the increase is refused, `record` the extra units and
claim those too, so that they're counted. Its class then learns of two claims.

## Events on sale together
Give each event a pool with its own policy. The pools share what's been learned, and one level of
caution.

```stet
import local/overcommit { Adviser, Policy }

fn main() {
  hall = Policy { capacity: 100, max_promised: 1000, max_risk: 0.01 }
  var adviser = Adviser(hall)
  now = Clock.now()
  for name in ["mon", "tue", "wed"] { adviser.open_pool(name, hall) }

  // With no history, each event has room for just its seats.
  guests = adviser.promise_many_in("mon", "guest", 1, 100, now)
  _ = adviser.promise_many_in("wed", "guest", 1, 10, now)

  // An id is enough to settle a promise. Monday's answers speak for no other event yet.
  deadline = now + 24h
  for id in guests[..60] { adviser.settle(id, :claimed, deadline) }
  Console.print("{adviser.room_in("tue", "guest", 1, deadline)}")  // 100

  // Monday is over. The rest of its promises lapse, and every pool learns how it went. Give the
  // deadline's time, however long afterward you close it.
  lapsed = adviser.close_pool("mon", deadline)
  Console.print("{lapsed.size}")  // 40
  Console.print("{adviser.room_in("tue", "guest", 1, deadline)}")  // 125

  // Wednesday won't happen, so nothing is learned from it.
  to_tell = adviser.call_off_pool("wed")
  Console.print("{to_tell.size}")  // 10
  Console.print(adviser.pool_names().join(", "))  // tue
}
```

| Call | What it does |
|-|-|
| `open_pool(name, policy)` | Opens a pool, or fails with `PoolAlreadyOpen`. |
| `pool_names()` | Lists the open pools, in the order that they were opened. |
| `promise_in`, `promise_many_in`, `record_in`, `room_in`, `refusal_in`, `release_all_in`, `set_policy_in` | Take a pool's name first, and do there what their namesakes do in the adviser's own pool. |
| `policy_in`, `promised_in`, `claimed_in`, `risk_in`, `chance_above_in`, `expected_demand_in`, `claim_rate_in` | Read a named pool in the same way. |
| `close_pool(name, now)` | Lapses its open promises and returns their ids, releases its claims, and shares its answers. Give the deadline's time, and not the time of your call. |
| `call_off_pool(name)` | Settles its open promises with no outcome and returns their ids, and releases its claims. Its answers are never shared. |

A call that names a pool that isn't open fails with `PoolNotOpen`, and changes nothing. `resize`,
`settle`, `release`, `is_open` and `is_settled` take an id from any pool, and `learn` and `caution`
are for all of them. The other calls in the first table are about the adviser's own pool, which is
always open.

Only close a pool whose event has run its course, since its answers are then trusted as a fair
sample. If it ends early, call it off.

## How it decides
- **Rates.** An open promise is judged by those of its class that were settled at a greater age than
  it has now. If they're fewer than `min_history` (30 by default), it's assumed to be claimed. Rates
  get a safety margin, which is wider for a short history or a low risk limit. Early answers aren't
  taken as a fair sample of those who haven't answered yet.
- **Ties.** At every age, 0 included, declines and lapses that came at exactly a promise's age count
  as passed, and claims count as still to come. Its rate is never below the share that was claimed
  of those claims and all later answers together, but only the later ones count toward
  `min_history`. So you can report declines and top up at the same moment. A new promise isn't
  discounted for declines that come at once, and their seats are free as soon as you report them.
- **Ages.** A rate may err high, up to 1, where other answers came within a thirtieth of the
  promise's age of it, before or after. In just those places, a named pool's rate may also be above
  a lone adviser's, while the adviser's own pool has unshared answers at about that age.
- **Demand.** Claimed units count in full until they're released, and each open promise adds its
  whole size with the chance given by its rate. The distribution is exact if it fits on a grid of
  about 4,096 points, as it does for some 200,000 promises of one size. Otherwise the risk is an
  upper bound.
- **Sharing.** Old records are shared, and so are the answers of closed pools, and those of the
  adviser's own pool up to the last moment when it had nothing of their class open. A named pool is
  judged as a lone adviser would be that had its policy, its promises and answers, and the shared
  answers as old records. The adviser's own pool gets closed pools' answers as old records too.
- **Caution.** Each level about doubles the margin for clustered claims, in every class and pool.
  Pools that were filled together add one level between them: after an overflow, an open pool's
  claims neither add a level nor wear anything off until its next new promise, or until the level is
  back to 0. But if that pool overflows too, the present level holds one more overflow, and a level
  only falls once each of its overflows has been worn off. At a risk limit of 1%, one wears off
  after the capacity has been claimed 100 times over, and what each pool wears off adds up.

The rule for ties gives less room in two places:
- **Records whose answers are all at age 0 allow no overbooking.** If you don't know the ages of
  your old answers, give `learn` the age of their deadline, and not 0.
- **At the very moment of a wave of claims, the promises of that age are still expected to claim,**
  even once you've reported the wave. To top up after it, report all of its claims, and then give a
  later time than theirs. A microsecond is enough, unless other answers came close to that age.

The risk is an estimate from the past. A surge of a kind that it has never seen can still overflow,
and `max_promised` is what limits the damage.

A decision looks at every open promise in its pool, and at no claims, so use `promise_many` for a
batch. Neither that nor settling looks at other pools, and both took as long beside 1,000 full ones
as beside none. With three classes, one decision took about 1 ms with 1,000 open, 10 to 60 ms with
100,000, and 100 to 800 ms with a million, where answers had come at every age. With 1,000 classes
and 100,000 open, it took 200 ms. A named pool took up to twice as long as the adviser's own,
however many classes it had. `room` looks at the open promises once, and then works out up to 57
risks. An increase that leaves the total past the capacity is a decision too, and took up to one and
a half times as long. No other change of size looks at the other promises.

## What's proved
These hold for every call that returns, in the adviser's own pool and in each named one.

**Limits**
- No approval takes its pool's total promised past `max_promised`, and only setting a pool's policy
  changes its limits.
- After an approval, `risk` at that moment is within `max_risk`, and is exactly the risk that the
  decision was made on.
- A promise or a batch is approved exactly when the total and the risk estimated for it are both
  within their limits. One that fits in both the capacity and `max_promised` is always approved. A
  refusal changes nothing, and says `:over_max_promised` exactly when that limit would be passed.
- A batch of the size that `room` gives is approved, and one more is refused.
- Every open promise goes into the distribution once, with its whole size, at the rate for its class
  and age. `chance_above` is 1 below the claimed units, and 0 from the total promised up. The
  chances that it gives in between are only tested.

**History.** An answer is a claim, a decline or a lapse. A pool is judged by its own answers and the
shared ones. That these rules survive saving and restoring is only tested.
- Nobody is overbooked on a guess. A promise is a guess if fewer than `min_history` answers of its
  class came at a greater age than it has. Nothing is approved unless the capacity would hold all
  claimed units and every guess, old or new.
- A promise's rate is never below the share that was claimed of those that lasted as long, apart
  from 1e-12 for rounding. That holds whether you count all of the answers at exactly its age, none
  of them, or just the claims. How far above that share it may be is only tested.
- Each of a pool's answers is counted in its class's history exactly once, and no other is. The
  history knows exactly how many claims, and how many other answers, came after age 0.

**Books**
- An open promise can be settled, and stays settled for good. A second report fails, and changes
  nothing. Settling one promise leaves the others on the books as they were.
- A claim adds its whole size to the claimed units, even past capacity. Nothing else raises them,
  and only a release or the end of their pool lowers them.

**Changes of size**
- A change sets that promise's size, and moves its pool's total by the difference. Its class, age
  and pool stay as they were, and so do every other promise, every other pool, all that's been
  learned, the caution, and any overflow that's under way.
- An approved increase leaves its pool's total and risk within their limits, and overbooks nobody on
  a guess. That an increase is only refused as too risky when it would pass `max_risk` is only
  tested.
- Giving an open promise a smaller size always succeeds, though it can raise the estimated risk,
  even past `max_risk`. Giving the size that it has succeeds too, and changes nothing.
- A change that fails changes nothing. It fails with `:unknown_promise`, `:already_settled` or
  `:over_max_promised` exactly when that reason is true.

**Pools**
- Settling a promise in a named pool changes no other pool's books or history, and nothing that's
  shared. Nor does calling a pool off. Closing one shares each of its answers exactly once, with a
  lapse for each promise that was open.
- An old record is shared at once, and the answers in the adviser's own pool are shared exactly when
  it's left with nothing of their class open.
- Making a promise never changes another pool's books or risk, and no id is in two pools.
- Ending a pool returns the promises that were open in it and no others, leaves them settled, and
  frees its name.
- Opening a pool fails exactly when its name is in use. A call that would change a pool that isn't
  open fails. Neither changes anything then.

**Caution**
- The level is 0 exactly when no overflow is left to wear off.
- A claim past capacity is an overflow, and leaves the level above 0. It's one more to wear off,
  unless its pool has already counted. It adds a level, unless an overflow was already under way in
  its pool.
- A pool has counted from when it overflows until the overflow that's under way there ends, whatever
  other pools do meanwhile.
- An overflow that adds a level is then under way in every open pool. Approving a new promise ends
  it in that promise's pool.
- Nothing else adds a level or an overflow. Only a claim within capacity wears one off, one at a
  time, in a pool where no overflow is under way. So ending a pool wears none off.
- With the same history, policy and open promises, a higher level never gives a lower rate, or
  changes which promises are certain. That it raises any rate at all, and never gives a lower risk
  or more room, is only tested.

## What's only tested
- That the margins are Wilson's for your risk limit, how open promises and unfinished rounds raise a
  rate, and where a rate may err high. Rates are compared with a plain list of every promise.
- The chances in the distribution, and its upper bounds. They're compared with a plain calculation,
  one promise at a time.
- That an overflow never lowers the risk, apart from rounding, and never leaves more room. This is
  tried on drawn histories and books, with sizes in seats and in bytes. Risks below 1e-17 are left
  out.
- That one more promise never lowers the risk, with the same exceptions. It follows that a batch
  smaller than `room` is approved too, as are its promises one at a time, and a larger one is
  refused.
- Whether `record` ends an overflow, which level holds each one, and how fast they wear off, in one
  pool or across many.
- That a named pool has the very rates, demand and room of a lone adviser. Each pool is compared
  with one that's built from a plain list of every promise.
- The order of `pool_names`, and of the ids that ending a pool returns, changed ones included, and
  that ended pools don't pile up in a saved adviser.
- That real overflows stay under the limit, for simulated crowds that are independent, clustered or
  changing, and for 30 events at a time with a surge in every tenth round.
- That with times in whole days, no top-up takes the risk past the limit when it's worked out from
  the records alone.
- That a saved adviser comes back the same, with its changed sizes, and that one from an earlier
  version opens and follows the same rules. Each version's saves are also opened in every wrapping,
  and have to come back whole or be refused.
- That no call is slow with 20,000 classes, and that other pools don't slow a decision or a report.
- That a named pool takes at most five times as long as the adviser's own, with up to 1,000 classes.
- That an increase takes at most three times as long as a new promise, and that a million claims,
  held or released, slow no decision.

## What's checked as it runs
- A saved adviser is refused unless its books add up, each id is in just one pool, and its history
  makes sense: the tallies never rise with age, what has finished is part of the whole, and the most
  that were claimed is no less than were claimed. Its caution has to make sense too. An adviser
  in memory is proved to keep all of those.
- Each margin is checked to be from 0 to 40 standard deviations. The proofs about rates rest on
  that, and a test tries the lowest and highest risk limits.

A size, a `min_history` or a count for `refusal` that's below 1, a negative capacity, or a risk
limit that isn't strictly between 0 and 1 is the caller's mistake, and panics. Check numbers from
outside with `Units.of`, `Count.of`, `Size.of` and `Risk.of`.
