# overcommit
Invitations, quota grants and reservations often go unused, so promising only what exists wastes
capacity. This Stet package learns what fraction of promises get claimed, and decides how many more
you can make while keeping the estimated chance of exceeding capacity below your limit.

You ask an `Adviser` for each promise, giving its size and a class such as "guest". Later you report
its answer: it was claimed, declined or left to lapse. Until a class has enough history, the adviser
promises only what exists. If claims ever pass the capacity, that's an overflow, and the adviser
grows more cautious.

## Getting started
Make a program, and add the package to it.

```sh
stet new seats tool empty
cd seats
stet add PATH/TO/THIS/FOLDER local/overcommit
```

Put this in src/main.stet, and run it with `stet run src/main.stet`. It prints 100, and then 160.

```stet
import local/overcommit { Adviser, Policy }

fn main() {
  var adviser = Adviser(Policy { capacity: 100, max_promised: 200, max_risk: 0.01 })
  now = Clock.now()
  Console.print("{adviser.room("guest", 1, now)}")  // 100, as it knows nothing about guests.

  // Old records are optional, since it also learns from each promise that's settled.
  for _ in 0..500 {
    adviser.learn("guest", :claimed, 24h)
    adviser.learn("guest", :lapsed, 24h)
  }

  Console.print("{adviser.room("guest", 1, now)}")  // 160

  id = adviser.promise("guest", 2, now) catch refusal {
    Console.print("refused: {refusal}")
    return
  }

  adviser.settle(id, :claimed, now + 3h)  // Or :declined, or :lapsed at the deadline's time.
  adviser.release(id)  // The two seats are free again.
}
```

For a longer example, run `stet run demo/main.stet` in this folder. It follows a hall for 14 weeks,
through an overflow.

## Traps
- **For a lapse or a closing, give the deadline's time, and not the time of your call.** With a
  later time, the adviser learns that promises which outlast the deadline are never claimed, and it
  overbooks any event that's on sale for longer. Say that 60 of 100 claim on day 7, and you close
  that event with day 8 as the time. Seven and a half days into the next sale, it allows 226
  promises for 100 seats and calls the risk 0.7%, though an overflow is all but certain. With day 7
  as the time, it allows 125. History is never forgotten, so a wrong time can't be taken back.
- **Promises made after a cancellation deadline are still expected to cancel, so give them a class
  of their own.** A promise is judged by its age, and not by the date. Where half cancel on day 10,
  it allowed 78 more on day 11, when a class that knew of late guests had room for 47.
- **If the parties that grow are the ones that come, it overbooks.** A promise keeps its class and
  its rate when its size changes.
- **Any pool's calm claims wear off everyone's caution, so unrelated things need separate
  advisers.** One parking space that's claimed and released 100 times wears off a hall's overflow.
- **Recording a party's extra units can end an overflow that's under way.** If a party turns up
  larger and `resize` refuses, `record` the extra units and claim those too. But that's a new
  promise, so its class learns of two claims, and one surge can then add a second level of caution.
  In a named pool use `record_in`, or the units are counted in the adviser's own pool.
- **A decrease can raise the estimated risk, at everyday sizes too.** One odd size can turn an exact
  risk into an upper bound. With 159 promises of 150 units, changing one to 149 took the risk from
  0.76% to 1.02%, and left no room.
- **Old records and closed pools are trusted as a fair sample.** To start partway through a round,
  `record` all of its promises and `settle` those that have been answered. Don't give its early
  answers to `learn`. If an event ends early, call its pool off, and don't close it.
- **Records whose answers are all at age 0 allow no overbooking.** If you don't know the ages of
  your old answers, give `learn` the age of their deadline.
- **At the very moment of a wave of claims, the promises of that age are still expected to claim.**
  To top up after a wave, report all of its claims, and then give a later time than theirs. A
  microsecond is enough, unless other answers came close to that age.
- **If you save an adviser inside a type of your own, give that type `is Json { is_saved = true }`
  from the start.** Adding the mark later locks out the files that were written without it.
- **The risk is an estimate from the past.** A surge of a kind that it has never seen can still
  overflow, and `max_promised` is what limits the damage.

## What's proved
These hold in every pool, for every call that returns.
- A promise or a batch is approved exactly when its pool's total and estimated risk stay within
  their limits, and `risk` then shows the risk that was approved. A batch of the size that `room`
  gives is approved, and one more is refused. A refusal changes nothing.
- Nobody is overbooked on a guess. Nothing is approved unless the capacity would hold all claimed
  units and every promise that lacks history.
- Every open promise counts once toward the risk, at its whole size. Its rate is never below the
  share that was claimed of those that lasted as long, apart from 1e-12 for rounding.
- Each promise is settled once, and its answer is learned once. A claim counts in full, even past
  capacity, until it's released or its pool ends.
- A change of size changes nothing else, and one that fails changes nothing. An open promise can
  always shrink, and an approved increase is within both limits.
- Making a promise never changes another pool's books or risk. A named pool's answers are shared
  exactly once if it's closed, and otherwise never.
- An overflow leaves the caution above 0 until it's been worn off, and no pool's overflow stands in
  for another's. More caution never lowers a rate.

Two rules are checked as it runs. A save is refused unless its books, history and caution make
sense, with each id in just one pool. Each safety margin is checked to be from 0 to 40 standard
deviations, which the proofs about rates rest on.

## What's only tested
- The rates, their margins and the chances of each demand agree with plain calculations, and a named
  pool is judged just as a lone adviser would be.
- Real overflows stay under the limit, for simulated crowds that are independent, clustered or
  changing, and for 30 events that surge together. Top-ups are safe with times in whole days.
- An overflow raises rates, and never leaves more room. Neither it nor one more promise lowers the
  risk, apart from rounding, so any batch up to `room` is approved, whole or one at a time.
- An increase is only refused as too risky when it would pass `max_risk`.
- Overflows are held at the right level, wear off at the right pace, and can be ended by `record`.
- A saved adviser comes back the same. Every version's save opens whole or is refused, however it's
  wrapped, and then follows the same rules.
- Ids and pool names come in order, and ended pools don't pile up in a save.
- Calls stay fast with many classes, pools or claims.

# Reference
## Calls
| Call | What it does |
|-|-|
| `promise(class, size, now)` | Makes a promise and returns its id, or fails with `:over_max_promised` if it would pass that limit, or else with `:too_risky(risk)`. |
| `promise_many(class, size, count, now)` | Makes all of a batch, or none of it. |
| `room(class, size, now)` | Says how many more can be made. |
| `refusal(class, size, count, now)` | Says why a batch would be refused, and makes nothing. |
| `resize(id, size, now)` | Changes the size of an open promise. An increase can be refused, like a new promise. |
| `settle(id, outcome, now)` | Reports that a promise was claimed, declined or left to lapse. Nothing lapses until you say so. For a lapse, give the deadline's time, and not the time of your call. |
| `release(id)`, `release_all()` | Gives back claimed units that are no longer in use. |
| `learn(class, outcome, age)` | Learns from a promise in your old records, of a round that's over. For a lapse, give its age at the deadline. |
| `record(class, size, made_at)` | Counts a promise that you made without asking. This approves nothing, and may pass the limits. |
| `risk(now)`, `chance_above(units, now)`, `expected_demand(now)` | Reads the distribution of total demand. |
| `claim_rate(class, age, now)`, `caution()` | Shows what it has learned. |
| `promised()`, `claimed()`, `is_open(id)`, `is_settled(id)` | Reads the books. |
| `set_policy(policy)` | Changes the capacity or the limits. |

A size, a `min_history` or a count for `refusal` that's below 1, a negative capacity, or a risk
limit that isn't strictly between 0 and 1 is the caller's mistake, and panics. Check numbers from
outside with `Units.of`, `Count.of`, `Size.of` and `Risk.of`.

## A party that changes its size
```stet
import local/overcommit { Adviser, Policy }

fn main() {
  var adviser = Adviser(Policy { capacity: 100, max_promised: 1000 })
  now = Clock.now()
  id = adviser.promise("guest", 4, now)

  // A table for four becomes six.
  adviser.resize(id, 6, now)
  Console.print("{adviser.room("guest", 1, now)}")  // 94

  // There's no room for 120, so it stays at six.
  adviser.resize(id, 120, now) catch reason { Console.print("refused: {reason}") }

  // It turns up as three.
  adviser.resize(id, 3, now + 24h)
  adviser.settle(id, :claimed, now + 24h)
  Console.print("{adviser.claimed()}")  // 3
}
```

The promise keeps its id, class, pool, age and place in the order. A change teaches nothing, leaves
caution alone and ends no overflow. One that fails changes nothing, and says why:

| Failure | When |
|-|-|
| `:unknown_promise` | No promise has that id. |
| `:already_settled` | It isn't open, even if its claim hasn't been released. |
| `:over_max_promised` | It's an increase, and its pool's total would be past `max_promised`. |
| `:too_risky(risk)` | It's an increase, and its pool's risk would be past `max_risk`. |

An open promise can always shrink or keep its size, even in a pool that's past its limits, or where
that takes the estimated risk past `max_risk`.

## Events on sale together
Give each event a pool with its own policy. The pools share what's been learned, and one level of
caution.

```stet
import local/overcommit { Adviser, Policy }

fn main() {
  hall = Policy { capacity: 100, max_promised: 1000, max_risk: 0.01 }
  var adviser = Adviser(hall)
  now = Clock.now()
  for name in ["mon", "tue", "wed"] { adviser.open_pool(name, hall) }

  // With no history, each event has room for just its seats.
  guests = adviser.promise_many_in("mon", "guest", 1, 100, now)
  _ = adviser.promise_many_in("wed", "guest", 1, 10, now)

  // An id is enough to settle a promise. Monday's answers speak for no other event yet.
  deadline = now + 24h
  for id in guests[..60] { adviser.settle(id, :claimed, deadline) }
  Console.print("{adviser.room_in("tue", "guest", 1, deadline)}")  // 100

  // Monday is over. The rest of its promises lapse, and every pool learns how it went. Give the
  // deadline's time, however long afterward you close it.
  lapsed = adviser.close_pool("mon", deadline)
  Console.print("{lapsed.size}")  // 40
  Console.print("{adviser.room_in("tue", "guest", 1, deadline)}")  // 125

  // Wednesday won't happen, so nothing is learned from it.
  to_tell = adviser.call_off_pool("wed")
  Console.print("{to_tell.size}")  // 10
  Console.print(adviser.pool_names().join(", "))  // tue
}
```

| Call | What it does |
|-|-|
| `open_pool(name, policy)` | Opens a pool, or fails with `PoolAlreadyOpen`. |
| `pool_names()` | Lists the open pools, in the order that they were opened. |
| `promise_in`, `promise_many_in`, `record_in`, `room_in`, `refusal_in`, `release_all_in`, `set_policy_in` | Take a pool's name first, and do there what their namesakes do in the adviser's own pool. |
| `policy_in`, `promised_in`, `claimed_in`, `risk_in`, `chance_above_in`, `expected_demand_in`, `claim_rate_in` | Read a named pool in the same way. |
| `close_pool(name, now)` | Lapses its open promises and returns their ids, releases its claims, and shares its answers. Give the deadline's time, and not the time of your call. |
| `call_off_pool(name)` | Settles its open promises with no outcome and returns their ids, and releases its claims. Its answers are never shared. |

A call that names a pool that isn't open fails with `PoolNotOpen`, and changes nothing. `resize`,
`settle`, `release`, `is_open` and `is_settled` take an id from any pool, and `learn` and `caution`
are for all of them. The other calls in the first table are about the adviser's own pool, which is
always open.

## How it decides
- **Rates.** An open promise is judged by those of its class that were settled at a greater age than
  it has now. If they're fewer than `min_history` (30 by default), it lacks history, and is assumed
  to be claimed. Rates get Wilson's safety margin, which is wider for a short history or a low risk
  limit. Early answers aren't taken as a fair sample of those who haven't answered yet.
- **Ties.** At every age, 0 included, declines and lapses that came at exactly a promise's age count
  as passed, and claims count as still to come. Its rate is never below the share that was claimed
  of those claims and all later answers together, but only the later ones count toward
  `min_history`. So you can report declines and top up at the same moment. A new promise isn't
  discounted for declines that come at once, and their seats are free as soon as you report them.
- **Ages.** A rate may err high, up to 1, where other answers came within a thirtieth of the
  promise's age of it, before or after. In just those places, a named pool's rate may also be above
  a lone adviser's, while the adviser's own pool has unshared answers at about that age.
- **Demand.** Claimed units count in full until they're released, and each open promise adds its
  whole size with the chance given by its rate. The distribution is exact if it fits on a grid of
  about 4,096 points, as it does for some 200,000 promises of one size. Otherwise the risk is an
  upper bound. `chance_above` is 1 below the claimed units and 0 from the total promised up, so a
  promise that fits in both the capacity and `max_promised` is always approved.
- **Sharing.** Old records are shared, and so are the answers of closed pools, and those of the
  adviser's own pool up to the last moment when it had nothing of their class open. A named pool is
  judged as a lone adviser would be that had its policy, its promises and answers, and the shared
  answers as old records. The adviser's own pool gets closed pools' answers as old records too.
- **Caution.** Each level about doubles the margin for clustered claims, in every class and pool.
  Pools that were filled together add one level between them: after an overflow, an open pool's
  claims neither add a level nor wear anything off until its next new promise, or until the level is
  back to 0. But if that pool overflows too, the present level holds one more overflow, and a level
  only falls once each of its overflows has been worn off. At a risk limit of 1%, one wears off
  after the capacity has been claimed 100 times over, and what each pool wears off adds up. Only
  claims within capacity wear anything off, so ending a pool doesn't. A higher level never changes
  which promises are taken as certain.

## Speed
A decision looks at every open promise in its pool, and at no claims, so use `promise_many` for a
batch. Neither that nor settling looks at other pools, and both took as long beside 1,000 full ones
as beside none. With three classes, one decision took about 1 ms with 1,000 open, 10 to 60 ms with
100,000, and 100 to 800 ms with a million, where answers had come at every age. With 1,000 classes
and 100,000 open, it took 200 ms. A named pool took up to twice as long as the adviser's own,
however many classes it had. `room` looks at the open promises once, and then works out up to 57
risks. An increase that leaves the total past the capacity is a decision too, and took up to one and
a half times as long. No other change of size looks at the other promises.

## Saving, and earlier versions
The package reads no clock and no file. Save an adviser with `json.encode`, and restore it with
`json.decode<Adviser>`. An id only means something to the adviser that issued it.

However it's wrapped, a save either opens with all that it held or is refused. Inside a type without
`is_saved`, Stet records no versions, so a file from before pools is refused, and adding the mark
won't mend it. So before you upgrade or add the mark, have your program save the adviser by itself.

An adviser that an earlier version saved opens with the same books, and follows the rules below. The
first version only kept ages to within an eighth, or a millisecond, so rates may err high that close
to its answers, on either side. The second couldn't tell an answer at age 0 from one at a
microsecond, so rates may err high at those two ages. Each level of caution in an earlier save holds
one overflow. No earlier version can read what this one saves.

## Finding your way in the source
| Files | What's in them |
|-|-|
| overcommit.stet, named.stet | The public calls, each with its claims. |
| slots.stet | How a call finds its pool, and the bodies that it shares with its `_in` twin. |
| laws.stet, terms.stet, proofs/ | The rules that span calls, the words that they use, and their lemmas. |
| outlook.stet, forecast.stet, demand.stet | A pool's decisions, from its open promises to a risk. |
| pool.stet, ledger.stet | A pool's state and its books. |
| history.stet, sharing.stet, tallies.stet, tallies/, margin.stet | The answers, and the rates that come from them. |
| caution.stet, levels.stet | How overflows are counted and worn off. |
| old_saves.stet, old_saves/ | What each earlier version saved, and how it's opened. |
| tests/, test/ | Tests by subject, and scripts that run large inputs. |

Before a change lands, run `stet prove --thorough` and `stet test --thorough --scripts`.
