// Learns what fraction of promises get claimed, and decides how many more to make while keeping the
// estimated chance of exceeding capacity below a limit.
//
// It reads no clock and no file: each call that depends on the time is given it.

pub module

part named, slots, outlook, terms, laws, proofs/overcommit

import json { Json }
import ./answers {
  Answer, are_true_to, evidence_for, evidence_in, have_finished, have_same_answers, lapses_of,
}
import ./caution { Caution, levels_add_clustering }
import ./demand
import ./forecast { Cohort, Rates, cohorts_of, demand_of }
import ./history { History }
import ./ledger { Ledger }
import ./margin { Margin, roundings_add_up, share, share_rises }
import ./old_saves { AdviserV3 }
import ./pool { Pool }
import ./promises { Promise }
import ./sharing { Knowledge, sharing_keeps_truth }

pub type Units = promises.Units

// `Int(id)` gives a number to store or send, and `PromiseId(number)` turns it back.
pub type PromiseId = promises.PromiseId
pub type Outcome = promises.Outcome
pub type Risk = margin.Risk
pub type NothingToRelease = ledger.NothingToRelease

// A number of promises.
pub type Count = Size where it >= 1

pub data Policy {
  // The units that really exist.
  capacity: Size,
  // The most that may be open or claimed at once, however low the risk seems.
  max_promised: Size,
  // The highest chance of an overflow at which a promise is approved.
  max_risk: Risk = 0.01,
  // How many settled promises it takes to trust a class's claim rate at some age.
  min_history: Count = 30,
}

pub type Refusal = over_max_promised | too_risky(risk: F64)

Refusal is Shown {
  fn text(self) -> Text {
    match self {
      :over_max_promised => "the total promised would be over max_promised"
      :too_risky(risk) => "the chance of an overflow would be {risk}, over max_risk"
    }
  }
}

pub type SettleError = unknown_promise | already_settled

SettleError is Shown {
  fn text(self) -> Text {
    match self {
      :unknown_promise => "no promise has that id"
      :already_settled => "that promise is already settled"
    }
  }
}

pub data TooManyUnits {}

TooManyUnits is Shown {
  fn text(self) -> Text {
    "the total promised would be over 2^56, the most that can be counted"
  }
}

// Advises on a pool of its own, and on any that are opened by name. All classes of promise in a
// pool share its capacity.
pub type Adviser {
  pub readonly policy: Policy,
  // What has finished in this pool's histories is what all pools share.
  own: Pool,
  // Ids count up from 0 and are never reused. So an id below this that isn't open has been settled.
  issued: Size,
  wariness: Caution,
  pools: Map<Text, Named> = Map(),
  pools_opened: Size = 0,
  // The pool of each promise that's on a named pool's books.
  homes: Map<PromiseId, Text> = Map(),
}
  // Each promise that's on the books is in one pool, and can be found by its id.
  claim every id, _ in @own.books.open { 0 <= Int(id) < @issued and not @homes.has(id) }
  claim every id, _ in @own.books.claims { 0 <= Int(id) < @issued and not @homes.has(id) }
  claim every id, name in @homes {
    0 <= Int(id) < @issued and @pools.get(name) is some(named) and named.pool.books.holds(id)
  }
  claim every name, named in @pools {
    every id, _ in named.pool.books.open { @homes.get(id) == name }
  }
  claim every name, named in @pools {
    every id, _ in named.pool.books.claims { @homes.get(id) == name }
  }
  // The next overflow that's counted will be under way in every pool.
  claim @wariness.could_have(@own.standing)
  claim every _, named in @pools { @wariness.could_have(named.pool.standing) }
  // The next pool that's opened will be listed last.
  claim every _, named in @pools { named.number < @pools_opened }
  // A settled promise stays settled.
  claim every pub method {
    every id: PromiseId {
      if (old self).is_settled(id) { @is_settled(id) }
    }
  }
  // A pool stays open until it's ended, and the next five rules hold in each one that does.
  claim every pub method except [close_pool, call_off_pool] {
    every name, _ in old @pools { @pools.has(name) }
  }
  // An open promise stays as it is until it's settled or resized.
  claim every pub method except [settle, resize] {
    every home: Text? {
      if @still_has_pool(old self, home) {
        every id, made in (old self).books_at(home).open { @books_at(home).open.get(id) == made }
      }
    }
  }
  // Only a release takes claimed units off the books.
  claim every pub method except [release, release_all, release_all_in] {
    every home: Text? {
      if @still_has_pool(old self, home) {
        @books_at(home).claimed >= (old self).books_at(home).claimed
      }
    }
  }
  // Only a claim adds to them.
  claim every pub method except [settle] {
    every home: Text? {
      if @still_has_pool(old self, home) {
        @books_at(home).claimed <= (old self).books_at(home).claimed
      }
    }
  }
  // Only a new or larger promise adds to the total.
  claim every pub method except [
    promise,
    promise_in,
    promise_many,
    promise_many_in,
    record,
    record_in,
    resize,
  ] {
    every home: Text? {
      if @still_has_pool(old self, home) {
        @books_at(home).promised <= (old self).books_at(home).promised
      }
    }
  }
  // The limits only change when they're set.
  claim every pub method except [set_policy, set_policy_in] {
    every home: Text? {
      if @still_has_pool(old self, home) { identical(@policy_at(home), (old self).policy_at(home)) }
    }
  }
  // Only a claim changes the caution, or starts an overflow.
  claim every pub method except [settle] { identical(@wariness, old @wariness) }
  claim every pub method except [settle] {
    if @is_overflowing(none) { (old self).is_overflowing(none) }
  }
  // A pool that has counted stays so until its overflow ends, and no other has.
  claim every pub method except [settle] {
    every home: Text? {
      if @has_pool(home) {
        @has_counted(home)
          == (@is_overflowing(home) and (old self).has_pool(home) and (old self).has_counted(home))
      }
    }
  }
  // History changes only by an answer, or a closed pool's. See those three methods for how.
  claim every pub method except [settle, learn, close_pool] {
    have_same_answers(old @own.histories, @own.histories)
  }
  claim every pub method except [settle, learn, close_pool] {
    every told: List<Answer> {
      if are_true_to(old @own.histories, told) { are_true_to(@own.histories, told) }
    }
  }
  // A named pool's history changes only by its own answers.
  claim every pub method except [settle] {
    every name, was in old @pools {
      if @pools.get(name) is some(named) {
        have_same_answers(was.pool.histories, named.pool.histories)
      }
    }
  }
  // The calls on the adviser's own pool leave the named ones alone.
  claim every pub method except [
    resize,
    settle,
    release,
    open_pool,
    close_pool,
    call_off_pool,
    set_policy_in,
    promise_in,
    promise_many_in,
    record_in,
    release_all_in,
  ] { @keeps_all_but(old self, none) }

// `json.encode` writes all that an adviser knows, and `json.decode<Adviser>` reads it back.
pub Adviser is Json {
  is_saved = true
  version = 2
  fn upgrade(take old: AdviserV3) -> Adviser {
    (policy, issued) = (old.policy, old.books.issued)
    (wariness, standing) = caution.from_v3(old.wariness, policy)
    Adviser { policy, own: old.into_pool(standing), issued, wariness }
  }
}

pub fn Adviser.new(policy: Policy) -> Adviser {
  claim identical(result.policy, policy) and result.promised() == 0 and result.caution() == 0
  claim are_true_to(result.own.histories, []) and result.pools.is_empty()
  claim every class: Text { have_finished(result.own.histories, class, []) }

  Adviser { policy, own: Pool(Caution()), issued: 0, wariness: Caution() }
}

// Changes the capacity or the limits. Promises that were already made still stand.
pub fn Adviser.set_policy(edit self, policy: Policy) {
  claim identical(@policy, policy)

  @policy = policy
}

// Makes a promise and returns its id, or fails with the reason that it shouldn't be made.
pub fn Adviser.promise(edit self, class: Str, size: Units, now: Moment) -> PromiseId fails Refusal {
  spec made = Promise { class, size, made_at: now }

  claim fails == ((old self).refusal(class, size, 1, now) is not none)
  claim (fails :over_max_promised) == (old self).would_pass_max(none, size)
  claim if fails {
    identical(self, old self)
  } else {
    @has_approved(old self, none, made, [result])
  }

  // The risk that was approved is the one that the pool now shows.
  claim if succeeds {
    if @risk(now) returns risk {
      risk <= @policy.max_risk
        and identical(risk, (old self).outlook_at(none).risk_after(class, size, 1, now))
    }
  }

  @approve(:own, class, size, now)
}

// Makes all of these promises or none. It decides once, so it's much faster than a loop.
pub fn Adviser.promise_many(
  edit self,
  class: Str,
  size: Units,
  count: Size,
  now: Moment,
) -> List<PromiseId> fails Refusal {
  spec made = Promise { class, size, made_at: now }

  claim fails == (count > 0 and (old self).refusal(class, size, count, now) is not none)
  claim (fails :over_max_promised) == (old self).would_pass_max(none, size * count)
  claim if fails { identical(self, old self) } else { @has_approved(old self, none, made, result) }
  claim if succeeds { result.size == count }

  // The risk that was approved is the one that the pool now shows.
  claim if succeeds and count > 0 {
    if @risk(now) returns risk {
      risk <= @policy.max_risk
        and identical(risk, (old self).outlook_at(none).risk_after(class, size, count, now))
    }
  }

  @approve_many(:own, class, size, count, now)
}

// Counts a promise that was made without asking, such as one that's older than the adviser. It
// approves nothing, so it may go past either limit, and later promises are then refused.
pub fn Adviser.record(edit self, class: Str, size: Units, made_at: Moment) -> PromiseId
    fails TooManyUnits {
  spec made = Promise { class, size, made_at }

  claim fails == ((old self).promised() + size > Size.largest())
  claim if fails { identical(self, old self) } else { @has_added(old self, none, made, [result]) }

  // It would have been approved exactly if it turns out to be within both limits.
  claim if succeeds {
    if (old self).refusal(class, size, 1, made_at) returns reason and @risk(made_at) returns risk {
      (reason is none) == (@promised() <= @policy.max_promised and risk <= @policy.max_risk)
    }
  }

  @add_unasked(:own, class, size, made_at)
}

fn Adviser.has_issued(self, id: PromiseId) -> Bool { 0 <= Int(id) < @issued }

// Returns how many more promises of this class and size can be made now.
pub fn Adviser.room(self, class: Str, size: Units, now: Moment) -> Size {
  claim result == 0 or @refusal(class, size, result, now) is none
  claim result == Size.largest() or @refusal(class, size, result + 1, now) is not none

  @outlook(:own).room(class, size, now)
}

// Says why this many more promises would be refused, or returns none if they'd be approved.
pub fn Adviser.refusal(self, class: Str, size: Units, count: Count, now: Moment) -> Refusal? {
  @outlook(:own).refusal(class, size, count, now)
}

// Changes the size of an open promise in any pool. It keeps its id and its age, and nothing is
// learned. An increase is refused if it would leave the pool past either limit, as a new promise
// is. A decrease never is.
pub fn Adviser.resize(edit self, id: PromiseId, size: Units, now: Moment)
    fails SettleError | Refusal {
  spec home = (old @homes).get(id)
  spec before = (old self).pool_at(home)
  spec policy = (old self).policy_at(home)
  spec added = size - (before.books.open.get(id)?.size else size)

  claim (fails SettleError.unknown_promise) == not (0 <= Int(id) < old @issued)
  claim (fails SettleError.already_settled) == (old self).is_settled(id)
  claim (fails Refusal.over_max_promised) == (old self).would_pass_max(home, added)
  claim if (old self).is_open(id) and added <= 0 { succeeds }
  claim if fails or added == 0 { identical(self, old self) }

  // That one size is all that changes.
  claim if succeeds { @pool_at(home).has_resized(before, id, size) }
  claim @keeps_all_but(old self, home) and identical(@homes, old @homes) and @issued == old @issued

  // An increase within the limit on the total is approved exactly if its risk is within the other,
  // and that's the risk that the pool then shows.
  claim if added > 0 and before.books.promised + added <= policy.max_promised {
    if (old self).risk_if_resized(id, size, now) returns foreseen {
      succeeds == (foreseen <= policy.max_risk)
    }
  }

  claim if succeeds {
    if (old self).risk_if_resized(id, size, now) returns foreseen
        and @risk_at(home, now) returns risk {
      identical(risk, foreseen)
    }
  }

  // No pool gets past a limit by growing a promise.
  claim if succeeds and @books_at(home).promised > before.books.promised {
    @books_at(home).promised <= policy.max_promised
      and if @risk_at(home, now) returns risk { risk <= policy.max_risk }
  }

  if not @has_issued(id) { fail SettleError.unknown_promise }
  slot = @slot_of(id)
  was = @pool(slot).books.open.get(id)?.size else fail SettleError.already_settled

  // Only an increase promises anything more, so only that can be refused.
  if size > was and @pool(slot).books.promised + size - was > @policy_of(slot).max_promised {
    fail Refusal.over_max_promised
  }

  // The new size is tried on the books themselves, since a copy would have every claim too.
  @set_size(slot, id, size)
  prove identical(@outlook_at(home), Outlook {
    ..(old self).outlook_at(home),
    books: before.books.resized(id, size),
  })

  // Giving a promise the size that it had leaves the very same pools, here and below.
  prove if size == was {
    identical(@pool_at(home), before) and identical(@pools, old @pools)
  }

  if size > was and @outlook(slot).refusal_of_risk(now) is some(reason) {
    @set_size(slot, id, was)
    prove identical(@books_at(home), before.books)
    prove identical(@pool_at(home), before) and identical(@pools, old @pools)
    fail reason
  }
}

// Reports how a promise in any pool ended, and learns from it. A claim is never refused, even past
// capacity.
//
// It's dated at `now`, so for a lapse give the deadline's time, and not the time of your call. A
// later time overbooks events that are on sale for longer.
pub fn Adviser.settle(edit self, id: PromiseId, outcome: Outcome, now: Moment) fails SettleError {
  spec home = (old @homes).get(id)
  spec before = (old self).pool_at(home)
  spec overflows = outcome is :claimed
    and before.books.open.get(id) is some(promised)
    and before.books.claimed + promised.size > (old self).policy_at(home).capacity

  claim succeeds == (old self).is_open(id)
  claim if fails { identical(self, old self) } else { @is_settled(id) }
  claim (fails :already_settled) == (old self).is_settled(id)
  claim @keeps_all_but(old self, home)
  claim every other: PromiseId {
    other == id
      or (@books_at(home).open.get(other) == before.books.open.get(other)
        and @books_at(home).claims.get(other) == before.books.claims.get(other))
  }

  // A claim counts in full, and nothing else counts as one.
  claim if before.books.open.get(id) is some(made) {
    if outcome is :claimed {
      @books_at(home).claims.get(id) == made.size
        and @books_at(home).claimed == before.books.claimed + made.size
        and @books_at(home).promised == before.books.promised
    } else {
      @books_at(home).claimed == before.books.claimed
        and @books_at(home).promised == before.books.promised - made.size
    }
  }

  // Any claim past capacity leaves the adviser cautious, and is one more overflow to wear off
  // unless its pool has already counted.
  claim if overflows {
    @caution() > 0
      and @has_counted(home)
      and if (old self).has_counted(home) {
        identical(@wariness, old @wariness)
      } else {
        @unworn() == (old self).unworn() + 1
      }
  }

  // A new overflow adds a level, and is then under way in every pool.
  claim if overflows {
    if (old self).is_overflowing(home) {
      @caution() == (old self).caution()
    } else {
      @caution() == (old self).caution() + 1 and every any_home: Text? { @is_overflowing(any_home) }
    }
  }

  // Nothing else adds either, and only a claim within capacity can wear one off, where no overflow
  // is under way. That ends none unless the level is back to 0.
  claim if not overflows {
    if succeeds and outcome is :claimed and not (old self).is_overflowing(home) {
      0 <= (old self).caution() - @caution() <= (old self).unworn() - @unworn() <= 1
    } else {
      identical(@wariness, old @wariness) and identical(@pool_at(home).standing, before.standing)
    }
  }

  claim if not overflows or (old self).is_overflowing(home) {
    every any_home: Text? {
      @is_overflowing(any_home) == (@caution() > 0 and (old self).is_overflowing(any_home))
    }
  }

  // No pool's overflow stands in for another's, or lets it count again.
  claim every other: Text? {
    if @has_pool(other) and not (overflows and other == home) {
      @has_counted(other) == (@caution() > 0 and (old self).has_counted(other))
    }
  }

  // Its pool learns of this one answer, at the age that the promise had.
  claim if before.books.open.get(id) is some(made) {
    @pool_at(home).has_heard(before, Answer { class: made.class, outcome, age: now - made.made_at })
  }

  if not @has_issued(id) { fail :unknown_promise }
  slot = @slot_of(id)
  policy = @policy_of(slot)
  @pool(slot).settle(id, outcome, now, policy, edit @wariness)
  if slot is :named(_) and outcome is not :claimed { @homes.swap_remove(id) }
}

// Gives back a claimed promise's units to its pool, once they're no longer in use.
pub fn Adviser.release(edit self, id: PromiseId) fails NothingToRelease {
  spec home = (old @homes).get(id)
  spec before = (old self).books_at(home)

  claim if before.claims.get(id) is some(size) {
    succeeds
      and @books_at(home).claimed == before.claimed - size
      and not @books_at(home).claims.has(id)
  } else {
    fails and identical(self, old self)
  }

  claim every other: PromiseId {
    other == id or @books_at(home).claims.get(other) == before.claims.get(other)
  }

  claim @keeps_all_but(old self, home)

  slot = @slot_of(id)
  @pool(slot).release(id)
  if slot is :named(_) { @homes.swap_remove(id) }
}

// Gives back all claimed units in the adviser's own pool, as when an event is over. Open promises
// stay open.
pub fn Adviser.release_all(edit self) {
  claim @claimed() == 0 and @promised() == (old self).promised() - (old self).claimed()

  @own.release_all()
}

// Has every pool learn from an old promise, which was settled at this age. It uses no capacity.
// These are trusted as a fair sample, so for a round that's under way, use `record` and `settle`.
// If you don't know the age, give that of its deadline: answers at age 0 allow no overbooking.
// For a lapse, always give its age at the deadline's time, and not at the time of your call.
pub fn Adviser.learn(edit self, class: Str, outcome: Outcome, age: Duration) {
  claim @own.has_learned(old @own, [Answer { class, outcome, age }])

  @own.learn(class, outcome, age)
}

// Whether this promise is waiting for its outcome, in any pool.
pub fn Adviser.is_open(self, id: PromiseId) -> Bool { @pool(@slot_of(id)).books.open.has(id) }

pub fn Adviser.is_settled(self, id: PromiseId) -> Bool {
  claim result == (0 <= Int(id) < @issued and not @is_open(id))

  @has_issued(id) and not @is_open(id)
}

// The units that are open, or claimed and not yet released.
pub fn Adviser.promised(self) -> Size {
  claim result == @claimed() + @own.books.open.values().sum(made => made.size)

  @own.books.promised
}

// The units that are claimed and not yet released. They may be more than the capacity.
pub fn Adviser.claimed(self) -> Size {
  claim result == @own.books.claims.values().sum()

  @own.books.claimed
}

// The level of caution, which is 0 once every pool's overflow has been worn off.
pub fn Adviser.caution(self) -> Size {
  claim (result == 0) == (@unworn() == 0)

  @wariness.level()
}

// The estimated chance that claims will exceed capacity, if no more is promised or released.
pub fn Adviser.risk(self, now: Moment) -> F64 { @outlook(:own).risk(now) }

// The distribution of total demand: the estimated chance that claims will exceed this many units.
pub fn Adviser.chance_above(self, units: Size, now: Moment) -> F64 {
  claim if units < @claimed() { result == 1.0 }
  claim if units >= @promised() { result == 0.0 }

  @outlook(:own).chance_above(units, now)
}

// The mean of that distribution. Like the rates that it comes from, it errs on the high side.
pub fn Adviser.expected_demand(self, now: Moment) -> F64 { @outlook(:own).expected_demand(now) }

// The chance, with its safety margin, that a promise that's still open at this age will be claimed.
pub fn Adviser.claim_rate(self, class: Str, age: Duration, now: Moment) -> F64 {
  claim every told: List<Answer> {
    if are_true_to(@own.histories, told) {
      evidence_for(told, class, age).share() - 1e-12 <= result <= 1.0
    }
  }

  @outlook(:own).claim_rate(class, age, now)
}
