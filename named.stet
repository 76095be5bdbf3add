// Pools that are opened by name, beside the adviser's own. A call that ends in `_in` does in a
// named pool what its namesake does in the adviser's own, and changes nothing if that isn't open.

part of overcommit

pub data PoolAlreadyOpen { name: Text }

PoolAlreadyOpen is Shown {
  fn text(self) -> Text { "a pool named \"{@name}\" is already open" }
}

pub data PoolNotOpen { name: Text }

PoolNotOpen is Shown {
  fn text(self) -> Text { "no pool named \"{@name}\" is open" }
}

// Its pool's histories have only its own answers. `number` gives the order of opening, which a Map
// loses when an entry is removed.
data Named { policy: Policy, number: Size, pool: Pool }

// Opens a pool with its own capacity and limits. It starts with all that's been shared.
pub fn Adviser.open_pool(edit self, name: Str, policy: Policy) fails PoolAlreadyOpen {
  claim fails == (old @pools).has(name)
  claim if fails { identical(self, old self) } else { @keeps_all_but(old self, name) }
  claim if succeeds {
    @pools.get(name) is some(named)
      and identical(named.policy, policy)
      and named.pool.books.promised == 0
      and named.pool.histories.is_empty()
      and every _, earlier in old @pools { earlier.number < named.number }
  }

  if @pools.has(name) { fail PoolAlreadyOpen { name } }
  @pools[name] = Named { policy, number: @pools_opened, pool: Pool(@wariness) }
  @pools_opened += 1
}

// The names of the open pools, in the order that they were opened.
pub fn Adviser.pool_names(self) -> List<Text> {
  @pools.keys().sorted_by(name => @pools[name].number)
}

// Ends a pool whose event is over. Its open promises lapse, its claims are released, and every pool
// learns its answers. Returns the promises that were still open, in the order they were made.
//
// They lapse at `now`, so give the deadline's time, and not the time of your call. A later time
// overbooks events that are on sale for longer.
pub fn Adviser.close_pool(edit self, name: Str, now: Moment) -> List<PromiseId> fails PoolNotOpen {
  claim fails == not (old @pools).has(name)
  claim if fails { identical(self, old self) } else { @has_ended(old self, name, result) }

  // Each of its answers is shared exactly once, and so is a lapse for each open promise.
  claim if (old @pools).get(name) is some(named) {
    every told: List<Answer> {
      if are_true_to(named.pool.histories, told) {
        @own.has_learned(old @own, told + lapses_of(named.pool.books.open.values(), now))
      }
    }
  }

  closed = @remove_pool(name)
  @own.learn_from(closed, now)
  closed.books.open_ids()
}

// Ends a pool whose event won't happen, so no pool ever learns its answers. Its open promises are
// settled with no outcome, and its claims are released. Returns the same as `close_pool`.
pub fn Adviser.call_off_pool(edit self, name: Str) -> List<PromiseId> fails PoolNotOpen {
  claim fails == not (old @pools).has(name)
  claim if fails { identical(self, old self) } else { @has_ended(old self, name, result) }
  claim identical(@own, old @own)

  @remove_pool(name).books.open_ids()
}

fn Adviser.remove_pool(edit self, name: Str) -> Pool fails PoolNotOpen {
  named = @pools.swap_remove(name) else fail PoolNotOpen { name }
  forget(edit @homes, named.pool.books.open)
  forget(edit @homes, named.pool.books.claims)
  named.pool
}

fn forget<V>(edit homes: Map<PromiseId, Text>, gone: Map<PromiseId, V>) {
  claim every id: PromiseId {
    homes.get(id) == if gone.has(id) { none } else { (old homes).get(id) }
  }

  for id, _ in gone { homes.swap_remove(id) }
}

pub fn Adviser.policy_in(self, name: Str) -> Policy fails PoolNotOpen {
  @policy_of(@slot_named(name))
}

pub fn Adviser.set_policy_in(edit self, name: Str, policy: Policy) fails PoolNotOpen {
  claim fails == not (old @pools).has(name)
  claim if fails { identical(self, old self) } else { identical(@pools[name].policy, policy) }
  claim @keeps_all_but(old self, name)

  edit named = @pools.get(name) else fail PoolNotOpen { name }
  named.policy = policy
}

pub fn Adviser.promise_in(edit self, name: Str, class: Str, size: Units, now: Moment) -> PromiseId
    fails Refusal | PoolNotOpen {
  spec made = Promise { class, size, made_at: now }

  claim if (old @pools).has(name) {
    fails == ((old self).refusal_in(name, class, size, 1, now) is not none)
      and (fails Refusal.over_max_promised) == (old self).would_pass_max(name, size)
  } else {
    fails PoolNotOpen { .. }
  }

  claim if fails {
    identical(self, old self)
  } else {
    @has_approved(old self, name, made, [result])
  }

  // The risk that was approved is the one that the pool now shows.
  claim if succeeds {
    if @risk_in(name, now) returns risk {
      risk <= @policy_in(name).max_risk
        and identical(risk, (old self).outlook_at(name).risk_after(class, size, 1, now))
    }
  }

  @approve(@slot_named(name), class, size, now)
}

pub fn Adviser.promise_many_in(
  edit self,
  name: Str,
  class: Str,
  size: Units,
  count: Size,
  now: Moment,
) -> List<PromiseId> fails Refusal | PoolNotOpen {
  spec made = Promise { class, size, made_at: now }

  claim if (old @pools).has(name) {
    fails == (count > 0 and (old self).refusal_in(name, class, size, count, now) is not none)
      and (fails Refusal.over_max_promised) == (old self).would_pass_max(name, size * count)
  } else {
    fails PoolNotOpen { .. }
  }

  claim if fails { identical(self, old self) } else { @has_approved(old self, name, made, result) }
  claim if succeeds { result.size == count }

  // The risk that was approved is the one that the pool now shows.
  claim if succeeds and count > 0 {
    if @risk_in(name, now) returns risk {
      risk <= @policy_in(name).max_risk
        and identical(risk, (old self).outlook_at(name).risk_after(class, size, count, now))
    }
  }

  @approve_many(@slot_named(name), class, size, count, now)
}

pub fn Adviser.record_in(
  edit self,
  name: Str,
  class: Str,
  size: Units,
  made_at: Moment,
) -> PromiseId fails TooManyUnits | PoolNotOpen {
  spec made = Promise { class, size, made_at }

  claim fails
    == (not (old @pools).has(name) or (old self).promised_in(name) + size > Size.largest())
  claim if fails { identical(self, old self) } else { @has_added(old self, name, made, [result]) }

  // It would have been approved exactly if it turns out to be within both limits.
  claim if succeeds {
    if (old self).refusal_in(name, class, size, 1, made_at) returns reason
        and @risk_in(name, made_at) returns risk {
      (reason is none)
        == (@promised_in(name) <= @policy_in(name).max_promised
          and risk <= @policy_in(name).max_risk)
    }
  }

  @add_unasked(@slot_named(name), class, size, made_at)
}

pub fn Adviser.release_all_in(edit self, name: Str) fails PoolNotOpen {
  spec before = (old self).books_at(name)

  claim fails == not (old @pools).has(name)
  claim if fails {
    identical(self, old self)
  } else {
    @books_at(name).claimed == 0 and @books_at(name).promised == before.promised - before.claimed
  }

  claim @keeps_all_but(old self, name)

  edit named = @pools.get(name) else fail PoolNotOpen { name }
  forget(edit @homes, named.pool.books.claims)
  named.pool.release_all()
}

pub fn Adviser.promised_in(self, name: Str) -> Size fails PoolNotOpen {
  @pool(@slot_named(name)).books.promised
}

pub fn Adviser.claimed_in(self, name: Str) -> Size fails PoolNotOpen {
  @pool(@slot_named(name)).books.claimed
}

pub fn Adviser.room_in(self, name: Str, class: Str, size: Units, now: Moment) -> Size
    fails PoolNotOpen {
  claim fails == not @pools.has(name)
  claim if succeeds and result > 0 {
    if @refusal_in(name, class, size, result, now) returns reason { reason is none }
  }

  claim if succeeds and result < Size.largest() {
    @refusal_in(name, class, size, result + 1, now) is not none
  }

  @outlook(@slot_named(name)).room(class, size, now)
}

pub fn Adviser.refusal_in(
  self,
  name: Str,
  class: Str,
  size: Units,
  count: Count,
  now: Moment,
) -> Refusal? fails PoolNotOpen {
  claim fails == not @pools.has(name)
  claim if @pools.get(name) is some(named) and succeeds {
    total = named.pool.books.promised + size * count
    (result == :over_max_promised) == (total > named.policy.max_promised)
      and if total <= min(named.policy.capacity, named.policy.max_promised) { result is none }
  }

  @outlook(@slot_named(name)).refusal(class, size, count, now)
}

pub fn Adviser.risk_in(self, name: Str, now: Moment) -> F64 fails PoolNotOpen {
  @outlook(@slot_named(name)).risk(now)
}

pub fn Adviser.chance_above_in(self, name: Str, units: Size, now: Moment) -> F64 fails PoolNotOpen {
  claim if succeeds and units < @claimed_in(name) { result == 1.0 }
  claim if succeeds and units >= @promised_in(name) { result == 0.0 }

  @outlook(@slot_named(name)).chance_above(units, now)
}

pub fn Adviser.expected_demand_in(self, name: Str, now: Moment) -> F64 fails PoolNotOpen {
  @outlook(@slot_named(name)).expected_demand(now)
}

pub fn Adviser.claim_rate_in(self, name: Str, class: Str, age: Duration, now: Moment) -> F64
    fails PoolNotOpen {
  claim if succeeds {
    every shared: List<Answer> {
      every told: List<Answer> {
        if @is_judged_by(name, shared, told) and shared.size + told.size <= 1 << 48 {
          evidence_for(shared + told, class, age).share() - 1e-12 <= result <= 1.0
        }
      }
    }
  }

  outlook = @outlook(@slot_named(name))
  prove every shared: List<Answer> {
    every told: List<Answer> {
      if @is_judged_by(name, shared, told) { outlook.known.is_true_to(shared + told) }
    }
  }

  outlook.claim_rate(class, age, now)
}
