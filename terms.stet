// The words that Adviser's claims and laws.stet are written in. None of this is ever run.
//
// A `home` is a pool's name, or none for the adviser's own, so one claim can be about either kind.
// `pool_at`, `policy_at` and `outlook_at` don't use slots.stet's lookups, so that they can check
// them.

part of overcommit

spec fn Adviser.has_pool(self, home: Text?) -> Bool {
  name = home else return true
  @pools.has(name)
}

spec fn Adviser.still_has_pool(self, before: Adviser, home: Text?) -> Bool {
  before.has_pool(home) and @has_pool(home)
}

spec fn Adviser.home_at(self, slot: Slot) -> Text? {
  :named(at) = slot else return none
  if at < @pools.size { @pools.key_at(at) } else { none }
}

spec fn Adviser.pool_at(self, home: Text?) -> Pool {
  name = home else return @own
  @pools.get(name)?.pool else @own
}

spec fn Adviser.books_at(self, home: Text?) -> Ledger { @pool_at(home).books }

spec fn Adviser.policy_at(self, home: Text?) -> Policy {
  name = home else return @policy
  @pools.get(name)?.policy else @policy
}

spec fn Adviser.outlook_at(self, home: Text?) -> Outlook {
  if home is some(name) and @pools.get(name) is some(named) {
    known = Knowledge { local: named.pool.histories, shared: @own.histories }
    return Outlook { policy: named.policy, books: named.pool.books, known, wariness: @wariness }
  }

  Outlook {
    policy: @policy,
    books: @own.books,
    known: Knowledge.alone(@own.histories),
    wariness: @wariness,
  }
}

spec fn Adviser.risk_at(self, home: Text?, now: Moment) -> F64 fails PoolNotOpen {
  name = home else return @risk(now)
  @risk_in(name, now)
}

spec fn Adviser.refusal_at(self, home: Text?, made: Promise, count: Count) -> Refusal?
    fails PoolNotOpen {
  name = home else return @refusal(made.class, made.size, count, made.made_at)
  @refusal_in(name, made.class, made.size, count, made.made_at)
}

// The risk in this promise's pool, if it had this size.
spec fn Adviser.risk_if_resized(self, id: PromiseId, size: Units, now: Moment) -> F64 {
  outlook = @outlook_at(@homes.get(id))
  Outlook { ..outlook, books: outlook.books.resized(id, size) }.risk(now)
}

// Whether adding these units would take this pool's total past its limit.
spec fn Adviser.would_pass_max(self, home: Text?, added: Int) -> Bool {
  added > 0 and @books_at(home).promised + added > @policy_at(home).max_promised
}

spec fn Adviser.is_past_capacity(self, home: Text?) -> Bool {
  name = home else return @own.books.claimed > @policy.capacity
  @pools.get(name) is some(named) and named.pool.books.claimed > named.policy.capacity
}

spec fn Adviser.is_overflowing(self, home: Text?) -> Bool {
  @wariness.is_overflowing(@pool_at(home).standing)
}

spec fn Adviser.has_counted(self, home: Text?) -> Bool {
  @wariness.has_counted(@pool_at(home).standing)
}

// The overflows that are yet to be worn off, at all levels.
spec fn Adviser.unworn(self) -> Int { @wariness.levels.overflows() }

// Whether every other pool is just as it was. If this one is named, so is all that's shared.
spec fn Adviser.keeps_all_but(self, before: Adviser, home: Text?) -> Bool {
  (home is none or (identical(@own, before.own) and identical(@policy, before.policy)))
    and every other: Text {
      other == home or identical(@pools.get(other), before.pools.get(other))
    }
}

// Whether this is the earlier adviser with one more such promise open in this pool for each of
// these ids, which are new, and nothing changed for any other pool.
spec fn Adviser.has_added(
  self,
  before: Adviser,
  home: Text?,
  made: Promise,
  ids: [PromiseId],
) -> Bool {
  was = before.pool_at(home)
  changed = @pool_at(home)
  before.has_pool(home)
    and @has_pool(home)
    and @keeps_all_but(before, home)
    and identical(@policy, before.policy)
    and identical(@policy_at(home), before.policy_at(home))
    and identical(@wariness, before.wariness)
    and @issued == before.issued + ids.size
    and changed.has_more_open(was, made, ids.size)
    and (if ids.is_empty() or before.is_past_capacity(home) {
      identical(changed.standing, was.standing)
    } else {
      changed.standing.as_of == @wariness.changes
    })
    and every at, id in ids {
      Int(id) == before.issued + at and changed.books.open.get(id) == made
    }
    and every id: PromiseId {
      if Int(id) < before.issued {
        @homes.get(id) == before.homes.get(id)
          and changed.books.open.get(id) == was.books.open.get(id)
      }
    }
}

// The same, for promises that were approved. The pool's total is within its limit, and its next
// claim past capacity will count as a new overflow.
spec fn Adviser.has_approved(
  self,
  before: Adviser,
  home: Text?,
  made: Promise,
  ids: [PromiseId],
) -> Bool {
  @has_added(before, home, made, ids)
    and if not ids.is_empty() {
      @books_at(home).promised <= @policy_at(home).max_promised and not @is_overflowing(home)
    }
}

// Whether just this pool is gone, and these are the promises that were open in it, now settled.
spec fn Adviser.has_ended(self, before: Adviser, name: Str, ids: [PromiseId]) -> Bool {
  not @pools.has(name)
    and every other: Text {
      other == name or identical(@pools.get(other), before.pools.get(other))
    }
    and every id: PromiseId { ids.has(id) == before.books_at(name).open.has(id) }
    and every id: PromiseId {
      if ids.has(id) { @is_settled(id) }
    }
}

// Whether this pool was told these answers, and has these shared ones besides. The adviser's own
// has none besides, since it's told each one that's shared.
spec fn Adviser.is_judged_by(self, home: Text?, shared: [Answer], told: [Answer]) -> Bool {
  @has_pool(home)
    and are_true_to(@pool_at(home).histories, told)
    and if home is none {
      shared.is_empty()
    } else {
      every class: Text { have_finished(@own.histories, class, shared) }
    }
}

spec fn is_guess(told: [Answer], class: Str, age: Duration, min_history: Int) -> Bool {
  told.count(answer => answer.class == class and answer.age > max(age, 0s)) < min_history
}

// The units of the open promises that too few answers have outlasted.
spec fn true_guesses(open: [Promise], now: Moment, told: [Answer], min_history: Int) -> Int {
  open.sum(made => {
    if is_guess(told, made.class, now - made.made_at, min_history) { made.size } else { 0 }
  })
}

// Whether this answer came at a greater age, or at exactly this one if ties are counted.
spec fn has_lasted(answer: Answer, class: Str, age: Duration, counts_ties: Bool) -> Bool {
  answer.class == class
    and if counts_ties { max(answer.age, 0s) >= age } else { answer.age > max(age, 0s) }
}
