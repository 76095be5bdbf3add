// The rules that span several calls, or that speak of every answer that an adviser was ever told.
//
// `are_true_to(pool.histories, told)` holds of a new pool and no answers, and each method claims to
// keep it, as `settle`, `learn` and `close_pool` add theirs. The same goes for `have_finished`,
// which in the adviser's own pool says what's shared. answers.stet has the lemmas for those three.

part of overcommit

// The named pool, or with no name the adviser's own.
spec fn Adviser.pool_at(self, home: Text?) -> Pool {
  name = home else return @own
  @pools.get(name)?.pool else @own
}

spec fn Adviser.home_at(self, slot: Slot) -> Text? {
  :named(at) = slot else return none
  if at < @pools.size { @pools.key_at(at) } else { none }
}

spec fn Adviser.has_pool(self, home: Text?) -> Bool {
  name = home else return true
  @pools.has(name)
}

spec fn Adviser.still_has_pool(self, before: Adviser, home: Text?) -> Bool {
  before.has_pool(home) and @has_pool(home)
}

spec fn Adviser.books_at(self, home: Text?) -> Ledger { @pool_at(home).books }

spec fn Adviser.policy_at(self, home: Text?) -> Policy {
  name = home else return @policy
  @pools.get(name)?.policy else @policy
}

spec fn Adviser.risk_at(self, home: Text?, now: Moment) -> F64 fails PoolNotOpen {
  name = home else return @risk(now)
  @risk_in(name, now)
}

spec fn Adviser.refusal_at(self, home: Text?, made: Promise, count: Count) -> Refusal?
    fails PoolNotOpen {
  name = home else return @refusal(made.class, made.size, count, made.made_at)
  @refusal_in(name, made.class, made.size, count, made.made_at)
}

spec fn Adviser.outlook_at(self, home: Text?) -> Outlook {
  if home is some(name) and @pools.get(name) is some(named) {
    known = Knowledge { local: named.pool.histories, shared: @own.histories }
    return Outlook { policy: named.policy, books: named.pool.books, known, wariness: @wariness }
  }

  Outlook {
    policy: @policy,
    books: @own.books,
    known: Knowledge.alone(@own.histories),
    wariness: @wariness,
  }
}

// Whether adding these units would take this pool's total past its limit.
spec fn Adviser.would_pass_max(self, home: Text?, added: Int) -> Bool {
  added > 0 and @books_at(home).promised + added > @policy_at(home).max_promised
}

// The risk in this promise's pool, if it had this size.
spec fn Adviser.risk_if_resized(self, id: PromiseId, size: Units, now: Moment) -> F64 {
  outlook = @outlook_at(@homes.get(id))
  Outlook { ..outlook, books: outlook.books.resized(id, size) }.risk(now)
}

spec fn Adviser.is_past_capacity(self, home: Text?) -> Bool {
  name = home else return @own.books.claimed > @policy.capacity
  @pools.get(name) is some(named) and named.pool.books.claimed > named.policy.capacity
}

spec fn Adviser.is_overflowing(self, home: Text?) -> Bool {
  @wariness.is_overflowing(@pool_at(home).standing)
}

spec fn Adviser.has_counted(self, home: Text?) -> Bool {
  @wariness.has_counted(@pool_at(home).standing)
}

// The overflows that are yet to be worn off, at all levels.
spec fn Adviser.unworn(self) -> Int { @wariness.levels.overflows() }

// Whether every other pool is just as it was. If this one is named, so is all that's shared.
spec fn Adviser.keeps_all_but(self, before: Adviser, home: Text?) -> Bool {
  (home is none or (identical(@own, before.own) and identical(@policy, before.policy)))
    and every other: Text {
      other == home or identical(@pools.get(other), before.pools.get(other))
    }
}

// Whether just this pool is gone, and these are the promises that were open in it, now settled.
spec fn Adviser.has_ended(self, before: Adviser, name: Str, ids: [PromiseId]) -> Bool {
  not @pools.has(name)
    and every other: Text {
      other == name or identical(@pools.get(other), before.pools.get(other))
    }
    and every id: PromiseId { ids.has(id) == before.books_at(name).open.has(id) }
    and every id: PromiseId {
      if ids.has(id) { @is_settled(id) }
    }
}

// Whether these are the answers that are shared, and those that this named pool was told.
spec fn Adviser.is_judged_by(self, name: Str, shared: [Answer], told: [Answer]) -> Bool {
  @pools.get(name) is some(named)
    and are_true_to(named.pool.histories, told)
    and every class: Text { have_finished(@own.histories, class, shared) }
}

spec fn is_guess(told: [Answer], class: Str, age: Duration, min_history: Int) -> Bool {
  told.count(answer => answer.class == class and answer.age > max(age, 0s)) < min_history
}

// The units of the open promises that too few answers have outlasted.
spec fn true_guesses(open: [Promise], now: Moment, told: [Answer], min_history: Int) -> Int {
  open.sum(made => {
    if is_guess(told, made.class, now - made.made_at, min_history) { made.size } else { 0 }
  })
}

// If every promise without enough history were claimed, there would still be room for them all.
internal proof fn nobody_is_overbooked_on_a_guess(
  outlook: Outlook,
  told: [Answer],
  class: Str,
  size: Units,
  count: Count,
  now: Moment,
) {
  require outlook.known.is_true_to(told)

  spec min_history = outlook.policy.min_history
  spec open = outlook.books.open.values()
  spec added = if is_guess(told, class, 0s, min_history) { size * count } else { 0 }

  claim if outlook.refusal(class, size, count, now) returns none {
    outlook.books.claimed + true_guesses(open, now, told, min_history) + added
      <= outlook.policy.capacity
  }

  guesses_are_found(open, now, outlook.known, told, min_history)
  guess_is_found(outlook.known, told, class, 0s, min_history)
}

// The same goes for a named pool, counting its own answers and the shared ones.
internal proof fn no_pool_is_overbooked_on_a_guess(
  adviser: Adviser,
  name: Str,
  shared: List<Answer>,
  told: List<Answer>,
  class: Str,
  size: Units,
  count: Count,
  now: Moment,
) {
  require adviser.is_judged_by(name, shared, told)

  spec named = adviser.pools[name]
  spec min_history = named.policy.min_history
  spec guesses = true_guesses(named.pool.books.open.values(), now, shared + told, min_history)
  spec added = if is_guess(shared + told, class, 0s, min_history) { size * count } else { 0 }

  claim if adviser.refusal_in(name, class, size, count, now) returns none {
    named.pool.books.claimed + guesses + added <= named.policy.capacity
  }

  sharing_keeps_truth(adviser.outlook_at(name).known, shared, told)
  nobody_is_overbooked_on_a_guess(adviser.outlook_at(name), shared + told, class, size, count, now)
}

// Nor does a larger size overbook anyone on a guess. `resize` claims that an increase leaves the
// risk within its limit, and here that's enough.
internal proof fn no_allowed_risk_rests_on_a_guess(outlook: Outlook, told: [Answer], now: Moment) {
  require outlook.known.is_true_to(told)

  spec min_history = outlook.policy.min_history
  spec open = outlook.books.open.values()

  claim if outlook.risk(now) returns risk and risk <= outlook.policy.max_risk {
    outlook.books.claimed + true_guesses(open, now, told, min_history) <= outlook.policy.capacity
  }

  guesses_are_found(open, now, outlook.known, told, min_history)
}

internal proof fn no_pools_allowed_risk_rests_on_a_guess(
  adviser: Adviser,
  name: Str,
  shared: List<Answer>,
  told: List<Answer>,
  now: Moment,
) {
  require adviser.is_judged_by(name, shared, told)

  spec named = adviser.pools[name]
  spec min_history = named.policy.min_history
  spec guesses = true_guesses(named.pool.books.open.values(), now, shared + told, min_history)

  claim if adviser.risk_in(name, now) returns risk and risk <= named.policy.max_risk {
    named.pool.books.claimed + guesses <= named.policy.capacity
  }

  sharing_keeps_truth(adviser.outlook_at(name).known, shared, told)
  no_allowed_risk_rests_on_a_guess(adviser.outlook_at(name), shared + told, now)
}

proof fn guesses_are_found(
  open: [Promise],
  now: Moment,
  known: Knowledge,
  told: [Answer],
  min_history: Int,
) {
  require known.is_true_to(told), min_history >= 1
  claim true_guesses(open, now, told, min_history)
    <= forecast.guessed_units(open, now, known, min_history)

  if open.last() is some(made) {
    guesses_are_found(open[..open.size - 1], now, known, told, min_history)
    guess_is_found(known, told, made.class, now - made.made_at, min_history)
  }
}

proof fn guess_is_found(
  known: Knowledge,
  told: [Answer],
  class: Str,
  age: Duration,
  min_history: Int,
) {
  require known.is_true_to(told), min_history >= 1
  claim if is_guess(told, class, age, min_history) {
    forecast.lacks_history(known, min_history, class, known.places_at(class, age))
  }

  prove known.at_age(class, max(age, 0s)).settled <= evidence_in(told, class, max(age, 0s)).settled
}

// A rate is never below the share that was claimed of the later answers together with the claims at
// exactly that age, apart from rounding. This holds whatever is open, so it covers the rates behind
// every decision.
internal proof fn outlasted_answers_never_lower_a_rate(
  rates: Rates,
  told: [Answer],
  class: Str,
  age: Duration,
  size: Units,
) {
  require rates.known.is_true_to(told), rates.margin.is_in_range(), told.size <= Size.largest()

  spec ahead = evidence_for(told, class, age)
  claim ahead.share() - 1e-12 <= rates.get(Cohort(rates.known, class, age, size)) <= 1.0

  rate_covers(rates, told, class, age, size, ahead.claims, ahead.others)
}

// The same goes for any share that has no more claims than that, and no fewer others.
proof fn rate_covers(
  rates: Rates,
  told: [Answer],
  class: Str,
  age: Duration,
  size: Units,
  claims: Int,
  others: Int,
) {
  spec ahead = evidence_for(told, class, age)
  spec rate = rates.get(Cohort(rates.known, class, age, size))

  require rates.known.is_true_to(told), rates.margin.is_in_range()
  require 0 <= claims <= ahead.claims, ahead.others <= others <= Size.largest()

  claim share(claims, others) - 1e-12 <= rate <= 1.0

  spec kept = rates.known.at_places(class, rates.known.places_at(class, age))
  prove ahead.claims <= evidence_in(told, class, max(age, 0s) - 1us).claims <= kept.claims
  share_rises(claims, others, kept.claims, kept.others)
  roundings_add_up(share(claims, others), kept.share(), rate)
}

// Whether this answer came at a greater age, or at exactly this one if ties are counted.
spec fn has_lasted(answer: Answer, class: Str, age: Duration, counts_ties: Bool) -> Bool {
  answer.class == class
    and if counts_ties { max(answer.age, 0s) >= age } else { answer.age > max(age, 0s) }
}

// A promise never looks less likely to be claimed than those that lasted as long were, apart from
// rounding, whether the answers at exactly its age are counted or left out. This doesn't use the
// adviser's rule for ties, so it can't share a mistake in that.
internal proof fn ties_never_lower_a_rate(
  rates: Rates,
  told: [Answer],
  class: Str,
  age: Duration,
  size: Units,
  counts_ties: Bool,
) {
  require rates.known.is_true_to(told), rates.margin.is_in_range(), told.size <= Size.largest()

  spec claims =
    told.count(answer => has_lasted(answer, class, age, counts_ties) and answer.outcome is :claimed)
  spec others = told.count(answer => {
    has_lasted(answer, class, age, counts_ties) and answer.outcome is not :claimed
  })

  claim share(claims, others) - 1e-12 <= rates.get(Cohort(rates.known, class, age, size))

  rate_covers(rates, told, class, age, size, claims, others)
}

// Of two pools that know the same things, the one with more overflows behind it never has the
// lower rate for any promise. They're in doubt about the same promises, so they round the same ones
// to the grid. That higher rates give a higher risk is only tested.
internal proof fn caution_never_lowers_a_rate(
  before: Outlook,
  after: Outlook,
  cohorts: Map<Cohort, Size>,
  cohort: Cohort,
) {
  require identical(before.policy, after.policy), identical(before.known, after.known)
  require before.wariness.level() <= after.wariness.level()

  claim if before.rates(cohorts) returns low and after.rates(cohorts) returns high {
    low.get(cohort) <= high.get(cohort) and low.doubts(cohort) == high.doubts(cohort)
  }

  levels_add_clustering(before.wariness, after.wariness)
  if before.rates(cohorts) returns low and after.rates(cohorts) returns high {
    forecast.every_rate_rises(low, high, cohort)
  }
}

// Whether this is the earlier outlook with this many more of one promise open, as far as a forecast
// can tell.
spec fn Outlook.has_added(self, before: Outlook, made: Promise, count: Int) -> Bool {
  identical(@policy, before.policy)
    and @books.claimed == before.books.claimed
    and @wariness.level() == before.wariness.level()
    and @books.promised == before.books.promised + made.size * count
    and @known.has_answers_of(before.known)
    and forecast.is_extended(before.books.open.values(), @books.open.values(), made, count)
}

// The risk that a decision is made on is the one that `risk` shows once the promises are open.
proof fn risk_is_as_foreseen(
  before: Outlook,
  after: Outlook,
  class: Str,
  size: Units,
  count: Size,
  now: Moment,
) {
  spec made = Promise { class, size, made_at: now }

  require after.has_added(before, made, count)

  claim if count > 0 {
    if before.risk_after(class, size, count, now) returns foreseen
        and after.risk(now) returns risk {
      identical(risk, foreseen)
    }
  }

  if count == 0 or after.books.promised <= after.policy.capacity { return }
  forecast.cohorts_grow(before.books.open, before.known, after.books.open, after.known, made, count)
  if cohorts_of(before.books.open, now, before.known) returns earlier
      and before.cohorts_with(earlier, class, size, count) returns foreseen
      and cohorts_of(after.books.open, now, after.known) returns cohorts {
    prove forecast.is_added(
      earlier,
      foreseen,
      forecast.cohort_of(made, now, before.known),
      size * count,
    )
    forecast.entries_are_the_same(foreseen, cohorts)
    if before.rates(foreseen) returns old_rates and after.rates(cohorts) returns rates {
      forecast.demands_are_identical(after.books.claimed, foreseen, cohorts, old_rates, rates)
    }
  }
}

// Whether this is the earlier adviser with one more such promise open in this pool for each of
// these ids, which are new, and nothing changed for any other pool.
spec fn Adviser.has_added(
  self,
  before: Adviser,
  home: Text?,
  made: Promise,
  ids: [PromiseId],
) -> Bool {
  was = before.pool_at(home)
  changed = @pool_at(home)
  before.has_pool(home)
    and @has_pool(home)
    and @keeps_all_but(before, home)
    and identical(@policy, before.policy)
    and identical(@policy_at(home), before.policy_at(home))
    and identical(@wariness, before.wariness)
    and @issued == before.issued + ids.size
    and changed.has_added(was, made, ids.size)
    and (if ids.is_empty() or before.is_past_capacity(home) {
      identical(changed.standing, was.standing)
    } else {
      changed.standing.as_of == @wariness.changes
    })
    and every at, id in ids {
      Int(id) == before.issued + at and changed.books.open.get(id) == made
    }
    and every id: PromiseId {
      if Int(id) < before.issued {
        @homes.get(id) == before.homes.get(id)
          and changed.books.open.get(id) == was.books.open.get(id)
      }
    }
}

// The same, for promises that were approved. The pool's total is within its limit, and its next
// claim past capacity will count as a new overflow.
spec fn Adviser.has_approved(
  self,
  before: Adviser,
  home: Text?,
  made: Promise,
  ids: [PromiseId],
) -> Bool {
  @has_added(before, home, made, ids)
    and if not ids.is_empty() {
      @books_at(home).promised <= @policy_at(home).max_promised and not @is_overflowing(home)
    }
}

// A pool approves exactly the promises that leave it within both of its limits.
proof fn refusal_foresees_the_risk(
  before: Adviser,
  after: Adviser,
  home: Text?,
  made: Promise,
  ids: [PromiseId],
) {
  require after.has_added(before, home, made, ids)

  spec asked = before.outlook_at(home)
  spec policy = after.policy_at(home)
  spec now = made.made_at
  claim if not ids.is_empty() {
    if asked.risk_after(made.class, made.size, ids.size, now) returns foreseen
        and after.risk_at(home, now) returns risk {
      identical(risk, foreseen)
    }
  }

  claim if not ids.is_empty() {
    if before.refusal_at(home, made, ids.size) returns reason
        and after.risk_at(home, now) returns risk {
      (reason is none)
          == (after.books_at(home).promised <= policy.max_promised and risk <= policy.max_risk)
        and if reason is some(:too_risky(foreseen)) { identical(risk, foreseen) }
    }
  }

  if ids.is_empty() { return }
  risk_is_as_foreseen(asked, after.outlook_at(home), made.class, made.size, ids.size, now)
}

// Making or resizing promises in one pool never changes another's risk. Each call that does so
// claims what this requires of every other pool.
internal proof fn promises_change_no_other_risk(
  before: Adviser,
  after: Adviser,
  home: Text?,
  now: Moment,
) {
  require identical(before.wariness, after.wariness), identical(before.policy, after.policy)
  require after.keeps_all_but(before, home)
  require forecast.have_same_answers(before.own.histories, after.own.histories)

  claim if home is not none {
    if before.risk(now) returns was and after.risk(now) returns risk { identical(risk, was) }
  }

  claim every name, _ in before.pools {
    if name != home {
      if before.risk_in(name, now) returns was and after.risk_in(name, now) returns risk {
        identical(risk, was)
      }
    }
  } by {
    if name != home { named_risk_is_unchanged(before, after, name, now) }
  }
}

proof fn named_risk_is_unchanged(before: Adviser, after: Adviser, name: Str, now: Moment) {
  require before.pools.has(name), identical(before.pools.get(name), after.pools.get(name))
  require identical(before.wariness, after.wariness)
  require forecast.have_same_answers(before.own.histories, after.own.histories)
  claim if before.risk_in(name, now) returns was and after.risk_in(name, now) returns risk {
    identical(risk, was)
  }

  risk_follows_the_answers(before.outlook_at(name), after.outlook_at(name), now)
}

proof fn risk_follows_the_answers(before: Outlook, after: Outlook, now: Moment) {
  require identical(before.policy, after.policy), identical(before.books, after.books)
  require identical(before.wariness, after.wariness)
  require after.known.has_answers_of(before.known)
  claim if before.risk(now) returns was and after.risk(now) returns risk { identical(risk, was) }

  spec open = before.books.open
  prove open.values().map(made => forecast.cohort_of(made, now, before.known))
    == open.values().map(made => forecast.cohort_of(made, now, after.known))
  if cohorts_of(open, now, before.known) returns earlier
      and cohorts_of(open, now, after.known) returns later {
    forecast.entries_are_the_same(earlier, later)
    if before.rates(earlier) returns old_rates and after.rates(later) returns rates {
      forecast.demands_are_identical(after.books.claimed, earlier, later, old_rates, rates)
    }
  }
}
