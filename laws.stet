// The rules that span several calls, or that speak of every answer that an adviser was ever told.
// A rule about one call is a claim on that method. terms.stet defines the words, and
// proofs/overcommit.stet has the lemmas.
//
// `are_true_to(pool.histories, told)` holds of a new pool and no answers, and each method claims to
// keep it, as `settle`, `learn` and `close_pool` add theirs. The same goes for `have_finished`,
// which in the adviser's own pool says what's shared. answers.stet has the lemmas for those three.

part of overcommit

// A pool approves exactly the promises that leave it within both of its limits.
proof fn refusal_foresees_the_risk(
  before: Adviser,
  after: Adviser,
  home: Text?,
  made: Promise,
  ids: [PromiseId],
) {
  require after.has_added(before, home, made, ids)

  spec asked = before.outlook_at(home)
  spec policy = after.policy_at(home)
  spec now = made.made_at
  claim if not ids.is_empty() {
    if asked.risk_after(made.class, made.size, ids.size, now) returns foreseen
        and after.risk_at(home, now) returns risk {
      identical(risk, foreseen)
    }
  }

  claim if not ids.is_empty() {
    if before.refusal_at(home, made, ids.size) returns reason
        and after.risk_at(home, now) returns risk {
      (reason is none)
          == (after.books_at(home).promised <= policy.max_promised and risk <= policy.max_risk)
        and if reason is some(:too_risky(foreseen)) { identical(risk, foreseen) }
    }
  }

  if ids.is_empty() { return }
  risk_is_as_foreseen(asked, after.outlook_at(home), made.class, made.size, ids.size, now)
}

// If every promise without enough history were claimed, there would still be room for them all.
internal proof fn no_pool_is_overbooked_on_a_guess(
  adviser: Adviser,
  home: Text?,
  shared: List<Answer>,
  told: List<Answer>,
  made: Promise,
  count: Count,
) {
  require adviser.is_judged_by(home, shared, told)

  spec books = adviser.books_at(home)
  spec policy = adviser.policy_at(home)
  spec all = shared + told
  spec guesses = true_guesses(books.open.values(), made.made_at, all, policy.min_history)
  spec added = if is_guess(all, made.class, 0s, policy.min_history) { made.size * count } else { 0 }

  claim if adviser.refusal_at(home, made, count) returns none {
    books.claimed + guesses + added <= policy.capacity
  }

  outlook_is_true(adviser, home, shared, told)
  nobody_is_overbooked_on_a_guess(
    adviser.outlook_at(home),
    all,
    made.class,
    made.size,
    count,
    made.made_at,
  )
}

// Nor does a larger size overbook anyone on a guess. `resize` claims that an increase leaves the
// risk within its limit, and here that's enough.
internal proof fn no_pools_allowed_risk_rests_on_a_guess(
  adviser: Adviser,
  home: Text?,
  shared: List<Answer>,
  told: List<Answer>,
  now: Moment,
) {
  require adviser.is_judged_by(home, shared, told)

  spec books = adviser.books_at(home)
  spec policy = adviser.policy_at(home)
  spec guesses = true_guesses(books.open.values(), now, shared + told, policy.min_history)

  claim if adviser.risk_at(home, now) returns risk and risk <= policy.max_risk {
    books.claimed + guesses <= policy.capacity
  }

  outlook_is_true(adviser, home, shared, told)
  no_allowed_risk_rests_on_a_guess(adviser.outlook_at(home), shared + told, now)
}

// A rate is never below the share that was claimed of the later answers together with the claims at
// exactly that age, apart from rounding. This holds whatever is open, so it covers the rates behind
// every decision.
internal proof fn outlasted_answers_never_lower_a_rate(
  rates: Rates,
  told: [Answer],
  class: Str,
  age: Duration,
  size: Units,
) {
  require rates.known.is_true_to(told), rates.margin.is_in_range(), told.size <= Size.largest()

  spec ahead = evidence_for(told, class, age)
  claim ahead.share() - 1e-12 <= rates.get(Cohort(rates.known, class, age, size)) <= 1.0

  rate_covers(rates, told, class, age, size, ahead.claims, ahead.others)
}

// A promise never looks less likely to be claimed than those that lasted as long were, apart from
// rounding, whether the answers at exactly its age are counted or left out. This doesn't use the
// adviser's rule for ties, so it can't share a mistake in that.
internal proof fn ties_never_lower_a_rate(
  rates: Rates,
  told: [Answer],
  class: Str,
  age: Duration,
  size: Units,
  counts_ties: Bool,
) {
  require rates.known.is_true_to(told), rates.margin.is_in_range(), told.size <= Size.largest()

  spec claims =
    told.count(answer => has_lasted(answer, class, age, counts_ties) and answer.outcome is :claimed)
  spec others = told.count(answer => {
    has_lasted(answer, class, age, counts_ties) and answer.outcome is not :claimed
  })

  claim share(claims, others) - 1e-12 <= rates.get(Cohort(rates.known, class, age, size))

  rate_covers(rates, told, class, age, size, claims, others)
}

// Of two pools that know the same things, the one with more overflows behind it never has the
// lower rate for any promise. They're in doubt about the same promises, so they round the same ones
// to the grid. That higher rates give a higher risk is only tested.
internal proof fn caution_never_lowers_a_rate(
  before: Outlook,
  after: Outlook,
  cohorts: Map<Cohort, Size>,
  cohort: Cohort,
) {
  require identical(before.policy, after.policy), identical(before.known, after.known)
  require before.wariness.level() <= after.wariness.level()

  claim if before.rates(cohorts) returns low and after.rates(cohorts) returns high {
    low.get(cohort) <= high.get(cohort) and low.doubts(cohort) == high.doubts(cohort)
  }

  levels_add_clustering(before.wariness, after.wariness)
  if before.rates(cohorts) returns low and after.rates(cohorts) returns high {
    forecast.every_rate_rises(low, high, cohort)
  }
}

// Making or resizing promises in one pool never changes another's risk. Each call that does so
// claims what this requires of every other pool.
internal proof fn promises_change_no_other_risk(
  before: Adviser,
  after: Adviser,
  home: Text?,
  now: Moment,
) {
  require identical(before.wariness, after.wariness), identical(before.policy, after.policy)
  require after.keeps_all_but(before, home)
  require have_same_answers(before.own.histories, after.own.histories)

  claim if home is not none {
    if before.risk(now) returns was and after.risk(now) returns risk { identical(risk, was) }
  }

  claim every name, _ in before.pools {
    if name != home {
      if before.risk_in(name, now) returns was and after.risk_in(name, now) returns risk {
        identical(risk, was)
      }
    }
  } by {
    if name != home { named_risk_is_unchanged(before, after, name, now) }
  }
}
