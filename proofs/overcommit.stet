// The steps that the laws in laws.stet are proved by. No user relies on these.

part of overcommit

proof fn outlook_is_true(adviser: Adviser, home: Text?, shared: List<Answer>, told: List<Answer>) {
  require adviser.is_judged_by(home, shared, told)
  claim adviser.outlook_at(home).known.is_true_to(shared + told)

  if home is not none {
    sharing_keeps_truth(adviser.outlook_at(home).known, shared, told)
  }
}

proof fn nobody_is_overbooked_on_a_guess(
  outlook: Outlook,
  told: [Answer],
  class: Str,
  size: Units,
  count: Count,
  now: Moment,
) {
  require outlook.known.is_true_to(told)

  spec min_history = outlook.policy.min_history
  spec open = outlook.books.open.values()
  spec added = if is_guess(told, class, 0s, min_history) { size * count } else { 0 }

  claim if outlook.refusal(class, size, count, now) returns none {
    outlook.books.claimed + true_guesses(open, now, told, min_history) + added
      <= outlook.policy.capacity
  }

  guesses_are_found(open, now, outlook.known, told, min_history)
  guess_is_found(outlook.known, told, class, 0s, min_history)
}

proof fn no_allowed_risk_rests_on_a_guess(outlook: Outlook, told: [Answer], now: Moment) {
  require outlook.known.is_true_to(told)

  spec min_history = outlook.policy.min_history
  spec open = outlook.books.open.values()

  claim if outlook.risk(now) returns risk and risk <= outlook.policy.max_risk {
    outlook.books.claimed + true_guesses(open, now, told, min_history) <= outlook.policy.capacity
  }

  guesses_are_found(open, now, outlook.known, told, min_history)
}

proof fn guesses_are_found(
  open: [Promise],
  now: Moment,
  known: Knowledge,
  told: [Answer],
  min_history: Int,
) {
  require known.is_true_to(told), min_history >= 1
  claim true_guesses(open, now, told, min_history)
    <= forecast.guessed_units(open, now, known, min_history)

  if open.last() is some(made) {
    guesses_are_found(open[..open.size - 1], now, known, told, min_history)
    guess_is_found(known, told, made.class, now - made.made_at, min_history)
  }
}

proof fn guess_is_found(
  known: Knowledge,
  told: [Answer],
  class: Str,
  age: Duration,
  min_history: Int,
) {
  require known.is_true_to(told), min_history >= 1
  claim if is_guess(told, class, age, min_history) {
    forecast.lacks_history(known, min_history, class, known.places_at(class, age))
  }

  prove known.at_age(class, max(age, 0s)).settled <= evidence_in(told, class, max(age, 0s)).settled
}

// A rate is never below a share that has no more claims than are ahead of it, and no fewer others.
proof fn rate_covers(
  rates: Rates,
  told: [Answer],
  class: Str,
  age: Duration,
  size: Units,
  claims: Int,
  others: Int,
) {
  spec ahead = evidence_for(told, class, age)
  spec rate = rates.get(Cohort(rates.known, class, age, size))

  require rates.known.is_true_to(told), rates.margin.is_in_range()
  require 0 <= claims <= ahead.claims, ahead.others <= others <= Size.largest()

  claim share(claims, others) - 1e-12 <= rate <= 1.0

  spec kept = rates.known.at_places(class, rates.known.places_at(class, age))
  prove ahead.claims <= evidence_in(told, class, max(age, 0s) - 1us).claims <= kept.claims
  share_rises(claims, others, kept.claims, kept.others)
  roundings_add_up(share(claims, others), kept.share(), rate)
}

// Whether this is the earlier outlook with this many more of one promise open, as far as a forecast
// can tell.
spec fn Outlook.extends(self, before: Outlook, made: Promise, count: Int) -> Bool {
  identical(@policy, before.policy)
    and @books.claimed == before.books.claimed
    and @wariness.level() == before.wariness.level()
    and @books.promised == before.books.promised + made.size * count
    and @known.has_answers_of(before.known)
    and forecast.is_extended(before.books.open.values(), @books.open.values(), made, count)
}

// The risk that a decision is made on is the one that `risk` shows once the promises are open.
proof fn risk_is_as_foreseen(
  before: Outlook,
  after: Outlook,
  class: Str,
  size: Units,
  count: Size,
  now: Moment,
) {
  spec made = Promise { class, size, made_at: now }

  require after.extends(before, made, count)

  claim if count > 0 {
    if before.risk_after(class, size, count, now) returns foreseen
        and after.risk(now) returns risk {
      identical(risk, foreseen)
    }
  }

  if count == 0 or after.books.promised <= after.policy.capacity { return }
  forecast.cohorts_grow(before.books.open, before.known, after.books.open, after.known, made, count)
  if cohorts_of(before.books.open, now, before.known) returns earlier
      and before.cohorts_with(earlier, class, size, count) returns foreseen
      and cohorts_of(after.books.open, now, after.known) returns cohorts {
    prove forecast.has_one_cohort_grown(
      earlier,
      foreseen,
      forecast.cohort_of(made, now, before.known),
      size * count,
    )
    forecast.entries_are_the_same(foreseen, cohorts)
    if before.rates(foreseen) returns old_rates and after.rates(cohorts) returns rates {
      forecast.demands_are_identical(after.books.claimed, foreseen, cohorts, old_rates, rates)
    }
  }
}

proof fn named_risk_is_unchanged(before: Adviser, after: Adviser, name: Str, now: Moment) {
  require before.pools.has(name), identical(before.pools.get(name), after.pools.get(name))
  require identical(before.wariness, after.wariness)
  require have_same_answers(before.own.histories, after.own.histories)
  claim if before.risk_in(name, now) returns was and after.risk_in(name, now) returns risk {
    identical(risk, was)
  }

  risk_follows_the_answers(before.outlook_at(name), after.outlook_at(name), now)
}

proof fn risk_follows_the_answers(before: Outlook, after: Outlook, now: Moment) {
  require identical(before.policy, after.policy), identical(before.books, after.books)
  require identical(before.wariness, after.wariness)
  require after.known.has_answers_of(before.known)
  claim if before.risk(now) returns was and after.risk(now) returns risk { identical(risk, was) }

  spec open = before.books.open
  prove open.values().map(made => forecast.cohort_of(made, now, before.known))
    == open.values().map(made => forecast.cohort_of(made, now, after.known))
  if cohorts_of(open, now, before.known) returns earlier
      and cohorts_of(open, now, after.known) returns later {
    forecast.entries_are_the_same(earlier, later)
    if before.rates(earlier) returns old_rates and after.rates(later) returns rates {
      forecast.demands_are_identical(after.books.claimed, earlier, later, old_rates, rates)
    }
  }
}
