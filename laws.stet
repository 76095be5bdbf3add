// The rules that span several calls, or that speak of every answer that an adviser was ever told.
//
// `are_true_to(adviser.histories, told)` holds of a new adviser and no answers, and each method
// claims to keep it, as `settle` and `learn` add theirs.

part of overcommit

spec fn is_guess(told: [Answer], class: Str, age: Duration, min_history: Int) -> Bool {
  evidence_in(told, class, age).settled < min_history
}

// The units of the open promises that too few answers have outlasted.
spec fn true_guesses(open: [Promise], now: Moment, told: [Answer], min_history: Int) -> Int {
  open.sum(made => {
    if is_guess(told, made.class, now - made.made_at, min_history) { made.size } else { 0 }
  })
}

// If every promise without enough history were claimed, there would still be room for them all.
internal proof fn nobody_is_overbooked_on_a_guess(
  adviser: Adviser,
  told: [Answer],
  class: Str,
  size: Units,
  count: Count,
  now: Moment,
) {
  require are_true_to(adviser.histories, told)

  spec min_history = adviser.policy.min_history
  spec open = adviser.books.open.values()
  spec added = if is_guess(told, class, 0s, min_history) { size * count } else { 0 }

  claim if adviser.refusal(class, size, count, now) returns none {
    adviser.claimed() + true_guesses(open, now, told, min_history) + added
      <= adviser.policy.capacity
  }

  guesses_are_found(open, now, adviser.histories, told, min_history)
  prove if is_guess(told, class, 0s, min_history) {
    lacks_history(adviser.histories, min_history, class, 0)
  }
}

proof fn guesses_are_found(
  open: [Promise],
  now: Moment,
  histories: Map<Text, History>,
  told: [Answer],
  min_history: Int,
) {
  require are_true_to(histories, told), min_history >= 1
  claim true_guesses(open, now, told, min_history)
    <= guessed_units(open, now, histories, min_history)
}

// A promise never looks less likely to be claimed than the promises that outlasted it were, apart
// from rounding. This holds whatever is open, so it covers the rates behind every decision.
internal proof fn outlasted_answers_never_lower_a_rate(
  rates: Rates,
  told: [Answer],
  class: Str,
  age: Duration,
  size: Units,
) {
  require are_true_to(rates.histories, told),
    rates.margin.is_in_range(),
    told.size <= Size.largest()

  spec later = evidence_in(told, class, age)
  spec cohort = Cohort(rates.histories, class, age, size)
  claim later.share() - 1e-12 <= rates.get(cohort) <= 1.0

  spec kept = evidence_kept(rates.histories, class, age)
  share_rises(later.claims, later.others, kept.claims, kept.others)
  prove share_kept(rates.histories, class, cohort.step) == kept.share()
  prove 0.0 <= later.share() <= 2.0 and 0.0 <= kept.share() <= 2.0
  prove kept.share() - 2e-13 <= rates.get(cohort) <= 1.0
  roundings_add_up(later.share(), kept.share(), rates.get(cohort))
}

proof fn roundings_add_up(later: F64, kept: F64, rate: F64) {
  require 0.0 <= later <= 2.0, 0.0 <= kept <= 2.0, later <= kept + 1e-14
  claim if kept - 2e-13 <= rate <= 1.0 { later - 1e-12 <= rate }
}

// Of two advisers that know the same things, the one with more overflows behind it never has the
// lower rate for any promise. That higher rates give a higher risk is only tested.
internal proof fn caution_never_lowers_a_rate(
  before: Adviser,
  after: Adviser,
  cohorts: Map<Cohort, Size>,
  cohort: Cohort,
) {
  require identical(before.policy, after.policy), identical(before.histories, after.histories)
  require before.caution() <= after.caution()

  claim if before.rates(cohorts) returns low and after.rates(cohorts) returns high {
    low.get(cohort) <= high.get(cohort)
  }

  levels_add_clustering(before.wariness, after.wariness)
  if before.rates(cohorts) returns low and after.rates(cohorts) returns high {
    every_rate_rises(low, high, cohort)
  }
}
