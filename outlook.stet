// Makes the decisions for one pool. Adviser's methods of the same names say what each one answers.

part of overcommit

// All that a pool's decisions rest on.
type Outlook { policy: Policy, books: read Ledger, known: Knowledge, wariness: read Caution }

fn Outlook.room(self, class: Str, size: Units, now: Moment) -> Size {
  claim result == 0 or @refusal(class, size, result, now) is none
  claim result == Size.largest() or @refusal(class, size, result + 1, now) is not none

  most = max(@policy.max_promised - @books.promised, 0) / size
  if most == 0 or @books.promised + size * most <= @policy.capacity { return most }

  cohorts = cohorts_of(@books.open, now, @known)
  var approved = 0, refused = most + 1
  while refused - approved > 1 {
    invariant 0 <= approved < refused <= most + 1
    invariant approved == 0 or @risk_after(class, size, approved, now) <= @policy.max_risk
    invariant refused > most or not (@risk_after(class, size, refused, now) <= @policy.max_risk)

    count = (approved + refused) / 2
    fits = @books.promised + size * count <= @policy.capacity
      or @risk_with(copy cohorts, class, size, count) <= @policy.max_risk
    if fits { approved = count } else { refused = count }
  }

  approved
}

fn Outlook.refusal(self, class: Str, size: Units, count: Count, now: Moment) -> Refusal? {
  spec total = @books.promised + size * count

  claim (result is none)
    == (total <= @policy.max_promised and @risk_after(class, size, count, now) <= @policy.max_risk)
  claim (result == :over_max_promised) == (total > @policy.max_promised)
  claim if result is some(:too_risky(risk)) {
    identical(risk, @risk_after(class, size, count, now))
  }

  claim if total <= min(@policy.capacity, @policy.max_promised) { result is none }

  // Nobody is overbooked on a guess.
  claim if result is none {
    @books.claimed
        + forecast.guessed_units(@books.open.values(), now, @known, @policy.min_history)
        + (if @guesses_at_new(class) { size * count } else { 0 })
      <= @policy.capacity
  }

  // This divides, since the product could overflow.
  if count > (@policy.max_promised - @books.promised) / size { return :over_max_promised }

  risk = @risk_after(class, size, count, now)
  if risk <= @policy.max_risk { none } else { :too_risky(risk) }
}

// Says so if the promises that are open are too risky.
fn Outlook.refusal_of_risk(self, now: Moment) -> Refusal? {
  if @books.promised <= @policy.capacity { return none }

  risk = @risk(now)
  if risk <= @policy.max_risk { none } else { :too_risky(risk) }
}

// Whether a promise that's about to be made lacks history.
spec fn Outlook.guesses_at_new(self, class: Str) -> Bool {
  forecast.lacks_history(@known, @policy.min_history, class, @known.places_at(class, 0s))
}

fn Outlook.risk_after(self, class: Str, size: Units, count: Count, now: Moment) -> F64 {
  if @books.promised + size * count <= @policy.capacity { return 0.0 }
  @risk_with(cohorts_of(@books.open, now, @known), class, size, count)
}

// The risk if these new promises joined the open ones.
fn Outlook.risk_with(
  self,
  take cohorts: Map<Cohort, Size>,
  class: Str,
  size: Units,
  count: Count,
) -> F64 {
  @demand(@cohorts_with(cohorts, class, size, count)).chance_above(@policy.capacity)
}

fn Outlook.cohorts_with(
  self,
  take cohorts: Map<Cohort, Size>,
  class: Str,
  size: Units,
  count: Count,
) -> Map<Cohort, Size> {
  claim forecast.guessed_in(result, @known, @policy.min_history)
    == forecast.guessed_in(old cohorts, @known, @policy.min_history)
      + if @guesses_at_new(class) { size * count } else { 0 }

  cohorts.get_or_insert(Cohort(@known, class, 0s, size), 0) += size * count
  cohorts
}

fn Outlook.risk(self, now: Moment) -> F64 { @chance_above(@policy.capacity, now) }

fn Outlook.chance_above(self, units: Size, now: Moment) -> F64 {
  claim if units < @books.claimed { result == 1.0 }
  claim if units >= @books.promised { result == 0.0 }

  @open_demand(now).chance_above(units)
}

fn Outlook.expected_demand(self, now: Moment) -> F64 { @open_demand(now).mean() }

fn Outlook.claim_rate(self, class: Str, age: Duration, now: Moment) -> F64 {
  claim every told: List<Answer> {
    if @known.is_true_to(told) {
      evidence_for(told, class, age).share() - 1e-12 <= result <= 1.0
    }
  }

  rates = @rates(cohorts_of(@books.open, now, @known))
  prove every told: List<Answer> {
    if @known.is_true_to(told) {
      evidence_for(told, class, age).share() - 1e-12
        <= rates.get(Cohort(@known, class, age, 1))
        <= 1.0
    }
  } by {
    outlasted_answers_never_lower_a_rate(rates, told, class, age, 1)
  }

  rates.get(Cohort(@known, class, age, 1))
}

fn Outlook.open_demand(self, now: Moment) -> demand.Demand {
  // Every unit that's promised is in the distribution, and no other.
  claim result.most() == @books.promised and result.certain >= @books.claimed

  // Each open promise goes in with the rate for its cohort.
  claim if cohorts_of(@books.open, now, @known) returns cohorts and @rates(cohorts) returns rates {
    forecast.is_demand_of(result, @books.claimed, cohorts.entry_list(), rates)
  }

  @demand(cohorts_of(@books.open, now, @known))
}

fn Outlook.demand(self, cohorts: Map<Cohort, Size>) -> demand.Demand {
  claim result.certain >= @books.claimed

  demand_of(@books.claimed, cohorts, @rates(cohorts))
}

fn Outlook.rates(self, cohorts: Map<Cohort, Size>) -> Rates {
  claim identical(result.known, @known) and result.margin.is_in_range()

  Rates(@known, cohorts, @policy.min_history, Margin(@policy.max_risk, @wariness.clustering()))
}
