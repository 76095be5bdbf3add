// Gives each open promise the claim rate of its class and age, to make a Demand.

part proofs/forecast

import ./demand { Demand, Doubt, Group }
import ./history { age_band }
import ./margin { Margin }
import ./promises { Promise, PromiseId, Units }
import ./sharing { Knowledge, known_rate_rises }
import ./tallies { Places }
import ./waiting { count_at, count_waiting, waiting_in }

// Promises that look alike to the adviser. Their age gives them places in their class's history,
// which say what answers are still ahead, and a band, which says what open promises are as old.
pub data Cohort { class: Text, places: Places, band: Size, size: Units }

pub fn Cohort.new(known: Knowledge, class: Str, age: Duration, size: Units) -> Cohort {
  Cohort { class, places: known.places_at(class, age), band: age_band(age), size }
}

pub spec fn lacks_history(known: Knowledge, min_history: Int, class: Str, places: Places) -> Bool {
  known.at_places(class, places).settled < min_history
}

// The units of the open promises whose class lacks history at their age.
pub spec fn guessed_units(open: [Promise], now: Moment, known: Knowledge, min_history: Int) -> Int {
  open.sum(promise => {
    places = known.places_at(promise.class, now - promise.made_at)
    if lacks_history(known, min_history, promise.class, places) { promise.size } else { 0 }
  })
}

pub spec fn guessed_in(cohorts: Map<Cohort, Size>, known: Knowledge, min_history: Int) -> Int {
  cohorts.entry_list().sum(entry => {
    if lacks_history(known, min_history, entry.key.class, entry.key.places) {
      entry.value
    } else {
      0
    }
  })
}

pub spec fn cohort_of(promise: Promise, now: Moment, known: Knowledge) -> Cohort {
  age = now - promise.made_at
  Cohort {
    class: promise.class,
    places: known.places_at(promise.class, age),
    band: age_band(age),
    size: promise.size,
  }
}

// Whether each cohort's units are a whole number of its promises.
pub spec fn are_whole(cohorts: Map<Cohort, Size>) -> Bool {
  every cohort, units in cohorts { units % cohort.size == 0 }
}

// The order of the cohorts matters, since it decides how the risk is rounded.
pub spec fn first_seen(members: [Cohort]) -> [Cohort] {
  claim every cohort: Cohort { result.has(cohort) == members.has(cohort) }

  last = members.last() else return []
  before = first_seen(members[..members.size - 1])
  if before.has(last) { before } else { before + [last] }
}

// Returns the units that are open in each cohort.
pub fn cohorts_of(
  open: Map<PromiseId, Promise>,
  now: Moment,
  known: Knowledge,
) -> Map<Cohort, Size> {
  claim every min_history: Size {
    guessed_in(result, known, min_history) == guessed_units(open.values(), now, known, min_history)
  }

  // Each promise is in the cohort for its class, age and size, and counts there in full.
  spec members = open.values().map(promise => cohort_of(promise, now, known))
  claim every cohort: Cohort {
    (result.get(cohort) else 0) == cohort.size * members.count_of(cohort)
  }

  claim result.values().sum() == open.values().sum(promise => promise.size)
  claim are_whole(result)
  claim result.keys() == first_seen(members)

  var cohorts = Map<Cohort, Size>()
  for at in 0..open.size {
    invariant every cohort: Cohort {
      (cohorts.get(cohort) else 0) == cohort.size * members[..at].count_of(cohort)
    }

    invariant cohorts.keys() == first_seen(members[..at])
    invariant cohorts.values().sum() == open.values()[..at].sum(promise => promise.size)
    invariant every min_history: Size {
      guessed_in(cohorts, known, min_history)
        == guessed_units(open.values()[..at], now, known, min_history)
    }

    promise = open.value_at(at)
    cohort = Cohort(known, promise.class, now - promise.made_at, promise.size)
    cohorts.get_or_insert(cohort, 0) += promise.size
  }

  cohorts
}

// The claim rates, as they stand while some cohorts are open.
pub type Rates {
  pub readonly known: Knowledge,
  // For each class and age band, how many open promises are in that band or a later one.
  waiting: Map<Text, List<Size>>,
  min_history: Size,
  pub readonly margin: Margin,
}

pub fn Rates.new(
  known: Knowledge,
  cohorts: Map<Cohort, Size>,
  min_history: Size,
  margin: Margin,
) -> Rates {
  claim identical(result.known, known)
    and result.min_history == min_history
    and identical(result.margin, margin)
  claim every class: Text {
    every band: Size {
      count_at(result.waiting, class, band) == waiting_in(cohorts.entry_list(), class, band)
    }
  }

  Rates { known, waiting: count_waiting(cohorts), min_history, margin }
}

pub fn Rates.get(self, cohort: Cohort) -> F64 {
  claim never panics
  claim if lacks_history(@known, @min_history, cohort.class, cohort.places) { result == 1.0 }
  claim if @margin.is_in_range() {
    @known.at_places(cohort.class, cohort.places).share() - 2e-13 <= result <= 1.0
  }

  waiting = @waiting.get(cohort.class)?.get(cohort.band) else 0
  @known.rate(cohort.class, cohort.places, waiting, @min_history, @margin)
}

// Whether these differ from the others only in having at least as much clustering.
pub spec fn Rates.are_as_cautious_as(self, other: Rates) -> Bool {
  identical(@known, other.known)
    and identical(@waiting, other.waiting)
    and @min_history == other.min_history
    and @margin.is_as_wide_as(other.margin)
}

pub proof fn every_rate_rises(before: Rates, after: Rates, cohort: Cohort) {
  require after.are_as_cautious_as(before)
  claim 0.0 < before.get(cohort) <= after.get(cohort)
  claim before.doubts(cohort) == after.doubts(cohort)

  spec waiting = before.waiting.get(cohort.class)?.get(cohort.band) else 0
  known_rate_rises(
    before.known, cohort.class, cohort.places, waiting, before.min_history, before.margin,
    after.margin,
  )
}

pub fn demand_of(claimed: Size, cohorts: Map<Cohort, Size>, rates: Rates) -> Demand {
  claim is_demand_of(result, claimed, cohorts.entry_list(), rates)
  claim if are_whole(cohorts) { result.most() == claimed + cohorts.values().sum() }
  claim result.certain >= claimed + guessed_in(cohorts, rates.known, rates.min_history)

  var certain = claimed, groups = List<Group>()
  for cohort, units in cohorts {
    if Doubt.of(rates.get(cohort)) is some(rate) {
      groups.push(Group { size: cohort.size, count: units / cohort.size, rate })
    } else {
      certain += units
    }
  }

  Demand { certain, groups }
}

pub spec fn Rates.doubts(self, cohort: Cohort) -> Bool { 0.0 < @get(cohort) < 1.0 }

// Whether each cohort is in this demand, either as a group with its size, count and rate, or as
// certain if its rate leaves no doubt, and nothing else is but the claimed units.
pub spec fn is_demand_of(
  demand: Demand,
  claimed: Size,
  cohorts: [MapEntry<Cohort, Size>],
  rates: Rates,
) -> Bool {
  demand.certain
      == claimed + cohorts.sum(entry => if rates.doubts(entry.key) { 0 } else { entry.value })
    and are_groups_of(demand.groups, cohorts.filter(entry => rates.doubts(entry.key)), rates)
}

spec fn are_groups_of(groups: [Group], cohorts: [MapEntry<Cohort, Size>], rates: Rates) -> Bool {
  groups.size == cohorts.size and every at, group in groups {
    group.size == cohorts[at].key.size
      and group.count == cohorts[at].value / group.size
      and identical(F64(group.rate), rates.get(cohorts[at].key))
  }
}
