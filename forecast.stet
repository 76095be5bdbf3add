// Gives each open promise the claim rate of its class and age, to make a Demand.

import ./demand { Demand, Doubt, Group }
import ./history { History, age_band }
import ./margin { Margin }
import ./promises { Promise, PromiseId, Units }

// Promises that look alike to the adviser.
pub data Cohort { class: Text, band: Size, size: Units }

pub spec fn lacks_history(
  histories: Map<Text, History>,
  min_history: Int,
  class: Str,
  band: Size,
) -> Bool {
  learned = histories.get(class) else return true
  learned.settled(band) < min_history
}

// The units of the open promises whose class lacks history at their age.
pub spec fn guessed_units(
  open: [Promise],
  now: Moment,
  histories: Map<Text, History>,
  min_history: Int,
) -> Int {
  open.sum(promise => {
    if lacks_history(histories, min_history, promise.class, age_band(now - promise.made_at)) {
      promise.size
    } else {
      0
    }
  })
}

spec fn guessed_in(
  cohorts: Map<Cohort, Size>,
  histories: Map<Text, History>,
  min_history: Int,
) -> Int {
  cohorts.entry_list().sum(entry => {
    if lacks_history(histories, min_history, entry.key.class, entry.key.band) {
      entry.value
    } else {
      0
    }
  })
}

// Returns the units that are open in each cohort.
pub fn cohorts_of(open: Map<PromiseId, Promise>, now: Moment) -> Map<Cohort, Size> {
  claim every histories: Map<Text, History> {
    every min_history: Size {
      guessed_in(result, histories, min_history)
        == guessed_units(open.values(), now, histories, min_history)
    }
  }

  var cohorts = Map<Cohort, Size>()
  for at in 0..open.size {
    invariant every histories: Map<Text, History> {
      every min_history: Size {
        guessed_in(cohorts, histories, min_history)
          == guessed_units(open.values()[..at], now, histories, min_history)
      }
    }

    promise = open.value_at(at)
    cohort = Cohort {
      class: promise.class,
      band: age_band(now - promise.made_at),
      size: promise.size,
    }

    cohorts.get_or_insert(cohort, 0) += promise.size
  }

  cohorts
}

// The claim rates, as they stand while some cohorts are open.
pub type Rates {
  histories: read Map<Text, History>,
  // For each class and age band, how many open promises are in that band or a later one.
  waiting: Map<Text, List<Size>>,
  min_history: Size,
  margin: Margin,
}

pub fn Rates.new(
  histories: Map<Text, History>,
  cohorts: Map<Cohort, Size>,
  min_history: Size,
  margin: Margin,
) -> Rates {
  Rates { histories, waiting: count_waiting(cohorts), min_history, margin }
}

fn count_waiting(cohorts: Map<Cohort, Size>) -> Map<Text, List<Size>> {
  var waiting = Map<Text, List<Size>>()
  for cohort, units in cohorts {
    edit counts = waiting.get_or_insert(cohort.class, [])
    counts.grow_to(cohort.band + 1, 0)
    counts[cohort.band] += units / cohort.size
  }

  for _, edit counts in waiting {
    for band in reverse 1..counts.size { counts[band - 1] += counts[band] }
  }

  waiting
}

pub fn Rates.get(self, class: Str, band: Size) -> F64 {
  claim if lacks_history(@histories, @min_history, class, band) { result == 1.0 }

  learned = @histories.get(class) else return 1.0
  waiting = @waiting.get(class) else return learned.rate(band, [], @min_history, @margin)
  learned.rate(band, waiting, @min_history, @margin)
}

pub fn demand_of(claimed: Size, cohorts: Map<Cohort, Size>, rates: Rates) -> Demand {
  claim result.certain >= claimed + guessed_in(cohorts, rates.histories, rates.min_history)

  var certain = claimed, groups = List<Group>()
  for cohort, units in cohorts {
    if Doubt.of(rates.get(cohort.class, cohort.band)) is some(rate) {
      groups.push(Group { size: cohort.size, count: units / cohort.size, rate })
    } else {
      certain += units
    }
  }

  Demand { certain, groups }
}
