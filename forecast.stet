// Gives each open promise the claim rate of its class and age, to make a Demand.

import ./demand { Demand, Doubt, Group }
import ./history { History, age_band }
import ./margin { Margin }
import ./promises { Promise, PromiseId, Units }

// Promises that look alike to the adviser.
pub data Cohort { class: Text, band: Size, size: Units }

// Returns the units that are open in each cohort.
pub fn cohorts_of(open: Map<PromiseId, Promise>, now: Moment) -> Map<Cohort, Size> {
  var cohorts = Map<Cohort, Size>()
  for _, promise in open {
    cohort = Cohort {
      class: promise.class,
      band: age_band(now - promise.made_at),
      size: promise.size,
    }

    cohorts.get_or_insert(cohort, 0) += promise.size
  }

  cohorts
}

// The claim rates, as they stand while some cohorts are open.
pub type Rates {
  histories: read Map<Text, History>,
  // For each class and age band, how many open promises are in that band or a later one.
  waiting: Map<Text, List<Size>>,
  min_history: Size,
  margin: Margin,
}

pub fn Rates.new(
  histories: Map<Text, History>,
  cohorts: Map<Cohort, Size>,
  min_history: Size,
  margin: Margin,
) -> Rates {
  Rates { histories, waiting: count_waiting(cohorts), min_history, margin }
}

fn count_waiting(cohorts: Map<Cohort, Size>) -> Map<Text, List<Size>> {
  var waiting = Map<Text, List<Size>>()
  for cohort, units in cohorts {
    edit counts = waiting.get_or_insert(cohort.class, [])
    counts.grow_to(cohort.band + 1, 0)
    counts[cohort.band] += units / cohort.size
  }

  for _, edit counts in waiting {
    for band in reverse 1..counts.size { counts[band - 1] += counts[band] }
  }

  waiting
}

pub fn Rates.get(self, class: Str, band: Size) -> F64 {
  learned = @histories.get(class) else return 1.0
  waiting = @waiting.get(class)?.get(band) else 0
  learned.rate(band, waiting, @min_history, @margin)
}

pub fn demand_of(claimed: Size, cohorts: Map<Cohort, Size>, rates: Rates) -> Demand {
  var certain = claimed, groups = List<Group>()
  for cohort, units in cohorts {
    if Doubt.of(rates.get(cohort.class, cohort.band)) is some(rate) {
      groups.push(Group { size: cohort.size, count: units / cohort.size, rate })
    } else {
      certain += units
    }
  }

  Demand { certain, groups }
}
