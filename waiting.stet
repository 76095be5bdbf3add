// Counts the open promises that are about as old as each other, or older.

import ./forecast { Cohort }

// How many promises of this class are open in this band or a later one.
pub spec fn waiting_in(cohorts: [MapEntry<Cohort, Size>], class: Str, band: Int) -> Int {
  cohorts.sum(entry => if entry.key.class == class and entry.key.band >= band {
    entry.value / entry.key.size
  } else {
    0
  })
}

pub spec fn count_at(waiting: Map<Text, List<Size>>, class: Str, band: Size) -> Int {
  waiting.get(class)?.get(band) else 0
}

spec fn total_from(counts: [Size], band: Size) -> Int { counts[min(band, counts.size)..].sum() }

// For each class and age band, counts the open promises that are in that band or a later one.
pub fn count_waiting(cohorts: Map<Cohort, Size>) -> Map<Text, List<Size>> {
  claim every class: Text {
    every band: Size {
      count_at(result, class, band) == waiting_in(cohorts.entry_list(), class, band)
    }
  }

  var waiting = count_by_band(cohorts)
  for _, edit counts in waiting { add_later_bands(edit counts) }
  waiting
}

fn count_by_band(cohorts: Map<Cohort, Size>) -> Map<Text, List<Size>> {
  claim every class: Text {
    every band: Size {
      total_in(result, class, band) == waiting_in(cohorts.entry_list(), class, band)
    }
  }

  var waiting = Map<Text, List<Size>>()
  for at in 0..cohorts.size {
    invariant every class: Text {
      every band: Size {
        total_in(waiting, class, band) == waiting_in(cohorts.entry_list()[..at], class, band)
      }
    }

    cohort = cohorts.key_at(at)
    add_to_band(
      edit waiting.get_or_insert(cohort.class, []),
      cohort.band,
      cohorts.value_at(at) / cohort.size,
    )
  }

  waiting
}

spec fn total_in(waiting: Map<Text, List<Size>>, class: Str, band: Size) -> Int {
  counts = waiting.get(class) else return 0
  total_from(counts, band)
}

fn add_to_band(edit counts: List<Size>, band: Size, count: Size) {
  claim every from: Size {
    total_from(counts, from) == total_from(old counts, from) + if band >= from { count } else { 0 }
  }

  counts.grow_to(band + 1, 0)
  prove every from: Size { total_from(counts, from) == total_from(old counts, from) }
  counts[band] += count
}

fn add_later_bands(edit counts: List<Size>) {
  claim every band: Size { (counts.get(band) else 0) == total_from(old counts, band) }

  for band in reverse 1..counts.size {
    invariant every at in 0..counts.size {
      counts[at] == if at >= band - 1 { (old counts)[at..].sum() } else { (old counts)[at] }
    }

    counts[band - 1] += counts[band]
  }
}
