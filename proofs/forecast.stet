// Shows that the forecast after some promises are made is the one that was worked out for them.

part of forecast

// Whether the later list is the earlier one, followed by this many of one promise.
pub spec fn is_extended(before: [Promise], after: [Promise], made: Promise, count: Int) -> Bool {
  after.size == before.size + count
    and before.is_prefix_of(after)
    and every at in before.size..after.size { after[at] == made }
}

proof fn repeats_are_seen_once(members: [Cohort], start: Int, cohort: Cohort) {
  require 0 <= start < members.size, every at in start..members.size { members[at] == cohort }
  decreases members.size
  claim first_seen(members) == first_seen(members[..start] + [cohort])
  claim every other: Cohort {
    members.count_of(other)
      == members[..start].count_of(other) + if other == cohort { members.size - start } else { 0 }
  }

  if start + 1 < members.size {
    repeats_are_seen_once(members[..members.size - 1], start, cohort)
  }
}

pub proof fn entries_are_the_same(a: Map<Cohort, Size>, b: Map<Cohort, Size>) {
  require a.keys() == b.keys(),
    every cohort: Cohort { (a.get(cohort) else 0) == (b.get(cohort) else 0) }
  claim a.entry_list() == b.entry_list()
}

proof fn rates_ignore_open_counts(before: Rates, after: Rates, cohort: Cohort) {
  require are_alike(before, after)
  claim identical(before.get(cohort), after.get(cohort))
}

pub spec fn are_alike(before: Rates, after: Rates) -> Bool {
  after.known.has_answers_of(before.known)
    and before.min_history == after.min_history >= 1
    and identical(before.margin, after.margin)
    and every class: Text {
      every band: Size {
        count_at(before.waiting, class, band) == count_at(after.waiting, class, band)
      }
    }
}

pub proof fn demands_are_identical(
  claimed: Size,
  foreseen: Map<Cohort, Size>,
  cohorts: Map<Cohort, Size>,
  before: Rates,
  after: Rates,
) {
  require are_alike(before, after), foreseen.entry_list() == cohorts.entry_list()
  claim if demand_of(claimed, foreseen, before) returns a
      and demand_of(claimed, cohorts, after) returns b {
    identical(a, b)
  }

  prove every cohort: Cohort { identical(before.get(cohort), after.get(cohort)) } by {
    rates_ignore_open_counts(before, after, cohort)
  }

  same_cohorts_are_in_doubt(cohorts.entry_list(), before, after)
}

proof fn same_cohorts_are_in_doubt(entries: [MapEntry<Cohort, Size>], before: Rates, after: Rates) {
  require are_alike(before, after)
  claim entries.filter(entry => before.doubts(entry.key))
    == entries.filter(entry => after.doubts(entry.key))

  if entries.last() is some(last) {
    rates_ignore_open_counts(before, after, last.key)
    same_cohorts_are_in_doubt(entries[..entries.size - 1], before, after)
  }
}

// Whether the later cohorts are the earlier ones, in the same order, with these units added to one.
pub spec fn has_one_cohort_grown(
  before: Map<Cohort, Size>,
  after: Map<Cohort, Size>,
  cohort: Cohort,
  units: Int,
) -> Bool {
  after.keys() == (if before.has(cohort) { before.keys() } else { before.keys() + [cohort] })
    and every other: Cohort {
      (after.get(other) else 0)
        == (before.get(other) else 0) + if other == cohort { units } else { 0 }
    }
}

pub proof fn cohorts_grow(
  open: Map<PromiseId, Promise>,
  known: Knowledge,
  later_open: Map<PromiseId, Promise>,
  later_known: Knowledge,
  made: Promise,
  count: Int,
) {
  require later_known.has_answers_of(known), count >= 1
  require is_extended(open.values(), later_open.values(), made, count)

  spec now = made.made_at
  spec cohort = cohort_of(made, now, known)
  claim if cohorts_of(open, now, known) returns before
      and cohorts_of(later_open, now, later_known) returns after {
    has_one_cohort_grown(before, after, cohort, made.size * count)
  }

  spec members = later_open.values().map(promise => cohort_of(promise, now, later_known))
  prove members[..open.size] == open.values().map(promise => cohort_of(promise, now, known))
  repeats_are_seen_once(members, open.size, cohort)
}
