// A pool is judged by the sum of its local tallies and the finished shared ones. Building that sum
// would visit every step, so this finds a place in each set, whose two tallies add up to the sum's.
//
// That's usually just the age's place in each. But among ends that are close together, the sum
// keeps only the first and the last, and joins the steps between them:
//
//   local    ----|-------|--------
//   shared   --------|-------|----
//   sum      ----|-----------|----
//              first        last
//
// A joined step has the claims of its youngest age, and the history of its oldest. So for an age
// that's inside one, each set's `step_before` moves back to `first`, and its `step` on to `last`.

part of tallies

// Where a promise's age is among a pool's local steps, and among the shared ones.
pub data Places { local: Place, shared: Place }

// The first and last of some ends that are close together.
data Ends { first: Micros, last: Micros }

// What these answers and the finished shared ones show at those places.
pub spec fn Tallies.at_places(self, shared: Tallies, places: Places) -> Evidence {
  @all(places.local).evidence().plus(shared.finished(places.shared).evidence())
}

// Two ages get the same places exactly if they'd have the same place in the sum. That matters,
// since such promises are one cohort, and the cohorts decide how a risk is rounded.
pub fn Tallies.places_at(self, shared: Tallies, age: Duration) -> Places {
  spec reached = max(age, 0s)
  claim never panics
  claim terminates
  claim @at_places(shared, result).stands_for(
    Evidence {
      ..@at_age(reached).plus(shared.finished_at(reached)),
      claims: @at_age(reached - 1us).claims + shared.finished_at(reached - 1us).claims,
    },
    reached,
  )

  var mine = @place_at(age), theirs = shared.place_at(age)
  micros = max(age.micros(), 0)

  // The sum only joins more steps where both sets have ends.
  if not shared.steps.is_empty()
      and @ends_near(mine.step, micros, only_finished: false) is some(my_ends)
      and shared.ends_near(theirs.step, micros, only_finished: true) is some(their_ends) {
    joined = my_ends.joined_with(their_ends)
    mine = @place_once_joined(mine, micros, joined)
    theirs = shared.place_once_joined(theirs, micros, joined)
  }

  proof tallies_fall(self, @step_at(reached), mine.step)
  proof tallies_fall(self, mine.step_before, @step_at(reached - 1us))
  proof tallies_fall(shared, shared.step_at(reached), theirs.step)
  proof tallies_fall(shared, theirs.step_before, shared.step_at(reached - 1us))
  Places { local: mine, shared: shared.place_among_finished(theirs) }
}

fn Ends.joined_with(self, other: Ends) -> Ends {
  Ends { first: min(@first, other.first), last: max(@last, other.last) }
}

// Moves this age's place as if there were one step between these ends.
fn Tallies.place_once_joined(self, place: Place, micros: Micros, joined: Ends) -> Place {
  var moved = place
  if joined.first <= micros < joined.last { moved.step = @step_from(place.step, joined.last - 1) }
  if joined.first < micros <= joined.last {
    moved.step_before = @step_from(place.step, joined.first)
  }

  moved
}

// Walks from this step to the one that a nearby age is in.
fn Tallies.step_from(self, step: Size, micros: Int) -> Size {
  require step <= @steps.size
  claim result <= @steps.size
  claim every at, each in @steps { (at < result) == (each.until <= micros) }

  var at = step
  while at > 0 and @steps[at - 1].until > micros { at -= 1 }
  while at < @steps.size and @steps[at].until <= micros { at += 1 }
  at
}

// The first and last ends that are close to this age, whose step this is. There are at most two.
fn Tallies.ends_near(self, step: Size, micros: Micros, only_finished: Bool) -> Ends? {
  claim if result is some(found) { micros > 0 or found.last == 0 }

  var ends: Ends? = none
  for at in max(step - 2, 0)..min(step + 2, @steps.size) {
    until = @steps[at].until
    if not are_close(micros, until) { continue }
    if only_finished and @finished_in(at) == @finished_in(at + 1) { continue }
    ends = Ends { first: ends?.first else until, last: until }
  }

  ends
}

// The sum wouldn't have the ends that only unfinished answers need, so they mustn't tell ages
// apart.
fn Tallies.place_among_finished(self, place: Place) -> Place {
  Place {
    step: @first_as_finished_as(place.step),
    step_before: @first_as_finished_as(place.step_before),
  }
}

// Returns the first step that has the same finished answers as this one.
fn Tallies.first_as_finished_as(self, at: Size) -> Size {
  require at <= @steps.size
  claim @finished_in(result) == @finished_in(at)

  finished = @finished_in(at)
  if at == 0 or @steps[at - 1].finished != finished { return at }
  @steps[..at].partition_point(step => step.finished != finished)
}

proof fn tallies_fall(tallies: Tallies, younger: Size, older: Size) {
  require younger <= older
  decreases older
  claim tallies.all_in(older).is_within(tallies.all_in(younger))
  claim tallies.finished_in(older).is_within(tallies.finished_in(younger))

  if younger < older { tallies_fall(tallies, younger, older - 1) }
}
