// Judges an age by two sets of tallies, without adding them up.

part of tallies

// Where a promise's age is among a pool's own steps, and among the shared ones.
pub data Places { own: Place, shared: Place }

// What these answers and the finished shared ones show at those places.
pub spec fn Tallies.at_places(self, shared: Tallies, places: Places) -> Evidence {
  @all(places.own).evidence().plus(shared.finished(places.shared).evidence())
}

// Judges an age as the sum of these answers and the finished shared ones would, with no need to add
// up every step. Ages that would have the same place in that sum get the same places here.
pub fn Tallies.places_at(self, shared: Tallies, age: Duration) -> Places {
  spec reached = max(age, 0s)
  claim never panics
  claim terminates
  claim @at_places(shared, result).stands_for(
    Evidence {
      ..@at_age(reached).plus(shared.finished_at(reached)),
      claims: @at_age(reached - 1us).claims + shared.finished_at(reached - 1us).claims,
    },
    reached,
  )

  var mine = @place_at(age), theirs = shared.place_at(age)
  micros = max(age.micros(), 0)

  // Where the steps of both end close together, the sum would keep only the first and last ends.
  if not shared.steps.is_empty()
      and @ends_near(mine.step, micros, only_finished: false) is some(my_ends)
      and shared.ends_near(theirs.step, micros, only_finished: true) is some(their_ends) {
    (first, last) = (min(my_ends.0, their_ends.0), max(my_ends.1, their_ends.1))
    if first <= micros < last {
      mine.step = @step_from(mine.step, last - 1)
      theirs.step = shared.step_from(theirs.step, last - 1)
    }

    if first < micros <= last {
      mine.step_before = @step_from(mine.step, first)
      theirs.step_before = shared.step_from(theirs.step, first)
    }
  }

  proof tallies_fall(self, @step_at(reached), mine.step)
  proof tallies_fall(self, mine.step_before, @step_at(reached - 1us))
  proof tallies_fall(shared, shared.step_at(reached), theirs.step)
  proof tallies_fall(shared, theirs.step_before, shared.step_at(reached - 1us))
  Places {
    own: mine,
    shared: Place {
      step: shared.first_as_finished_as(theirs.step),
      step_before: shared.first_as_finished_as(theirs.step_before),
    },
  }
}

proof fn tallies_fall(tallies: Tallies, younger: Size, older: Size) {
  require younger <= older
  decreases older
  claim tallies.all_in(older).is_within(tallies.all_in(younger))
  claim tallies.finished_in(older).is_within(tallies.finished_in(younger))

  if younger < older { tallies_fall(tallies, younger, older - 1) }
}

// Walks from this step to the one that a nearby age is in.
fn Tallies.step_from(self, step: Size, micros: Int) -> Size {
  require step <= @steps.size
  claim result <= @steps.size
  claim every at, each in @steps { (at < result) == (each.until <= micros) }

  var at = step
  while at > 0 and @steps[at - 1].until > micros { at -= 1 }
  while at < @steps.size and @steps[at].until <= micros { at += 1 }
  at
}

// The first and last ends that are close to this age, whose step this is. There are at most two.
fn Tallies.ends_near(self, step: Size, micros: Micros, only_finished: Bool) -> (Micros, Micros)? {
  claim if result is some((_, last)) { micros > 0 or last == 0 }

  var ends: (Micros, Micros)? = none
  for at in max(step - 2, 0)..min(step + 2, @steps.size) {
    until = @steps[at].until
    if not are_close(micros, until) { continue }
    if only_finished and @finished_in(at) == @finished_in(at + 1) { continue }
    ends = (ends?.0 else until, until)
  }

  ends
}

// Returns the first step that has the same finished answers as this one, since the ends between
// them are only there for the others.
fn Tallies.first_as_finished_as(self, at: Size) -> Size {
  require at <= @steps.size
  claim @finished_in(result) == @finished_in(at)

  finished = @finished_in(at)
  if at == 0 or @steps[at - 1].finished != finished { return at }
  @steps[..at].partition_point(step => step.finished != finished)
}
