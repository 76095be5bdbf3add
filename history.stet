// Learns one class's claim rate at each age: of the promises that stayed open longer, how many were
// claimed in the end.

import json { Json }
import ./evidence { Evidence }
import ./margin { Margin }
import ./old_saves { HistoryV2 }
import ./promises { Outcome }
import ./tallies { Places, Tallies, tally_rate_rises }

// Open promises are counted in bands of age, eight to each doubling, so that seconds and months are
// both told apart to within an eighth, with nothing to configure.
pub fn age_band(age: Duration) -> Size {
  // A wall clock can be set back, which makes a promise seem to come from the future.
  ms = max(age.ms(), 0)
  shift = max(60 - ms.leading_zeros(), 0)
  8 * shift + (ms >> shift)
}

pub type History { answers: Tallies, pub readonly open: Size }

pub History is Json {
  version = 3
  fn upgrade(take old: HistoryV2) -> History {
    History { answers: old.answers.with_age_0_apart(), open: old.open }
  }
}

pub fn History.new() -> History { History { answers: Tallies(), open: 0 } }

pub spec fn History.at_age(self, age: Duration) -> Evidence { @answers.at_age(age) }

pub spec fn History.finished_at(self, age: Duration) -> Evidence { @answers.finished_at(age) }

pub spec fn History.at_places(self, shared: History, places: Places) -> Evidence {
  @answers.at_places(shared.answers, places)
}

pub spec fn History.is_blank(self) -> Bool { @answers.is_blank() }

pub spec fn History.has_answers_of(self, other: History) -> Bool {
  identical(@answers, other.answers)
}

pub fn History.add_open(edit self) { @open += 1 }

pub fn History.settle(edit self, outcome: Outcome, age: Duration) {
  require @open > 0

  @answers.add(outcome, age, is_finished: false)
  @open -= 1
  if @open == 0 { @answers.finish() }
}

// Adds a promise from the past, which was never open here.
pub fn History.learn(edit self, outcome: Outcome, age: Duration) {
  @answers.add(outcome, age, is_finished: true)
}

// Adds all of a closed pool's answers, as old records.
pub fn History.learn_from(edit self, closed: History) {
  var answers = closed.answers
  answers.finish()
  @answers = @answers.plus(answers)
}

// Promises whose ages have the same places are judged by the same answers.
pub fn History.places_at(self, shared: History, age: Duration) -> Places {
  @answers.places_at(shared.answers, age)
}

// Returns the rate to assume for a promise at these places, while `waiting` open ones are about as
// old or older. The answers that have finished in the shared history count as old records.
//
// The first answers to arrive aren't a fair sample. People often decline at once and claim at the
// last minute, so that a rate taken from early answers alone would be near 0.
pub fn History.rate(
  self,
  shared: History,
  places: Places,
  waiting: Size,
  min_history: Size,
  margin: Margin,
) -> F64 {
  claim if margin.is_in_range() { @at_places(shared, places).share() - 2e-13 <= result <= 1.0 }

  records = shared.answers.finished(places.shared)
  all = @answers.all(places.local)
  if all.settled + records.settled < min_history { return 1.0 }

  // This is safe whatever the open promises do, but it's high when there are many of them.
  worst_case = all.high_rate(records, margin, more_claimed: waiting)

  // Finished history is a fair sample, but may be stale, so newer answers can raise its rate.
  finished = @answers.finished(places.local)
  if finished.settled + records.settled < min_history { return worst_case }
  min(worst_case, max(finished.high_rate(records, margin), all.high_rate(records, margin)))
}

pub proof fn history_rate_rises(
  history: History,
  shared: History,
  places: Places,
  waiting: Size,
  min_history: Size,
  narrow: Margin,
  wide: Margin,
) {
  require wide.is_as_wide_as(narrow)
  claim 0.0
    < history.rate(shared, places, waiting, min_history, narrow)
    <= history.rate(shared, places, waiting, min_history, wide)
  claim (history.rate(shared, places, waiting, min_history, narrow) < 1.0)
    == (history.rate(shared, places, waiting, min_history, wide) < 1.0)

  // The rate is made of these three by `min` and `max`, and each of them rises.
  spec records = shared.answers.finished(places.shared)
  tally_rate_rises(history.answers.all(places.local), records, narrow, wide, waiting)
  tally_rate_rises(history.answers.all(places.local), records, narrow, wide, 0)
  tally_rate_rises(history.answers.finished(places.local), records, narrow, wide, 0)
}
