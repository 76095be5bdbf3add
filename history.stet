// Learns one class's claim rate at each age: of the promises that stayed open longer, how many were
// claimed in the end.

import json { Json }
import ./margin { Margin }
import ./promises { Outcome }
import ./tallies { BandTally, Evidence, Place, Tallies, are_sound_bands, tally_rate_rises }

// Open promises are counted in bands of age, eight to each doubling, so that seconds and months are
// both told apart to within an eighth, with nothing to configure.
pub fn age_band(age: Duration) -> Size {
  // A wall clock can be set back, which makes a promise seem to come from the future.
  ms = max(age.ms(), 0)
  shift = max(60 - ms.leading_zeros(), 0)
  8 * shift + (ms >> shift)
}

pub type History { answers: Tallies, pub readonly open: Size }

pub History is Json {
  version = 3
  fn upgrade(take old: HistoryV2) -> History {
    History { answers: old.answers.with_age_0_apart(), open: old.open }
  }
}

type HistoryV2 { answers: Tallies, open: Size }
  claim not @answers.has_step_to_0()

pub HistoryV2 is Json {
  version = 2
  fn upgrade(take old: HistoryV1) -> HistoryV2 {
    HistoryV2 { answers: Tallies.of_bands(old.all, old.finished), open: old.open }
  }
}

// A later history that was saved with no version is read as this one too. Its `answers` may be the
// second version's or the third's, which read them differently, so it's refused if it has any.
type HistoryV1 {
  all: List<BandTally> = [],
  finished: List<BandTally> = [],
  open: Size = 0,
  answers: Tallies = Tallies(),
} where not answers.has_any(), "was saved with no version, inside a type without is_saved"
  claim are_sound_bands(@all, @finished)

pub HistoryV1 is Json

pub fn History.new() -> History { History { answers: Tallies(), open: 0 } }

pub spec fn History.at_age(self, age: Duration) -> Evidence { @answers.at_age(age) }

pub spec fn History.finished_at(self, age: Duration) -> Evidence { @answers.finished_at(age) }

pub spec fn History.at_place(self, place: Place) -> Evidence { @answers.all(place).evidence() }

pub spec fn History.is_blank(self) -> Bool { @answers.is_blank() }

pub spec fn History.has_answers_of(self, other: History) -> Bool {
  identical(@answers, other.answers)
}

pub fn History.add_open(edit self) { @open += 1 }

pub fn History.settle(edit self, outcome: Outcome, age: Duration) {
  require @open > 0

  @answers.add(outcome, age, is_finished: false)
  @open -= 1
  if @open == 0 { @answers.finish() }
}

// Adds a promise from the past, which was never open here.
pub fn History.learn(edit self, outcome: Outcome, age: Duration) {
  @answers.add(outcome, age, is_finished: true)
}

// These answers, with those that have finished in the shared history as old records.
pub fn History.with_shared(self, shared: History) -> History {
  History { answers: shared.answers.only_finished().plus(@answers), open: @open }
}

// Adds all of a closed pool's answers, as old records.
pub fn History.learn_from(edit self, closed: History) {
  var answers = closed.answers
  answers.finish()
  @answers = @answers.plus(answers)
}

// Promises whose ages have the same place are judged by the same answers.
pub fn History.place_at(self, age: Duration) -> Place { @answers.place_at(age) }

// Counts the settled promises that outlasted this place.
pub spec fn History.settled(self, place: Place) -> Size { @answers.all(place).settled }

// Returns the rate to assume for a promise at this place, while `waiting` open ones are about as
// old or older.
//
// The first answers to arrive aren't a fair sample. People often decline at once and claim at the
// last minute, so that a rate taken from early answers alone would be near 0.
pub fn History.rate(self, place: Place, waiting: Size, min_history: Size, margin: Margin) -> F64 {
  claim if margin.is_in_range() { @at_place(place).share() - 2e-13 <= result <= 1.0 }

  all = @answers.all(place)
  if all.settled < min_history { return 1.0 }

  // This is safe whatever the open promises do, but it's high when there are many of them.
  worst_case = all.high_rate(margin, more_claimed: waiting)

  // Finished history is a fair sample, but may be stale, so newer answers can raise its rate.
  finished = @answers.finished(place)
  if finished.settled < min_history { return worst_case }
  min(worst_case, max(finished.high_rate(margin), all.high_rate(margin)))
}

pub proof fn history_rate_rises(
  history: History,
  place: Place,
  waiting: Size,
  min_history: Size,
  narrow: Margin,
  wide: Margin,
) {
  require wide.is_as_wide_as(narrow)
  claim 0.0
    < history.rate(place, waiting, min_history, narrow)
    <= history.rate(place, waiting, min_history, wide)
  claim (history.rate(place, waiting, min_history, narrow) < 1.0)
    == (history.rate(place, waiting, min_history, wide) < 1.0)

  // The rate is made of these three by `min` and `max`, and each of them rises.
  tally_rate_rises(history.answers.all(place), narrow, wide, waiting)
  tally_rate_rises(history.answers.all(place), narrow, wide, 0)
  tally_rate_rises(history.answers.finished(place), narrow, wide, 0)
}
