// Learns one class's claim rate at each age: of the promises that stayed open longer, how many were
// claimed in the end.

import json { Json }
import ./margin { Margin }
import ./promises { Outcome }
import ./tallies { BandTally, Evidence, Tallies, are_sound_bands, tally_rate_rises }

// Open promises are counted in bands of age, eight to each doubling, so that seconds and months are
// both told apart to within an eighth, with nothing to configure.
pub fn age_band(age: Duration) -> Size {
  // A wall clock can be set back, which makes a promise seem to come from the future.
  ms = max(age.ms(), 0)
  shift = max(60 - ms.leading_zeros(), 0)
  8 * shift + (ms >> shift)
}

pub type History { answers: Tallies, pub readonly open: Size }

pub History is Json {
  version = 2
  fn upgrade(take old: HistoryV1) -> History {
    History { answers: Tallies.of_bands(old.all, old.finished), open: old.open }
  }
}

type HistoryV1 { all: List<BandTally> = [], finished: List<BandTally> = [], open: Size = 0 }
  claim are_sound_bands(@all, @finished)

pub HistoryV1 is Json

pub fn History.new() -> History { History { answers: Tallies(), open: 0 } }

pub spec fn History.at_age(self, age: Duration) -> Evidence { @answers.at_age(age) }

pub spec fn History.at_step(self, step: Size) -> Evidence { @answers.all(step).evidence() }

pub spec fn History.is_blank(self) -> Bool { @answers.is_blank() }

pub spec fn History.has_answers_of(self, other: History) -> Bool {
  identical(@answers, other.answers)
}

pub fn History.add_open(edit self) { @open += 1 }

pub fn History.settle(edit self, outcome: Outcome, age: Duration) {
  require @open > 0

  @answers.add(outcome, age, is_finished: false)
  @open -= 1
  if @open == 0 { @answers.finish() }
}

// Adds a promise from the past, which was never open here.
pub fn History.learn(edit self, outcome: Outcome, age: Duration) {
  @answers.add(outcome, age, is_finished: true)
}

// Promises whose ages are in the same step are judged by the same answers.
pub fn History.step_at(self, age: Duration) -> Size { @answers.step_at(age) }

// Counts the settled promises that outlasted this step.
pub fn History.settled(self, step: Size) -> Size { @answers.all(step).settled }

// Returns the rate to assume for a promise in this step, while `waiting` open ones are about as old
// or older.
//
// The first answers to arrive aren't a fair sample. People often decline at once and claim at the
// last minute, so that a rate taken from early answers alone would be near 0.
pub fn History.rate(self, step: Size, waiting: Size, min_history: Size, margin: Margin) -> F64 {
  claim if margin.is_in_range() { @at_step(step).share() - 2e-13 <= result <= 1.0 }

  all = @answers.all(step)
  if all.settled < min_history { return 1.0 }

  // This is safe whatever the open promises do, but it's high when there are many of them.
  worst_case = all.high_rate(margin, more_claimed: waiting)

  // Finished history is a fair sample, but may be stale, so newer answers can raise its rate.
  finished = @answers.finished(step)
  if finished.settled >= min_history {
    return min(worst_case, max(finished.high_rate(margin), all.high_rate(margin)))
  }

  // Only finished history can show that nearly all promises are settled at age 0.
  if @settled(@step_at(1us)) >= min_history { worst_case } else { 1.0 }
}

pub proof fn history_rate_rises(
  history: History,
  step: Size,
  waiting: Size,
  min_history: Size,
  narrow: Margin,
  wide: Margin,
) {
  require wide.is_as_wide_as(narrow)
  claim 0.0
    < history.rate(step, waiting, min_history, narrow)
    <= history.rate(step, waiting, min_history, wide)
  claim (history.rate(step, waiting, min_history, narrow) < 1.0)
    == (history.rate(step, waiting, min_history, wide) < 1.0)

  // The rate is made of these three by `min` and `max`, and each of them rises.
  tally_rate_rises(history.answers.all(step), narrow, wide, waiting)
  tally_rate_rises(history.answers.all(step), narrow, wide, 0)
  tally_rate_rises(history.answers.finished(step), narrow, wide, 0)
}
