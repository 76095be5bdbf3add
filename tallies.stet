// Counts one class's answers by age: of the promises that lasted longer than some age, how many
// were claimed in the end. Where it's unsure whether one lasted longer, it errs toward more claims.

part tallies/sum, tallies/places, old_saves/tallies

import json { Json }
import ./evidence { Evidence, outlasts }
import ./margin { Margin, clustering_raises_rates, roundings_add_up, share, share_rises }
import ./old_saves { BandTally }
import ./promises { Outcome }

// The promises that were settled after some range of ages. `settled` and `claimed` count those that
// outlasted the whole range, and `most_claimed` also counts the claims that came inside it.
pub data Tally { settled: Size = 0, claimed: Size = 0, most_claimed: Size = 0 }
  where claimed <= settled

// Whether this could count some of the promises that the other does, and no more.
fn Tally.is_within(self, other: Tally) -> Bool {
  @claimed <= other.claimed
    and @most_claimed <= other.most_claimed
    and @settled - @claimed <= other.settled - other.claimed
}

// The rate of these two together with its margin, if this many more were claimed too.
pub fn Tally.high_rate(self, other: Tally, margin: Margin, more_claimed: Size = 0) -> F64 {
  spec both = @evidence().plus(other.evidence())
  claim if margin.is_in_range() { both.share() - 2e-13 <= result <= 1.0 }

  claims = @most_claimed + other.most_claimed + more_claimed
  others = @settled - @claimed + other.settled - other.claimed
  proof share_rises(both.claims, others, claims, others)
  rate = margin.high_rate(claims, claims + others)
  proof roundings_add_up(both.share(), share(claims, others), rate)
  rate
}

pub proof fn tally_rate_rises(
  tally: Tally,
  other: Tally,
  narrow: Margin,
  wide: Margin,
  more_claimed: Size,
) {
  require wide.is_as_wide_as(narrow)
  claim 0.0
    < tally.high_rate(other, narrow, more_claimed)
    <= tally.high_rate(other, wide, more_claimed)
  claim (tally.high_rate(other, narrow, more_claimed) < 1.0)
    == (tally.high_rate(other, wide, more_claimed) < 1.0)

  spec both = tally.evidence().plus(other.evidence())
  spec claims = both.claims + more_claimed
  clustering_raises_rates(narrow, wide, claims, claims + both.others)
}

fn Tally.add(edit self, outcome: Outcome) {
  @settled += 1
  if outcome is :claimed {
    @claimed += 1
    @most_claimed += 1
  }
}

fn Tally.plus(self, other: Tally) -> Tally {
  Tally {
    settled: @settled + other.settled,
    claimed: @claimed + other.claimed,
    most_claimed: @most_claimed + other.most_claimed,
  }
}

// Makes this tally hold for the ages of the one before it too.
pub fn Tally.widened(self, younger: Tally) -> Tally {
  Tally { ..self, most_claimed: max(@most_claimed, younger.most_claimed) }
}

pub spec fn Tally.evidence(self) -> Evidence {
  Evidence { settled: @settled, claims: @most_claimed, others: @settled - @claimed }
}

// An age, in microseconds.
pub type Micros = Int where it >= 0

// The tallies for the ages from the end of the step before, up to but not including `until`.
// `finished` leaves out what has been settled since the class last had nothing open.
pub data Step { until: Micros, all: Tally = Tally {}, finished: Tally = Tally {} }

// A step ends at the age of each answer. So that they don't grow without limit, only the first and
// last ends in each thirty-second of a doubling are kept.
pub type Tallies { steps: List<Step> = [] }
  claim every at in 1..@steps.size { @steps[at - 1].until <= @steps[at].until }
  claim every step in @steps {
    step.all.claimed <= step.all.most_claimed
      and step.finished.claimed <= step.finished.most_claimed
  }
  // What has finished is part of the whole.
  claim every step in @steps { step.finished.is_within(step.all) }
  // Tallies never rise with age.
  claim every at in 1..@steps.size {
    @steps[at].all.is_within(@steps[at - 1].all)
      and @steps[at].finished.is_within(@steps[at - 1].finished)
  }

pub Tallies is Json

pub fn Tallies.new() -> Tallies { Tallies {} }

// Where a promise's age is among the steps. These differ if answers came at exactly that age: its
// own step leaves them out, and the step that it was in a microsecond before still has them.
pub data Place { step: Size, step_before: Size }

fn Tallies.place_at(self, age: Duration) -> Place {
  claim result.step == @step_at(max(age, 0s)) and result.step_before == @step_at(max(age, 0s) - 1us)

  // A clock that's set back makes a promise new again.
  reached = max(age, 0s)
  step = @step_at(reached)

  // This runs for every open promise, so only a tie pays for a second search.
  is_tie = step > 0 and @steps[step - 1].until == reached.micros()
  Place { step, step_before: if is_tie { @step_at(reached - 1us) } else { step } }
}

// Returns the position of the step that this age is in. That's 0 for an age below 0.
fn Tallies.step_at(self, age: Duration) -> Size {
  claim result <= @steps.size
  claim every at, step in @steps { (at < result) == (step.until <= age.micros()) }

  @steps.partition_point(step => step.until <= age.micros())
}

pub spec fn Tallies.is_blank(self) -> Bool { @steps.is_empty() }

// What the tallies show of the answers that outlasted this age.
pub spec fn Tallies.at_age(self, age: Duration) -> Evidence { @all_in(@step_at(age)).evidence() }

// The same, of the answers that have finished.
pub spec fn Tallies.finished_at(self, age: Duration) -> Evidence {
  @finished_in(@step_at(age)).evidence()
}

// The tally that a promise is judged by. Claims that came at exactly its age are still to come, but
// aren't history, and declines and lapses that did are past.
pub fn Tallies.all(self, place: Place) -> Tally {
  Tally { ..@all_in(place.step), most_claimed: @all_in(place.step_before).most_claimed }
}

// The same, of the answers that have finished.
pub fn Tallies.finished(self, place: Place) -> Tally {
  Tally { ..@finished_in(place.step), most_claimed: @finished_in(place.step_before).most_claimed }
}

fn Tallies.all_in(self, at: Size) -> Tally { @steps.get(at)?.all else Tally {} }

fn Tallies.finished_in(self, at: Size) -> Tally { @steps.get(at)?.finished else Tally {} }

pub fn Tallies.add(edit self, outcome: Outcome, age: Duration, is_finished: Bool) {
  // An answer never counts as history, or as unclaimed, for a promise that it didn't outlast. A
  // claim counts for every promise that it did.
  claim every other: Duration {
    @at_age(other).is_as_wary_as((old self).at_age(other).counting(outcome, outlasts(age, other)))
  }

  // Each answer is counted exactly once, and it's known exactly which came after age 0.
  claim @at_age(-1us) == (old self).at_age(-1us).counting(outcome, true)
  claim @at_age(0s) == (old self).at_age(0s).counting(outcome, age > 0s)

  // The same goes for the finished answers, if it's one.
  claim every other: Duration {
    @finished_at(other).stands_for(
      (old self).finished_at(other).counting(outcome, is_finished and outlasts(age, other)),
      other,
    )
  }

  at = @end_step_at(max(age.micros(), 0))
  @count_up_to(at, outcome, is_finished)
  for middle in reverse max(at - 1, 1)..at + 2 { @join_if_close(middle) }
}

// Returns the position of the step that ends at this age, and splits one in two if none does.
fn Tallies.end_step_at(edit self, until: Micros) -> Size {
  claim result < @steps.size and @steps[result].until == until
  claim every age: Duration { @at_age(age) == (old self).at_age(age) }
  claim every age: Duration { @finished_at(age) == (old self).finished_at(age) }

  at = @steps.partition_point(step => step.until < until)
  if @steps.get(at)?.until != until {
    @steps.insert(at, Step { until, all: @all_in(at), finished: @finished_in(at) })
  }

  at
}

// Counts an answer in this step and all the younger ones.
fn Tallies.count_up_to(edit self, last: Size, outcome: Outcome, is_finished: Bool) {
  require last < @steps.size
  claim every age: Duration {
    @at_age(age) == (old self).at_age(age).counting(outcome, age.micros() < old @steps[last].until)
  }

  claim every age: Duration {
    @finished_at(age) == (old self).finished_at(age)
      .counting(outcome, is_finished and age.micros() < old @steps[last].until)
  }

  for edit step in @steps[..last + 1] {
    step.all.add(outcome)
    if is_finished { step.finished.add(outcome) }
  }
}

// Joins this step to the next, if together they'd be narrow.
fn Tallies.join_if_close(edit self, at: Size) {
  require at >= 1
  claim @at_age(-1us) == (old self).at_age(-1us) and @at_age(0s) == (old self).at_age(0s)
  claim every age: Duration { @at_age(age).is_as_wary_as((old self).at_age(age)) }
  claim every age: Duration {
    @finished_at(age).stands_for((old self).finished_at(age), age)
  }

  if at + 1 >= @steps.size or not are_close(@steps[at - 1].until, @steps[at + 1].until) { return }
  younger = @steps.remove(at)
  edit step = @steps[at]
  step.all = step.all.widened(younger.all)
  step.finished = step.finished.widened(younger.finished)
}

// Whether their top six bits are the same, which puts them less than a thirty-second apart.
fn are_close(younger: Micros, older: Micros) -> Bool {
  shift = max(58 - younger.leading_zeros(), 0)
  younger >> shift == older >> shift
}

pub fn Tallies.finish(edit self) {
  claim every age: Duration { @at_age(age) == (old self).at_age(age) }
  claim every age: Duration { @finished_at(age) == @at_age(age) }

  for edit step in @steps { step.finished = step.all }
}
