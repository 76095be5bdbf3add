// Adds up two sets of tallies, as when a closed pool's answers are shared.

part of tallies

// The tallies that adding the other's answers to these, one at a time, would lead to.
pub fn Tallies.plus(self, other: Tallies) -> Tallies {
  claim every age: Duration {
    result.at_age(age).stands_for(@at_age(age).plus(other.at_age(age)), age)
  }

  claim every age: Duration {
    result.finished_at(age).stands_for(@finished_at(age).plus(other.finished_at(age)), age)
  }

  var sum = Tallies(), mine = 0, theirs = 0
  while mine < @steps.size or theirs < other.steps.size {
    invariant if sum.steps.last() is some(last) {
      @is_split_by(last.until, mine) and other.is_split_by(last.until, theirs)
    } else {
      mine == 0 and theirs == 0
    }

    invariant every age: Duration {
      if sum.reaches(age) {
        sum.at_age(age).stands_for(@at_age(age).plus(other.at_age(age)), age)
      }
    }

    invariant every age: Duration {
      if sum.reaches(age) {
        sum.finished_at(age).stands_for(@finished_at(age).plus(other.finished_at(age)), age)
      }
    }

    until = min(@end_of(mine), other.end_of(theirs))

    // The new step's ages are all in one step of each.
    prove every age: Duration {
      if not sum.reaches(age) and age.micros() < until {
        @step_at(age) == mine and other.step_at(age) == theirs
      }
    }

    sum.add_step_and_join(Step {
      until,
      all: @all_in(mine).plus(other.all_in(theirs)),
      finished: @finished_in(mine).plus(other.finished_in(theirs)),
    })

    if @steps.get(mine)?.until == until { mine += 1 }
    if other.steps.get(theirs)?.until == until { theirs += 1 }
  }

  sum
}

// Past the last step, the tallies are empty for good.
fn Tallies.end_of(self, at: Size) -> Micros { @steps.get(at)?.until else Int.max_value() }

spec fn Tallies.is_split_by(self, until: Int, at: Int) -> Bool {
  (at == 0 or @steps.get(at - 1) is some(before) and before.until <= until)
    and if @steps.get(at) is some(after) { until <= after.until }
}

// Whether this age has a step.
spec fn Tallies.reaches(self, age: Duration) -> Bool {
  @steps.last() is some(last) and age.micros() < last.until
}

spec fn Tallies.can_end_with(self, step: Step) -> Bool {
  step.all.claimed <= step.all.most_claimed
    and step.finished.claimed <= step.finished.most_claimed
    and step.finished.is_within(step.all)
    and if @steps.last() is some(last) {
      last.until <= step.until
        and step.all.is_within(last.all)
        and step.finished.is_within(last.finished)
    }
}

// Adds a step for the ages after those that have one.
fn Tallies.add_step(edit self, step: Step) {
  proved require @can_end_with(step)
  claim @steps == old @steps + [step]
  claim every age: Duration {
    if (old self).reaches(age) {
      @at_age(age) == (old self).at_age(age) and @finished_at(age) == (old self).finished_at(age)
    } else if @reaches(age) {
      @at_age(age) == step.all.evidence() and @finished_at(age) == step.finished.evidence()
    }
  }

  @steps.push(step)
}

// The same, but joins it to the one before if together they'd be narrow.
fn Tallies.add_step_and_join(edit self, step: Step) {
  proved require @can_end_with(step)
  claim @steps.last() is some(last)
    and last.until == step.until
    and step.all.is_within(last.all)
    and step.finished.is_within(last.finished)
  claim every age: Duration {
    if (old self).reaches(age) {
      @at_age(age).stands_for((old self).at_age(age), age)
        and @finished_at(age).stands_for((old self).finished_at(age), age)
    } else if @reaches(age) {
      @at_age(age).stands_for(step.all.evidence(), age)
        and @finished_at(age).stands_for(step.finished.evidence(), age)
    }
  }

  @add_step(step)
  if @steps.size >= 3 { @join_if_close(@steps.size - 2) }
}
