// Learns one class's claim rate at each age: of the promises that stayed open that long, how many
// were claimed in the end.

import json { Json }
import ./margin { Margin }
import ./promises { Outcome }

// Ages are grouped in bands, eight to each doubling, so that seconds and months are both told apart
// to within an eighth, with nothing to configure.
pub fn age_band(age: Duration) -> Size {
  // A wall clock can be set back, which makes a promise seem to come from the future.
  ms = max(age.ms(), 0)
  shift = max(60 - ms.leading_zeros(), 0)
  8 * shift + (ms >> shift)
}

data Tally { settled: Size = 0, claimed: Size = 0 } where claimed <= settled

// Each list has a tally for each age band, of the promises that were settled in it or a later one.
pub type History {
  all: List<Tally> = [],
  // The same, as it was when the class last had nothing open.
  finished: List<Tally> = [],
  pub readonly open: Size = 0,
}

pub History is Json

pub fn History.new() -> History { History {} }

pub fn History.add_open(edit self) { @open += 1 }

pub fn History.settle(edit self, outcome: Outcome, age: Duration) {
  require @open > 0

  count_outcome(edit @all, outcome, age)
  @open -= 1
  if @open == 0 { @finished = @all }
}

// Adds a promise from the past, which was never open here.
pub fn History.learn(edit self, outcome: Outcome, age: Duration) {
  count_outcome(edit @all, outcome, age)
  count_outcome(edit @finished, outcome, age)
}

fn count_outcome(edit tallies: List<Tally>, outcome: Outcome, age: Duration) {
  last = age_band(age)
  tallies.grow_to(last + 1, Tally {})
  for edit tally in tallies[..last + 1] {
    tally.settled += 1
    if outcome is :claimed { tally.claimed += 1 }
  }
}

fn tally_at(tallies: [Tally], band: Size) -> Tally { tallies.get(band) else Tally {} }

// Counts the settled promises that reached this band.
pub fn History.settled(self, band: Size) -> Size { tally_at(@all, band).settled }

// Returns the rate to assume for a promise in this band. `waiting` has the number of open promises
// in each band or a later one, as far as the oldest.
pub fn History.rate(self, band: Size, waiting: [Size], min_history: Size, margin: Margin) -> F64 {
  if @settled(band) < min_history { return 1.0 }
  entering = @rate_on_entry(band, waiting, min_history, margin)

  // The promise may already have outlasted this band's declines, so the next band has a say.
  if @settled(band + 1) >= min_history {
    return max(entering, @rate_on_entry(band + 1, waiting, min_history, margin))
  }

  // Only finished history can show that few promises get any older than this.
  if tally_at(@finished, band).settled >= min_history { entering } else { 1.0 }
}

// The first answers to arrive aren't a fair sample. People often decline at once and claim at the
// last minute, so that a rate taken from early answers alone would be near 0.
fn History.rate_on_entry(
  self,
  band: Size,
  waiting: [Size],
  min_history: Size,
  margin: Margin,
) -> F64 {
  all = tally_at(@all, band)
  unknown = waiting.get(band) else 0

  // This is safe whatever the open promises do, but it's high when there are many of them.
  worst_case = margin.high_rate(all.claimed + unknown, all.settled + unknown)

  // Finished history is a fair sample, but may be stale, so newer answers can raise its rate.
  finished = tally_at(@finished, band)
  if finished.settled < min_history { return worst_case }
  usual = margin.high_rate(finished.claimed, finished.settled)
  min(worst_case, max(usual, margin.high_rate(all.claimed, all.settled)))
}
