// Makes today's tallies from what versions 1 and 2 saved. old_saves.stet lists the versions.

part of tallies

// Whether these never rise with age, and what has finished is part of the whole.
pub fn are_sound_bands(all: [BandTally], finished: [BandTally]) -> Bool {
  every band in 0..max(all.size, finished.size) {
    from_band(finished, band).is_within(from_band(all, band))
      and from_band(all, band + 1).is_within(from_band(all, band))
      and from_band(finished, band + 1).is_within(from_band(finished, band))
  }
}

// Each of version 1's bands becomes a step, since its answers may have come at any age in it.
pub fn Tallies.of_bands(all: [BandTally], finished: [BandTally]) -> Tallies {
  proved require are_sound_bands(all, finished)
  claim not result.has_step_to_0()

  var steps: List<Step> = [
    Step { until: 1, all: from_band(all, 0), finished: from_band(finished, 0) },
  ]
  var end = 0s, width = 1ms
  for band in 0..all.size {
    invariant width > 0s and end >= 0s
    invariant steps.size == band + 1
      and steps[band].until <= max(end.micros(), 1)
      and from_band(all, band).is_within(steps[band].all)
      and from_band(finished, band).is_within(steps[band].finished)

    if band >= 16 and band % 8 == 0 { width *= 2 }
    end += width
    steps.push(Step {
      until: end.micros(),
      all: from_band(all, band + 1).widened(from_band(all, band)),
      finished: from_band(finished, band + 1).widened(from_band(finished, band)),
    })
  }

  Tallies { steps }
}

fn from_band(tallies: [BandTally], band: Int) -> Tally {
  tally = tallies.get(band) else return Tally {}
  Tally { settled: tally.settled, claimed: tally.claimed, most_claimed: tally.claimed }
}

// Version 2 kept the answers at age 0 with those at a microsecond, so no step ended at 0.
pub fn Tallies.has_step_to_0(self) -> Bool { @steps.first()?.until == 0 }

// Splits the step that those answers shared. They may have come at either age, so their claims
// count at both, and their declines and lapses at neither.
pub fn Tallies.with_age_0_apart(self) -> Tallies {
  claim never panics

  shared_steps = @step_at(1us)
  if shared_steps == 0 { return self }

  first = Step { until: 0, all: @all_in(0), finished: @finished_in(0) }
  second = Step {
    until: 1,
    all: @all_in(shared_steps).widened(first.all),
    finished: @finished_in(shared_steps).widened(first.finished),
  }

  var steps: List<Step> = [first, second]
  steps.extend(@steps[shared_steps..])
  Tallies { steps }
}

// Whether it has counted any answer, which a step alone doesn't show.
pub fn Tallies.has_any(self) -> Bool { @all_in(0) != Tally {} }
