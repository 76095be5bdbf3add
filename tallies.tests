test "steps don't grow with the number of answers, and don't depend on their order" {
  var rising = Tallies(), scattered = Tallies()
  for i in 0..1009 {
    rising.add(Outcome.all[i % 3], (1024 + i) * 1us, true)
    other = i * 400 % 1009
    scattered.add(Outcome.all[other % 3], (1024 + other) * 1us, true)
  }

  expect rising.steps.size == 64
  expect rising == scattered
}

test "the oddest ages have steps" {
  var tallies = Tallies()
  forever = Duration.from_ms(Int.max_value())
  tallies.add(:claimed, -forever, true)
  tallies.add(:lapsed, forever, true)
  expect [-forever, 0s, 1us, forever].map(age => tallies.all(tallies.place_at(age)).settled)
    == [1, 1, 1, 0]
  expect tallies.all_in(0).settled == 2
}

// No rate shows the declines and lapses at age 0, so this looks at the tallies themselves.
test "each answer is counted once, even at age 0" (answers: List<(Outcome, i8, Bool)>) {
  var tallies = Tallies()
  for (outcome, micros, is_finished) in answers { tallies.add(outcome, micros * 1us, is_finished) }

  claimed = answers.count(answer => answer.0 == :claimed)
  expect tallies.all_in(0) == Tally { settled: answers.size, claimed, most_claimed: claimed }
  expect tallies.finished_in(0).settled == answers.count(answer => answer.2)
}

type Few = Int where 0 <= it <= 20

// Sixteen of these ages share a thirty-second of a doubling. Others are around 0.
data Told { outcome: Outcome, offset: Few, is_early: Bool, is_finished: Bool }

fn Told.age(self) -> Duration {
  (if @is_early { @offset - 2 } else { 1024 + 2 * @offset }) * 1us
}

fn tallies_of(answers: [Told]) -> Tallies {
  var tallies = Tallies()
  for answer in answers {
    tallies.add(answer.outcome, answer.age(), answer.is_finished)
  }

  tallies
}

test "a sum of tallies is the tallies of all their answers" (mine: List<Told>, theirs: List<Told>) {
  expect tallies_of(mine).plus(tallies_of(theirs)) == tallies_of(mine + theirs)
}

// The tallies of the finished answers alone, without the ends that only the others needed.
fn Tallies.only_finished(self) -> Tallies {
  var kept = Tallies()
  for at, step in @steps {
    if step.finished != @finished_in(at + 1) { kept.add_step(Step { ..step, all: step.finished }) }
  }

  kept
}

// Ages with the same places are one cohort, and the cohorts decide how a risk is rounded.
test "places show what the whole sum does, and tell just the same ages apart" (
  mine: List<Told>,
  theirs: List<Told>,
) {
  (own, shared) = (tallies_of(mine), tallies_of(theirs))
  sum = shared.only_finished().plus(own)
  var by_place = Map<Place, Places>(), by_places = Map<Places, Place>()
  for micros in -2..1100 {
    (place, places) = (sum.place_at(micros * 1us), own.places_at(shared, micros * 1us))
    records = shared.finished(places.shared)
    expect own.all(places.local).plus(records) == sum.all(place)
    expect own.finished(places.local).plus(records) == sum.finished(place)
    expect by_place.get_or_insert(place, places) == places
    expect by_places.get_or_insert(places, place) == place
  }
}

test "the finished tallies are those of the finished answers, unless others came close to them" (
  answers: List<Told>,
) {
  finished = answers.filter(answer => answer.is_finished)
  alone = tallies_of(finished)
  kept = tallies_of(answers).only_finished()
  for micros in 0..1100 {
    age = micros * 1us
    (tally, exact) = (kept.all(kept.place_at(age)), alone.all(alone.place_at(age)))
    expect tally.settled <= exact.settled and tally.most_claimed >= exact.most_claimed
    expect tally.settled - tally.claimed <= exact.settled - exact.claimed
    if not finished.any(answer => answer.age() != age and (answer.age() - age).abs() * 30 < age) {
      expect tally == exact
    }
  }

  expect tallies_of(finished + answers.filter(answer => answer.is_early)).only_finished()
    == tallies_of(finished + finished.filter(answer => answer.is_early))
}
