test "steps don't grow with the number of answers, and don't depend on their order" {
  var rising = Tallies(), scattered = Tallies()
  for i in 0..1009 {
    rising.add(Outcome.all[i % 3], (1024 + i) * 1us, true)
    other = i * 400 % 1009
    scattered.add(Outcome.all[other % 3], (1024 + other) * 1us, true)
  }

  expect rising.steps.size == 64
  expect rising == scattered
}

test "the oddest ages have steps" {
  var tallies = Tallies()
  forever = Duration.from_ms(Int.max_value())
  tallies.add(:claimed, -forever, true)
  tallies.add(:lapsed, forever, true)
  expect [-forever, 0s, 1us, forever].map(age => tallies.all(tallies.place_at(age)).settled)
    == [1, 1, 1, 0]
  expect tallies.all_in(0).settled == 2
}

// No rate shows the declines and lapses at age 0, so this looks at the tallies themselves.
test "each answer is counted once, even at age 0" (answers: List<(Outcome, i8, Bool)>) {
  var tallies = Tallies()
  for (outcome, micros, is_finished) in answers { tallies.add(outcome, micros * 1us, is_finished) }

  claimed = answers.count(answer => answer.0 == :claimed)
  expect tallies.all_in(0) == Tally { settled: answers.size, claimed, most_claimed: claimed }
  expect tallies.finished_in(0).settled == answers.count(answer => answer.2)
}
