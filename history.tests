// With no margin, a rate is the plain fraction.
fn History.plain_rate(self, age: Duration, waiting: Size = 0) -> F64 {
  margin = Margin { deviations: 0.0, clustering: 0.0 }
  @rate(History(), @places_at(History(), age), waiting, 30, margin).round_to(9)
}

fn History.learn_many(edit self, count: Size, outcome: Outcome, age: Duration) {
  for _ in 0..count { @learn(outcome, age) }
}

fn History.answer(edit self, made: Size, answered: Size, outcome: Outcome) {
  for _ in 0..made { @add_open() }
  for _ in 0..answered { @settle(outcome, 1m) }
}

test "bands rise with age, and are at most an eighth wide" (ms: u32) {
  age = Duration.from_ms(ms)
  expect 0 <= age_band(age + 1ms) - age_band(age) <= 1
  expect age_band(age) < age_band(age + age / 8 + 1ms)
}

test "the oddest ages have bands" {
  expect age_band(-1h) == 0
  expect age_band(Duration.from_ms(Int.max_value())) < 400
}

test "everything is claimed until there's enough history" {
  var history = History()
  history.learn_many(29, :declined, 1h)
  expect history.plain_rate(0s) == 1.0
  history.learn(:lapsed, 1h)
  expect history.plain_rate(0s) == 0.0
}

test "a promise is judged by those that lasted longer" {
  var history = History()
  history.learn_many(50, :claimed, 1m)
  history.learn_many(10, :claimed, 5h)
  history.learn_many(40, :lapsed, 24h)
  expect history.plain_rate(0s) == 0.6
  expect history.plain_rate(1h) == 0.2
  expect history.plain_rate(24h - 1us) == 0.0
  expect history.plain_rate(24h) == 1.0
  expect history.plain_rate(48h) == 1.0
}

test "early declines don't speak for those who haven't answered" {
  var history = History()
  history.answer(1000, 100, :declined)
  expect history.plain_rate(0s, 900) == 0.9
}

test "finished history isn't lowered by early declines, and is raised by early claims" {
  var history = History()
  history.answer(100, 50, :declined)
  history.answer(0, 50, :claimed)
  expect history.plain_rate(0s, 1000) == 0.5

  var declining = copy history
  declining.answer(1000, 100, :declined)
  expect declining.plain_rate(0s, 900) == 0.5

  history.answer(1000, 100, :claimed)
  expect history.plain_rate(0s, 900) == 0.75
}

test "a promise that's never settled doesn't stop the learning" {
  var history = History()
  history.learn_many(99, :claimed, 1m)
  history.answer(901, 900, :declined)
  expect history.plain_rate(0s, 1) == 0.1
}

test "early declines say nothing of what happens after them" {
  var history = History()
  history.answer(1000, 100, :declined)
  expect history.plain_rate(1m, 900) == 1.0
}

test "declines that came at once say nothing of those who are left, even when a round has finished" {
  var history = History()
  for _ in 0..1000 { history.add_open() }
  for _ in 0..100 { history.settle(:declined, 0s) }
  expect history.plain_rate(0s, 900) == 1.0

  for _ in 0..900 { history.settle(:claimed, 1h) }
  expect history.plain_rate(0s) == 1.0
  expect history.plain_rate(1us) == 1.0
}
