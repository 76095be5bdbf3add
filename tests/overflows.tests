// What counts as an overflow, when it adds a level of caution, and how long it takes to wear off.
import overcommit { Policy }
import ./season { Season, policy, start }

test "a capacity that's lowered below the claims isn't an overflow until the next claim" {
  var season = Season.with_the_records()
  now = start + 24h
  ids = season.make_own(160)
  season.settle(ids[..90], :claimed, now)
  season.set_own_policy(Policy { ..policy, capacity: 80 })
  expect (season.adviser.risk(now), season.own_room(now), season.adviser.caution()) == (1.0, 0, 0)

  season.settle([ids[90]], :declined, now)
  expect season.adviser.caution() == 0
  season.settle([ids[91]], :claimed, now)
  expect season.adviser.caution() == 1
  expect season.saved_text == 2_896_887_266
}

test "after a change of policy, the next calm claim weighs the earlier ones by the new policy" {
  var season = Season([])
  season.claim_and_release(season.adviser.record("guest", 101, start))
  for _ in 0..60 {
    season.claim_and_release(season.adviser.promise("guest", 100, start))
  }

  expect season.adviser.caution() == 1

  season.set_own_policy(Policy { ..policy, max_risk: 0.02 })
  expect season.adviser.caution() == 1
  season.settle(season.make_own(1), :claimed, start)
  expect season.adviser.caution() == 0
  expect season.saved_text == 2_615_786_901
}
