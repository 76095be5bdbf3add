// What counts as an overflow, when it adds a level of caution, and how long it takes to wear off.
import overcommit { Adviser, Policy }
import ./hall { overflow, policy, start, taught, with_the_records }
import ./season { Season }

test "a full house isn't an overflow, and a run of claims past it is one" {
  var adviser = with_the_records(100)
  ids = List.filled_by(160, _ => adviser.promise("guest", 1, start))
  for id in ids[..100] { adviser.settle(id, :claimed, start) }
  expect adviser.caution() == 0
  for id in ids[100..102] { adviser.settle(id, :claimed, start) }
  expect adviser.caution() == 1

  for id in ids[..10] { adviser.release(id) }
  for id in ids[102..] { adviser.settle(id, :claimed, start) }
  expect adviser.caution() == 1
}

test "an overflow isn't ended by a promise that's recorded during it" {
  var adviser = with_the_records(100)
  adviser.settle(adviser.record("guest", 101, start), :claimed, start)
  adviser.settle(adviser.record("guest", 1, start), :claimed, start)
  expect adviser.caution() == 1
}

test "claims that come before an overflow has ended don't wear it off" {
  var adviser = with_the_records(100)
  ids = List.filled_by(200, _ => adviser.record("guest", 100, start))
  overflow(edit adviser)
  for id in ids {
    adviser.settle(id, :claimed, start)
    adviser.release_all()
  }

  expect adviser.caution() == 1
}

test "at a risk of 1%, a level wears off after 100 full houses in a row" {
  var adviser = with_the_records(100)
  for level in [1, 2] {
    overflow(edit adviser)
    for _ in 0..99 {
      adviser.settle(adviser.promise("guest", 100, start), :claimed, start)
      adviser.release_all()
    }

    expect adviser.caution() == level
  }

  adviser.settle(adviser.promise("guest", 100, start), :declined, start)
  expect adviser.caution() == 2
  adviser.settle(adviser.promise("guest", 100, start), :claimed, start)
  expect adviser.caution() == 1
}

test "a capacity that's lowered below the claims isn't an overflow until the next claim" {
  var season = Season.with_the_records()
  now = start + 24h
  ids = season.make_own(160)
  season.settle(ids[..90], :claimed, now)
  season.set_own_policy(Policy { ..policy, capacity: 80 })
  expect (season.adviser.risk(now), season.own_room(now), season.adviser.caution()) == (1.0, 0, 0)

  season.settle([ids[90]], :declined, now)
  expect season.adviser.caution() == 0
  season.settle([ids[91]], :claimed, now)
  expect season.adviser.caution() == 1
  expect season.saved_text == 2_896_887_266
}

test "after a change of policy, the next calm claim weighs the earlier ones by the new policy" {
  var season = Season([])
  season.claim_and_release(season.adviser.record("guest", 101, start))
  for _ in 0..60 {
    season.claim_and_release(season.adviser.promise("guest", 100, start))
  }

  expect season.adviser.caution() == 1

  season.set_own_policy(Policy { ..policy, max_risk: 0.02 })
  expect season.adviser.caution() == 1
  season.settle(season.make_own(1), :claimed, start)
  expect season.adviser.caution() == 0
  expect season.saved_text == 2_615_786_901
}

test "pools that were filled together add one level, which any pools can wear off" {
  var season = Season.with_the_records()
  for name in ["mon", "tue", "wed"] { season.open(name) }
  (mon, tue) = (season.make("mon", 160), season.make("tue", 160))
  season.settle(mon[..101], :claimed, start + 24h)
  expect (season.adviser.caution(), season.room("wed", start + 24h)) == (1, 152)
  season.settle(tue[..101], :claimed, start + 24h)
  expect season.adviser.caution() == 1

  now = start + 48h
  wed = season.make("wed", 152, start + 24h)
  season.settle(wed[..101], :claimed, now)
  expect season.adviser.caution() == 2

  for count in 1..=101 {
    capacity = if count % 2 == 1 { 10 } else { 50 }
    season.open("small", capacity)
    ids = season.adviser.promise_many_in("small", "member", 1, capacity, now)
    season.restart()
    season.settle(ids, :claimed, now)
    _ = season.close("small", now)
    if count != 100 {
      expect season.adviser.caution() == if count < 100 { 2 } else { 1 }
    }
  }
}

// Claims this many units in a pool, and releases them.
fn Season.claim_in(edit self, name: Str, size: Size) {
  @settle([@adviser.record_in(name, "crowd", size, start)], :claimed, start)
  @adviser.release_all_in(name)
}

test "ending a pool doesn't take its overflow back" {
  var season = Season.with_the_records()
  season.open("mon")
  season.claim_in("mon", 101)
  _ = if each(false, true) {
    season.close("mon", start)
  } else {
    season.adviser.call_off_pool("mon")
  }

  expect (season.adviser.caution(), season.own_room()) == (1, 152)
}

test "an overflow is under way in the adviser's own pool too, until the level returns to 0" {
  var season = Season([])
  ids = [101, 1].map(size => season.adviser.record("crowd", size, start))
  season.open("mon")
  season.claim_in("mon", 101)
  season.settle(ids[..1], :claimed, start)
  for _ in 0..2 * 100 {
    expect season.adviser.caution() == 1
    season.claim_in("mon", 100)
  }

  expect season.adviser.caution() == 0
  season.settle(ids[1..], :claimed, start)
  expect season.adviser.caution() == 1
}

test "one pool wears caution off at the very claim that a lone adviser would" {
  (capacity, max_risk) = (each(1, 7, 49, 100), each(0.01, 0.03, 0.1, 1.0 / 3.0))
  var lone = Adviser(Policy { ..policy, capacity, max_risk }), adviser = taught([])
  adviser.open_pool("mon", lone.policy)
  var size = capacity + 1
  loop {
    lone.settle(lone.record("crowd", size, start), :claimed, start)
    lone.release_all()
    adviser.settle(adviser.record_in("mon", "crowd", size, start), :claimed, start)
    adviser.release_all_in("mon")
    expect adviser.caution() == lone.caution()
    if lone.caution() == 0 { break }
    size = 1
  }
}
