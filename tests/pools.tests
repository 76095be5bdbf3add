// Events that are on sale together. Each of the ticket's cases is run straight through, and again
// with the adviser saved and restored after each step.
import json
import overcommit { Adviser, Policy, PoolAlreadyOpen, PoolNotOpen, PromiseId }
import ./hall { taught }
import ./season { Season, policy, start }

test "each pool has its own limits, and all of them have the records" {
  var season = Season.with_the_records()
  season.open("mon")
  season.open("tue", 50)
  expect (season.room("mon"), season.room("tue")) == (160, 75)

  _ = season.make("mon", 160)
  expect (season.room("mon"), season.room("tue"), season.own_room()) == (0, 75, 160)
  expect season.adviser.open_pool("mon", policy) fails PoolAlreadyOpen { name: "mon" }
  expect season.adviser.promise_in("Mon", "guest", 1, start) fails PoolNotOpen { name: "Mon" }
}

test "a pool's answers are shared when it's closed, and its name is free again" {
  var season = Season([])
  now = start + 24h
  season.open("mon")
  season.open("tue")
  ids = season.make("mon", 100)
  season.settle(ids[..60], :claimed, now)
  expect season.room("tue", now) == 100

  expect season.close("mon", now) == ids[60..]
  expect (season.room("tue", now), season.own_room(now)) == (125, 125)
  expect season.adviser.settle(ids[60], :claimed, now) fails :already_settled
  expect season.adviser.release(ids[0]) fails overcommit.NothingToRelease {}

  season.open("mon")
  expect (season.adviser.promised_in("mon"), season.room("mon", now)) == (0, 125)
}

test "a pool that's called off teaches nothing" {
  var season = Season.with_the_records()
  season.open("mon")
  season.open("tue")
  ids = season.make("mon", 160)
  season.settle(ids[..100], :declined, start + 1h)
  expect season.adviser.call_off_pool("mon") == ids[100..]
  season.restart()
  expect ids.all(id => season.adviser.is_settled(id))
  expect season.room("tue", start + 1h) == 160
}

test "an open pool learns from its own answers and the records together" {
  var season = Season([(10, :claimed, 24h), (10, :lapsed, 24h)])
  now = start + 24h
  season.open("mon")
  season.open("tue")
  ids = season.make("mon", 20)
  season.settle(ids[..10], :claimed, now)
  season.settle(ids[10..], :lapsed, now)
  season.adviser.release_all_in("mon")
  season.restart()
  expect (season.room("mon", now), season.room("tue", now)) == (131, 100)

  expect season.close("mon", now).is_empty()
  expect season.room("tue", now) == 131
}

test "pools are listed in the order that they were opened" {
  var season = Season([])
  for name in ["mon", "wed", "", "tue", "sun"] { season.open(name) }
  _ = season.close("mon", start)
  _ = season.adviser.call_off_pool("wed")
  season.open("mon")
  expect season.adviser.pool_names() == ["", "tue", "sun", "mon"]
}

test "ended pools don't pile up in a saved adviser" {
  var adviser = taught([]), sizes = List<Size>()
  for i in 0..900 {
    name = "event {i}"
    adviser.open_pool(name, policy)
    ids = adviser.promise_many_in(name, "guest", 1, 2, start)
    adviser.settle(ids[0], :claimed, start + 1h)
    _ = if i % 2 == 0 { adviser.close_pool(name, start + 24h) } else { adviser.call_off_pool(name) }
    sizes.push(json.encode(adviser).size)
  }

  // Only the digits of its counts grow.
  expect sizes[899] < sizes[0] + 50
}

test "early declines in many pools speak for no other" {
  var season = Season([]), ids = List<PromiseId>()
  for i in 0..40 {
    season.open("event {i}")
    ids += season.make("event {i}", 1)
  }

  season.settle(ids, :declined, start + 1h)
  season.open("one more")
  expect (season.room("one more", start + 1h), season.own_room(start + 1h)) == (100, 100)
}

test "the adviser's own answers are shared once it has nothing of their class open" {
  var season = Season([])
  season.open("tue")
  ids = season.adviser.promise_many("guest", 1, 100, start)
  season.restart()
  season.settle(ids[..60], :claimed, start + 24h)
  season.settle(ids[60..99], :lapsed, start + 24h)
  expect season.room("tue", start + 24h) == 100

  season.settle(ids[99..], :lapsed, start + 24h)
  expect season.room("tue", start + 24h) == 125
}

test "a name that's in use, or that isn't open, changes nothing" {
  var adviser = taught([])
  adviser.open_pool("mon", policy)
  _ = adviser.promise_in("mon", "guest", 1, start)
  before = adviser
  name = each("", "Mon", "mon ")
  expect adviser.open_pool("mon", Policy { ..policy, capacity: 1 }) fails PoolAlreadyOpen { .. }
  expect adviser.close_pool(name, start) fails PoolNotOpen { .. }
  expect adviser.call_off_pool(name) fails PoolNotOpen { .. }
  expect adviser.set_policy_in(name, policy) fails PoolNotOpen { .. }
  expect adviser.promise_in(name, "guest", 1, start) fails PoolNotOpen { .. }
  expect adviser.promise_many_in(name, "guest", 1, each(0, 1), start) fails PoolNotOpen { .. }
  expect adviser.record_in(name, "guest", 1, start) fails PoolNotOpen { .. }
  expect adviser.release_all_in(name) fails PoolNotOpen { .. }
  expect adviser.policy_in(name) fails PoolNotOpen { .. }
  expect adviser.promised_in(name) fails PoolNotOpen { .. }
  expect adviser.claimed_in(name) fails PoolNotOpen { .. }
  expect adviser.room_in(name, "guest", 1, start) fails PoolNotOpen { .. }
  expect adviser.refusal_in(name, "guest", 1, 1, start) fails PoolNotOpen { .. }
  expect adviser.risk_in(name, start) fails PoolNotOpen { .. }
  expect adviser.chance_above_in(name, 0, start) fails PoolNotOpen { .. }
  expect adviser.expected_demand_in(name, start) fails PoolNotOpen { .. }
  expect adviser.claim_rate_in(name, "guest", 0s, start) fails PoolNotOpen { .. }
  expect adviser == before
}

test "each pool can hold the most units that can be counted" {
  var adviser = taught([])
  _ = adviser.record("guest", 1 << 56, start)
  for name in ["mon", "tue"] {
    adviser.open_pool(name, policy)
    _ = adviser.record_in(name, "guest", 1 << 56, start)
    expect adviser.record_in(name, "guest", 1, start) fails overcommit.TooManyUnits {}
    expect adviser.refusal_in(name, "guest", 1 << 56, 1 << 56, start) == :over_max_promised
  }
}

test "pools that were filled together add one level, which any pools can wear off" {
  var season = Season.with_the_records()
  for name in ["mon", "tue", "wed"] { season.open(name) }
  (mon, tue) = (season.make("mon", 160), season.make("tue", 160))
  season.settle(mon[..101], :claimed, start + 24h)
  expect (season.adviser.caution(), season.room("wed", start + 24h)) == (1, 152)
  season.settle(tue[..101], :claimed, start + 24h)
  expect season.adviser.caution() == 1

  now = start + 48h
  wed = season.make("wed", 152, start + 24h)
  season.settle(wed[..101], :claimed, now)
  expect season.adviser.caution() == 2

  for count in 1..=101 {
    capacity = if count % 2 == 1 { 10 } else { 50 }
    season.open("small", capacity)
    ids = season.adviser.promise_many_in("small", "member", 1, capacity, now)
    season.restart()
    season.settle(ids, :claimed, now)
    _ = season.close("small", now)
    if count != 100 {
      expect season.adviser.caution() == if count < 100 { 2 } else { 1 }
    }
  }
}

// Claims this many units in a pool, and releases them.
fn Season.claim_in(edit self, name: Str, size: Size) {
  @settle([@adviser.record_in(name, "crowd", size, start)], :claimed, start)
  @adviser.release_all_in(name)
}

test "ending a pool doesn't take its overflow back" {
  var season = Season.with_the_records()
  season.open("mon")
  season.claim_in("mon", 101)
  _ = if each(false, true) {
    season.close("mon", start)
  } else {
    season.adviser.call_off_pool("mon")
  }

  expect (season.adviser.caution(), season.own_room()) == (1, 152)
}

test "an overflow is under way in the adviser's own pool too, until the level returns to 0" {
  var season = Season([])
  ids = [101, 1].map(size => season.adviser.record("crowd", size, start))
  season.open("mon")
  season.claim_in("mon", 101)
  season.settle(ids[..1], :claimed, start)
  for _ in 0..2 * 100 {
    expect season.adviser.caution() == 1
    season.claim_in("mon", 100)
  }

  expect season.adviser.caution() == 0
  season.settle(ids[1..], :claimed, start)
  expect season.adviser.caution() == 1
}

test "one pool wears caution off at the very claim that a lone adviser would" {
  (capacity, max_risk) = (each(1, 7, 49, 100), each(0.01, 0.03, 0.1, 1.0 / 3.0))
  var lone = Adviser(Policy { ..policy, capacity, max_risk }), adviser = taught([])
  adviser.open_pool("mon", lone.policy)
  var size = capacity + 1
  loop {
    lone.settle(lone.record("crowd", size, start), :claimed, start)
    lone.release_all()
    adviser.settle(adviser.record_in("mon", "crowd", size, start), :claimed, start)
    adviser.release_all_in("mon")
    expect adviser.caution() == lone.caution()
    if lone.caution() == 0 { break }
    size = 1
  }
}
