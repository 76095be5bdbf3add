// Parties that change their size.
import overcommit { Policy, PromiseId, Units }
import ./hall { policy, start }
import ./season { Season }

test "a promise is changed, claimed and released by one id" {
  var season = Season([])
  id = season.adviser.promise("guest", 4, start)
  season.restart()
  season.resize([id], 6, start)
  expect (season.adviser.promised(), season.own_room()) == (6, 94)

  now = start + 24h
  season.resize([id], 3, now)
  expect season.own_room(now) == 97
  season.settle([id], :claimed, now)
  expect season.adviser.claimed() == 3

  season.adviser.release(id)
  season.restart()
  expect season.adviser.promised() == 0
}

test "a new size counts at once, in its own pool alone" {
  var season = Season.with_the_records()
  for name in ["mon", "tue"] { season.open(name) }
  ids = season.make("mon", 60, size: 2)
  expect season.room("mon") == 31

  season.resize(ids[..1], 8, start)
  expect (season.adviser.promised_in("mon"), season.room("mon")) == (126, 23)
  expect season.room("tue") == 160

  season.resize(ids[1..21], 1, start)
  expect (season.adviser.promised_in("mon"), season.room("mon")) == (106, 45)
}

test "a changed promise keeps its age" {
  var season = Season([(500, :declined, 1h), (400, :claimed, 24h), (100, :lapsed, 24h)])
  now = start + 2h
  for name in ["mon", "tue"] { season.open(name) }
  season.resize(season.make("mon", 1, size: 10), 20, now)
  expect season.adviser.expected_demand_in("mon", now).to_fixed(2) == "16.77"

  _ = season.make("tue", 1, now, size: 20)
  expect season.adviser.expected_demand_in("tue", now).to_fixed(2) == "8.73"
}

test "a change teaches nothing, and its promise is learned from once" {
  var season = Season([])
  for name in ["mon", "tue"] { season.open(name) }
  var ids = season.make("mon", 50, size: 2)
  season.resize(ids, 1, start + 1h)
  expect season.room("mon", start + 1h) == 50

  ids += season.make("mon", 50, start + 1h)
  season.settle(ids[..60], :claimed, start + 24h)
  _ = season.close("mon", start + 24h)
  expect season.room("tue", start + 24h) == 125
}

test "only an open promise can be changed, and it keeps its place in the order" {
  var season = Season([])
  season.open("mon")
  ids = season.make("mon", 4, size: 2)
  season.settle(ids[..1], :declined, start)
  season.settle(ids[1..2], :claimed, start)
  before = season.adviser
  for id in ids[..2] {
    expect season.adviser.resize(id, 1, start) fails :already_settled
  }

  expect season.adviser.resize(PromiseId(each(-1, 4)), 1, start) fails :unknown_promise
  season.resize(ids[2..3], 2, start)
  expect season.adviser == before
  expect (season.adviser.promised_in("mon"), season.adviser.claimed_in("mon")) == (6, 2)

  season.resize(ids[2..3], 1, start)
  expect season.adviser.call_off_pool("mon") == ids[2..]
  season.restart()
  expect season.adviser.resize(ids[3], 1, start) fails :already_settled
}

test "a change doesn't end an overflow" {
  var season = Season.with_the_records()
  now = start + 24h
  for name in ["mon", "tue"] { season.open(name) }
  (mon, tue) = (season.make("mon", 160), season.make("tue", 60, size: 2))
  season.settle(mon[..101], :claimed, now)
  expect season.adviser.caution() == 1

  season.resize(tue[..1], 1, now)
  season.settle(tue[..51], :claimed, now)
  expect (season.adviser.claimed_in("tue"), season.adviser.caution()) == (101, 1)
}

test "parties that changed and then all came allow no overbooking" {
  var season = Season([])
  ids = season.adviser.promise_many("guest", 1, 50, start)
  season.resize(ids, 2, start + 1h)
  season.settle(ids, :claimed, start + 24h)
  season.adviser.release_all()
  expect season.own_room(start + 24h) == 100
}

// Makes promises in the adviser's own pool, and again in a named one.
fn Season.make_in_either(edit self, limits: Policy, count: Size, size: Units) -> List<PromiseId> {
  if each(false, true) {
    @adviser.open_pool("mon", limits)
    return @make("mon", count, size: size)
  }

  @adviser.set_policy(limits)
  @adviser.promise_many("guest", size, count, start)
}

test "with no history, a party only grows into what exists" {
  var season = Season([])
  ids = season.make_in_either(policy, 10, 4)
  before = season.adviser
  expect season.adviser.resize(ids[0], 65, start) fails :too_risky(_)
  expect season.adviser == before
  season.resize(ids[..1], 64, start)
}

test "a party grows right up to the limit on the total, however low the risk is" {
  var season = Season.with_the_records()
  max_promised = each(50, 110)
  ids = season.make_in_either(Policy { ..policy, max_promised }, 40, 1)
  before = season.adviser
  for size in [max_promised - 38, 1 << 56] {
    expect season.adviser.resize(ids[0], size, start) fails :over_max_promised
  }

  expect season.adviser == before
  season.resize(ids[..1], max_promised - 39, start)
}

// Only one in ten of those who are still quiet after an hour will claim.
test "an increase is judged at the age that each promise has then" {
  var season = Season([(500, :claimed, 1h), (50, :claimed, 24h), (450, :lapsed, 24h)])
  ids = season.make_in_either(policy, 100, 1)
  for now in [start - 1h, start, start + 25h] {
    expect season.adviser.resize(ids[0], 60, now) fails :too_risky(_)
  }

  season.resize(ids[..1], 60, start + 2h)
}

test "past the limits, a party may shrink or stay as it is, but not grow" {
  var season = Season.with_the_records()
  season.open("mon")
  ids = [
    season.adviser.record("guest", 2000, start),
    season.adviser.record_in("mon", "guest", 2000, start),
  ]

  before = season.adviser
  season.resize(ids, 2000, start)
  expect season.adviser == before

  season.resize(ids, 1999, start)
  for id in ids {
    expect season.adviser.resize(id, 2000, start) fails :over_max_promised
  }

  season.resize(ids, 500, start)
  for id in ids {
    expect season.adviser.resize(id, 501, start) fails :too_risky(_)
  }

  expect (season.adviser.promised(), season.adviser.promised_in("mon")) == (500, 500)
}

test "a party can grow to the most units that can be counted, and no further" {
  var season = Season([])
  ids = season.make_in_either(Policy { capacity: 1 << 56, max_promised: 1 << 56 }, 2, 1)
  expect season.adviser.resize(ids[0], 1 << 56, start) fails :over_max_promised
  season.resize(ids[..1], (1 << 56) - 1, start)
  season.resize(ids[..1], 1, start)
}

test "an approved increase doesn't end an overflow either" {
  var season = Season.with_the_records()
  ids = season.make_in_either(policy, 60, 2)
  season.open("tue")
  season.settle([season.adviser.record_in("tue", "crowd", 101, start)], :claimed, start)
  season.resize(ids[..1], 3, start)
  season.settle(ids, :claimed, start + 24h)
  expect season.adviser.caution() == 1
}

// Sizes with no large common divisor don't fit on the grid, so the risk becomes an upper bound.
test "a decrease is made even if it leaves a looser estimate of the risk" {
  gigabyte = 1_000_000_000
  var season = Season.with_the_records()
  season.adviser.set_policy(Policy { capacity: 15 * gigabyte, max_promised: 1 << 56 })
  ids = season.adviser.promise_many("guest", gigabyte, 19, start)
  season.resize(ids[..1], gigabyte - 1, start)
  expect season.adviser.promised() == 19 * gigabyte - 1 and season.adviser.risk(start) > 0.01
}
