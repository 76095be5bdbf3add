// Parties that change their size. Each of the ticket's cases is run straight through, and again
// with the adviser saved and restored after each step.
import overcommit { PromiseId }
import ./season { Season, start }

test "a promise is changed, claimed and released by one id" {
  var season = Season([])
  id = season.adviser.promise("guest", 4, start)
  season.restart()
  season.resize([id], 6, start)
  expect (season.adviser.promised(), season.own_room()) == (6, 94)

  now = start + 24h
  season.resize([id], 3, now)
  expect season.own_room(now) == 97
  season.settle([id], :claimed, now)
  expect season.adviser.claimed() == 3

  season.adviser.release(id)
  season.restart()
  expect season.adviser.promised() == 0
}

test "a new size counts at once, in its own pool alone" {
  var season = Season.with_the_records()
  for name in ["mon", "tue"] { season.open(name) }
  ids = season.make("mon", 60, size: 2)
  expect season.room("mon") == 31

  season.resize(ids[..1], 8, start)
  expect (season.adviser.promised_in("mon"), season.room("mon")) == (126, 23)
  expect season.room("tue") == 160

  season.resize(ids[1..21], 1, start)
  expect (season.adviser.promised_in("mon"), season.room("mon")) == (106, 45)
}

test "a changed promise keeps its age" {
  var season = Season([(500, :declined, 1h), (400, :claimed, 24h), (100, :lapsed, 24h)])
  now = start + 2h
  for name in ["mon", "tue"] { season.open(name) }
  season.resize(season.make("mon", 1, size: 10), 20, now)
  expect season.adviser.expected_demand_in("mon", now).to_fixed(2) == "16.77"

  _ = season.make("tue", 1, now, size: 20)
  expect season.adviser.expected_demand_in("tue", now).to_fixed(2) == "8.73"
}

test "a change teaches nothing, and its promise is learned from once" {
  var season = Season([])
  for name in ["mon", "tue"] { season.open(name) }
  var ids = season.make("mon", 50, size: 2)
  season.resize(ids, 1, start + 1h)
  expect season.room("mon", start + 1h) == 50

  ids += season.make("mon", 50, start + 1h)
  season.settle(ids[..60], :claimed, start + 24h)
  _ = season.close("mon", start + 24h)
  expect season.room("tue", start + 24h) == 125
}

test "only an open promise can be changed, and it keeps its place in the order" {
  var season = Season([])
  season.open("mon")
  ids = season.make("mon", 4, size: 2)
  season.settle(ids[..1], :declined, start)
  season.settle(ids[1..2], :claimed, start)
  before = season.adviser
  for id in ids[..2] {
    expect season.adviser.resize(id, 1, start) fails :already_settled
  }

  expect season.adviser.resize(PromiseId(each(-1, 4)), 1, start) fails :unknown_promise
  season.resize(ids[2..3], 2, start)
  expect season.adviser == before
  expect (season.adviser.promised_in("mon"), season.adviser.claimed_in("mon")) == (6, 2)

  season.resize(ids[2..3], 1, start)
  expect season.adviser.call_off_pool("mon") == ids[2..]
  season.restart()
  expect season.adviser.resize(ids[3], 1, start) fails :already_settled
}

test "a change doesn't end an overflow" {
  var season = Season.with_the_records()
  now = start + 24h
  for name in ["mon", "tue"] { season.open(name) }
  (mon, tue) = (season.make("mon", 160), season.make("tue", 60, size: 2))
  season.settle(mon[..101], :claimed, now)
  expect season.adviser.caution() == 1

  season.resize(tue[..1], 1, now)
  season.settle(tue[..51], :claimed, now)
  expect (season.adviser.claimed_in("tue"), season.adviser.caution()) == (101, 1)
}
