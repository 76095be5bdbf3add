// Shows each of the traps that README.md warns of, with the numbers that it gives.
import overcommit { Policy }
import ./hall { day, start }
import ./season { Season }

test "lapses that are dated after their deadline overbook the next event, as README.md warns" {
  (lapsed_on, room) = each((7, 0), (8, 101))
  var season = Season([])
  season.open("mon")
  ids = season.make("mon", 100)
  season.settle(ids[..60], :claimed, start + 7 * day)
  if each(false, true) { season.settle(ids[60..], :lapsed, start + lapsed_on * day) }
  _ = season.close("mon", start + lapsed_on * day)

  on_sale = start + 10 * day
  season.open("tue")
  _ = season.make("tue", 125, on_sale)
  expect season.room("tue", on_sale + 7 * day + 12h) == room
}

test "a promise that's made after a cancellation deadline is still expected to cancel" {
  var season =
    Season([(500, :declined, 10 * day), (450, :claimed, 14 * day), (50, :lapsed, 14 * day)])
  season.settle(season.make_own(100)[..45], :declined, start + 10 * day)

  now = start + 11 * day
  expect (season.own_room(now), season.adviser.room("late", 1, now)) == (78, 45)

  for _ in 0..450 { season.adviser.learn("late", :claimed, 3 * day) }
  for _ in 0..50 { season.adviser.learn("late", :lapsed, 3 * day) }
  season.restart()
  expect season.adviser.room("late", 1, now) == 47
  expect season.saved_text == 1_116_069_824
}

test "parties that have grown are thought no likelier to come" {
  var season = Season.with_the_records()
  season.resize(season.make_own(60)[..30], 3, start + 1h)
  expect season.own_room(start + 1h) == 28
  expect season.saved_text == 3_748_258_407
}

test "calm claims in an unrelated pool wear off everyone's caution" {
  var season = Season.with_the_records()
  now = start + day
  season.settle(season.make_own(160)[..101], :claimed, now)
  season.open("new")
  season.adviser.open_pool("parking", Policy { capacity: 1, max_promised: 1 })
  season.restart()
  for _ in 0..100 {
    expect (season.adviser.caution(), season.room("new", now)) == (1, 152)
    season.claim_and_release(season.adviser.promise_in("parking", "car", 1, now), now)
  }

  expect (season.adviser.caution(), season.room("new", now)) == (0, 160)
  expect season.saved_text == 2_094_977_767
}

test "recording an extra guest ends the overflow that's under way in that pool" {
  (has_extra_guest, level, saved_text) = each((false, 1, 980_626_663), (true, 2, 469_136_659))
  var season = Season.with_the_records()
  now = start + day
  for name in ["mon", "tue"] { season.open(name) }
  (mon, tue) = (season.make("mon", 160), season.make("tue", 160))
  season.settle(mon[..101], :claimed, now)
  if has_extra_guest {
    extra = season.adviser.record_in("tue", "guest", 1, now)
    season.restart()
    season.settle([extra], :claimed, now)
  }

  season.settle(tue[..101], :claimed, now)
  expect season.adviser.caution() == level
  expect season.saved_text == saved_text
}

test "a decrease can raise the estimated risk at everyday sizes" {
  var season = Season.with_the_records()
  season.set_own_policy(Policy { capacity: 15_000, max_promised: 1_000_000 })
  ids = season.make_own(159, size: 150)
  expect season.adviser.risk(start).to_fixed(4) == "0.0076"
  expect season.adviser.room("guest", 150, start) == 1

  season.resize(ids[..1], 149, start)
  expect season.adviser.risk(start).to_fixed(4) == "0.0102"
  expect season.adviser.room("guest", 150, start) == 0
  expect season.saved_text == 2_594_537_580
}
