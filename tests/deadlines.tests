// Tops up from a waiting list just after a wave of declines, when the claims are soon to follow.
import overcommit { Adviser }
import random
import ./hall { day, start, taught }

// Makes all the promises that there's room for, and 38 of them are declined at the deadline.
fn invite(edit adviser: Adviser, room: Size, deadline: Duration) {
  expect adviser.room("guest", 1, start) == room
  ids = adviser.promise_many("guest", 1, room, start)
  for id in ids[..38] { adviser.settle(id, :declined, start + deadline) }
}

test "after the deadline, those who are left are all expected" {
  (deadline, event, wait) = each(
    (29 * day, 30 * day, 1h),
    (29 * day, 30 * day, 0s),
    (89 * day, 90 * day, 1h),
    (57m, 60m, 1m),
    (6 * day, 7 * day, 1h),
  )

  var adviser = taught([(300, :declined, deadline), (700, :claimed, event)])
  invite(edit adviser, 122, deadline)
  age = deadline + wait
  expect adviser.claim_rate("guest", age, start + age) == 1.0
  expect adviser.room("guest", 1, start + age) == 17
}

test "after the deadline, only the no-shows make room" {
  var adviser =
    taught([(300, :declined, 29 * day), (650, :claimed, 30 * day), (50, :lapsed, 40 * day)])

  invite(edit adviser, 129, 29 * day)
  age = 29 * day + 1h
  expect adviser.claim_rate("guest", age, start + age) >= 650.0 / 700.0
  expect 9 <= adviser.room("guest", 1, start + age) <= 12
}

test "lapses that are two days off still count" {
  adviser =
    taught([(100, :declined, 28 * day), (600, :claimed, 30 * day), (300, :lapsed, 30 * day)])

  expect 0.667 <= adviser.claim_rate("guest", 28 * day + 1h, start) <= 0.71
}

test "declines that are past don't make up the minimum history" {
  adviser = taught([(300, :declined, 29 * day), (10, :claimed, 30 * day), (10, :lapsed, 30 * day)])
  expect adviser.claim_rate("guest", 29 * day + 1h, start) == 1.0
}

test "a new promise is judged by all history after age 0" {
  (age, room) = each((24h, 160), (0s, 100))
  expect taught([(500, :claimed, age), (500, :lapsed, age)]).room("guest", 1, start) == room
}

// Of those invited, 30% decline by the deadline, 5% don't show up, and the rest come.
test "a season of top-ups, starting with no history, doesn't overflow" {
  var adviser = taught([]), rng = random.new(1), seated = 0
  for event in 0..20 {
    sent = start + event * 50 * day
    var coming = List<overcommit.PromiseId>(), absent = List<overcommit.PromiseId>()
    for (now, deadline) in [(sent, sent + 29 * day), (sent + 29 * day + 1h, sent + 29 * day + 2h)] {
      for id in adviser.promise_many("guest", 1, adviser.room("guest", 1, now), now) {
        luck = rng.below(100)
        if luck < 30 {
          adviser.settle(id, :declined, deadline)
        } else if luck < 35 {
          absent.push(id)
        } else {
          coming.push(id)
        }
      }
    }

    for id in coming { adviser.settle(id, :claimed, sent + 30 * day) }
    for id in absent { adviser.settle(id, :lapsed, sent + 30 * day) }
    expect adviser.claimed() <= 100
    seated += adviser.claimed()
    adviser.release_all()
  }

  expect seated >= 20 * 85
}

// Only the declines are in so far, and the 60 who haven't answered may all come.
test "a round that's under way is judged the same when it's recorded and then settled" {
  var live = taught([]), moved = taught([])
  live_ids = live.promise_many("guest", 1, 100, start)
  for id in live_ids[..40] { live.settle(id, :declined, start + 1h) }

  moved_ids = List.filled_by(100, _ => moved.record("guest", 1, start))
  for id in moved_ids[..40] { moved.settle(id, :declined, start + 1h) }
  expect moved == live and moved.room("guest", 1, start + 2h) == 43
}
