import json
import overcommit { Adviser, Policy, PromiseId }
import ./hall { taught }

const now = Moment.epoch()

// Promise 0 is claimed, and promise 1 is open.
fn saved() -> Text {
  var adviser = Adviser(Policy { capacity: 10, max_promised: 20 })
  adviser.settle(adviser.promise("guest", 3, now), :claimed, now)
  _ = adviser.promise("guest", 4, now)
  json.encode(adviser)
}

test "a restart settles nothing twice, and reuses no id" {
  var adviser = json.decode<Adviser>(saved())
  expect adviser.settle(PromiseId(0), :claimed, now) fails :already_settled
  adviser.settle(PromiseId(1), :claimed, now)
  expect adviser.claimed() == 7
  expect Int(adviser.promise("guest", 1, now)) == 2
}

test "a saved adviser whose books don't add up is refused" {
  (good, bad) = each(
    (`"promised":7`, `"promised":4`),
    (`"claimed":3`, `"claimed":0`),
    (`"issued":2`, `"issued":1`),
    (`"class":"guest"`, `"class":"other"`),
    (`"open":1`, `"open":0`),
    (`"settled":1`, `"settled":0`),
    (`"until":0`, `"until":-1`),
    (`"max_risk":0.01`, `"max_risk":"NaN"`),
  )

  expect saved().contains(good)
  expect json.decode<Adviser>(saved().replace(good, bad)) fails _
}

// Promise 0 is open in the adviser's own pool. In "mon", 1 is claimed and 2 is open.
fn saved_with_pools() -> Text {
  var adviser = Adviser(Policy { capacity: 10, max_promised: 20 })
  for name in ["mon", "tue"] { adviser.open_pool(name, adviser.policy) }
  _ = adviser.promise("guest", 1, now)
  adviser.settle(adviser.promise_in("mon", "guest", 3, now), :claimed, now)
  _ = adviser.promise_in("mon", "guest", 4, now)
  json.encode(adviser)
}

test "a saved adviser whose pools don't add up is refused" {
  (good, bad) = each(
    (`"promised":7`, `"promised":4`),
    (`"issued":3`, `"issued":2`),
    // An id is in the wrong pool, in none, or in two.
    (`[2,"mon"]`, `[2,"tue"]`),
    (`[2,"mon"]`, `[2,"wed"]`),
    (`[1,"mon"],`, ""),
    (`,[2,"mon"]`, ""),
    (`"open":[[0,`, `"open":[[2,`),
    // A pool is from the future.
    (`"as_of":0`, `"as_of":1`),
    (`"pools_opened":2`, `"pools_opened":1`),
  )

  expect saved_with_pools().contains(good)
  expect json.decode<Adviser>(saved_with_pools().replace(good, bad)) fails _
}

// Both of its pools have overflowed, so level 1 holds one overflow extra.
fn saved_after_a_surge() -> Text {
  var adviser = Adviser(Policy { capacity: 10, max_promised: 20 })
  adviser.open_pool("mon", adviser.policy)
  ids = [adviser.record("guest", 11, now), adviser.record_in("mon", "guest", 11, now)]
  for id in ids { adviser.settle(id, :claimed, now) }
  json.encode(adviser)
}

test "a saved caution that no overflows could have led to is refused" {
  (good, bad) = each(
    (`"present":1`, `"present":0`),
    (`"extra":[[1,1]]`, `"extra":[[0,1]]`),
    (`"extra":[[1,1]]`, `"extra":[[1,0]]`),
    (`"changes":1`, `"changes":0`),
    (`"first_overflow":1`, `"first_overflow":2`),
    (`"counted_before":0`, `"counted_before":2`),
    (`"counted_at":1`, `"counted_at":2`),
    (`"counted_at":1`, `"counted_at":0`),
  )

  expect saved_after_a_surge().contains(good)
  expect json.decode<Adviser>(saved_after_a_surge().replace(good, bad)) fails _
}

// Of the 1,000 answers that it has learned, 100 claims and 200 lapses came after the first hour.
fn saved_with_history() -> Text {
  var adviser = Adviser(Policy { capacity: 100, max_promised: 1000 })
  for _ in 0..100 {
    for _ in 0..6 { adviser.learn("guest", :claimed, 1h) }
    adviser.learn("guest", :lapsed, 1h)
    adviser.learn("guest", :claimed, 24h)
    for _ in 0..2 { adviser.learn("guest", :lapsed, 24h) }
  }

  json.encode(adviser)
}

fn tally(settled: Int, claimed: Int, most_claimed: Int) -> Text {
  "\{\"settled\":{settled},\"claimed\":{claimed},\"most_claimed\":{most_claimed}}"
}

test "a saved history that no answers could have led to is refused" {
  (first, last) = (tally(1000, 700, 700), tally(300, 100, 100))
  (good, bad) = each(
    // More were claimed than the most that were. This once took the room from 122 to 1,000.
    (first, tally(1000, 700, 100)),
    (last, tally(300, 100, 0)),
    (`"finished":` + last, `"finished":` + tally(300, 100, 99)),
    // A tally rises with age.
    (last, tally(401, 100, 100)),
    (last, tally(300, 100, 701)),
    (first, tally(399, 99, 700)),
    (`"finished":` + first, `"finished":` + tally(899, 700, 700)),
    // More has finished than there is in all.
    (`"finished":` + first, `"finished":` + tally(1001, 700, 700)),
    (`"finished":` + last, `"finished":` + tally(300, 100, 101)),
    (`"all":` + last, `"all":` + tally(299, 99, 100)),
    // The steps are out of order.
    (`"until":3600000000`, `"until":86400000001`),
  )

  text = saved_with_history()
  expect json.decode<Adviser>(text).room("guest", 1, now) == 122
  expect text.contains(good)
  expect json.decode<Adviser>(text.replace(good, bad)) fails _
}

// The first version saved this. It had learned of 300 declines at 29 days, 650 claims at 30 days
// and 50 lapses at 40 days. Of four promises of 2 units, 0 was declined and 1 was claimed, at 29
// days.
const first_version: [u8] = embed "saves/adviser_v1.json"

test "an adviser that the first version saved opens with the same books" {
  var adviser = json.decode<Adviser>(first_version)
  expect adviser.policy == Policy { capacity: 100, max_promised: 1000 }
  expect adviser.promised() == 6 and adviser.claimed() == 2
  expect adviser.is_settled(PromiseId(0)) and adviser.is_open(PromiseId(2))
  expect adviser.room("guest", 1, now) == 122
  expect 651.0 / 701.0 <= adviser.claim_rate("guest", 29 * 24h + 1h, now) < 0.96

  adviser.settle(PromiseId(2), :claimed, now + 30 * 24h)
  adviser.release(PromiseId(1))
  expect Int(adviser.promise("guest", 1, now)) == 4
  expect json.decode<Adviser>(json.encode(adviser)) == adviser
}

test "a first version's history that no answers could have led to is refused" {
  (good, bad) = each(
    (`"all":[{"settled":1002,"claimed":651}`, `"all":[{"settled":1002,"claimed":650}`),
    (`{"settled":50,"claimed":0}],"finished"`, `{"settled":51,"claimed":0}],"finished"`),
    (`"finished":[{"settled":1000,`, `"finished":[{"settled":999,`),
    (`"finished":[{"settled":1000,`, `"finished":[{"settled":1002,`),
    (`}],"open":2`, `},{"settled":1,"claimed":0}],"open":2`),
  )

  text = first_version.utf8_lossy()
  expect text.contains(good)
  expect json.decode<Adviser>(text.replace(good, bad)) fails _
}

// The second version saved this. It had learned of 500 claims at 24 hours and 500 lapses at 48, and
// had just made 160 promises.
const second_version: [u8] = embed "saves/adviser_v2.json"

test "an adviser that the second version saved still expects the claims that are due" {
  adviser = json.decode<Adviser>(second_version)
  expect adviser.promised() == 160 and adviser.claimed() == 0
  expect adviser.room("guest", 1, now + 24h) == 0
  expect json.decode<Adviser>(json.encode(adviser)) == adviser
}

// It also saved this. It had learned of 300 declines at age 0, and 350 claims and 350 lapses at 30
// days. Of three promises, one had been declined at once.
const second_version_at_once: [u8] = embed "saves/adviser_v2_at_once.json"

test "an adviser that the second version saved isn't swayed by declines that came at once" {
  adviser = json.decode<Adviser>(second_version_at_once)
  expect adviser.promised() == 2 and adviser.is_settled(PromiseId(0))
  expect adviser.room("guest", 1, now) == 158 - 2
}

test "a second version's history with a step that ends at age 0 is refused" {
  text = second_version.utf8_lossy()
  expect text.contains(`"until":86400000000`)
  expect json.decode<Adviser>(text.replace(`"until":86400000000`, `"until":0`)) fails _
}

// The third version, the last without pools, saved this. It had learned of 500 claims and 500
// lapses at 24 hours, and had just made 160 promises.
const third_version: [u8] = embed "saves/adviser_v3.json"

test "an adviser that the third version saved opens with the same books" {
  var adviser = json.decode<Adviser>(third_version)
  expect adviser.promised() == 160 and adviser.room("guest", 1, now) == 0
  expect Int(adviser.record("guest", 1, now)) == 160
}

test "a pool that's opened in an earlier version's adviser gets its finished history" {
  first_records = taught([(300, :declined, 1h), (650, :claimed, 1h), (50, :lapsed, 1h)])
  (text, room) = each(
    (first_version, first_records.room("guest", 1, now)),
    (second_version, 160),
    (third_version, 160),
    (third_version_wary, 152),
  )

  var adviser = json.decode<Adviser>(text)
  adviser.open_pool("mon", adviser.policy)
  expect adviser.room_in("mon", "guest", 1, now) == room
}

// It also saved this. It had the same records, an overflow, and then 60 full houses of another
// class. Of 50 guests, 48 had declined after an hour, and two were still open.
const third_version_wary: [u8] = embed "saves/adviser_v3_wary.json"

test "caution that the third version saved wears off when it would have" {
  var adviser = json.decode<Adviser>(third_version_wary)
  for _ in 0..40 {
    expect adviser.caution() == 1
    adviser.settle(adviser.record("crowd", 100, now), :claimed, now)
    adviser.release_all()
  }

  expect adviser.caution() == 0
}

test "an overflow that was under way when the third version saved isn't counted again" {
  (is_overflowing, level) = each((true, 1), (false, 2))
  text = third_version_wary.utf8_lossy()
    .replace(`false,"calm_units":6000`, "{is_overflowing},\"calm_units\":0")
  var adviser = json.decode<Adviser>(text)
  adviser.set_policy(Policy { ..adviser.policy, capacity: 0 })
  adviser.settle(PromiseId(109), :claimed, now)
  expect adviser.caution() == level
}

test "a third version's adviser whose books don't add up is refused" {
  (good, bad) = each(
    (`"promised":2`, `"promised":1`),
    (`"claimed":0`, `"claimed":1`),
    (`"issued":111`, `"issued":110`),
    (`"class":"guest"`, `"class":"other"`),
    (`"open":2`, `"open":1`),
    (`"level":1,"is_overflowing":false`, `"level":0,"is_overflowing":true`),
  )

  text = third_version_wary.utf8_lossy()
  expect text.contains(good)
  expect json.decode<Adviser>(text.replace(good, bad)) fails _
}
