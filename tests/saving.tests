import json
import overcommit { Adviser, Policy, PromiseId }

const now = Moment.epoch()

// Promise 0 is claimed, and promise 1 is open.
fn saved() -> Text {
  var adviser = Adviser(Policy { capacity: 10, max_promised: 20 })
  adviser.settle(adviser.promise("guest", 3, now), :claimed, now)
  _ = adviser.promise("guest", 4, now)
  json.encode(adviser)
}

test "a restart settles nothing twice, and reuses no id" {
  var adviser = json.decode<Adviser>(saved())
  expect adviser.settle(PromiseId(0), :claimed, now) fails :already_settled
  adviser.settle(PromiseId(1), :claimed, now)
  expect adviser.claimed() == 7
  expect Int(adviser.promise("guest", 1, now)) == 2
}

test "a saved adviser whose books don't add up is refused" {
  (good, bad) = each(
    (`"promised":7`, `"promised":4`),
    (`"claimed":3`, `"claimed":0`),
    (`"issued":2`, `"issued":1`),
    (`"class":"guest"`, `"class":"other"`),
    (`"open":1`, `"open":0`),
    (`"settled":1`, `"settled":0`),
    (`"until":1`, `"until":0`),
    (`"max_risk":0.01`, `"max_risk":"NaN"`),
  )

  expect saved().contains(good)
  expect json.decode<Adviser>(saved().replace(good, bad)) fails _
}

// The first version saved this. It had learned of 300 declines at 29 days, 650 claims at 30 days
// and 50 lapses at 40 days. Of four promises of 2 units, 0 was declined and 1 was claimed, at 29
// days.
const first_version: [u8] = embed "adviser_v1.json"

test "an adviser that the first version saved opens with the same books" {
  var adviser = json.decode<Adviser>(first_version)
  expect adviser.policy == Policy { capacity: 100, max_promised: 1000 }
  expect adviser.promised() == 6 and adviser.claimed() == 2
  expect adviser.is_settled(PromiseId(0)) and adviser.is_open(PromiseId(2))
  expect adviser.room("guest", 1, now) == 122
  expect 651.0 / 701.0 <= adviser.claim_rate("guest", 29 * 24h + 1h, now) < 0.96

  adviser.settle(PromiseId(2), :claimed, now + 30 * 24h)
  adviser.release(PromiseId(1))
  expect Int(adviser.promise("guest", 1, now)) == 4
  expect json.decode<Adviser>(json.encode(adviser)) == adviser
}
