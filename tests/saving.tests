import json
import overcommit { Adviser, Policy, PromiseId }

const now = Moment.epoch()

// Promise 0 is claimed, and promise 1 is open.
fn saved() -> Text {
  var adviser = Adviser(Policy { capacity: 10, max_promised: 20 })
  adviser.settle(adviser.promise("guest", 3, now), :claimed, now)
  _ = adviser.promise("guest", 4, now)
  json.encode(adviser)
}

test "a restart settles nothing twice, and reuses no id" {
  var adviser = json.decode<Adviser>(saved())
  expect adviser.settle(PromiseId(0), :claimed, now) fails :already_settled
  adviser.settle(PromiseId(1), :claimed, now)
  expect adviser.claimed() == 7
  expect Int(adviser.promise("guest", 1, now)) == 2
}

test "a saved adviser whose books don't add up is refused" {
  (good, bad) = each(
    (`"promised":7`, `"promised":4`),
    (`"claimed":3`, `"claimed":0`),
    (`"issued":2`, `"issued":1`),
    (`"class":"guest"`, `"class":"other"`),
    (`"open":1`, `"open":0`),
    (`"settled":1`, `"settled":0`),
    (`"max_risk":0.01`, `"max_risk":"NaN"`),
  )

  expect saved().contains(good)
  expect json.decode<Adviser>(saved().replace(good, bad)) fails _
}
