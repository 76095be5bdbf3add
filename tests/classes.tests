// A user may give each customer a class of their own. Work that grew with the classes times the
// promises would take minutes, and pass the limit on a test's time.
import json
import overcommit { Adviser, Policy }

const start = Moment.epoch()
const customers = 20_000

fn with_a_class_for_each_customer() -> Adviser {
  var adviser = Adviser(Policy { capacity: 3 * customers, max_promised: 10 * customers })
  for i in 0..3 * customers { _ = adviser.promise("customer {i % customers}", 1, start) }
  adviser
}

test "a saved adviser with many classes opens" {
  adviser = with_a_class_for_each_customer()
  expect json.decode<Adviser>(json.encode(adviser)) == adviser
}
