// Checks that `room` can be relied on, however its promises are then made.
import overcommit { Adviser, Policy }

const start = Moment.epoch()
const gigabyte = 1_000_000_000

test "the room for small grants among large ones can be taken one at a time" {
  capacity = 15 * gigabyte + each(0..40) * 1_000_000
  var adviser = Adviser(Policy { capacity, max_promised: 1000 * gigabyte })
  for _ in 0..500 {
    adviser.learn("guest", :claimed, 24h)
    adviser.learn("guest", :lapsed, 24h)
  }

  for _ in 0..19 { _ = adviser.record("guest", gigabyte, start) }
  for _ in 0..adviser.room("guest", 1 << 20, start) { _ = adviser.promise("guest", 1 << 20, start) }
  for count in 1..=10 {
    expect adviser.refusal("guest", 1 << 20, count, start) is some(:too_risky(_))
  }
}
