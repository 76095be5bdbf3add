// Checks that `room` can be relied on, however its promises are then made.
import overcommit { Adviser, Policy }
import ./hall { start, with_the_records }

const gigabyte = 1_000_000_000

test "the room for small grants among large ones can be taken one at a time" {
  capacity = 15 * gigabyte + each(0..40) * 1_000_000
  var adviser = with_the_records(capacity, 1000 * gigabyte)
  for _ in 0..19 { _ = adviser.record("guest", gigabyte, start) }
  for _ in 0..adviser.room("guest", 1 << 20, start) { _ = adviser.promise("guest", 1 << 20, start) }
  for count in 1..=10 {
    expect adviser.refusal("guest", 1 << 20, count, start) is some(:too_risky(_))
  }
}

type Class = guest | member
type Several = Int where 0 <= it <= 30
type Doublings = Int where 0 <= it <= 32

data Lesson { claims: Several, lapses: Several }
data Batch { class: Class, count: Several, size: u8, doublings: Doublings }

fn Batch.units(self) -> Size { (Int(@size) + 1) << @doublings }

// The guests' first round is still under way, so each new promise raises the rate of the others.
test "one more promise never lowers the risk, so a smaller batch is never riskier" (
  guests: Lesson,
  members: Lesson,
  open: [Batch; 3],
  added: [Batch; 2],
  share: u8,
) {
  var adviser = Adviser(Policy { capacity: 1 << 56, max_promised: 1 << 56, min_history: 5 })
  _ = adviser.record("guest", 1, start)
  for _ in 0..guests.claims {
    adviser.settle(adviser.record("guest", 1, start), :claimed, start + 1h)
  }

  for _ in 0..guests.lapses {
    adviser.settle(adviser.record("guest", 1, start), :lapsed, start + 1h)
  }

  for _ in 0..members.claims { adviser.learn("member", :claimed, 1h) }
  for _ in 0..members.lapses { adviser.learn("member", :lapsed, 1h) }
  adviser.release_all()

  for batch in open {
    for _ in 0..batch.count { _ = adviser.record(batch.class.name, batch.units(), start) }
  }

  // The capacity is between the expected demand and everything that's open.
  expected = adviser.expected_demand(start).to_int_clamped(0, adviser.promised())
  capacity = expected + (adviser.promised() - expected) * share / 255
  adviser.set_policy(Policy { ..adviser.policy, capacity })

  var last = adviser.risk(start)
  for batch in added {
    for _ in 0..batch.count {
      _ = adviser.record(batch.class.name, batch.units(), start)
      risk = adviser.risk(start)

      // The negligible chances that are counted as overflows may add up to more or to less.
      expect risk >= last * (1.0 - 1e-9) - 1e-17
      last = risk
    }
  }
}
