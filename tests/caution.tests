// Checks that an overflow never makes the adviser bolder, whatever it has learned and has open.
import json
import overcommit { Adviser, Policy }
import ./hall { overflow, start, with_the_records }

const gigabyte = 1_000_000_000

test "each overflow leaves less room, down to the capacity itself" {
  var adviser = with_the_records(1000), rooms = List<Size>()
  for _ in 0..600 {
    rooms.push(adviser.room("guest", 1, start))
    overflow(edit adviser)
  }

  expect adviser.caution() == 600 and rooms.reversed().is_sorted()
  expect rooms[0] > rooms[1] > rooms[2] > rooms[3] > rooms[4] > rooms[5] > 1000
  expect rooms[12] == 1000 and rooms[599] == 1000
}

type Class = guest | member
type Hours = Int where 0 <= it <= 3
type Several = Int where 0 <= it <= 40
type Scale = seats | crates | bytes
type Limit = strict | usual | loose

data Lesson { class: Class, claims: Several, lapses: Several, age: Hours }
data Batch { class: Class, count: Several, size: u8, age: Hours }

fn Adviser.teach(edit self, class: Str, claims: Size, lapses: Size, age: Duration) {
  for _ in 0..claims { @learn(class, :claimed, age) }
  for _ in 0..lapses { @learn(class, :lapsed, age) }
}

// Seats fit on the grid, crates are at its edge, and bytes are rounded to it.
fn Scale.size(self, size: u8) -> Size {
  match self {
    :seats => size % 4 + 1
    :crates => Int(size) + 1
    :bytes => (size % 4) * gigabyte + size + 1
  }
}

table max_risk(limit: Limit) -> overcommit.Risk {
  :strict => 1e-6
  :usual  => 0.01
  :loose  => 0.4
}

test "an overflow never lowers a rate or a risk, or leaves more room" (
  lessons: [Lesson; 4],
  batches: [Batch; 3],
  scale: Scale,
  limit: Limit,
  share: u8,
) {
  policy = Policy { capacity: 0, max_promised: 0, max_risk: max_risk(limit), min_history: 5 }
  var adviser = Adviser(policy)
  for lesson in lessons {
    adviser.teach(lesson.class.name, lesson.claims, lesson.lapses, lesson.age * 2h)
  }

  for batch in batches {
    for _ in 0..3 * batch.count {
      _ = adviser.record(batch.class.name, scale.size(batch.size), start - batch.age * 1h)
    }
  }

  // The capacity is between the expected demand and everything that's open.
  expected = adviser.expected_demand(start).to_int_clamped(0, adviser.promised())
  capacity = expected + (adviser.promised() - expected) * share / 255
  size = scale.size(batches[0].size)
  adviser.set_policy(Policy { ..policy, capacity, max_promised: adviser.promised() + 15 * size })

  for overflows in [1, 1, 3, 10, 30] {
    before = adviser
    for _ in 0..overflows { overflow(edit adviser) }

    // The negligible chances that are counted as overflows may add up to more or to less.
    expect adviser.risk(start) >= before.risk(start) * (1.0 - 1e-9) - 1e-17
    expect adviser.room("guest", size, start) <= before.room("guest", size, start)
    for age in [0h, 1h, 3h] {
      expect adviser.claim_rate("guest", age, start) >= before.claim_rate("guest", age, start)
    }
  }

  expect adviser.room("guest", size, start) == 0
}

// Each of these once had a lower risk after the overflow, as higher rates led to a finer grid.
test "a small promise among gigabytes is no less risky after an overflow" {
  (count, claims, capacity) =
    each((106, 22, 100_040_000_000), (110, 24, 107_037_000_000), (111, 24, 108_028_000_000))

  var adviser = Adviser(Policy { capacity, max_promised: 1 << 56 })
  adviser.teach("guest", claims, 30 - claims, 24h)
  for _ in 0..count { _ = adviser.record("guest", gigabyte, start) }
  _ = adviser.record("guest", 1, start)
  risk = adviser.risk(start)
  overflow(edit adviser)
  expect adviser.risk(start) > risk > 0.001
}

// Without a floor, its rate would round to 0, and it would be taken as certain until an overflow.
test "a class with the longest history and no claims isn't judged more boldly after an overflow" {
  var adviser = Adviser(Policy { capacity: 10, max_promised: 1000 })
  adviser.learn("guest", :lapsed, 1h)
  text = json.encode(adviser).replace(`"settled":1,`, `"settled":72057594037927936,`)
  adviser = json.decode<Adviser>(text)
  adviser.set_policy(Policy { ..adviser.policy, max_risk: each(0.01, 0.4) })
  room = adviser.room("guest", 1, start)
  overflow(edit adviser)
  expect 10 < adviser.room("guest", 1, start) <= room
}

// Its rate once rounded to 1 under caution. It then left the grid, where it had been rounded up.
test "a class that all but always claims doesn't lower the risk after an overflow" {
  var adviser = Adviser(Policy { capacity: 0, max_promised: 1 << 56 })
  adviser.learn("member", :lapsed, 24h)
  text = json.encode(adviser).replace(
    `"settled":1,"claimed":0,"most_claimed":0`,
    `"settled":2000000001,"claimed":2000000000,"most_claimed":2000000000`,
  )

  adviser = json.decode<Adviser>(text)
  adviser.teach("guest", 22, 8, 24h)
  for _ in 0..106 { _ = adviser.record("guest", gigabyte, start) }
  adviser.set_policy(Policy {
    ..adviser.policy,
    capacity: 100 * gigabyte + each(0..12) * 5_000_000,
  })

  before = adviser
  overflow(edit adviser)
  expect adviser.room("member", 1, start) <= before.room("member", 1, start)
}
