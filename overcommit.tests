import ./tests/hall { start, with_the_records }

// Makes promises of one unit until one is refused.
fn Adviser.fill(edit self, class: Str, now: Moment = start) -> List<PromiseId> {
  var ids = List<PromiseId>()
  loop {
    ids.push(@promise(class, 1, now) catch _ { return ids })
  }
}

test "with no history, only what exists is promised" {
  var adviser = Adviser(Policy { capacity: 10, max_promised: 100 })
  expect adviser.fill("guest").size == 10
  expect adviser.risk(start) == 0.0
  expect adviser.promise("guest", 1, start) fails :too_risky(_)
}

test "one class's history says nothing about another" {
  var adviser = with_the_records(10)
  expect adviser.fill("speaker").size == 10
}

// The rate with its margin is 0.5367. At that rate, more than 100 claims has a chance of 0.0098
// from 160 promises, and 0.0125 from 161.
test "with history, promises are approved right up to the risk limit" {
  var adviser = with_the_records(100)
  expect adviser.fill("guest").size == 160
  expect adviser.claim_rate("guest", 0s, start).is_near(0.5367, 1e-4)
  expect adviser.expected_demand(start).is_near(160.0 * 0.5367, 0.01)
  expect adviser.risk(start).is_near(0.0098, 1e-4)
  expect adviser.refusal("guest", 1, 1, start) is some(:too_risky(risk))
    and risk.is_near(0.0125, 1e-4)
}

test "the limit on the total holds however low the risk is" {
  var adviser = with_the_records(100, max_promised: 110)
  ids = adviser.fill("guest")
  expect ids.size == 110
  adviser.settle(ids[0], :claimed, start)
  expect adviser.promise("guest", 1, start) fails :over_max_promised

  adviser.settle(ids[1], :declined, start)
  expect adviser.fill("guest").size == 1

  adviser.set_policy(Policy { ..adviser.policy, max_promised: 5 })
  expect adviser.promise("guest", 1, start) fails :over_max_promised
  expect adviser.refusal("guest", 1 << 56, 1 << 56, start) == :over_max_promised
}

test "claims are counted past capacity, and nothing is approved until they're released" {
  var adviser = with_the_records(100)
  ids = adviser.fill("guest")
  for id in ids[..120] { adviser.settle(id, :claimed, start + 24h) }
  expect adviser.claimed() == 120 and adviser.risk(start + 24h) == 1.0
  expect adviser.promise("guest", 1, start + 24h) fails :too_risky(_)

  adviser.release(ids[0])
  expect adviser.claimed() == 119
  adviser.release_all()
  expect adviser.claimed() == 0 and adviser.promised() == ids.size - 120
  expect adviser.refusal("guest", 1, 1, start + 24h) is none
}

test "a repeated report teaches nothing" {
  var adviser = with_the_records(10)
  id = adviser.promise("guest", 2, start)
  adviser.settle(id, each(Outcome.all), start)
  before = adviser
  expect adviser.settle(id, each(Outcome.all), start) fails :already_settled
  expect adviser == before
}

test "an id that was never issued is unknown" {
  var adviser = with_the_records(10)
  _ = adviser.promise("guest", 3, start)
  expect adviser.settle(PromiseId(each(-1, 1)), :claimed, start) fails :unknown_promise
}

test "a released promise stays settled, and its id isn't used again" {
  var adviser = with_the_records(10)
  id = adviser.promise("guest", 3, start)
  adviser.settle(id, :claimed, start)
  adviser.release(id)
  expect adviser.settle(id, :claimed, start) fails :already_settled
  expect adviser.promise("guest", 3, start) != id
}

test "promises that go quiet make room, until they outlive the history" {
  var adviser = Adviser(Policy { capacity: 100, max_promised: 1000 })
  for _ in 0..500 {
    adviser.learn("guest", :claimed, 1h)
    adviser.learn("guest", :lapsed, 48h)
  }

  _ = adviser.fill("guest")
  expect adviser.refusal("guest", 1, 1, start + 30m) is not none
  expect adviser.refusal("guest", 1, 100, start + 24h) is none
  expect adviser.risk(start + 96h) == 1.0
}

test "a clock that's set back makes a promise new again" {
  var adviser = with_the_records(100)
  ids = adviser.fill("guest")
  expect adviser.risk(start - 1h) == adviser.risk(start)
  adviser.settle(ids[0], :declined, start - 1h)
}

test "the room is what would be approved one at a time" {
  var adviser = with_the_records(each(0, 1, 7, 100), max_promised: each(0, 5, 130, 1 << 56))
  class = each("guest", "speaker")
  room = adviser.room(class, 1, start)
  expect adviser.fill(class).size == room
  expect adviser.room(class, 1, start) == 0
}

test "a batch is made whole or not at all" {
  var adviser = with_the_records(100)
  before = adviser
  room = adviser.room("guest", 3, start)
  expect adviser.promise_many("guest", 3, room + 1, start) fails :too_risky(_)
  expect adviser == before

  ids = adviser.promise_many("guest", 3, room, start)
  expect Set.of(ids).size == room and adviser.promised() == 3 * room
  expect adviser.promise_many("guest", 3, 0, start).is_empty()
}

test "large promises leave less room than small ones, since they average out less" {
  adviser = with_the_records(100)
  expect [1, 10, 50, 101].map(size => size * adviser.room("guest", size, start))
    == [160, 120, 100, 0]
}

test "the largest capacity is shared out" {
  adviser = with_the_records(1 << 55, max_promised: 1 << 56)
  expect (F64(adviser.room("guest", 1, start)) / F64(1 << 55)).is_near(1.0 / 0.5367, 1e-3)
}

test "a promise that was made without asking is counted, past the limits" {
  var adviser = with_the_records(100, max_promised: 120)
  id = adviser.record("guest", 150, start)
  expect adviser.promised() == 150 and adviser.risk(start) > 0.5
  expect adviser.room("guest", 1, start) == 0
  expect adviser.record("guest", 1 << 56, start) fails TooManyUnits {}

  adviser.settle(id, :lapsed, start)
  expect adviser.room("guest", 1, start) == 120
}

test "any policy, size and time can be decided" (
  policy: Policy,
  made: List<(Units, Moment)>,
  size: Units,
  now: Moment,
) {
  var adviser = with_the_records(0)
  adviser.set_policy(policy)
  for (units, made_at) in made {
    _ = adviser.record("guest", units, made_at) catch _ { continue }
  }

  expect 0.0 <= adviser.risk(now) <= 1.0

  room = adviser.room("guest", size, now)
  expect room >= (min(policy.capacity, policy.max_promised) - adviser.promised()) / size
  if room > 0 { expect adviser.refusal("guest", size, room, now) is none }
}

// Everyone who's left will claim, though half of those who reached this age didn't.
test "just after a wave of declines, those who are left aren't judged by it" {
  var adviser = Adviser(Policy { capacity: 100, max_promised: 1000 })
  for _ in 0..each(0, 500) {
    adviser.learn("guest", :declined, 1h)
    adviser.learn("guest", :claimed, 24h)
  }

  ids = adviser.fill("guest")
  for id in ids[..50] { adviser.settle(id, :declined, start + 1h) }
  expect adviser.expected_demand(start + 1h) == F64(ids.size - 50)
}

test "a refusal's message shows a risk that's over the limit" {
  var adviser = with_the_records(100)
  adviser.set_policy(Policy { ..adviser.policy, max_risk: each(1e-9, 1e-6, 0.01) })
  _ = adviser.fill("guest")
  expect adviser.refusal("guest", 1, 1, start) is some(reason)
    and "{reason}".words().filter_map(word => word.trim_suffix(",").to_float()) is [shown]
    and shown > adviser.policy.max_risk
}
