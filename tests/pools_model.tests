// Runs generated steps through an adviser with several pools, and compares each pool with a lone
// adviser that's built afresh from a plain list of every promise.
import json
import overcommit { Adviser, Outcome, Policy, PoolAlreadyOpen, PoolNotOpen, PromiseId }

const now = Moment.epoch()

type Class = friend | stranger
type Name = own | mon | tue
type Small = Int where 1 <= it <= 3
type Hours = Int where 0 <= it <= 2
type State = open | claimed | over

// Capacities and risks are powers of two, so that caution wears off without rounding.
data Limits { doublings: Hours, is_strict: Bool, min_history: Small }

fn Limits.policy(self) -> Policy {
  max_risk = if @is_strict { 0.25 } else { 0.5 }
  Policy { capacity: 2 << @doublings, max_promised: 14, max_risk, min_history: 2 * @min_history }
}

data Answer { class: Class, outcome: Outcome, age: Duration }
data Entry { id: PromiseId, class: Class, size: Small, made_at: Moment, state: State }

// `answers` are those that aren't shared, and `finished` those of them whose round is over.
data Event {
  policy: Policy,
  entries: List<Entry> = [],
  answers: List<Answer> = [],
  finished: List<Answer> = [],
  is_overflowing: Bool = false,
  has_counted: Bool = false,
  calm_units: Int = 0,
  worn: F64 = 0.0,
}

type Step =
  | open(Name, Limits)
  | end(Name, closes: Bool, Hours)
  | promise(Name, Class, Small, Small)
  | record(Name, Class, Small, Hours)
  | resize(Name, u8, Small)
  | settle(Name, Small, Outcome, Hours)
  | claim_all(Name)
  | release(Name, u8)
  | release_all(Name)
  | learn(Class, Outcome, Hours)
  | restart

type Model {
  adviser: Adviser,
  events: Map<Name, Event>,
  shared: List<Answer> = [],
  settled: List<PromiseId> = [],
  // The overflows that each level holds.
  levels: List<Size> = [],
  worn_by_ended: F64 = 0.0,
}

fn Event.units(self, state: State) -> Int {
  @entries.filter(entry => entry.state == state).sum(entry => entry.size)
}

// The adviser that this pool is to be judged as.
fn Model.lone(self, name: Name) -> Adviser {
  event = @events[name]
  var lone = Adviser(Policy { capacity: 1000, max_promised: 1000 })
  for _ in 0..@levels.size {
    lone.settle(lone.record("crowd", 1001, now), :claimed, now)
    lone.release_all()
  }

  for answer in @shared + event.finished {
    lone.learn(answer.class.name, answer.outcome, answer.age)
  }

  for entry in event.entries.filter(entry => entry.state == :open) {
    _ = lone.record(entry.class.name, entry.size, entry.made_at)
  }

  for answer in event.answers {
    lone.settle(lone.record(answer.class.name, 1, now), answer.outcome, now + answer.age)
    lone.release_all()
  }

  if event.units(:claimed) > 0 {
    lone.settle(lone.record("crowd", event.units(:claimed), now), :claimed, now)
  }

  lone.set_policy(event.policy)
  lone
}

fn Model.restart_wear(edit self) {
  @worn_by_ended = 0.0
  for _, edit event in @events {
    event.calm_units = 0
    event.worn = 0.0
  }
}

fn Event.end_overflow(edit self) {
  @is_overflowing = false
  @has_counted = false
}

fn Model.note_overflow(edit self, name: Name) {
  if not @events[name].is_overflowing {
    @levels.push(1)
    @restart_wear()
    for _, edit event in @events { event.is_overflowing = true }
  } else if not @events[name].has_counted {
    @levels[@levels.size - 1] += 1
  }

  @events[name].has_counted = true
}

fn Model.wear_one_off(edit self) {
  @levels[@levels.size - 1] -= 1
  @levels.retain(overflows => overflows > 0)
  @restart_wear()
  if @levels.is_empty() {
    for _, edit event in @events { event.end_overflow() }
  }
}

fn Model.note_claim(edit self, name: Name, size: Small) {
  edit event = @events[name]
  if event.units(:claimed) > event.policy.capacity {
    @note_overflow(name)
  } else if not @levels.is_empty() and not event.is_overflowing {
    event.calm_units += size
    event.worn = F64(event.calm_units) * event.policy.max_risk / F64(event.policy.capacity)
    if @worn_by_ended + @events.values().sum(each => each.worn) >= 1.0 { @wear_one_off() }
  }
}

fn Model.add(edit self, name: Name, id: PromiseId, class: Class, size: Small, made_at: Moment) {
  expect not @settled.has(id)
    and @events.all((_, event) => event.entries.all(entry => entry.id != id))
  edit event = @events[name]
  event.entries.push(Entry { id, class, size, made_at, state: :open })
  if event.units(:claimed) <= event.policy.capacity { event.end_overflow() }
}

fn Model.promise(edit self, name: Name, class: Class, size: Small, count: Small) {
  expected = @lone(name).refusal(class.name, size, count, now)
  before = @adviser
  ids = (if name == :own {
    @adviser.promise_many(class.name, size, count, now)
  } else if count == 1 {
    [@adviser.promise_in(name.name, class.name, size, now)]
  } else {
    @adviser.promise_many_in(name.name, class.name, size, count, now)
  }) catch overcommit.Refusal(reason) {
    expect expected is not none
      and (reason == :over_max_promised) == (expected == :over_max_promised)
    expect @adviser == before
    return
  }

  expect expected is none and ids.size == count
  for id in ids { @add(name, id, class, size, now) }
}

// An increase is approved if a lone adviser that always had the new size is within both limits.
fn Model.resize(edit self, name: Name, pick: u8, size: Small) {
  open = @events[name].entries.filter(entry => entry.state == :open)
  if open.is_empty() { return }
  was = open[pick % open.size]
  var trial = copy self
  for edit entry in trial.events[name].entries {
    if entry.id == was.id { entry.size = size }
  }

  lone = trial.lone(name)
  if size > was.size and lone.promised() > lone.policy.max_promised {
    expect @adviser.resize(was.id, size, now) fails :over_max_promised
  } else if size > was.size and lone.risk(now) > lone.policy.max_risk {
    expect @adviser.resize(was.id, size, now) fails :too_risky(_)
  } else {
    @adviser.resize(was.id, size, now)
    @events = trial.events
    return
  }

  expect @adviser == trial.adviser
}

// Settles the oldest open promise, if there is one.
fn Model.settle(edit self, name: Name, outcome: Outcome, at: Moment) {
  edit event = @events[name]
  edit entry = event.entries.first_where(entry => entry.state == :open) else return
  entry.state = if outcome == :claimed { :claimed } else { :over }
  Entry { id, class, size, made_at, .. } = copy entry
  event.answers.push(Answer { class, outcome, age: at - made_at })
  if not event.entries.any(other => other.state == :open and other.class == class) {
    round = event.answers.filter(answer => answer.class == class)
    event.answers.retain(answer => answer.class != class)
    if name == :own { @shared += round } else { event.finished += round }
  }

  before = @adviser
  @adviser.settle(id, outcome, at)
  @settled.push(id)
  if outcome == :claimed { @note_claim(name, size) }

  // A named pool's answer, even one that overflows, makes no other bolder unless a level wears off.
  for other in @events.keys().filter(other => other != name and other != :own and name != :own) {
    if @levels.size >= before.caution() {
      expect @adviser.risk_in(other.name, now) >= before.risk_in(other.name, now) - 1e-12
      expect @adviser.room_in(other.name, class.name, 1, now)
        <= before.room_in(other.name, class.name, 1, now)
    }
  }
}

fn Model.end(edit self, name: Name, closes: Bool, at: Moment) {
  event = copy @events[name]
  @events.retain((other, _) => other != name)
  @worn_by_ended += event.worn
  open = event.entries.filter(entry => entry.state == :open)
  @settled += open.map(entry => entry.id)
  if closes {
    @shared += event.finished + event.answers
    @shared += open.map(entry => Answer {
      class: entry.class,
      outcome: :lapsed,
      age: at - entry.made_at,
    })
  }

  told = if closes { @adviser.close_pool(name.name, at) } else { @adviser.call_off_pool(name.name) }
  expect told == open.map(entry => entry.id)
}

fn Model.open(edit self, name: Name, policy: Policy) {
  if name == :own {
    @adviser.set_policy(policy)
  } else if @events.has(name) {
    expect @adviser.open_pool(name.name, policy) fails PoolAlreadyOpen { .. }
    @adviser.set_policy_in(name.name, policy)
  } else {
    expect @adviser.set_policy_in(name.name, policy) fails PoolNotOpen { .. }
    @adviser.open_pool(name.name, policy)
  }

  @events.get_or_insert(name, Event { policy }).policy = policy
}

fn Model.release(edit self, name: Name, pick: u8) {
  edit entries = @events[name].entries
  if entries.is_empty() { return }
  edit entry = entries[pick % entries.size]
  if entry.state == :claimed {
    @adviser.release(entry.id)
    entry.state = :over
  } else {
    expect @adviser.release(entry.id) fails overcommit.NothingToRelease {}
  }
}

fn Model.step(edit self, step: Step) {
  match step {
    :open(name, limits) => @open(name, limits.policy())
    :end(name, closes, hours) => if name != :own and @events.has(name) {
      @end(name, closes, now + hours * 1h)
    }
    :promise(name, class, size, count) => if @events.has(name) {
      @promise(name, class, size, count)
    }
    :record(name, class, size, hours) => if @events.has(name) {
      made_at = now - hours * 1h
      for _ in 0..2 {
        id = if name == :own {
          @adviser.record(class.name, size, made_at)
        } else {
          @adviser.record_in(name.name, class.name, size, made_at)
        }

        @add(name, id, class, size, made_at)
      }
    }
    :resize(name, pick, size) => if @events.has(name) { @resize(name, pick, size) }
    :settle(name, count, outcome, hours) => if @events.has(name) {
      for _ in 0..count { @settle(name, outcome, now + hours * 1h) }
    }
    :claim_all(name) => if @events.has(name) {
      for _ in 0..@events[name].entries.size { @settle(name, :claimed, now + 1h) }
    }
    :release(name, pick) => if @events.has(name) { @release(name, pick) }
    :release_all(name) => if edit @events.get(name) is some(event) {
      if name == :own { @adviser.release_all() } else { @adviser.release_all_in(name.name) }
      event.entries.retain(entry => entry.state == :open)
    }
    :learn(class, outcome, hours) => {
      @adviser.learn(class.name, outcome, hours * 2h)
      @shared.push(Answer { class, outcome, age: hours * 2h })
    }
    :restart => {
      restored = json.decode<Adviser>(json.encode(@adviser))
      expect restored == @adviser
      @adviser = restored
    }
  }
}

fn Model.compare_own(self) {
  lone = @lone(:own)
  expect (@adviser.promised(), @adviser.claimed()) == (lone.promised(), lone.claimed())
  expect @adviser.risk(now).is_near(lone.risk(now), 1e-12)
  for class in ["friend", "stranger"] {
    for age in [0h, 1h, 2h] {
      expect @adviser.claim_rate(class, age, now) == lone.claim_rate(class, age, now)
    }
  }
}

// The promises are added up in another order, so chances may be rounded differently.
fn Model.compare(self, named: Name) {
  (name, lone) = (named.name, @lone(named))
  expect @adviser.policy_in(name) == lone.policy
  expect (@adviser.promised_in(name), @adviser.claimed_in(name))
    == (lone.promised(), lone.claimed())
  expect @adviser.risk_in(name, now).is_near(lone.risk(now), 1e-12)
  expect @adviser.chance_above_in(name, 3, now).is_near(lone.chance_above(3, now), 1e-12)
  expect @adviser.expected_demand_in(name, now).is_near(lone.expected_demand(now), 1e-12)
  for class in ["friend", "stranger"] {
    expect @adviser.room_in(name, class, 1, now) == lone.room(class, 1, now)
    for age in [0h, 1h, 2h] {
      expect @adviser.claim_rate_in(name, class, age, now) == lone.claim_rate(class, age, now)
    }
  }
}

test "each pool is judged as a lone adviser would be" (steps: [Step; 50], limits: [Limits; 3]) {
  var model = Model { adviser: Adviser(limits[0].policy()), events: Map() }
  for at, name in Name.all { model.open(name, limits[at].policy()) }
  for i in 0..6 {
    model.step(:learn(:friend, if i == 0 { :claimed } else { :lapsed }, 2))
  }

  for step in steps {
    model.step(step)
    names = model.events.keys().filter(name => name != :own)
    expect model.adviser.pool_names() == names.map(name => "{name.name}")
    expect model.adviser.caution() == model.levels.size
    model.compare_own()
    for name in names { model.compare(name) }
    for _, event in model.events {
      expect event.entries.all(entry => model.adviser.is_open(entry.id) == (entry.state == :open))
    }
  }

  for id in model.settled {
    expect model.adviser.settle(id, :claimed, now) fails :already_settled
    expect model.adviser.resize(id, 1, now) fails :already_settled
  }
}

type Turn = claim | claim_and_release | promise | resize(Small) | reopen(Limits)

// Every pool has a backlog of promises, so that it can be claimed from without promising.
test "caution rises and wears off as a plain count in each pool says" (
  turns: [(Name, Turn); 60],
  limits: [Limits; 3],
) {
  var model = Model { adviser: Adviser(limits[0].policy()), events: Map() }
  for at, name in Name.all {
    model.open(name, limits[at].policy())
    for i in 0..10 { model.step(:record(name, :friend, 1 + i % 3, 0)) }
  }

  for (name, turn) in turns {
    match turn {
      :claim => model.step(:settle(name, 1, :claimed, 0))
      :claim_and_release => for _ in 0..2 {
        model.step(:release_all(name))
        model.step(:settle(name, 1, :claimed, 0))
      }
      :promise => model.step(:record(name, :friend, 1, 0))
      :resize(size) => model.step(:resize(name, 0, size))
      :reopen(new_limits) => {
        if new_limits.is_strict { model.step(:end(name, true, 0)) }
        model.open(name, new_limits.policy())
      }
    }

    expect model.adviser.caution() == model.levels.size
  }
}

type Minutes = Int where 0 <= it <= 80

// Answers this close together are kept inexactly, and a pool has to err just where a lone one does.
test "a pool is judged as a lone adviser would be where answers came close together" (
  records: [(Outcome, Minutes); 10],
  closed: [(Outcome, Minutes); 10],
  own: [(Outcome, Minutes); 10],
  is_round_over: Bool,
) {
  policy = Policy { capacity: 100, max_promised: 1000, min_history: 2 }
  var adviser = Adviser(policy), lone = Adviser(policy)
  for name in ["mon", "tue"] { adviser.open_pool(name, policy) }
  if not is_round_over {
    _ = adviser.record_in("tue", "guest", 1, now - 24h)
    _ = lone.record("guest", 1, now - 24h)
  }

  for (outcome, minutes) in own {
    at = now + 24h + minutes * 1m
    adviser.settle(adviser.record_in("tue", "guest", 1, now), outcome, at)
    lone.settle(lone.record("guest", 1, now), outcome, at)
  }

  for (outcome, minutes) in records { adviser.learn("guest", outcome, 24h + minutes * 1m) }
  for (outcome, minutes) in closed {
    adviser.settle(adviser.record_in("mon", "guest", 1, now), outcome, now + 24h + minutes * 1m)
  }

  _ = adviser.close_pool("mon", now)
  for (outcome, minutes) in records[..] + closed[..] {
    lone.learn("guest", outcome, 24h + minutes * 1m)
  }

  for minutes in -1..82 {
    age = 24h + minutes * 1m
    expect adviser.claim_rate_in("tue", "guest", age, now) == lone.claim_rate("guest", age, now)
  }
}
