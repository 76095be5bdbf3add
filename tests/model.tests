// Runs generated steps through the adviser and through a plain list of every promise ever made.
import json
import overcommit { Adviser, Outcome, Policy, PromiseId }

type Class = friend | stranger
type Small = Int where 1 <= it <= 4
type State = open | claimed | unclaimed | released
type Entry { id: PromiseId, class: Class, size: Small, made_at: Moment, state: State }

type Step =
  | promise(Class, Small, Small)
  | record(Class, Small)
  | resize(u8, Small)
  | settle(u8, Outcome)
  | release(u8)
  | release_all
  | restart
  | wait(Small)
  | set_capacity(Small)

const min_history = 3

type Model { adviser: Adviser, entries: List<Entry> = [], now: Moment = Moment.epoch() }

// Friends have a history, and strangers start with none.
fn Model.new() -> Model {
  var adviser = Adviser(Policy { capacity: 8, max_promised: 20, max_risk: 0.2, min_history })
  for i in 0..40 {
    adviser.learn("friend", if i % 4 == 0 { :claimed } else { :lapsed }, i * 1h)
  }

  Model { adviser }
}

fn Model.units(self, state: State) -> Int {
  @entries.filter(entry => entry.state == state).sum(entry => entry.size)
}

fn Model.add(edit self, id: PromiseId, class: Class, size: Small) {
  expect not @entries.any(entry => entry.id == id)
  @entries.push(Entry { id, class, size, made_at: @now, state: :open })
}

// Works out the risk one promise at a time, from the rates that the adviser shows.
fn Model.risk(self) -> F64 {
  var within = List.filled(@adviser.policy.capacity + 1, 0.0)
  if @units(:claimed) < within.size { within[@units(:claimed)] = 1.0 }
  for entry in @entries.filter(entry => entry.state == :open) {
    rate = @adviser.claim_rate(entry.class.name, @now - entry.made_at, @now)
    within = List.filled_by(within.size, total => {
      within[total] * (1.0 - rate) + (within.get(total - entry.size) else 0.0) * rate
    })
  }

  1.0 - within.sum()
}

// Records the promises in a copy, to see what approving them would lead to.
fn Model.promise(edit self, class: Class, size: Small, count: Small) {
  var trial = copy self
  for _ in 0..count {
    trial.add(trial.adviser.record(class.name, size, @now), class, size)
  }

  is_over_total = trial.units(:open) + trial.units(:claimed) > 20
  is_too_risky = trial.adviser.risk(@now) > 0.2
  expect (@adviser.room(class.name, size, @now) >= count) == not (is_over_total or is_too_risky)

  before = @adviser
  ids = @adviser.promise_many(class.name, size, count, @now) catch reason {
    expect if is_over_total { reason is :over_max_promised } else { is_too_risky }
    expect @adviser == before
    return
  }

  expect not is_over_total and not is_too_risky and @adviser == trial.adviser
  for id in ids { @add(id, class, size) }
}

// Rates count promises and not units, so the list alone says what the new size would lead to.
fn Model.resize(edit self, at: Int, size: Small) {
  id = @entries[at].id
  var trial = copy self
  trial.entries[at].size = size
  grows = size > @entries[at].size
  if @entries[at].state != :open {
    expect @adviser.resize(id, size, @now) fails :already_settled
  } else if grows and trial.units(:open) + trial.units(:claimed) > 20 {
    expect @adviser.resize(id, size, @now) fails :over_max_promised
  } else if grows and trial.risk() > 0.2 {
    expect @adviser.resize(id, size, @now) fails :too_risky(_)
  } else {
    @adviser.resize(id, size, @now)
    @entries[at].size = size
    return
  }

  expect @adviser == trial.adviser
}

fn Model.settle(edit self, at: Int, outcome: Outcome) {
  id = @entries[at].id
  before = @adviser
  if @entries[at].state != :open {
    expect @adviser.settle(id, outcome, @now) fails :already_settled
    expect @adviser == before
    return
  }

  @adviser.settle(id, outcome, @now)
  @entries[at].state = if outcome == :claimed { :claimed } else { :unclaimed }
  if outcome == :claimed and @units(:claimed) > @adviser.policy.capacity {
    expect @adviser.caution() >= max(before.caution(), 1)
  } else {
    expect @adviser.caution() <= before.caution()
  }
}

fn Model.release(edit self, at: Int) {
  if @entries[at].state == :claimed {
    @adviser.release(@entries[at].id)
    @entries[at].state = :released
  } else {
    expect @adviser.release(@entries[at].id) fails overcommit.NothingToRelease {}
  }
}

fn Model.step(edit self, step: Step) {
  match step {
    :promise(class, size, count) => @promise(class, size, count)
    :record(class, size) => @add(@adviser.record(class.name, size, @now), class, size)
    :resize(pick, size) => if @entries.size > 0 { @resize(pick % @entries.size, size) }
    :settle(pick, outcome) => if @entries.size > 0 { @settle(pick % @entries.size, outcome) }
    :release(pick) => if @entries.size > 0 { @release(pick % @entries.size) }
    :release_all => {
      @adviser.release_all()
      for edit entry in @entries {
        if entry.state == :claimed { entry.state = :released }
      }
    }
    :restart => {
      restored = json.decode<Adviser>(json.encode(@adviser))
      expect restored == @adviser
      @adviser = restored
    }
    :wait(hours) => @now += hours * 1h
    :set_capacity(size) => @adviser.set_policy(Policy { ..@adviser.policy, capacity: 3 * size })
  }
}

test "the adviser agrees with a plain list" (steps: [Step; 40]) {
  var model = Model()
  for step in steps {
    model.step(step)
    expect model.adviser.claimed() == model.units(:claimed)
    expect model.adviser.promised() == model.units(:claimed) + model.units(:open)
    expect model.adviser.risk(model.now).is_near(model.risk(), 1e-12)
    if model.entries.count(entry => entry.class == :stranger and entry.state != :open)
        < min_history {
      expect model.adviser.claim_rate("stranger", 0s, model.now) == 1.0
    }
  }
}
