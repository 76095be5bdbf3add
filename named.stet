// Pools that are opened by name, beside the adviser's own. A call that ends in `_in` does in a
// named pool what its namesake does in the adviser's own, and changes nothing if that isn't open.

part of overcommit

pub data PoolAlreadyOpen { name: Text }

PoolAlreadyOpen is Shown {
  fn text(self) -> Text { "a pool named \"{@name}\" is already open" }
}

pub data PoolNotOpen { name: Text }

PoolNotOpen is Shown {
  fn text(self) -> Text { "no pool named \"{@name}\" is open" }
}

// Its pool's histories have only its own answers. `number` gives the order of opening, which a Map
// loses when an entry is removed.
data Named { policy: Policy, number: Size, pool: Pool }

// Opens a pool with its own capacity and limits. It starts with all that's been shared.
pub fn Adviser.open_pool(edit self, name: Str, policy: Policy) fails PoolAlreadyOpen {
  if @pools.has(name) { fail PoolAlreadyOpen { name } }
  @pools[name] = Named { policy, number: @pools_opened, pool: Pool(@wariness) }
  @pools_opened += 1
}

// The names of the open pools, in the order that they were opened.
pub fn Adviser.pool_names(self) -> List<Text> {
  @pools.keys().sorted_by(name => @pools[name].number)
}

// Ends a pool whose event is over. Its open promises lapse now, its claims are released, and every
// pool learns its answers. Returns the promises that were still open, in the order they were made.
pub fn Adviser.close_pool(edit self, name: Str, now: Moment) -> List<PromiseId> fails PoolNotOpen {
  closed = @remove_pool(name)
  @own.learn_from(closed, now)
  closed.books.open_ids()
}

// Ends a pool whose event won't happen, so no pool ever learns its answers. Its open promises are
// settled with no outcome, and its claims are released. Returns the same as `close_pool`.
pub fn Adviser.call_off_pool(edit self, name: Str) -> List<PromiseId> fails PoolNotOpen {
  @remove_pool(name).books.open_ids()
}

fn Adviser.remove_pool(edit self, name: Str) -> Pool fails PoolNotOpen {
  named = @pools.swap_remove(name) else fail PoolNotOpen { name }
  forget(edit @homes, named.pool.books.open)
  forget(edit @homes, named.pool.books.claims)
  named.pool
}

fn forget<V>(edit homes: Map<PromiseId, Text>, gone: Map<PromiseId, V>) {
  claim every id: PromiseId {
    homes.get(id) == if gone.has(id) { none } else { (old homes).get(id) }
  }

  for id, _ in gone { homes.swap_remove(id) }
}

fn Adviser.named(self, name: Str) -> read Named fails PoolNotOpen {
  from self

  @pools.get(name) else fail PoolNotOpen { name }
}

pub fn Adviser.policy_in(self, name: Str) -> Policy fails PoolNotOpen { @named(name).policy }

pub fn Adviser.set_policy_in(edit self, name: Str, policy: Policy) fails PoolNotOpen {
  edit named = @pools.get(name) else fail PoolNotOpen { name }
  named.policy = policy
}

pub fn Adviser.promise_in(edit self, name: Str, class: Str, size: Units, now: Moment) -> PromiseId
    fails Refusal | PoolNotOpen {
  if @refusal_in(name, class, size, 1, now) is some(reason) { fail reason }
  @add_in(name, Promise { class, size, made_at: now })
}

pub fn Adviser.promise_many_in(
  edit self,
  name: Str,
  class: Str,
  size: Units,
  count: Size,
  now: Moment,
) -> List<PromiseId> fails Refusal | PoolNotOpen {
  if not @pools.has(name) { fail PoolNotOpen { name } }
  if count > 0 and @refusal_in(name, class, size, count, now) is some(reason) { fail reason }

  var ids = List<PromiseId>()
  for _ in 0..count {
    ids.push(@add_in(name, Promise { class, size, made_at: now }))
  }

  ids
}

pub fn Adviser.record_in(
  edit self,
  name: Str,
  class: Str,
  size: Units,
  made_at: Moment,
) -> PromiseId fails TooManyUnits | PoolNotOpen {
  if @promised_in(name) + size > Size.largest() { fail TooManyUnits {} }
  @add_in(name, Promise { class, size, made_at })
}

fn Adviser.add_in(edit self, name: Str, take made: Promise) -> PromiseId {
  require @pools.has(name)

  id = PromiseId(@issued)
  @issued += 1
  @homes[id] = name
  edit named = @pools[name]
  named.pool.add(id, made, named.policy, @wariness)
  id
}

pub fn Adviser.release_all_in(edit self, name: Str) fails PoolNotOpen {
  edit named = @pools.get(name) else fail PoolNotOpen { name }
  forget(edit @homes, named.pool.books.claims)
  named.pool.release_all()
}

pub fn Adviser.promised_in(self, name: Str) -> Size fails PoolNotOpen {
  @named(name).pool.books.promised
}

pub fn Adviser.claimed_in(self, name: Str) -> Size fails PoolNotOpen {
  @named(name).pool.books.claimed
}

pub fn Adviser.room_in(self, name: Str, class: Str, size: Units, now: Moment) -> Size
    fails PoolNotOpen {
  named = @named(name)
  @outlook_in(named, @histories_for(named, class)).room(class, size, now)
}

pub fn Adviser.refusal_in(
  self,
  name: Str,
  class: Str,
  size: Units,
  count: Count,
  now: Moment,
) -> Refusal? fails PoolNotOpen {
  named = @named(name)

  // What fits needs no history, so it doesn't pay for gathering that.
  spare = min(named.policy.capacity, named.policy.max_promised) - named.pool.books.promised
  if count <= spare / size { return none }
  @outlook_in(named, @histories_for(named, class)).refusal(class, size, count, now)
}

pub fn Adviser.risk_in(self, name: Str, now: Moment) -> F64 fails PoolNotOpen {
  @chance_above_in(name, @policy_in(name).capacity, now)
}

pub fn Adviser.chance_above_in(self, name: Str, units: Size, now: Moment) -> F64 fails PoolNotOpen {
  named = @named(name)
  @outlook_in(named, @histories_for(named, none)).chance_above(units, now)
}

pub fn Adviser.expected_demand_in(self, name: Str, now: Moment) -> F64 fails PoolNotOpen {
  named = @named(name)
  @outlook_in(named, @histories_for(named, none)).expected_demand(now)
}

pub fn Adviser.claim_rate_in(self, name: Str, class: Str, age: Duration, now: Moment) -> F64
    fails PoolNotOpen {
  named = @named(name)
  @outlook_in(named, @histories_for(named, class)).claim_rate(class, age, now)
}

fn Adviser.outlook_in(self, named: Named, histories: Map<Text, History>) -> Outlook {
  Outlook { policy: named.policy, books: named.pool.books, histories, wariness: @wariness }
}

// What a named pool is judged by, for the classes that it has open and any that's asked about. This
// is gathered for each call, so that sharing an answer doesn't have to visit every pool.
fn Adviser.histories_for(self, named: Named, asked: Str?) -> Map<Text, History> {
  var histories = Map<Text, History>()
  for class, learned in named.pool.histories {
    if learned.open > 0 { histories[class] = @history_for(named, class) }
  }

  if asked is some(class) and not histories.has(class) {
    histories[class] = @history_for(named, class)
  }

  histories
}

fn Adviser.history_for(self, named: Named, class: Str) -> History {
  learned = named.pool.histories.get(class) else no_history
  learned.with_shared(@own.histories.get(class) else no_history)
}

const no_history: History = History()
