// Finds a pool, whether it's the adviser's own or a named one, and does there what a call and its
// `_in` twin both do. The two kinds are stored apart, as they're saved, and differ in two ways:
// - `homes` lists a named pool's promises, so an id that it doesn't list is the adviser's own.
// - The adviser's own histories have the shared answers in them, and a named pool's don't.
//
// The helpers are inline, so that a call on the adviser's own pool pays nothing for the choice.

part of overcommit

// Where a pool is kept, so that a call only looks its name up once. A named pool's is its position
// in `pools`, which is good until some pool is ended.
type Slot = own | named(Size)

fn Adviser.slot_named(self, name: Str) -> Slot fails PoolNotOpen {
  claim if @pools.has(name) { succeeds and @home_at(result) == name } else { fails }

  :named(@pools.position(name) else fail PoolNotOpen { name })
}

// The pool that has this promise on its books, if any has.
inline fn Adviser.slot_of(self, id: PromiseId) -> Slot {
  claim @home_at(result) == @homes.get(id)

  name = @homes.get(id) else return :own
  :named(@pools.position(name) else panic("each promise's home is open"))
}

fn Adviser.pool(self, slot: Slot) -> edit Pool {
  match slot {
    :own => @own
    :named(at) => @pools.value_at(at).pool
  }
}

inline fn Adviser.policy_of(self, slot: Slot) -> Policy {
  match slot {
    :own => @policy
    :named(at) => @pools.value_at(at).policy
  }
}

// The shared answers are those that have finished in the histories of the adviser's own pool.
inline fn Adviser.shared_histories(self) -> read Map<Text, History> { @own.histories }

inline fn Adviser.outlook(self, slot: Slot) -> Outlook {
  claim identical(result, @outlook_at(@home_at(slot)))

  known = match slot {
    :own => Knowledge.alone(@own.histories)
    :named(_) => Knowledge { local: @pool(slot).histories, shared: @shared_histories() }
  }

  Outlook { policy: @policy_of(slot), books: @pool(slot).books, known, wariness: @wariness }
}

inline fn Adviser.approve(edit self, slot: Slot, class: Str, size: Units, now: Moment) -> PromiseId
    fails Refusal {
  spec home = (old self).home_at(slot)
  spec made = Promise { class, size, made_at: now }

  if @outlook(slot).refusal(class, size, 1, now) is some(reason) { fail reason }
  id = @add(slot, Promise { class, size, made_at: now })
  proof refusal_foresees_the_risk(old self, self, home, made, [id])
  id
}

inline fn Adviser.approve_many(
  edit self,
  slot: Slot,
  class: Str,
  size: Units,
  count: Size,
  now: Moment,
) -> List<PromiseId> fails Refusal {
  spec home = (old self).home_at(slot)
  spec made = Promise { class, size, made_at: now }

  claim if succeeds {
    result.size == count and @has_approved(old self, home, made, result)
  }

  if count > 0 and @outlook(slot).refusal(class, size, count, now) is some(reason) { fail reason }

  prove count == 0 or not @is_past_capacity(home)
  var ids = List<PromiseId>()
  for done in 0..count {
    invariant @has_added(old self, home, made, ids) and ids.size == done
    invariant @home_at(slot) == home

    ids.push(@add(slot, Promise { class, size, made_at: now }))
  }

  proof refusal_foresees_the_risk(old self, self, home, made, ids)
  ids
}

inline fn Adviser.add_unasked(
  edit self,
  slot: Slot,
  class: Str,
  size: Units,
  made_at: Moment,
) -> PromiseId fails TooManyUnits {
  spec home = (old self).home_at(slot)
  spec made = Promise { class, size, made_at }

  if @pool(slot).books.promised + size > Size.largest() { fail TooManyUnits {} }
  id = @add(slot, Promise { class, size, made_at })
  proof refusal_foresees_the_risk(old self, self, home, made, [id])
  id
}

inline fn Adviser.add(edit self, slot: Slot, take made: Promise) -> PromiseId {
  claim @has_added(old self, (old self).home_at(slot), old made, [result])
  claim every home: Text? {
    if (old self).has_pool(home) {
      every id, earlier in (old self).books_at(home).open {
        @books_at(home).open.get(id) == earlier
      }
    }
  }

  id = PromiseId(@issued)
  policy = @policy_of(slot)
  edit found = @pool(slot)
  found.add(id, made, policy, @wariness)
  @issued += 1
  if slot is :named(at) { @homes[id] = @pools.key_at(at) }
  id
}

inline fn Adviser.set_size(edit self, slot: Slot, id: PromiseId, size: Units) {
  spec home = (old self).home_at(slot)

  claim @pool_at(home).has_resized((old self).pool_at(home), id, size)
  claim @home_at(slot) == home and @keeps_all_but(old self, home)
  claim identical(@books_at(home), (old self).books_at(home).resized(id, size))

  @pool(slot).resize(id, size)
}
