// Keeps one pool's books, the history that its answers go into, and its part in the caution.

import json { Json }
import ./caution { Caution, Standing }
import ./history { History }
import ./ledger { Ledger, NothingToRelease }
import ./overcommit { Policy, SettleError }
import ./promises { Outcome, Promise, PromiseId }

pub type Pool {
  pub readonly books: Ledger,
  pub readonly histories: Map<Text, History>,
  pub readonly standing: Standing,
}
  // Each class's history knows how many of its promises are open.
  claim every _, made in @books.open { @histories.has(made.class) }
  claim know_what_is_open(@histories, @books.open)

pub Pool is Json

// Opening a saved adviser runs this, so it counts all classes in one pass.
pub fn know_what_is_open(histories: Map<Text, History>, open: Map<PromiseId, Promise>) -> Bool {
  claim never panics
  claim terminates
  claim result == every class, learned in histories {
    learned.open == open.values().count(made => made.class == class)
  }

  var counts = List.filled(histories.size, 0)
  for at in 0..open.size {
    invariant every class: Text {
      if histories.position(class) is some(place) {
        counts[place] == open.values()[..at].count(made => made.class == class)
      }
    }

    if histories.position(open.value_at(at).class) is some(place) { counts[place] += 1 }
  }

  every class, learned in histories {
    histories.position(class) is some(place) and learned.open == counts[place]
  }
}

pub fn Pool.new(caution: Caution) -> Pool {
  Pool { books: Ledger(), histories: Map(), standing: caution.new_standing() }
}

pub fn Pool.of(take books: Ledger, take histories: Map<Text, History>, standing: Standing) -> Pool {
  proved require every _, made in books.open { histories.has(made.class) }
  proved require know_what_is_open(histories, books.open)

  Pool { books, histories, standing }
}

pub fn Pool.add(edit self, id: PromiseId, take made: Promise, policy: Policy, caution: Caution) {
  proved require not @books.holds(id)

  if @books.claimed <= policy.capacity { @standing.catch_up(caution) }
  @histories.get_or_insert(made.class, History()).add_open()
  @books.add(id, made)
}

pub fn Pool.settle(
  edit self,
  id: PromiseId,
  outcome: Outcome,
  now: Moment,
  policy: Policy,
  edit caution: Caution,
) fails SettleError {
  settled = @books.settle(id, outcome) else fail :already_settled
  @histories[settled.class].settle(outcome, now - settled.made_at)
  if outcome is not :claimed { return }

  if @books.claimed > policy.capacity {
    caution.note_overflow(@standing)
  } else {
    caution.note_calm_claim(edit @standing, settled.size, policy.capacity, policy.max_risk)
  }
}

pub fn Pool.release(edit self, id: PromiseId) fails NothingToRelease { @books.release(id) }

pub fn Pool.release_all(edit self) { @books.release_all() }

pub fn Pool.learn(edit self, class: Str, outcome: Outcome, age: Duration) {
  @histories.get_or_insert(class, History()).learn(outcome, age)
}

// Learns a closed pool's answers as old records, and that its open promises lapsed at this time.
pub fn Pool.learn_from(edit self, closed: Pool, now: Moment) {
  for class, learned in closed.histories {
    @histories.get_or_insert(class, History()).learn_from(learned)
  }

  for _, made in closed.books.open { @learn(made.class, :lapsed, now - made.made_at) }
}
