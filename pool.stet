// Keeps one pool's books, the history that its answers go into, and its part in the caution.

import json { Json }
import ./answers {
  Answer, are_true_to, evidence_finished, evidence_kept, have_heard, have_learned,
  have_same_answers, lapses_of,
}
import ./caution { Caution, Standing }
import ./forecast { is_extended }
import ./history { History }
import ./ledger { Ledger, NothingToRelease }
import ./overcommit { Policy, SettleError }
import ./promises { Outcome, Promise, PromiseId, Units }

pub type Pool {
  pub readonly books: Ledger,
  pub readonly histories: Map<Text, History>,
  pub readonly standing: Standing,
}
  // Each class's history knows how many of its promises are open.
  claim every _, made in @books.open { @histories.has(made.class) }
  claim know_what_is_open(@histories, @books.open)

pub Pool is Json

// Opening a saved adviser runs this, so it counts all classes in one pass.
pub fn know_what_is_open(histories: Map<Text, History>, open: Map<PromiseId, Promise>) -> Bool {
  claim never panics
  claim terminates
  claim result == every class, learned in histories {
    learned.open == open.values().count(made => made.class == class)
  }

  var counts = List.filled(histories.size, 0)
  for at in 0..open.size {
    invariant every class: Text {
      if histories.position(class) is some(place) {
        counts[place] == open.values()[..at].count(made => made.class == class)
      }
    }

    if histories.position(open.value_at(at).class) is some(place) { counts[place] += 1 }
  }

  every class, learned in histories {
    histories.position(class) is some(place) and learned.open == counts[place]
  }
}

pub fn Pool.new(caution: Caution) -> Pool {
  Pool { books: Ledger(), histories: Map(), standing: caution.new_standing() }
}

pub fn Pool.of(take books: Ledger, take histories: Map<Text, History>, standing: Standing) -> Pool {
  proved require every _, made in books.open { histories.has(made.class) }
  proved require know_what_is_open(histories, books.open)

  Pool { books, histories, standing }
}

// Whether this is the earlier pool with this many more of one promise open.
pub spec fn Pool.has_more_open(self, before: Pool, made: Promise, count: Int) -> Bool {
  @books.claimed == before.books.claimed
    and @books.promised == before.books.promised + made.size * count
    and is_extended(before.books.open.values(), @books.open.values(), made, count)
    and have_same_answers(before.histories, @histories)
}

pub fn Pool.add(edit self, id: PromiseId, take made: Promise, policy: Policy, caution: Caution) {
  proved require not @books.holds(id)
  claim @has_more_open(old self, old made, 1)

  if @books.claimed <= policy.capacity { @standing.catch_up(caution) }
  @histories.get_or_insert(made.class, History()).add_open()
  @books.add(id, made)
}

// Whether this is the earlier pool, but for the size of this open promise.
pub spec fn Pool.has_resized(self, before: Pool, id: PromiseId, size: Units) -> Bool {
  before.books.open.get(id) is some(made)
    and @books.open.get(id) == Promise { ..made, size }
    and @books.promised == before.books.promised - made.size + size
    and @books.open.keys() == before.books.open.keys()
    and identical(@books.claims, before.books.claims)
    and identical(@histories, before.histories)
    and identical(@standing, before.standing)
    and every other: PromiseId {
      other == id or @books.open.get(other) == before.books.open.get(other)
    }
}

pub fn Pool.resize(edit self, id: PromiseId, size: Units) {
  claim @has_resized(old self, id, size)

  @books.resize(id, size)
}

// Whether this pool has learned of just this one answer of its own since the earlier one.
pub spec fn Pool.has_heard(self, before: Pool, answer: Answer) -> Bool {
  have_heard(
    before.histories,
    @histories,
    answer,
    not @books.open.values().any(made => made.class == answer.class),
  )
}

pub fn Pool.settle(
  edit self,
  id: PromiseId,
  outcome: Outcome,
  now: Moment,
  policy: Policy,
  edit caution: Caution,
) fails SettleError {
  claim if (old @books).open.get(id) is some(made) {
    @has_heard(old self, Answer { class: made.class, outcome, age: now - made.made_at })
  }

  settled = @books.settle(id, outcome) else fail :already_settled
  hear(edit @histories, settled.class, outcome, now - settled.made_at)
  if outcome is not :claimed { return }

  if @books.claimed > policy.capacity {
    caution.note_overflow(edit @standing)
  } else {
    caution.note_calm_claim(edit @standing, settled.size, policy.capacity, policy.max_risk)
  }
}

fn hear(edit histories: Map<Text, History>, class: Str, outcome: Outcome, age: Duration) {
  require histories.has(class)
  claim have_heard(
    old histories,
    histories,
    Answer { class, outcome, age },
    histories[class].open == 0,
  )

  histories[class].settle(outcome, age)
}

pub fn Pool.release(edit self, id: PromiseId) fails NothingToRelease { @books.release(id) }

pub fn Pool.release_all(edit self) { @books.release_all() }

// Whether this is the earlier pool, and knows these answers too, as old records.
pub spec fn Pool.has_learned(self, before: Pool, answers: [Answer]) -> Bool {
  identical(@books, before.books)
    and identical(@standing, before.standing)
    and have_learned(before.histories, @histories, answers)
}

pub fn Pool.learn(edit self, class: Str, outcome: Outcome, age: Duration) {
  claim @has_learned(old self, [Answer { class, outcome, age }])

  @histories.get_or_insert(class, History()).learn(outcome, age)
}

// Learns a closed pool's answers as old records, and that its open promises lapsed at this time.
pub fn Pool.learn_from(edit self, closed: Pool, now: Moment) {
  claim identical(@books, old @books) and identical(@standing, old @standing)
  claim every answers: List<Answer> {
    if are_true_to(closed.histories, answers) {
      @has_learned(old self, answers + lapses_of(closed.books.open.values(), now))
    }
  }

  @learn_histories(closed.histories)
  @learn_lapses(closed.books.open, now)
}

fn Pool.learn_histories(edit self, closed: Map<Text, History>) {
  claim identical(@books, old @books) and identical(@standing, old @standing)
  claim every answers: List<Answer> {
    if are_true_to(closed, answers) { @has_learned(old self, answers) }
  }

  for class, learned in closed {
    invariant identical(@books, old @books) and identical(@standing, old @standing)
    invariant every other: Text {
      if _rest.has(other) or not closed.has(other) {
        @histories.get(other) == (old @histories).get(other)
      } else {
        has_taken_in(old @histories, @histories, closed, other)
      }
    }

    @learn_history(class, learned)
  }
}

fn Pool.learn_history(edit self, class: Str, closed: History) {
  @histories.get_or_insert(class, History()).learn_from(closed)
}

// Whether this class's later history is the earlier one, with all of the closed one as finished.
spec fn has_taken_in(
  before: Map<Text, History>,
  after: Map<Text, History>,
  closed: Map<Text, History>,
  class: Str,
) -> Bool {
  every age: Duration {
    evidence_kept(after, class, age)
        .stands_for(evidence_kept(before, class, age).plus(evidence_kept(closed, class, age)), age)
      and evidence_finished(after, class, age).stands_for(
        evidence_finished(before, class, age).plus(evidence_kept(closed, class, age)),
        age,
      )
  }
}

fn Pool.learn_lapses(edit self, open: Map<PromiseId, Promise>, now: Moment) {
  claim @has_learned(old self, lapses_of(open.values(), now))

  for at in 0..open.size {
    invariant @has_learned(old self, lapses_of(open.values()[..at], now))

    made = open.value_at(at)
    @learn(made.class, :lapsed, now - made.made_at)
  }
}
