// Keeps the books: which promises are open, and which have been claimed. It makes no decisions.

import json { Json }
import ./promises { Outcome, Promise, PromiseId, Units }

// The promise is still open, wasn't claimed, has been released already or was never made.
pub data NothingToRelease {}

NothingToRelease is Shown {
  fn text(self) -> Text { "that promise holds no claimed units" }
}

// A settled promise that holds no units takes no memory.
pub type Ledger {
  pub readonly open: Map<PromiseId, Promise> = Map(),
  pub readonly claims: Map<PromiseId, Units> = Map(),
  pub readonly promised: Size = 0,
  pub readonly claimed: Size = 0,
}
  claim @claimed == @claims.values().sum()
  claim @promised == @claimed + @open.values().sum(promise => promise.size)
  claim every id, _ in @open { not @claims.has(id) }

pub Ledger is Json

pub fn Ledger.new() -> Ledger { Ledger {} }

pub fn Ledger.of(
  take open: Map<PromiseId, Promise>,
  take claims: Map<PromiseId, Units>,
  promised: Size,
  claimed: Size,
) -> Ledger {
  proved require claimed == claims.values().sum()
  proved require promised == claimed + open.values().sum(promise => promise.size)
  proved require every id, _ in open { not claims.has(id) }

  Ledger { open, claims, promised, claimed }
}

// Whether this promise is open, or claimed and not yet released.
pub fn Ledger.holds(self, id: PromiseId) -> Bool { @open.has(id) or @claims.has(id) }

// The open promises, in the order that they were made.
pub fn Ledger.open_ids(self) -> List<PromiseId> { @open.keys().sorted_by(id => Int(id)) }

pub fn Ledger.add(edit self, id: PromiseId, take promise: Promise) {
  proved require not @holds(id)
  require @promised + promise.size <= Size.largest()

  @promised += promise.size
  @open[id] = promise
}

// Gives an open promise a new size, and leaves it where it is among the others.
pub fn Ledger.resize(edit self, id: PromiseId, size: Units) {
  require @open.has(id)
  require @promised - @open[id].size + size <= Size.largest()

  @promised += size - @open[id].size
  @open[id].size = size
}

// The books as that change would leave them.
pub spec fn Ledger.resized(self, id: PromiseId, size: Units) -> Ledger {
  var books = copy self
  books.resize(id, size)
  books
}

// Closes an open promise and returns it, or returns none if it isn't open.
pub fn Ledger.settle(edit self, id: PromiseId, outcome: Outcome) -> Promise? {
  promise = try @open.swap_remove(id)
  match outcome {
    :claimed => {
      @claims[id] = promise.size
      @claimed += promise.size
    }
    :declined | :lapsed => @promised -= promise.size
  }

  promise
}

pub fn Ledger.release(edit self, id: PromiseId) fails NothingToRelease {
  size = @claims.swap_remove(id) else fail NothingToRelease {}
  @claimed -= size
  @promised -= size
}

pub fn Ledger.release_all(edit self) {
  @promised -= @claimed
  @claimed = 0
  @claims.clear()
}
