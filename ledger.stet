// Keeps the books: which promises are open, and which have been claimed. It makes no decisions.

import json { Json }
import ./promises { Outcome, Promise, PromiseId, Units }

pub type SettleError = unknown_promise | already_settled

SettleError is Shown {
  fn text(self) -> Text {
    match self {
      :unknown_promise => "no promise has that id"
      :already_settled => "that promise is already settled"
    }
  }
}

// The promise is still open, wasn't claimed, has been released already or was never made.
pub data NothingToRelease {}

NothingToRelease is Shown {
  fn text(self) -> Text { "that promise holds no claimed units" }
}

// Ids count up from 0 and are never reused. So an id below `issued` that isn't open has been
// settled, and a settled promise that holds no units takes no memory.
pub type Ledger {
  pub readonly open: Map<PromiseId, Promise> = Map(),
  pub readonly claims: Map<PromiseId, Units> = Map(),
  pub readonly promised: Size = 0,
  pub readonly claimed: Size = 0,
  pub readonly issued: Size = 0,
}
  claim @claimed == @claims.values().sum()
  claim @promised == @claimed + @open.values().sum(promise => promise.size)
  claim every id, _ in @open { 0 <= Int(id) < @issued and not @claims.has(id) }
  claim every id, _ in @claims { 0 <= Int(id) < @issued }

pub Ledger is Json

pub fn Ledger.new() -> Ledger { Ledger {} }

pub fn Ledger.is_settled(self, id: PromiseId) -> Bool {
  0 <= Int(id) < @issued and not @open.has(id)
}

pub fn Ledger.add(edit self, take promise: Promise) -> PromiseId {
  require @promised + promise.size <= Size.largest()

  id = PromiseId(@issued)
  @issued += 1
  @promised += promise.size
  @open[id] = promise
  id
}

// Closes an open promise, and returns it.
pub fn Ledger.settle(edit self, id: PromiseId, outcome: Outcome) -> Promise fails SettleError {
  if @is_settled(id) { fail :already_settled }
  promise = @open.swap_remove(id) else fail :unknown_promise
  match outcome {
    :claimed => {
      @claims[id] = promise.size
      @claimed += promise.size
    }
    :declined | :lapsed => @promised -= promise.size
  }

  promise
}

pub fn Ledger.release(edit self, id: PromiseId) fails NothingToRelease {
  size = @claims.swap_remove(id) else fail NothingToRelease {}
  @claimed -= size
  @promised -= size
}

pub fn Ledger.release_all(edit self) {
  @promised -= @claimed
  @claimed = 0
  @claims.clear()
}
