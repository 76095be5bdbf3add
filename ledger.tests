fn guest(size: Units) -> Promise { Promise { class: "guest", size, made_at: Moment.epoch() } }

test "only a claim keeps its units" {
  var ledger = Ledger()
  ids = [ledger.add(guest(1)), ledger.add(guest(10)), ledger.add(guest(100))]
  expect (ledger.promised, ledger.claimed) == (111, 0)

  expect ledger.settle(ids[1], :claimed) == guest(10)
  expect (ledger.promised, ledger.claimed) == (111, 10)

  _ = ledger.settle(ids[0], :declined)
  _ = ledger.settle(ids[2], :lapsed)
  expect (ledger.promised, ledger.claimed) == (10, 10)
}

test "a second report changes nothing" {
  var ledger = Ledger()
  id = ledger.add(guest(3))
  _ = ledger.settle(id, each(Outcome.all))
  before = ledger
  expect ledger.settle(id, each(Outcome.all)) fails :already_settled
  expect ledger == before
}

test "an id that was never issued is unknown" {
  var ledger = Ledger()
  _ = ledger.add(guest(3))
  expect ledger.settle(PromiseId(each(-1, 1)), :claimed) fails :unknown_promise
}

test "claimed units are released once, and their promise stays settled" {
  var ledger = Ledger()
  id = ledger.add(guest(3))
  expect ledger.release(id) fails NothingToRelease {}
  _ = ledger.settle(id, :claimed)
  ledger.release(id)
  expect (ledger.promised, ledger.claimed) == (0, 0)
  expect ledger.release(id) fails NothingToRelease {}
  expect ledger.settle(id, :claimed) fails :already_settled
  expect ledger.add(guest(3)) != id
}

test "releasing everything leaves the open promises" {
  var ledger = Ledger()
  id = ledger.add(guest(3))
  _ = ledger.add(guest(4))
  _ = ledger.settle(id, :claimed)
  ledger.release_all()
  expect (ledger.promised, ledger.claimed) == (4, 0)
  expect ledger.release(id) fails NothingToRelease {}
}
