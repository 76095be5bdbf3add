fn guest(size: Units) -> Promise { Promise { class: "guest", size, made_at: Moment.epoch() } }

const first = PromiseId(0)
const second = PromiseId(1)
const third = PromiseId(2)

test "only a claim keeps its units" {
  var ledger = Ledger()
  for (id, size) in [(first, 1), (second, 10), (third, 100)] { ledger.add(id, guest(size)) }
  expect (ledger.promised, ledger.claimed) == (111, 0)

  expect ledger.settle(second, :claimed) == guest(10)
  expect (ledger.promised, ledger.claimed) == (111, 10)

  _ = ledger.settle(first, :declined)
  _ = ledger.settle(third, :lapsed)
  expect (ledger.promised, ledger.claimed) == (10, 10)
}

test "a promise is claimed at its latest size" {
  var ledger = Ledger()
  for id in [first, second] { ledger.add(id, guest(4)) }
  size = each(1, 4, 6)
  ledger.resize(first, size)
  expect ledger.open.values() == [guest(size), guest(4)] and ledger.promised == size + 4

  _ = ledger.settle(first, :claimed)
  expect (ledger.promised, ledger.claimed) == (size + 4, size)
}

test "a second report changes nothing" {
  var ledger = Ledger()
  ledger.add(first, guest(3))
  _ = ledger.settle(first, each(Outcome.all))
  before = ledger
  expect ledger.settle(first, each(Outcome.all)) is none
  expect ledger == before
}

test "claimed units are released once, and their promise stays settled" {
  var ledger = Ledger()
  ledger.add(first, guest(3))
  expect ledger.release(first) fails NothingToRelease {}
  _ = ledger.settle(first, :claimed)
  ledger.release(first)
  expect (ledger.promised, ledger.claimed) == (0, 0)
  expect ledger.release(first) fails NothingToRelease {}
  expect ledger.settle(first, :claimed) is none
}

test "releasing everything leaves the open promises" {
  var ledger = Ledger()
  ledger.add(first, guest(3))
  ledger.add(second, guest(4))
  _ = ledger.settle(first, :claimed)
  ledger.release_all()
  expect (ledger.promised, ledger.claimed) == (4, 0)
  expect ledger.release(first) fails NothingToRelease {}
}
