// A user may save an adviser inside a type of their own. Stet only records versions there if that
// type has the mark `is_saved`, and the mark may come or go between saving and opening.
import json { Json }
import overcommit { Adviser, Outcome, Policy }

const now = Moment.epoch()

data Unmarked is Json { adviser: Adviser }
data Marked { adviser: Adviser }

Marked is Json { is_saved = true }

// The second and third versions both saved just this, in a type with no mark. It had learned of 500
// declines at 1 hour, and 500 claims and 500 lapses at 24, and had made 50 promises.
const unmarked_state: [u8] = embed "state_v3_unmarked.json"

test "an older save without the mark is refused once the mark is added" {
  expect json.decode<Marked>(unmarked_state) fails json.Error {
    path: "adviser.histories.guest",
    ..,
  }

  expect json.parse(unmarked_state).at("adviser").decode<Adviser>() fails json.Error { .. }
}

fn without_versions(saved: Str) -> Text {
  saved.replace(`"stet_version":2,`, "").replace(`"stet_version":3,`, "")
}

type Way = alone | in_list | marked | unmarked | part

// Returns none if it's refused.
fn Way.open(self, saved: Str) -> Adviser? {
  state = "\{\"adviser\":{saved}}"
  match self {
    :alone => json.decode<Adviser>(saved)
    :in_list => json.decode<List<Adviser>>("[{saved}]")[0]
    :marked => json.decode<Marked>(state).adviser
    :unmarked => json.decode<Unmarked>(state).adviser
    :part => json.parse(state).at("adviser").decode<Adviser>()
  } catch json.Error(_) {
    none
  }
}

// With its versions it opens in every way that expects them. Any other way, it's whole or refused.
fn expect_whole_or_refused(saved: Str, whole: Adviser) {
  for way in Way.all {
    expect way.open(saved) == whole or (way == :unmarked and way.open(saved) is none)
    expect (way.open(without_versions(saved)) else whole) == whole
  }
}

const earlier_saves = embed "saves/"

test "each earlier version's save opens whole or is refused, however it's wrapped" {
  saved = earlier_saves[each(0..earlier_saves.size)].1.utf8_lossy()
  expect_whole_or_refused(saved, json.decode<Adviser>(saved))
}

type Pool = own | mon | tue
type Few = Int where 1 <= it <= 3

test "any adviser that's saved now opens whole or is refused, however it's wrapped" (
  promises: [(Pool, Few, Outcome?, Few); 8],
) {
  var adviser = Adviser(Policy { capacity: 2, max_promised: 10 })
  for name in ["mon", "tue"] { adviser.open_pool(name, adviser.policy) }
  ids = promises.map(((pool, size, _, _)) => if pool == :own {
    adviser.record("guest", size, now)
  } else {
    adviser.record_in(pool.name, "guest", size, now)
  })

  for at, (_, _, answer, hours) in promises {
    if answer is some(outcome) { adviser.settle(ids[at], outcome, now + hours * 1h) }
  }

  expect_whole_or_refused(json.encode(adviser), adviser)
  expect json.decode<Unmarked>(json.encode(Unmarked { adviser })).adviser == adviser
}

// A history that came from the first version has a step, even with no answers in it.
test "an older save without versions still opens if it has no answers to lose" {
  steps = each("", `{"until":1,"all":{"settled":0},"finished":{"settled":0}}`)
  state = unmarked_state.utf8_lossy()
  (before, _) = state.cut_text(`{"until"`)
  (_, after) = state.cut_text(`]},"open":50`)
  rest = after else panic("it has a history")
  adviser = json.decode<Marked>(before + steps + `]},"open":50` + rest).adviser
  expect (adviser.promised(), adviser.room("guest", 1, now)) == (50, 50)
}
