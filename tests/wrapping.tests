// A user may save an adviser inside a type of their own. Stet only records versions there if that
// type has the mark `is_saved`, and the mark may come or go between saving and opening.
import json { Json }
import overcommit { Adviser }

const now = Moment.epoch()

data Marked { adviser: Adviser }

Marked is Json { is_saved = true }

// The second and third versions both saved just this, in a type with no mark. It had learned of 500
// declines at 1 hour, and 500 claims and 500 lapses at 24, and had made 50 promises.
const unmarked_state: [u8] = embed "state_v3_unmarked.json"

test "an older save without the mark doesn't open with its history gone once the mark is added" {
  adviser = (if each(false, true) {
    json.decode<Marked>(unmarked_state).adviser
  } else {
    json.parse(unmarked_state).at("adviser").decode<Adviser>()
  }) catch json.Error(_) {
    return
  }

  expect (adviser.promised(), adviser.room("guest", 1, now + 2h)) == (50, 158)
}
