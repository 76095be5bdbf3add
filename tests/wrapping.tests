// A user may save an adviser inside a type of their own. Stet only records versions there if that
// type has the mark `is_saved`, and the mark may come or go between saving and opening.
import json { Json }
import overcommit { Adviser }

pub data Unmarked is Json { adviser: Adviser }
pub data Marked { adviser: Adviser }

pub Marked is Json { is_saved = true }

pub fn without_versions(saved: Str) -> Text {
  saved.replace(`"stet_version":2,`, "").replace(`"stet_version":3,`, "")
}

type Way = alone | in_list | marked | unmarked | part

// Returns none if it's refused.
fn Way.open(self, saved: Str) -> Adviser? {
  state = "\{\"adviser\":{saved}}"
  match self {
    :alone => json.decode<Adviser>(saved)
    :in_list => json.decode<List<Adviser>>("[{saved}]")[0]
    :marked => json.decode<Marked>(state).adviser
    :unmarked => json.decode<Unmarked>(state).adviser
    :part => json.parse(state).at("adviser").decode<Adviser>()
  } catch json.Error(_) {
    none
  }
}

// With its versions it opens in every way that expects them. Any other way, it's whole or refused.
pub fn expect_whole_or_refused(saved: Str, whole: Adviser) {
  for way in Way.all {
    expect way.open(saved) == whole or (way == :unmarked and way.open(saved) is none)
    expect (way.open(without_versions(saved)) else whole) == whole
  }
}
