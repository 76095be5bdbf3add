// Judges a pool by its own answers and the shared ones. They're only added up at the ages that a
// call needs, so that sharing an answer doesn't visit every pool, and a decision doesn't visit
// every answer.

import ./answers {
  Answer, are_true_to, evidence_finished, evidence_in, evidence_kept, have_finished,
  have_same_answers,
}
import ./evidence { Evidence }
import ./history { History, history_rate_rises }
import ./margin { Margin }
import ./tallies { Places }

const no_history: History = History()
const no_histories: Map<Text, History> = Map()

// What a pool is judged by: all of its `local` answers, and those that have finished in `shared`.
pub data Knowledge { local: read Map<Text, History>, shared: read Map<Text, History> }

// The adviser's own pool needs nothing added, since its local histories hold the shared answers.
pub fn Knowledge.alone(local: Map<Text, History>) -> Knowledge {
  claim every told: List<Answer> {
    if are_true_to(local, told) { result.is_true_to(told) }
  }

  Knowledge { local, shared: no_histories }
}

fn history_in(histories: Map<Text, History>, class: Str) -> read History {
  from histories

  histories.get(class) else no_history
}

// What's known of the promises of this class that outlasted this age.
pub spec fn Knowledge.at_age(self, class: Str, age: Duration) -> Evidence {
  evidence_kept(@local, class, age).plus(evidence_finished(@shared, class, age))
}

// Whether this counts each of these answers once and no others, and errs only toward more claims.
pub spec fn Knowledge.is_true_to(self, told: [Answer]) -> Bool {
  every class: Text {
    every age: Duration {
      @at_age(class, age).stands_for(evidence_in(told, class, age), age)
    }
  }
}

pub proof fn sharing_keeps_truth(known: Knowledge, shared: [Answer], told: [Answer]) {
  require are_true_to(known.local, told),
    every class: Text { have_finished(known.shared, class, shared) }
  claim known.is_true_to(shared + told)
}

// Whether this has the same answers as the earlier one, whatever promises have been made since.
pub spec fn Knowledge.has_answers_of(self, before: Knowledge) -> Bool {
  have_same_answers(before.local, @local) and have_same_answers(before.shared, @shared)
}

pub fn Knowledge.places_at(self, class: Str, age: Duration) -> Places {
  history_in(@local, class).places_at(history_in(@shared, class), age)
}

// What a promise of this class is judged by, at these places.
pub spec fn Knowledge.at_places(self, class: Str, places: Places) -> Evidence {
  history_in(@local, class).at_places(history_in(@shared, class), places)
}

pub fn Knowledge.rate(
  self,
  class: Str,
  places: Places,
  waiting: Size,
  min_history: Size,
  margin: Margin,
) -> F64 {
  history_in(@local, class).rate(history_in(@shared, class), places, waiting, min_history, margin)
}

pub proof fn known_rate_rises(
  known: Knowledge,
  class: Str,
  places: Places,
  waiting: Size,
  min_history: Size,
  narrow: Margin,
  wide: Margin,
) {
  require wide.is_as_wide_as(narrow)
  claim 0.0
    < known.rate(class, places, waiting, min_history, narrow)
    <= known.rate(class, places, waiting, min_history, wide)
  claim (known.rate(class, places, waiting, min_history, narrow) < 1.0)
    == (known.rate(class, places, waiting, min_history, wide) < 1.0)

  history_rate_rises(
    history_in(known.local, class),
    history_in(known.shared, class),
    places,
    waiting,
    min_history,
    narrow,
    wide,
  )
}
