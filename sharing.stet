// Puts a named pool's own answers together with the shared ones. This is done for each call that
// needs them, so that sharing an answer doesn't have to visit every pool.

import ./answers {
  Answer, are_true_for, are_true_to, evidence_finished, evidence_kept, have_finished,
}
import ./forecast { have_same_answers }
import ./history { History }

const no_history: History = History()

// What a pool is judged by, for the classes that it has open and any that's asked about. The shared
// answers are those that have finished in `shared`.
pub fn judged_by(
  shared: Map<Text, History>,
  own: Map<Text, History>,
  asked: Str?,
) -> Map<Text, History> {
  claim every class: Text {
    result.has(class) == (has_open(own, class) or asked == class)
  }

  claim every class, judged in result { is_history_for(judged, shared, own, class) }

  // Each answer is counted once, and no others are.
  claim every class, _ in result {
    every told_all: List<Answer> {
      every told_own: List<Answer> {
        if have_finished(shared, class, told_all) and are_true_to(own, told_own) {
          are_true_for(result, class, told_all + told_own)
        }
      }
    }
  }

  var histories = Map<Text, History>()
  for class, learned in own {
    invariant every other: Text {
      histories.has(other) == (has_open(own, other) and not _rest.has(other))
    }

    invariant every other, judged in histories { is_history_for(judged, shared, own, other) }

    if learned.open > 0 { histories[class] = history_for(shared, own, class) }
  }

  if asked is some(class) and not histories.has(class) {
    histories[class] = history_for(shared, own, class)
  }

  histories
}

fn history_for(shared: Map<Text, History>, own: Map<Text, History>, class: Str) -> History {
  (own.get(class) else no_history).with_shared(shared.get(class) else no_history)
}

pub spec fn has_open(histories: Map<Text, History>, class: Str) -> Bool {
  histories.get(class) is some(learned) and learned.open > 0
}

pub spec fn is_history_for(
  judged: History,
  shared: Map<Text, History>,
  own: Map<Text, History>,
  class: Str,
) -> Bool {
  every age: Duration {
    judged.at_age(age)
      .stands_for(evidence_finished(shared, class, age).plus(evidence_kept(own, class, age)), age)
  }
    and history_for(shared, own, class) returns _
    and judged.has_answers_of(history_for(shared, own, class))
}

// Making promises changes no answer that any pool is judged by.
pub proof fn promises_change_no_answers(
  shared: Map<Text, History>,
  own: Map<Text, History>,
  asked: Str?,
  later_shared: Map<Text, History>,
  later_own: Map<Text, History>,
) {
  require have_same_answers(shared, later_shared), have_same_answers(own, later_own)
  require every class: Text {
    has_open(later_own, class) == (has_open(own, class) or asked == class)
  }

  claim if judged_by(shared, own, asked) returns before
      and judged_by(later_shared, later_own, none) returns after {
    have_same_answers(before, after)
  }
}
