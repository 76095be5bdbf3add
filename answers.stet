// Says what a history should hold, as a plain list of every answer. Only proofs use this.

import ./evidence { Evidence, outlasts }
import ./history { History }
import ./promises { Outcome, Promise }

// A promise that was settled, or learned of, at this age.
pub data Answer { class: Text, outcome: Outcome, age: Duration }

spec fn Answer.speaks_for(self, class: Str, age: Duration) -> Bool {
  @class == class and outlasts(@age, age)
}

// Counts the promises of this class that outlasted this age.
pub spec fn evidence_in(answers: [Answer], class: Str, age: Duration) -> Evidence {
  Evidence {
    settled: answers.count(answer => answer.speaks_for(class, age)),
    claims: answers.count(answer => answer.speaks_for(class, age) and answer.outcome is :claimed),
    others: answers.count(answer => {
      answer.speaks_for(class, age) and answer.outcome is not :claimed
    }),
  }
}

// What a promise of this class and age is to be judged by: the answers that outlasted it, and for
// its rate alone, the claims that came at exactly its age.
pub spec fn evidence_for(answers: [Answer], class: Str, age: Duration) -> Evidence {
  Evidence {
    ..evidence_in(answers, class, max(age, 0s)),
    claims: answers.count(answer => {
      answer.class == class and max(answer.age, 0s) >= age and answer.outcome is :claimed
    }),
  }
}

// What the histories show of the promises of this class that outlasted this age.
pub spec fn evidence_kept(histories: Map<Text, History>, class: Str, age: Duration) -> Evidence {
  learned = histories.get(class) else return Evidence { settled: 0, claims: 0, others: 0 }
  learned.at_age(age)
}

// Whether the histories count each of these answers exactly once, know exactly which came after age
// 0, and err only toward more claims at any other age.
pub spec fn are_true_to(histories: Map<Text, History>, answers: [Answer]) -> Bool {
  every class: Text {
    evidence_kept(histories, class, -1us) == evidence_in(answers, class, -1us)
      and evidence_kept(histories, class, 0s) == evidence_in(answers, class, 0s)
      and every age: Duration {
        evidence_kept(histories, class, age).is_as_wary_as(evidence_in(answers, class, age))
      }
  }
}

// What the histories show of the answers that have finished.
pub spec fn evidence_finished(
  histories: Map<Text, History>,
  class: Str,
  age: Duration,
) -> Evidence {
  learned = histories.get(class) else return Evidence { settled: 0, claims: 0, others: 0 }
  learned.finished_at(age)
}

// Whether what has finished of this class is true to these answers. In the adviser's own pool,
// they're then the ones that are shared.
pub spec fn have_finished(histories: Map<Text, History>, class: Str, answers: [Answer]) -> Bool {
  every age: Duration {
    evidence_finished(histories, class, age).stands_for(evidence_in(answers, class, age), age)
  }
}

// Whether the later histories have the same answers, though they may know of more open promises,
// and of new classes.
pub spec fn have_same_answers(before: Map<Text, History>, after: Map<Text, History>) -> Bool {
  every class: Text {
    if before.get(class) is some(was) {
      after.get(class) is some(learned) and learned.has_answers_of(was)
    } else {
      if after.get(class) is some(learned) { learned.is_blank() }
    }
  }
}

// Whether the later histories count these answers too, once each, and as finished.
pub spec fn have_learned(
  before: Map<Text, History>,
  after: Map<Text, History>,
  answers: [Answer],
) -> Bool {
  every class: Text {
    every age: Duration {
      added = evidence_in(answers, class, age)
      evidence_kept(after, class, age)
          .stands_for(evidence_kept(before, class, age).plus(added), age)
        and evidence_finished(after, class, age)
          .stands_for(evidence_finished(before, class, age).plus(added), age)
    }
  }
}

// Whether the later histories count this one answer too. If it ends a round, all of its class's
// answers have finished, and otherwise no more have.
pub spec fn have_heard(
  before: Map<Text, History>,
  after: Map<Text, History>,
  answer: Answer,
  ends_round: Bool,
) -> Bool {
  every class: Text {
    every age: Duration {
      evidence_kept(after, class, age).stands_for(
        evidence_kept(before, class, age).counting(answer.outcome, answer.speaks_for(class, age)),
        age,
      )
        and if ends_round and class == answer.class {
          evidence_finished(after, class, age) == evidence_kept(after, class, age)
        } else {
          evidence_finished(after, class, age)
            .stands_for(evidence_finished(before, class, age), age)
        }
    }
  }
}

// A pool that's true to what it was told stays so, with what it has learned added.
pub proof fn learning_keeps_truth(
  before: Map<Text, History>,
  after: Map<Text, History>,
  answers: [Answer],
  told: [Answer],
) {
  require have_learned(before, after, answers)
  claim if are_true_to(before, told) { are_true_to(after, told + answers) }
  claim every class: Text {
    if have_finished(before, class, told) { have_finished(after, class, told + answers) }
  }
}

// The same, for an answer of its own.
pub proof fn hearing_keeps_truth(
  before: Map<Text, History>,
  after: Map<Text, History>,
  answer: Answer,
  ends_round: Bool,
  told: [Answer],
) {
  require have_heard(before, after, answer, ends_round)
  claim if are_true_to(before, told) { are_true_to(after, told + [answer]) }
  claim every class: Text {
    if ends_round and class == answer.class {
      if are_true_to(before, told) { have_finished(after, class, told + [answer]) }
    } else {
      if have_finished(before, class, told) { have_finished(after, class, told) }
    }
  }
}

// The answers of these promises, if they all lapse now.
pub spec fn lapses_of(open: [Promise], now: Moment) -> [Answer] {
  open.map(made => Answer { class: made.class, outcome: :lapsed, age: now - made.made_at })
}
