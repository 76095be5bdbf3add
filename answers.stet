// Says what a history should hold, as a plain list of every answer. Only proofs use this.

import ./history { History }
import ./promises { Outcome }
import ./tallies { Evidence, outlasts }

// A promise that was settled, or learned of, at this age.
pub data Answer { class: Text, outcome: Outcome, age: Duration }

spec fn Answer.speaks_for(self, class: Str, age: Duration) -> Bool {
  @class == class and outlasts(@age, age)
}

// Counts the promises of this class that outlasted this age.
pub spec fn evidence_in(answers: [Answer], class: Str, age: Duration) -> Evidence {
  Evidence {
    settled: answers.count(answer => answer.speaks_for(class, age)),
    claims: answers.count(answer => answer.speaks_for(class, age) and answer.outcome is :claimed),
    others: answers.count(answer => {
      answer.speaks_for(class, age) and answer.outcome is not :claimed
    }),
  }
}

// What a promise of this class and age is to be judged by: the answers that outlasted it, and for
// its rate alone, the claims that came at exactly its age.
pub spec fn evidence_for(answers: [Answer], class: Str, age: Duration) -> Evidence {
  Evidence {
    ..evidence_in(answers, class, max(age, 0s)),
    claims: answers.count(answer => {
      answer.class == class and max(answer.age, 0s) >= age and answer.outcome is :claimed
    }),
  }
}

// What the histories show of the promises of this class that outlasted this age.
pub spec fn evidence_kept(histories: Map<Text, History>, class: Str, age: Duration) -> Evidence {
  learned = histories.get(class) else return Evidence { settled: 0, claims: 0, others: 0 }
  learned.at_age(age)
}

// Whether the histories count each of these answers exactly once, know exactly which came after age
// 0, and err only toward more claims at any other age.
pub spec fn are_true_to(histories: Map<Text, History>, answers: [Answer]) -> Bool {
  every class: Text {
    evidence_kept(histories, class, -1us) == evidence_in(answers, class, -1us)
      and evidence_kept(histories, class, 0s) == evidence_in(answers, class, 0s)
      and every age: Duration {
        evidence_kept(histories, class, age).is_as_wary_as(evidence_in(answers, class, age))
      }
  }
}
