// A hall with 100 seats holds a talk every week. About 60% of those invited come, except in week 9,
// when the speaker is famous.
import overcommit { Adviser, Policy }
import random

fn main() {
  var adviser = Adviser(Policy { capacity: 100, max_promised: 200, max_risk: 0.01 })
  var rng = random.new(7)

  Console.print("week  invited   risk  came  caution")
  for week in 1..=14 {
    sent = Moment.epoch() + week * 7 * 24h
    invitations = adviser.promise_many("guest", 1, adviser.room("guest", 1, sent), sent)
    risk = adviser.risk(sent)

    turnout = if week == 9 { 0.85 } else { 0.6 }
    for id in invitations {
      adviser.settle(id, if rng.chance(turnout) { :claimed } else { :lapsed }, sent + 72h)
    }

    Console.print(
      "{week}".pad_start(4)
        + "{invitations.size}".pad_start(9)
        + "{(100.0 * risk).to_fixed(2)}%".pad_start(7)
        + "{adviser.claimed()}".pad_start(6)
        + "{adviser.caution()}".pad_start(9)
    )

    adviser.release_all()  // The talk is over, so its seats are free again.
  }
}
