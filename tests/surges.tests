// Several events overflow in one surge, and each one's overflow has to wear off.
import overcommit { Adviser, Policy, PromiseId }
import ./hall { start }
import ./season { Season }

const day_1 = start + 24h

// Fills three events, of which "mon" and "tue" overflow, and returns each one's promises.
fn Season.surge(edit self) -> List<List<PromiseId>> {
  for name in ["mon", "tue", "wed"] { @open(name) }
  ids = ["mon", "tue", "wed"].map(name => @make(name, 160))
  for at, claims in [105, 105, 100] { @settle(ids[at][..claims], :claimed, day_1) }
  ids
}

test "two pools' overflows add one level, and take twice as long to wear off" {
  var season = Season.with_the_records()
  _ = season.surge()
  expect [0, 199, 2].map(more => season.level_after(more)) == [1, 1, 0]
}

test "a pool's overflow is held by the present level, and only once" {
  var season = Season.with_the_records()
  ids = season.surge()
  season.open("thu")
  season.settle(season.make("thu", 120, day_1)[..101], :claimed, day_1 + 24h)
  expect season.adviser.caution() == 2

  season.settle([ids[1][105]], :claimed, day_1 + 24h)
  season.settle([ids[2][100]], :claimed, day_1 + 24h)
  expect [0, 199, 2, 198, 2].map(more => season.level_after(more)) == [2, 2, 1, 1, 0]
}

type Hall = east | west | north
type Turn = overflow | fill | promise | reopen

// This doesn't know the rules for levels, or for when an overflow is under way. At a risk limit of
// a half, any overflow takes two full houses to wear off.
test "caution isn't back to 0 until each pool's overflow has been worn off on its own" (
  turns: [(Hall, Turn); 12],
) {
  policy = Policy { capacity: 1, max_promised: 1, max_risk: 0.5 }
  var adviser = Adviser(policy), overflowed = Set<Text>(), full_houses = 0
  var names = Hall.all.map(hall => "{hall.name}")
  for name in names { adviser.open_pool(name, policy) }

  // Each hall has parties of one and of two waiting, so they can claim without a new promise.
  var waiting = names.map(name => adviser.parties_in(name))
  ending = List.filled(40, [(Hall.east, Turn.promise), (Hall.east, Turn.fill)])
  for at, (hall, turn) in turns[..] + ending.flat_map(pair => pair) {
    name = copy names[Int(hall)]
    match turn {
      :overflow | :fill => {
        size = if turn == :overflow { 2 } else { 1 }
        id = waiting[Int(hall)][size - 1].pop() else panic("there's one for each turn")
        adviser.settle(id, :claimed, start)
        adviser.release_all_in(name)
        if turn == :overflow { overflowed.add(name) } else { full_houses += 1 }
      }
      :promise => waiting[Int(hall)][0].push(adviser.record_in(name, "crowd", 1, start))
      :reopen => {
        _ = adviser.close_pool(name, start)
        names[Int(hall)] = "event {at}"
        adviser.open_pool("event {at}", policy)
        waiting[Int(hall)] = adviser.parties_in("event {at}")
      }
    }

    if adviser.caution() == 0 {
      expect full_houses >= 2 * overflowed.size
      overflowed.clear()
      full_houses = 0
    }
  }

  expect adviser.caution() == 0
}

fn Adviser.parties_in(edit self, name: Str) -> List<List<PromiseId>> {
  [1, 2].map(size => List.filled_by(12, _ => @record_in(name, "crowd", size, start)))
}
