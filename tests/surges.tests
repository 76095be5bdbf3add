// Several events overflow in one surge. Each case is run straight through, and again with the
// adviser saved and restored after each step.
import json
import overcommit { Adviser, PromiseId }
import ./season { Season, start }

const day_1 = start + 24h

// Fills three events, of which "mon" and "tue" overflow, and returns each one's promises.
fn Season.surge(edit self) -> List<List<PromiseId>> {
  for name in ["mon", "tue", "wed"] { @open(name) }
  ids = ["mon", "tue", "wed"].map(name => @make(name, 160))
  for at, claims in [105, 105, 100] { @settle(ids[at][..claims], :claimed, day_1) }
  ids
}

// Runs this many more small events that are full and don't overflow, and returns the caution level.
fn Season.level_after(edit self, calm_pools: Size) -> Size {
  for _ in 0..calm_pools {
    @open("calm", 10)
    ids = @adviser.promise_many_in("calm", "member", 1, 10, start)
    @restart()
    @settle(ids, :claimed, day_1)
    _ = @close("calm", day_1)
  }

  @adviser.caution()
}

test "two pools' overflows add one level, and take twice as long to wear off" {
  var season = Season.with_the_records()
  _ = season.surge()
  expect [0, 199, 2].map(more => season.level_after(more)) == [1, 1, 0]
}

test "a pool's overflow is held by the present level, and only once" {
  var season = Season.with_the_records()
  ids = season.surge()
  season.open("thu")
  season.settle(season.make("thu", 120, day_1)[..101], :claimed, day_1 + 24h)
  expect season.adviser.caution() == 2

  season.settle([ids[1][105]], :claimed, day_1 + 24h)
  season.settle([ids[2][100]], :claimed, day_1 + 24h)
  expect [0, 199, 2, 198, 2].map(more => season.level_after(more)) == [2, 2, 1, 1, 0]
}

// The fourth version, where a level was one overflow, saved this just after `surge`.
const fourth_version: [u8] = embed "adviser_v4.json"

test "a level that the fourth version saved holds one overflow" {
  var season = Season([])
  season.adviser = json.decode<Adviser>(fourth_version)
  expect [0, 99, 2].map(more => season.level_after(more)) == [1, 1, 0]
}

// It also saved this. "mon" had overflowed. Promises 1 and 2, of 101 units, were open in "tue" and
// "wed", and the overflow was under way in "tue" but had ended in "wed".
const fourth_version_mixed: [u8] = embed "adviser_v4_mixed.json"

test "a pool has counted if an overflow was under way there when the fourth version saved" {
  var season = Season([])
  season.adviser = json.decode<Adviser>(fourth_version_mixed)
  season.open("thu")
  season.settle([season.adviser.record_in("thu", "crowd", 101, start)], :claimed, day_1)

  (id, calm_pools) = each((1, 100), (2, 200))
  season.settle([PromiseId(id)], :claimed, day_1)
  expect [calm_pools - 1, 2].map(more => season.level_after(more)) == [2, 1]
}
