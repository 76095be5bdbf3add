// Opens what each earlier version saved, oldest first. old_saves.stet lists the versions.
//
// In saves/, adviser_vN*.json is an adviser that version N saved by itself, and state_*.json is one
// inside a user's own type.
import json
import overcommit { Adviser, Policy, PromiseId }
import ./hall { day, start, taught }
import ./season { Season }
import ./waves { Answer, Doublings, Wave, ages_around, fair_rate, policy, report }
import ./wrapping { Marked, Unmarked, expect_whole_or_refused, without_versions }

// The first version saved this. It had learned of 300 declines at 29 days, 650 claims at 30 days
// and 50 lapses at 40 days. Of four promises of 2 units, 0 was declined and 1 was claimed, at 29
// days.
const first_version: [u8] = embed "saves/adviser_v1.json"

test "an adviser that the first version saved opens with the same books" {
  var adviser = json.decode<Adviser>(first_version)
  expect adviser.policy == Policy { capacity: 100, max_promised: 1000 }
  expect adviser.promised() == 6 and adviser.claimed() == 2
  expect adviser.is_settled(PromiseId(0)) and adviser.is_open(PromiseId(2))
  expect adviser.room("guest", 1, start) == 122
  expect 651.0 / 701.0 <= adviser.claim_rate("guest", 29 * 24h + 1h, start) < 0.96

  adviser.settle(PromiseId(2), :claimed, start + 30 * 24h)
  adviser.release(PromiseId(1))
  expect Int(adviser.promise("guest", 1, start)) == 4
  expect json.decode<Adviser>(json.encode(adviser)) == adviser
}

test "a first version's history that no answers could have led to is refused" {
  (good, bad) = each(
    (`"all":[{"settled":1002,"claimed":651}`, `"all":[{"settled":1002,"claimed":650}`),
    (`{"settled":50,"claimed":0}],"finished"`, `{"settled":51,"claimed":0}],"finished"`),
    (`"finished":[{"settled":1000,`, `"finished":[{"settled":999,`),
    (`"finished":[{"settled":1000,`, `"finished":[{"settled":1002,`),
    (`}],"open":2`, `},{"settled":1,"claimed":0}],"open":2`),
  )

  text = first_version.utf8_lossy()
  expect text.contains(good)
  expect json.decode<Adviser>(text.replace(good, bad)) fails _
}

// The first version kept a tally for each band of ages, of those settled in it or a later one.
fn saved_by_first_version(answers: [Answer]) -> Text {
  var bands = List<(Int, Int)>()
  for answer in answers {
    ms = answer.age.ms()
    shift = max(60 - ms.leading_zeros(), 0)
    size = 8 * shift + (ms >> shift) + 1
    bands.grow_to(size, (0, 0))
    for edit band in bands[..size] {
      band = (band.0 + 1, band.1 + Int(answer.outcome == :claimed))
    }
  }

  tallies =
    bands.map(band => `{"settled":` + "{band.0}" + `,"claimed":` + "{band.1}" + `}`).join(",")
  history = `{"all":[` + tallies + `],"finished":[` + tallies + `],"open":0}`
  json.encode(Adviser(policy)).replace(`"histories":{}`, `"histories":{"guest":` + history + `}`)
}

test "history that the first version saved errs high, and only within an eighth of its answers" (
  waves: [Wave; 12],
  doublings: Doublings,
  base: u8,
) {
  scale = (Int(base) << doublings) * 1us
  var adviser = Adviser(policy)
  old_answers = report(edit adviser, waves[..8], scale)
  adviser = json.decode<Adviser>(saved_by_first_version(old_answers))
  answers = old_answers + report(edit adviser, waves[8..], scale)

  for age in ages_around(waves, scale).flat_map(age => [age - age / 7, age, age + age / 7]) {
    rate = adviser.claim_rate("guest", age, start)
    expect rate >= fair_rate(answers, age) - 1e-12

    // That version couldn't tell the rest of the first millisecond from age 0.
    is_exact = if age <= 0s {
      not old_answers.any(answer => 0s < answer.age < 1ms)
    } else {
      answers.all(answer => (answer.age - age).abs() > age / 8 + 1ms)
    }

    if is_exact { expect rate.is_near(fair_rate(answers, age), 1e-12) }
  }
}

// The second version saved this. It had learned of 500 claims at 24 hours and 500 lapses at 48, and
// had just made 160 promises.
const second_version: [u8] = embed "saves/adviser_v2.json"

test "an adviser that the second version saved still expects the claims that are due" {
  adviser = json.decode<Adviser>(second_version)
  expect adviser.promised() == 160 and adviser.claimed() == 0
  expect adviser.room("guest", 1, start + 24h) == 0
  expect json.decode<Adviser>(json.encode(adviser)) == adviser
}

// It also saved this. It had learned of 300 declines at age 0, and 350 claims and 350 lapses at 30
// days. Of three promises, one had been declined at once.
const second_version_at_once: [u8] = embed "saves/adviser_v2_at_once.json"

test "an adviser that the second version saved isn't swayed by declines that came at once" {
  adviser = json.decode<Adviser>(second_version_at_once)
  expect adviser.promised() == 2 and adviser.is_settled(PromiseId(0))
  expect adviser.room("guest", 1, start) == 158 - 2
}

test "a second version's history with a step that ends at age 0 is refused" {
  text = second_version.utf8_lossy()
  expect text.contains(`"until":86400000000`)
  expect json.decode<Adviser>(text.replace(`"until":86400000000`, `"until":0`)) fails _
}

// The second version had the same steps, but kept the answers at age 0 with those at a microsecond.
fn saved_by_second_version(answers: [Answer]) -> Text {
  var adviser = Adviser(policy)
  for answer in answers { adviser.learn("guest", answer.outcome, max(answer.age, 1us)) }
  text = json.encode(adviser)
  expect text.contains(`"stet_version":3`)
  text.replace(`"stet_version":3`, `"stet_version":2`)
}

test "history that the second version saved is as good as new, after the first microsecond" (
  waves: [Wave; 12],
  doublings: Doublings,
  base: u8,
) {
  scale = (Int(base) << doublings) * 1us
  var fresh = Adviser(policy)
  old_answers = report(edit fresh, waves[..8], scale)
  var opened = json.decode<Adviser>(saved_by_second_version(old_answers))
  answers = old_answers + report(edit opened, waves[8..], scale)
  _ = report(edit fresh, waves[8..], scale)

  // Only the two ages that shared a step can be mistaken for each other.
  for age in ages_around(waves, scale) + [0s, 1us, 2us] {
    rate = opened.claim_rate("guest", age, start)
    expect rate >= fair_rate(answers, age) - 1e-12
    if age > 1us or old_answers.all(answer => answer.age != if age == 1us { 0s } else { 1us }) {
      expect rate == fresh.claim_rate("guest", age, start)
    }
  }
}

// The third version, the last without pools, saved this. It had learned of 500 claims and 500
// lapses at 24 hours, and had just made 160 promises.
const third_version: [u8] = embed "saves/adviser_v3.json"

test "an adviser that the third version saved opens with the same books" {
  var adviser = json.decode<Adviser>(third_version)
  expect adviser.promised() == 160 and adviser.room("guest", 1, start) == 0
  expect Int(adviser.record("guest", 1, start)) == 160
}

test "a pool that's opened in an earlier version's adviser gets its finished history" {
  first_records = taught([(300, :declined, 1h), (650, :claimed, 1h), (50, :lapsed, 1h)])
  (text, room) = each(
    (first_version, first_records.room("guest", 1, start)),
    (second_version, 160),
    (third_version, 160),
    (third_version_wary, 152),
  )

  var adviser = json.decode<Adviser>(text)
  adviser.open_pool("mon", adviser.policy)
  expect adviser.room_in("mon", "guest", 1, start) == room
}

// It also saved this. It had the same records, an overflow, and then 60 full houses of another
// class. Of 50 guests, 48 had declined after an hour, and two were still open.
const third_version_wary: [u8] = embed "saves/adviser_v3_wary.json"

test "caution that the third version saved wears off when it would have" {
  var adviser = json.decode<Adviser>(third_version_wary)
  for _ in 0..40 {
    expect adviser.caution() == 1
    adviser.settle(adviser.record("crowd", 100, start), :claimed, start)
    adviser.release_all()
  }

  expect adviser.caution() == 0
}

test "an overflow that was under way when the third version saved isn't counted again" {
  (is_overflowing, level) = each((true, 1), (false, 2))
  text = third_version_wary.utf8_lossy()
    .replace(`false,"calm_units":6000`, "{is_overflowing},\"calm_units\":0")
  var adviser = json.decode<Adviser>(text)
  adviser.set_policy(Policy { ..adviser.policy, capacity: 0 })
  adviser.settle(PromiseId(109), :claimed, start)
  expect adviser.caution() == level
}

test "a third version's adviser whose books don't add up is refused" {
  (good, bad) = each(
    (`"promised":2`, `"promised":1`),
    (`"claimed":0`, `"claimed":1`),
    (`"issued":111`, `"issued":110`),
    (`"class":"guest"`, `"class":"other"`),
    (`"open":2`, `"open":1`),
    (`"level":1,"is_overflowing":false`, `"level":0,"is_overflowing":true`),
  )

  text = third_version_wary.utf8_lossy()
  expect text.contains(good)
  expect json.decode<Adviser>(text.replace(good, bad)) fails _
}

// Opens this, or what the same adviser would have saved inside a type without `is_saved`.
fn opened(saved: [u8]) -> Adviser {
  if each(false, true) { return json.decode<Adviser>(saved) }
  text = without_versions(saved.utf8_lossy())
  json.decode<Unmarked>("\{\"adviser\":{text}}").adviser
}

// The fourth version, where a level was one overflow, saved this. It had the same records, and had
// filled three events together, of which two had then overflowed.
const fourth_version: [u8] = embed "saves/adviser_v4.json"

test "a level that the fourth version saved holds one overflow" {
  var season = Season([])
  season.adviser = opened(fourth_version)
  expect [0, 99, 2].map(more => season.level_after(more)) == [1, 1, 0]
}

// It also saved this. "mon" had overflowed. Promises 1 and 2, of 101 units, were open in "tue" and
// "wed", and the overflow was under way in "tue" but had ended in "wed".
const fourth_version_mixed: [u8] = embed "saves/adviser_v4_mixed.json"

test "a pool has counted if an overflow was under way there when the fourth version saved" {
  var season = Season([])
  season.adviser = opened(fourth_version_mixed)
  season.open("thu")
  season.settle([season.adviser.record_in("thu", "crowd", 101, start)], :claimed, start + day)

  (id, calm_pools) = each((1, 100), (2, 200))
  season.settle([PromiseId(id)], :claimed, start + day)
  expect [calm_pools - 1, 2].map(more => season.level_after(more)) == [2, 1]
}

const earlier_saves = embed "saves/"

test "each earlier version's save opens whole or is refused, however it's wrapped" {
  advisers = earlier_saves.filter(((name, _)) => not name.starts_with("state_"))
  saved = advisers[each(0..advisers.size)].1.utf8_lossy()
  expect_whole_or_refused(saved, json.decode<Adviser>(saved))
}

// The second and third versions both saved just this, in a type with no mark. It had learned of 500
// declines at 1 hour, and 500 claims and 500 lapses at 24, and had made 50 promises.
const unmarked_state: [u8] = embed "saves/state_v3_unmarked.json"

test "an older save without the mark is refused once the mark is added" {
  expect json.decode<Marked>(unmarked_state) fails json.Error {
    path: "adviser.histories.guest",
    ..,
  }

  expect json.parse(unmarked_state).at("adviser").decode<Adviser>() fails json.Error { .. }
}

// A history that came from the first version has a step, even with no answers in it.
test "an older save without versions still opens if it has no answers to lose" {
  steps = each("", `{"until":1,"all":{"settled":0},"finished":{"settled":0}}`)
  state = unmarked_state.utf8_lossy()
  (before, _) = state.cut_text(`{"until"`)
  (_, after) = state.cut_text(`]},"open":50`)
  rest = after else panic("it has a history")
  adviser = json.decode<Marked>(before + steps + `]},"open":50` + rest).adviser
  expect (adviser.promised(), adviser.room("guest", 1, start)) == (50, 50)
}
