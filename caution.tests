import ./margin { Margin }

test "by the last level of clustering, every rate is as near 1 as a float can be" {
  caution = Caution { levels: Levels(each(40, 41, 1 << 56)) }
  expect Margin(0.5, caution.clustering()).high_rate(0, 1 << 56) == 1.0 - F64.epsilon() / 2.0
}

test "an overflow is under way in every standing, until each catches up" {
  var caution = Caution()
  var first = caution.new_standing(), second = caution.new_standing()
  caution.note_overflow(edit first)
  caution.note_overflow(edit second)
  expect caution.level() == 1 and not caution.is_overflowing(caution.new_standing())

  first.catch_up(caution)
  expect not caution.is_overflowing(first) and caution.is_overflowing(second)
}

test "calm claims add up across standings, each by its own capacity and risk limit" {
  var caution = Caution()
  for _ in 0..2 {
    var standing = caution.new_standing()
    caution.note_overflow(edit standing)
  }

  var small = caution.new_standing(), large = caution.new_standing()
  for level in [2, 1] {
    caution.note_calm_claim(edit small, 16, 8, 0.25)
    caution.note_calm_claim(edit large, 399, 100, 0.125)
    expect caution.level() == level
    caution.note_calm_claim(edit large, 1, 100, 0.125)
    expect caution.level() == level - 1
  }
}
