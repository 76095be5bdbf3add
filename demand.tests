type Percent = Int where 1 <= it <= 99
type Few = Int where 1 <= it <= 6

// The plain version: every total that could be claimed, found one promise at a time.
fn plain_chance_above(groups: [Group], units: Int) -> F64 {
  var totals = Map.of_pairs([(0, 1.0)])
  for group in groups {
    for _ in 0..group.count {
      var next = Map<Int, F64>()
      for total, chance in totals {
        next.get_or_insert(total, 0.0) += chance * (1.0 - group.rate)
        next.get_or_insert(total + group.size, 0.0) += chance * group.rate
      }

      totals = next
    }
  }

  totals.map((total, chance) => if total > units { chance } else { 0.0 }).sum()
}

fn coins(count: Units, size: Units = 1) -> Demand {
  Demand { certain: 0, groups: [Group { size, count, rate: 0.5 }] }
}

test "three coins" {
  expect [0, 1, 2, 3].map(units => coins(3).chance_above(units)) == [0.875, 0.5, 0.125, 0.0]
  expect coins(3).mean() == 1.5
}

test "certain units count in full" {
  demand = Demand { ..coins(1), certain: 10 }
  expect [9, 10, 11].map(units => demand.chance_above(units)) == [1.0, 0.5, 0.0]
  expect Demand { certain: 10, groups: [] }.chance_above(10) == 0.0
}

test "sizes with a large common divisor are exact" {
  expect coins(3, 1 << 40).chance_above(2 << 40) == 0.125
  expect coins(3, 1 << 40).chance_above((2 << 40) - 1) == 0.5
}

test "of an odd number of coins, most are claimed half the time" {
  expect coins(100_001).chance_above(50_000).is_near(0.5, 1e-12)
}

test "small promises match the plain version" (parts: [(Few, Few, Percent); 5], units: u8) {
  groups = parts.map(((size, count, percent)) => Group { size, count, rate: F64(percent) / 100.0 })
  chance = Demand { certain: 0, groups }.chance_above(units / 2)
  expect chance.is_near(plain_chance_above(groups, units / 2), 1e-12)
}

test "dropping the tails loses no risk that matters" {
  groups = [Group { size: 1, count: 300, rate: 0.7 }, Group { size: 3, count: 100, rate: 0.05 }]
  units = each(0, 225, 260, 300, 599)
  chance = Demand { certain: 0, groups }.chance_above(units)
  plain = plain_chance_above(groups, units)
  expect chance > 0.0 and chance.is_near(plain, 1e-12 * plain + 1e-18)
}

test "large sizes never hide risk" (parts: [(u32, Few, Percent); 4], share: Percent) {
  groups = parts.map(((size, count, percent)) => {
    Group { size: Int(size) + 1, count, rate: F64(percent) / 100.0 }
  })

  total = groups.sum(group => group.size * group.count)
  units = total * share / 100
  chance = Demand { certain: 0, groups }.chance_above(units)
  plain = plain_chance_above(groups, units)
  expect chance >= plain * (1.0 - 1e-9)
  if units < total {
    expect chernoff_bound(groups, units + 1) >= plain * (1.0 - 1e-9)
  }

  // Nor is it worse than the true chance for a capacity that's a little smaller.
  expect chance <= plain_chance_above(groups, units - total / 500) + 1e-12
}

test "a total that's one unit over isn't missed" (parts: [(u32, Few, Percent); 3], factor: Few) {
  groups = parts.map(((size, count, percent)) => {
    Group { size: (Int(size) + 1) * factor, count, rate: F64(percent) / 100.0 }
  })

  units = groups.sum(group => group.size * group.count) - 1
  chance = Demand { certain: 0, groups }.chance_above(units)
  expect chance >= plain_chance_above(groups, units) * (1.0 - 1e-9)
}

// The rates rise by so little that any change of grid would outweigh it.
test "raising the rates never lowers the risk" (
  parts: [(u32, u8, Percent); 3],
  small: Bool,
  deviations: Few,
) {
  calm = parts.map(((size, count, percent)) => {
    Group {
      size: (if small { size % 200 } else { Int(size) }) + 1,
      count: Int(count) + 100,
      rate: F64(percent) / 100.0,
    }
  })

  variance =
    calm.sum(group => F64(group.size).powi(2) * F64(group.count) * group.rate * (1.0 - group.rate))
  demand = Demand { certain: 0, groups: calm }
  units = (demand.mean() + F64(deviations) / 2.0 * variance.sqrt()).to_int_clamped(0, 1 << 56)
  var last = demand.chance_above(units)
  for rise in 1..=4 {
    groups = calm.map(group => Group { ..group, rate: group.rate + F64(rise) * 1e-6 })
    chance = Demand { certain: 0, groups }.chance_above(units)
    expect chance >= last - 1e-17  // The negligible chances that are dropped may add up to less.
    last = chance
  }
}

test "a few huge promises aren't judged by the loose bound" {
  groups = [1, 2, 3].map(extra => Group { size: 400_000_000_000 + extra, count: 1, rate: 0.1 })
  expect Demand { certain: 0, groups }.chance_above(1_000_000_000_000).is_near(0.001, 1e-12)
}

// By the normal curve, the chance of being three deviations over the mean is 0.00135. Chernoff's
// bound for it is exp(-4.5), or 0.0111.
test "a huge count gets Chernoff's bound" {
  count = each(1 << 30, 1 << 56)
  chance = coins(count).chance_above(count / 2 + 3 * count.isqrt() / 2)
  expect chance.is_near(0.0111, 1e-4)
}

test "so do many different sizes" {
  groups = List.filled_by(5000, i => Group { size: 1_000_000 + i, count: 1, rate: 0.5 })
  demand = Demand { certain: 0, groups }
  deviation = groups.sum(group => F64(group.size).powi(2) / 4.0).sqrt()
  chance = demand.chance_above((demand.mean() + 3.0 * deviation).to_int_clamped(0, 1 << 56))
  expect chance.is_near(0.0111, 1e-4)
}

// These counts take the search for the best tilt from one of its stopping points to the next.
test "Chernoff's bound never falls as small promises join large ones" {
  large = Group { size: 1_000_000, count: 1_000_000, rate: 0.5 }
  var last = 0.0
  for count in 1..200_000 {
    bound = chernoff_bound([large, Group { size: 1, count, rate: 0.5 }], 501_500_000_000)
    expect bound >= last * (1.0 - 1e-9)
    last = bound
  }
}

// A finer grid rounds up less, but few drawn cases are near a change of grid.
test "a higher rate or one more promise never asks for a finer grid" (
  size: u32,
  count: u16,
  percents: [Percent; 2],
) {
  rates = percents.sorted().map(percent => F64(percent) / 100.0)
  group = Group { size: Int(size) + 1, count: Int(count) + 1, rate: rates[0] }
  expect likely_range([Group { ..group, rate: rates[1] }]) >= likely_range([group])
  expect likely_range([Group { ..group, count: group.count + 1 }]) >= likely_range([group])
}
