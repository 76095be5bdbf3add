// Combines open promises into a distribution of total demand.
//
// The distribution is exact where it fits on a grid of a few thousand points. Where it doesn't,
// as with sizes in bytes, each shortcut errs toward more risk and never toward less.

import ./promises { Units }

// A chance that's too small to follow. One that's dropped from a distribution is counted as an
// overflow, so that dropping it can't hide any risk.
const negligible = 1e-20

// These two trade time for sharpness. Neither limits what can be promised.
const grid_points = 4096
const rounded_grid_budget = 512.0

// The chance that a promise is claimed, when it could go either way.
pub type Doubt = F64 where 0.0 < it < 1.0

// Promises of one size, each claimed in full or not at all, and independently of the others.
pub data Group { size: Units, count: Units, rate: Doubt }

// The units that may be claimed in the end: the certain ones, and some of the groups'.
pub data Demand { certain: Size, groups: List<Group> }

// The units that would be claimed if every promise were.
pub spec fn Demand.most(self) -> Int { @certain + @groups.sum(group => group.size * group.count) }

pub fn Demand.mean(self) -> F64 {
  F64(@certain) + @groups.sum(group => F64(group.size * group.count) * group.rate)
}

// Returns the chance that more than this many units are claimed.
pub fn Demand.chance_above(self, units: Size) -> F64 {
  claim if @certain > units { result == 1.0 }
  claim if @most() <= units { result == 0.0 }

  if @certain > units { return 1.0 }
  spare = units - @certain
  if total_units(@groups) <= spare { return 0.0 }

  min(estimated_chance_above(@groups, spare), 1.0)
}

// A higher rate or one more promise must never lower this, or an overflow could make room, and
// `room` couldn't search. So they only ever lead from the exact answer to a grid, from there to
// grids that keep every other point, and from those to Chernoff's bound alone.
fn estimated_chance_above(groups: [Group], units: Int) -> F64 {
  divisor = common_divisor(groups)
  wanted_step = likely_range(groups).ceil_div(grid_points)
  if wanted_step <= divisor { return distribution_of(groups, divisor).chance_above(units) }

  // A wider step rounds up once for each group, which suits a few large promises. With many, it's
  // slow and the rounding adds up, while Chernoff's bound only gets closer.
  bound = chernoff_bound(groups, units.floor_div(divisor) * divisor + divisor)
  if groups.sum(group => F64(group.count).sqrt()) > rounded_grid_budget { return bound }

  var step = 1
  while 2 * step <= wanted_step { step *= 2 }
  min(bound, distribution_of(groups, step).chance_above(units))
}

fn total_units(groups: [Group]) -> Int { groups.sum(group => group.size * group.count) }

fn common_divisor(groups: [Group]) -> Int {
  var divisor = 0
  for group in groups { divisor = divisor.gcd(group.size) }
  divisor
}

// Returns the width of a range that holds all but about 1e-15 of the distribution, by Bernstein's
// inequality. It only chooses the grid, so an error here would hide no risk.
fn likely_range(groups: [Group]) -> Int {
  var variance = 0.0, largest = 1
  for group in groups {
    rate = min(group.rate, 0.5)  // Past a half, a higher rate would narrow the range.
    variance += F64(group.size).powi(2) * F64(group.count) * rate * (1.0 - rate)
    largest = max(largest, group.size)
  }

  min((17.0 * variance.sqrt() + 46.0 * F64(largest)).to_int_clamped(1), total_units(groups))
}

// Returns an upper bound on the chance that at least this many units are claimed. Every positive
// tilt gives one, and the search looks for the lowest. It's written in terms of the units that go
// unclaimed, so that no exponential can overflow.
fn chernoff_bound(groups: [Group], units: Int) -> F64 {
  slack = F64(total_units(groups) - units)
  var low = -80.0, high = 7.0  // The tilt's logarithm, to base 2.
  for _ in 0..20 {
    middle = (low + high) / 2.0
    if tilted_unclaimed_units(groups, middle.exp2()) > slack { low = middle } else { high = middle }
  }

  // The best tilt is between these, and either may be the nearer.
  min(bound_at_tilt(groups, slack, low.exp2()), bound_at_tilt(groups, slack, high.exp2()))
}

fn bound_at_tilt(groups: [Group], slack: F64, tilt: F64) -> F64 {
  exponent = tilt * slack + groups.sum(group => {
    F64(group.count) * ((1.0 - group.rate) * (-tilt * F64(group.size)).expm1()).log1p()
  })

  exponent.exp()
}

fn tilted_unclaimed_units(groups: [Group], tilt: F64) -> F64 {
  groups.sum(group => {
    unclaimed = (1.0 - group.rate) * (-tilt * F64(group.size)).exp()
    F64(group.size * group.count) * unclaimed / (group.rate + unclaimed)
  })
}

// `chances[i]` is the chance of `(first + i) * step` units, and `dropped` is that of anything else.
type Distribution { step: Int, first: Int, chances: List<F64>, dropped: F64 }

fn distribution_of(groups: [Group], step: Int) -> Distribution {
  var distribution = Distribution { step, first: 0, chances: [1.0], dropped: 0.0 }
  for group in groups {
    distribution.add(group)
    distribution.trim()
  }

  distribution
}

// What the group claims is rounded up to a whole number of steps.
fn Distribution.add(edit self, group: Group) {
  (fewest, outcomes) = binomial(group.count, group.rate)
  lowest = (fewest * group.size).ceil_div(@step)
  highest = ((fewest + outcomes.size - 1) * group.size).ceil_div(@step)

  var sums = List.filled(@chances.size + highest - lowest, 0.0)
  for extra, outcome in outcomes {
    shift = ((fewest + extra) * group.size).ceil_div(@step) - lowest
    edit shifted = sums[shift..shift + @chances.size]
    for at, chance in @chances { shifted[at] += chance * outcome }
  }

  @first += lowest
  @chances = sums
}

// Drops both tails, so that the work follows the spread of demand and not its whole range.
fn Distribution.trim(edit self) {
  start = @chances.find_where(chance => chance >= negligible) else panic("chances add up to 1")
  last = @chances.find_last_where(chance => chance >= negligible) else panic("chances add up to 1")
  @dropped += @chances[..start].sum() + @chances[last + 1..].sum()
  @chances.truncate(last + 1)
  @chances.remove_range(0, start)
  @first += start
}

fn Distribution.chance_above(self, units: Int) -> F64 {
  var total = @dropped
  for at, chance in reverse @chances {
    if (@first + at) * @step <= units { break }
    total += chance
  }

  total
}

// Returns the fewest claims that aren't negligible, and the chances of each number from there up.
// It works outward from the likeliest number, since the chance of no claims at all can underflow.
fn binomial(count: Int, rate: Doubt) -> (Int, List<F64>) {
  odds = rate / (1.0 - rate)
  likeliest = (F64(count + 1) * rate).floor().to_int_clamped(0, count)

  var weights: List<F64> = [1.0], fewest = likeliest, most = likeliest, weight = 1.0
  while fewest > 0 and weight >= negligible {
    weight *= F64(fewest) / F64(count - fewest + 1) / odds
    weights.push(weight)
    fewest -= 1
  }

  weights.reverse()
  weight = 1.0
  while most < count and weight >= negligible {
    weight *= F64(count - most) / F64(most + 1) * odds
    weights.push(weight)
    most += 1
  }

  total = weights.sum()
  (fewest, weights.map(part => part / total))
}
