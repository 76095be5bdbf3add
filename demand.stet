// Combines open promises into a distribution of total demand.

import ./promises { Units }

// A chance that's too small to follow. One that's dropped from a distribution is counted as an
// overflow, so that dropping it can't hide any risk.
const negligible = 1e-20

// The chance that a promise is claimed, when it could go either way.
pub type Doubt = F64 where 0.0 < it < 1.0

// Promises of one size, each claimed in full or not at all, and independently of the others.
pub data Group { size: Units, count: Units, rate: Doubt }

// The units that may be claimed in the end: the certain ones, and some of the groups'.
pub data Demand { certain: Size, groups: List<Group> }

pub fn Demand.mean(self) -> F64 {
  F64(@certain) + @groups.sum(group => F64(group.size * group.count) * group.rate)
}

// Returns the chance that more than this many units are claimed.
pub fn Demand.chance_above(self, units: Size) -> F64 {
  if @certain > units { return 1.0 }
  spare = units - @certain
  if total_units(@groups) <= spare { return 0.0 }

  min(distribution_of(@groups, common_divisor(@groups)).chance_above(spare), 1.0)
}

fn total_units(groups: [Group]) -> Int { groups.sum(group => group.size * group.count) }

fn common_divisor(groups: [Group]) -> Int {
  var divisor = 0
  for group in groups { divisor = divisor.gcd(group.size) }
  divisor
}

// `chances[i]` is the chance of `(first + i) * step` units, and `dropped` is that of anything else.
type Distribution { step: Int, first: Int, chances: List<F64>, dropped: F64 }

fn distribution_of(groups: [Group], step: Int) -> Distribution {
  var distribution = Distribution { step, first: 0, chances: [1.0], dropped: 0.0 }
  for group in groups {
    distribution.add(group)
    distribution.trim()
  }

  distribution
}

fn Distribution.add(edit self, group: Group) {
  (fewest, outcomes) = binomial(group.count, group.rate)
  lowest = (fewest * group.size).ceil_div(@step)
  highest = ((fewest + outcomes.size - 1) * group.size).ceil_div(@step)

  var sums = List.filled(@chances.size + highest - lowest, 0.0)
  for extra, outcome in outcomes {
    shift = ((fewest + extra) * group.size).ceil_div(@step) - lowest
    edit shifted = sums[shift..shift + @chances.size]
    for at, chance in @chances { shifted[at] += chance * outcome }
  }

  @first += lowest
  @chances = sums
}

// Drops both tails, so that the work follows the spread of demand and not its whole range.
fn Distribution.trim(edit self) {
  start = @chances.find_where(chance => chance >= negligible) else panic("chances add up to 1")
  last = @chances.find_last_where(chance => chance >= negligible) else panic("chances add up to 1")
  @dropped += @chances[..start].sum() + @chances[last + 1..].sum()
  @chances.truncate(last + 1)
  @chances.remove_range(0, start)
  @first += start
}

fn Distribution.chance_above(self, units: Int) -> F64 {
  var total = @dropped
  for at, chance in reverse @chances {
    if (@first + at) * @step <= units { break }
    total += chance
  }

  total
}

// Returns the fewest claims that aren't negligible, and the chances of each number from there up.
// It works outward from the likeliest number, since the chance of no claims at all can underflow.
fn binomial(count: Int, rate: Doubt) -> (Int, List<F64>) {
  odds = rate / (1.0 - rate)
  likeliest = (F64(count + 1) * rate).floor().to_int_clamped(0, count)

  var weights: List<F64> = [1.0], fewest = likeliest, most = likeliest, weight = 1.0
  while fewest > 0 and weight >= negligible {
    weight *= F64(fewest) / F64(count - fewest + 1) / odds
    weights.push(weight)
    fewest -= 1
  }

  weights.reverse()
  weight = 1.0
  while most < count and weight >= negligible {
    weight *= F64(count - most) / F64(most + 1) * odds
    weights.push(weight)
    most += 1
  }

  total = weights.sum()
  (fewest, weights.map(part => part / total))
}
