// Turns a count of claims into a claim rate that errs on the high side.
//
// An error in a rate applies to every promise of its class at once, so unlike the luck of single
// promises, it doesn't average out as more are made.

// A limit on the chance of an overflow. To allow none, promise no more than the capacity.
pub type Risk = F64 where 0.0 < it < 1.0

// These are 2^-53 from each end. Past them a rate would round to 0 or 1, and leave no doubt. Only
// the history may say that a promise is certain, since one that is isn't rounded up to the grid.
const lowest_rate = 1.1102230246251565e-16
const highest_rate = 0.9999999999999999

// The lowest risk limit that a float can hold takes 38.5.
pub type Deviations = F64 where 0.0 <= it <= 40.0

// How many standard deviations to add to a rate, and how far claims move together, as a correlation
// between any two of them.
pub data Margin { deviations: Deviations, clustering: F64 }

// The claims on rates cover these margins, which are all that caution leads to.
pub spec fn Margin.is_in_range(self) -> Bool { 0.0 <= @clustering <= 1e21 }

// The true rate should be past the margin no more often than the risk limit allows. This is the
// normal quantile by Abramowitz and Stegun's 26.2.22, which is good to 0.003. It's kept at 1 or
// more, since clustering would have no effect on a margin of 0.
pub fn Margin.new(max_risk: Risk, clustering: F64) -> Margin {
  t = (-2.0 * max_risk.ln()).sqrt()
  quantile = t - (2.30753 + 0.27061 * t) / (1.0 + 0.99229 * t + 0.04481 * t * t)
  Margin { deviations: max(quantile, 1.0), clustering }
}

// The upper end of Wilson's score interval. Clustering makes the sample count for less, so however
// long the history is, the margin stays open.
pub fn Margin.high_rate(self, claimed: Int, total: Int) -> F64 {
  require 0 <= claimed <= total
  claim if @is_in_range() { share(claimed, total - claimed) - 1e-13 <= result <= 1.0 }
  claim if @is_in_range() { result > 0.0 and (result == 1.0) == (claimed == total) }

  if claimed == total { return 1.0 }
  rate = F64(claimed) / F64(total)
  rest = F64(total - claimed) / F64(total)
  spread = @deviations * @deviations * (1.0 / F64(total) + @clustering)
  proof fractions_are_in_range(claimed, total)
  prove if @is_in_range() { 0.0 <= spread <= 1e25 }
  min(max(upper_end(rate, rest, spread), lowest_rate), highest_rate)
}

// In this form each step moves one way as clustering grows, so rounding can't lower the result.
fn upper_end(rate: F64, rest: F64, spread: F64) -> F64 {
  claim if are_in_range(rate, rest, spread) { 1.0 - rest - 1e-14 <= result <= 1.0 }

  1.0 - rest * rest / (rest + spread / 2.0 + (spread * (rate * rest + spread / 4.0)).sqrt())
}

// The share that was claimed, with no margin. It's 1 if nothing is known.
pub spec fn share(claims: Int, others: Int) -> F64 {
  if others == 0 { 1.0 } else { F64(claims) / F64(claims + others) }
}

spec fn are_in_range(rate: F64, rest: F64, spread: F64) -> Bool {
  0.0 <= rate <= 2.0 and 1e-20 <= rest <= 2.0 and 0.0 <= spread <= 1e25
}

proof fn fractions_are_in_range(claimed: Int, total: Int) {
  require 0 <= claimed < total < 1 << 63

  spec rate = F64(claimed) / F64(total)
  spec rest = F64(total - claimed) / F64(total)
  claim 0.0 <= rate <= 2.0
  claim rest <= 2.0
  claim 1e-20 <= rest
  claim rate + rest <= 1.0 + 1e-14
  claim 0.0 <= 1.0 / F64(total) <= 1.0

  prove 1.0 <= F64(total - claimed) <= F64(total)
}

pub proof fn share_rises(claims: Int, others: Int, more_claims: Int, fewer_others: Int) {
  require 0 <= claims <= more_claims <= 1 << 60, 0 <= fewer_others <= others <= 1 << 60
  claim share(claims, others) <= share(more_claims, fewer_others) + 1e-14
  claim 0.0 <= share(claims, others) <= 2.0 and 0.0 <= share(more_claims, fewer_others) <= 2.0
}

pub proof fn roundings_add_up(lower: F64, higher: F64, rate: F64) {
  require 0.0 <= lower <= 2.0, 0.0 <= higher <= 2.0, lower <= higher + 1e-14
  claim if higher - 1e-13 <= rate <= 1.0 { lower - 2e-13 <= rate }
  claim if higher - 2e-13 <= rate <= 1.0 { lower - 1e-12 <= rate }
}

// Whether this differs from the other only in having at least as much clustering.
pub spec fn Margin.is_as_wide_as(self, other: Margin) -> Bool {
  @is_in_range()
    and other.is_in_range()
    and identical(@deviations, other.deviations)
    and @clustering >= other.clustering
}

// Even rounding doesn't let clustering lower a rate.
pub proof fn clustering_raises_rates(narrow: Margin, wide: Margin, claimed: Int, total: Int) {
  require wide.is_as_wide_as(narrow), 0 <= claimed <= total < 1 << 63
  claim narrow.high_rate(claimed, total) <= wide.high_rate(claimed, total)

  if claimed < total {
    fractions_are_in_range(claimed, total)
    spec low = 1.0 / F64(total) + narrow.clustering
    spec high = 1.0 / F64(total) + wide.clustering
    spec square = wide.deviations * wide.deviations
    prove 0.0 <= low <= high
    upper_end_rises(
      F64(claimed) / F64(total),
      F64(total - claimed) / F64(total),
      square * low,
      square * high,
    )
  }
}

proof fn upper_end_rises(rate: F64, rest: F64, low: F64, high: F64) {
  require are_in_range(rate, rest, low), are_in_range(rate, rest, high), low <= high
  claim upper_end(rate, rest, low) <= upper_end(rate, rest, high)

  prove 0.0 <= rate * rest + low / 4.0 <= rate * rest + high / 4.0
  prove 0.0 <= low * (rate * rest + low / 4.0) <= high * (rate * rest + high / 4.0)

  spec low_root = (low * (rate * rest + low / 4.0)).sqrt()
  spec high_root = (high * (rate * rest + high / 4.0)).sqrt()
  roots_rise(low * (rate * rest + low / 4.0), high * (rate * rest + high / 4.0))
  prove 0.0 < rest + low / 2.0 <= rest + high / 2.0
  prove 0.0 < rest + low / 2.0 + low_root <= rest + high / 2.0 + high_root
  prove rest * rest / (rest + low / 2.0 + low_root) >= rest * rest / (rest + high / 2.0 + high_root)
}

proof fn roots_rise(low: F64, high: F64) {
  require 0.0 <= low <= high
  claim 0.0 <= low.sqrt() <= high.sqrt()
}
