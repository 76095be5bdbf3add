// Turns a count of claims into a claim rate that errs on the high side.
//
// An error in a rate applies to every promise of its class at once, so unlike the luck of single
// promises, it doesn't average out as more are made.

// A limit on the chance of an overflow. To allow none, promise no more than the capacity.
pub type Risk = F64 where 0.0 < it < 1.0

// How many standard deviations to add to a rate, and how far claims move together, as a correlation
// between any two of them.
pub data Margin { deviations: F64, clustering: F64 }

// The true rate should be past the margin no more often than the risk limit allows. This is the
// normal quantile by Abramowitz and Stegun's 26.2.22, which is good to 0.003. It's kept at 1 or
// more, since clustering would have no effect on a margin of 0.
pub fn Margin.new(max_risk: Risk, clustering: F64) -> Margin {
  t = (-2.0 * max_risk.ln()).sqrt()
  quantile = t - (2.30753 + 0.27061 * t) / (1.0 + 0.99229 * t + 0.04481 * t * t)
  Margin { deviations: max(quantile, 1.0), clustering }
}

// The upper end of Wilson's score interval. Clustering makes the sample count for less, so however
// long the history is, the margin stays open.
pub fn Margin.high_rate(self, claimed: Int, total: Int) -> F64 {
  require 0 <= claimed <= total

  if claimed == total { return 1.0 }
  rate = F64(claimed) / F64(total)
  rest = F64(total - claimed) / F64(total)

  // In this form each step moves one way as clustering grows, so rounding can't lower the result.
  spread = @deviations * @deviations * (1.0 / F64(total) + @clustering)
  1.0 - rest * rest / (rest + spread / 2.0 + (spread * (rate * rest + spread / 4.0)).sqrt())
}
