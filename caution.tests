import ./margin { Margin }

test "by the last level of clustering, every rate is as near 1 as a float can be" {
  caution = Caution { level: each(40, 41, 1 << 56) }
  expect Margin(0.5, caution.clustering()).high_rate(0, 1 << 56) == 1.0 - F64.epsilon() / 2.0
}
