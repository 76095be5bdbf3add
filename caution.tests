import ./margin { Margin }

test "by the last level of clustering, everything is assumed to be claimed" {
  caution = Caution { level: each(40, 41, 1 << 56) }
  expect Margin(0.5, caution.clustering()).high_rate(0, 1 << 56) == 1.0
}
