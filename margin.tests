test "the margin follows the normal table" {
  expect Margin(0.05, 0.0).deviations.is_near(1.645, 0.003)
  expect Margin(0.01, 0.0).deviations.is_near(2.326, 0.003)
  expect Margin(1e-6, 0.0).deviations.is_near(4.7534, 0.003)
  expect Margin(each(0.2, 0.5, 0.999), 0.0).deviations == 1.0
}

test "the lowest and highest risk limits have margins" {
  expect Margin(F64.from_bits(1), 0.0).deviations.is_near(38.5, 0.1)
  expect Margin(1.0 - F64.epsilon() / 2.0, 0.0).deviations == 1.0
}

test "rates match Wilson's 95% interval" {
  margin = Margin { deviations: 1.96, clustering: 0.0 }
  expect margin.high_rate(50, 100).is_near(0.5962, 1e-4)
  expect margin.high_rate(0, 20).is_near(0.1611, 1e-4)
  expect margin.high_rate(20, 20) == 1.0 and margin.high_rate(0, 0) == 1.0
}

test "a rate is above what was seen, and clustering raises it" (claimed: u32, unclaimed: u32) {
  total = Int(claimed) + unclaimed + 1
  rates = [0.0, 0.001, 1.0, F64.infinity()].map(clustering => {
    Margin(0.01, clustering).high_rate(claimed, total)
  })

  expect F64(claimed) / F64(total) < rates[0] <= rates[1] <= rates[2] <= rates[3]
  expect rates[3] == 1.0 - F64.epsilon() / 2.0
}

test "rounding doesn't let clustering lower a rate near 1" {
  high = Margin(0.01, 1.0).high_rate(3_584_684_082, 3_584_684_085)
  expect high >= Margin(0.01, 0.001).high_rate(3_584_684_082, 3_584_684_085)
}
