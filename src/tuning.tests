test "the tolerance doesn't overflow when the most products each earn or lose the most" {
  earnings: Money = each(60_000_000_000_000_000, -60_000_000_000_000_000)
  expect Effort.thorough.first_tolerance(earnings, 100_000) == 90_000_000_000
}
