import ./samples { product }

test "a product earns its margin on what's stocked, up to what customers want" {
  tea = Product { ..product("Tea", 0.5, 2), restock_days: 5 }
  expect earnings(tea, Stock {}, 0) == 0
  expect earnings(tea, Stock { elsewhere: 4 }, 0) == 12
  expect earnings(tea, Stock { elsewhere: 10 }, 0) == 30
  expect earnings(tea, Stock { elsewhere: 99 }, 50) == 30
}

test "a product sells faster for as long as it has packs at eye level" {
  tea = product("Tea", 1, 10)
  expect earnings(tea, Stock { at_eye_level: 99 }, 20) == 12 * 30
  expect earnings(tea, Stock { at_eye_level: 10 }, 20) == 10 * 30

  // Six packs last half the day at eye level, and five more sell in the other half.
  expect earnings(tea, Stock { at_eye_level: 6, elsewhere: 99 }, 20) == 11 * 30
}

test "a product that's sold at a loss earns less than nothing" {
  expect earnings(product("Bread", -0.025, 4), Stock { elsewhere: 4 }, 0) == -3
}

test "the largest figures don't overflow" {
  gold = Product { ..product("Gold", 1_000_000, 10_000), restock_days: each(1, 3_660) }
  stock = Stock { at_eye_level: 1 << 56, elsewhere: 1 << 56 }
  expect earnings(gold, stock, 100) == 600_000_000_000
}

test "one more pack never sells less" (tea: Product, high: u16, low: u16, lift: Lift) {
  sold = sold_per_interval(tea, Stock { at_eye_level: high, elsewhere: low }, lift)
  expect sold_per_interval(tea, Stock { at_eye_level: Int(high) + 1, elsewhere: low }, lift) >= sold
  expect sold_per_interval(tea, Stock { at_eye_level: high, elsewhere: Int(low) + 1 }, lift) >= sold
}
