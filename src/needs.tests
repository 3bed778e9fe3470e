import ./deal { Percent }
import ./samples { branded, offer, product, share, shelf }
import ./shop { Name }

fn shares_overlap(other_brand: Name, percent: Percent) -> Bool {
  Needs.of(Draft.empty(Shop {
    shelves: [shelf("Low", 1_000)],
    products: [branded("Fizz", product("Cola", 1, 1)), branded("Leaf", product("Tea", 1, 1))],
    deals: [
      offer("Most", 1, [share("Fizz", 60)]),
      offer("Other", 1, [share(other_brand, percent)]),
    ],
  }))
    .requiring([true, true])
    .has_overlapping_shares()
}

test "two shares only overlap if they're for different goods, and come to over 100%" {
  expect shares_overlap("Leaf", 41)
  expect not shares_overlap("Leaf", 40) and not shares_overlap("Fizz", 100)
}
