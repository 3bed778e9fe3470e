import ./samples { branded, offer, product, share, shelf }
import ./shop { Product, Shelf, Shop }

test "a share is restored by removing a rival from a shelf where the goods don't fit" (seed: u64) {
  var draft = Draft.empty(Shop {
    shelves: [shelf("Tall", 100), Shelf { ..shelf("Short", 100), height_mm: 100 }],
    products: [
      branded("Fizz", Product { ..product("Cola", 1, 1), height_mm: 200 }),
      product("Tea", 1, 1),
    ],
    deals: [offer("All", 1, [share("Fizz", 100)])],
  })

  draft.adjust(1, 1, 1)
  needs = Needs.of(draft)

  // A single try may add to the goods until there's no room, and then give up.
  var rng = random.new(seed)
  for _ in 0..100 { all(edit draft, needs, [0], edit rng) }
  expect needs.met_deals(draft) == [0]
}
