import random
import ./layout { Run }
import ./planner
import ./samples { branded, offer, product, run, share, shelf, staple }
import ./shop { Product, Shelf, Shop }

fn rows(shop: Shop) -> List<List<Run>> { planner.plan(shop).plan.layout.rows }

test "spare width is shared in proportion to earnings" {
  expect rows(Shop {
    shelves: [shelf("Low", 1_350)],
    products: [
      product("Gum", 1, 1),
      product("Tea", 3, 1),
      staple("Rice", 1),
      product("Dust", 1, 0),
    ],
  }) == [[run(0, 3), run(1, 9), run(2, 1)]]
}

test "a shelf that nothing needs is filled too" {
  expect rows(Shop {
    shelves: [shelf("Top", 200), shelf("Low", 300)],
    products: [product("Tea", 1, 1)],
  }) == [[run(0, 2)], [run(0, 3)]]
}

test "a product doesn't get a whole shelf's spare width just because it stands there alone" {
  store = Shop {
    shelves: [shelf("Top", 600), shelf("Middle", 900), shelf("Low", 900)],
    products: [product("Tea", 23, 1), product("Gum", 1, 1)],
  }

  var start = Draft.empty(store)
  start.adjust(0, 0, 1)
  start.adjust(2, 1, 1)
  shared = finish(start, Needs.of(start))
  expect shared.stock(store, 0).packs() == 23 and shared.stock(store, 1).packs() == 1
}

test "spare width never spoils a share that's paid for" {
  outcome = planner.plan(Shop {
    shelves: [shelf("Low", 1_000)],
    products: [product("Tea", 9, 1), branded("Fizz", product("Cola", 1, 1))],
    deals: [offer("Half", 5, [share("Fizz", 50)])],
  })

  expect outcome.plan.payments == 5 and outcome.plan.layout.rows == [[run(0, 5), run(1, 5)]]
}

// Each product starts with one facing, on any shelf that's tall enough, which holds all that it
// sells.
test "no spare facing would be fairer with another product, and none is left unused" (seed: u64) {
  var rng = random.new(seed)
  store = Shop {
    shelves: List.filled_by(rng.between(1, 4), at => Shelf {
      ..shelf("Shelf {at}", rng.between(600, 5_000)),
      height_mm: if at > 0 and rng.chance(0.3) { 100 } else { 200 },
    }),
    products: List.filled_by(rng.between(1, 6), at => Product {
      ..product("Sweet {at}", shop.Margin(rng.between(1, 20)), 1),
      width_mm: rng.between(30, 100),
      height_mm: if rng.chance(0.3) { 200 } else { 100 },
    }),
  }

  var start = Draft.empty(store)
  for at in 0..store.products.size {
    home = rng.below(store.shelves.size)
    start.adjust(if start.has_room(home, at) { home } else { 0 }, at, 1)
  }

  shared = finish(start, Needs.of(start))
  gaps_mm = List.filled_by(
    store.shelves.size,
    at => store.shelves[at].width_mm - shared.rows[at].sum(each => each.width_mm(store)),
  )
  smallest_gap_mm = gaps_mm.min() else panic("there's a shelf")
  for given, goods in store.products {
    for at, each in store.shelves {
      expect gaps_mm[at] < goods.width_mm or each.height_mm < goods.height_mm
    }

    // A facing holds one pack.
    facings = shared.stock(store, given).packs()
    if facings == 1 { continue }

    // A rival that fits in its last facing's place would earn no more for its width.
    for other, rival in store.products {
      if rival.width_mm > goods.width_mm + smallest_gap_mm { continue }
      if rival.height_mm > goods.height_mm { continue }
      expect rival.margin * facings * goods.width_mm
        <= goods.margin * (shared.stock(store, other).packs() + 1) * rival.width_mm
    }
  }
}
