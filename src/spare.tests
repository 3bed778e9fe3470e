import random
import ./layout { Run }
import ./planner
import ./samples { branded, offer, product, run, share, shelf, staple }
import ./shop { Product, Shop }

fn rows(shop: Shop) -> List<List<Run>> { planner.plan(shop).plan.layout.rows }

test "spare width is shared in proportion to earnings" {
  expect rows(Shop {
    shelves: [shelf("Low", 1_350)],
    products: [
      product("Gum", 1, 1),
      product("Tea", 3, 1),
      staple("Rice", 1),
      product("Dust", 1, 0),
    ],
  }) == [[run(0, 3), run(1, 9), run(2, 1)]]
}

test "a shelf that nothing needs is filled too" {
  expect rows(Shop {
    shelves: [shelf("Top", 200), shelf("Low", 300)],
    products: [product("Tea", 1, 1)],
  }) == [[run(0, 2)], [run(0, 3)]]
}

test "a product doesn't get a whole shelf's spare width just because it stands there alone" {
  store = Shop {
    shelves: [shelf("Top", 600), shelf("Middle", 900), shelf("Low", 900)],
    products: [product("Tea", 23, 1), product("Gum", 1, 1)],
  }

  var start = Draft.empty(store)
  start.adjust(0, 0, 1)
  start.adjust(2, 1, 1)
  shared = finish(start, Needs.of(start))
  expect shared.stock(store, 0).packs() == 23 and shared.stock(store, 1).packs() == 1
}

test "spare width never spoils a share that's paid for" {
  outcome = planner.plan(Shop {
    shelves: [shelf("Low", 1_000)],
    products: [product("Tea", 9, 1), branded("Fizz", product("Cola", 1, 1))],
    deals: [offer("Half", 5, [share("Fizz", 50)])],
  })

  expect outcome.plan.payments == 5 and outcome.plan.layout.rows == [[run(0, 5), run(1, 5)]]
}

// Each product starts with one facing, which holds all that it sells.
test "no spare facing would be fairer with another product, and none is left unused" (seed: u64) {
  var rng = random.new(seed)
  store = Shop {
    shelves: [shelf("Low", rng.between(600, 5_000))],
    products: List.filled_by(rng.between(1, 6), at => Product {
      ..product("Sweet {at}", shop.Margin(rng.between(1, 20)), 1),
      width_mm: rng.between(30, 100),
    }),
  }

  var start = Draft.empty(store)
  for at in 0..store.products.size { start.adjust(0, at, 1) }
  row = finish(start, Needs.of(start)).rows[0]
  free_mm = store.shelves[0].width_mm - row.sum(each => each.width_mm(store))
  for given in row {
    goods = store.products[given.product]
    expect free_mm < goods.width_mm
    if given.facings == 1 { continue }

    // A rival that fits in its last facing's place would earn no more for its width.
    for other in row {
      rival = store.products[other.product]
      if rival.width_mm > goods.width_mm + free_mm { continue }
      expect rival.margin * given.width_mm(store)
        <= goods.margin * (other.width_mm(store) + rival.width_mm)
    }
  }
}
