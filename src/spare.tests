import ./layout { Run }
import ./planner
import ./samples { branded, offer, product, run, share, shelf, staple }
import ./shop { Shop }

fn rows(shop: Shop) -> List<List<Run>> { planner.plan(shop).plan.layout.rows }

test "spare width is shared in proportion to earnings" {
  expect rows(Shop {
    shelves: [shelf("Low", 1_350)],
    products: [
      product("Gum", 1, 1),
      product("Tea", 3, 1),
      staple("Rice", 1),
      product("Dust", 1, 0),
    ],
  }) == [[run(0, 3), run(1, 9), run(2, 1)]]
}

test "a shelf that nothing needs is filled too" {
  expect rows(Shop {
    shelves: [shelf("Top", 200), shelf("Low", 300)],
    products: [product("Tea", 1, 1)],
  }) == [[run(0, 2)], [run(0, 3)]]
}

test "spare width never spoils a share that's paid for" {
  outcome = planner.plan(Shop {
    shelves: [shelf("Low", 1_000)],
    products: [product("Tea", 9, 1), branded("Fizz", product("Cola", 1, 1))],
    deals: [offer("Half", 5, [share("Fizz", 50)])],
  })

  expect outcome.plan.payments == 5 and outcome.plan.layout.rows == [[run(0, 5), run(1, 5)]]
}
