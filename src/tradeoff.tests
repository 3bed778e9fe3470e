import ./layout { Layout, Run }
import ./samples { block, branded, offer, product, run, shelf }

const tea = 0
const cola = 1
const gum = 2

fn shop_with_deals() -> Shop {
  Shop {
    shelves: [shelf("Low", 200)],
    products: [
      product("Tea", 2, 2),
      branded("Fizz", product("Cola", 1, 1)),
      branded("Chew", product("Gum", 0, 1)),
    ],
    deals: [offer("Fizz", 100, [block("Fizz", 2)]), offer("Chew", 70, [block("Chew", 1)])],
  }
}

fn weigh_among(deal: Int, rows: [List<Run>]) -> Tradeoff? {
  shop = shop_with_deals()
  plans = rows.map(row => Plan.of(shop, Layout { rows: [row] }))
  weigh(shop, deal, plans, plans[best_of(plans)])
}

test "a deal costs the sales that it pushes out, less those of its own goods" {
  expect weigh_among(0, [[run(tea, 2)], [run(cola, 2)]]) == Tradeoff {
    payment: 100,
    lost_sales: 90,
    lost_payments: 0,
    pushed_out: [Loss { product: tea, packs_without: 2, packs_with: 0, earnings: 120 }],
    rules_out: [],
    brings_in: [],
  }
}

test "a deal's cost includes the payments of the deals that it rules out" {
  found = weigh_among(0, [[run(tea, 1), run(gum, 1)], [run(cola, 2)]]) else panic("a plan meets it")
  expect found.lost_sales == 30 and found.lost_payments == 70 and found.rules_out == [1]
}

test "a deal that the best layout meets anyway costs nothing" {
  found = weigh_among(1, [[run(cola, 1)], [run(tea, 1), run(gum, 1)]]) else panic("a plan meets it")
  expect found.cost() == 0 and found.pushed_out == []
}

test "a deal that no plan meets can't be weighed" {
  expect weigh_among(0, [[run(tea, 2)], [run(cola, 1)]]) is none
}

test "a deal's cost is lowered by the payment of another that's met along with it" {
  store = Shop {
    ..shop_with_deals(),
    deals: [offer("Two", 100, [block("Fizz", 2)]), offer("One", 5, [block("Fizz", 1)])],
  }

  plans = [run(tea, 2), run(cola, 2)].map(each => Plan.of(store, Layout { rows: [[each]] }))
  found = weigh(store, 0, plans, plans[best_of(plans)]) else panic("a plan meets it")
  expect found.cost() == 90 - 5 and found.brings_in == [1] and found.rules_out == []
}
