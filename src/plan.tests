import ./samples { block, branded, offer, product, run, share, shelf, staple }
import ./shop { Product }

fn shop_with_deals() -> Shop {
  Shop {
    shelves: [shelf("Low", 400)],
    products: [staple("Rice", 1), branded("Fizz", product("Cola", 1, 2))],
    deals: [offer("Three", 5, [block("Fizz", 3)]), offer("Four", 900, [block("Fizz", 4)])],
  }
}

test "a plan counts the payments of just the deals that it meets" {
  valued = Plan.of(shop_with_deals(), Layout { rows: [[run(0, 1), run(1, 3)]] })
  expect valued.is_accepted == [true, false]
  expect valued.sales == 60 and valued.payments == 5 and valued.total() == 65
}

test "no payment makes a plan of a layout that leaves out a staple" {
  expect Plan.of(shop_with_deals(), Layout { rows: [[run(1, 4)]] }) fails :staple_is_short(0)
}

test "a share isn't counted as met because a rival's category is spelled differently" {
  store = Shop {
    shelves: [shelf("Low", 400)],
    products: [
      branded("Fizz", product("Cola", 1, 1)),
      Product { ..product("Tea", 1, 1), category: "Food" },
    ],
    deals: [offer("All", 50, [share("Fizz", 100)])],
  }

  layout = Layout { rows: [[run(0, 1), run(1, 3)]] }
  expect Plan.of(store, layout) fails :two_spellings("food", "Food")
}
