import random
import ./samples { block, branded, eye_level, eye_shelf, offer, product, run, share, shelf, staple }
import ./deal { Deal }
import ./shop { Millimeters, Product }

test "width goes to what earns most, until customers want no more of it" {
  shop = Shop {
    shelves: [shelf("Low", 350)],
    products: [product("Gum", 1, 9), product("Tea", 3, 2)],
  }

  expect plan(shop).plan.layout.rows == [[run(0, 1), run(1, 2)]]
  expect plan(shop).plan.sales == (1 + 2 * 3) * 30
}

test "a staple gets its minimum and no more, though it's sold at a loss" {
  bread = Product { ..staple("Bread", 2), margin: -1, sold_per_day: 9 }
  shop = Shop { shelves: [shelf("Low", 500)], products: [bread, product("Tea", 3, 9)] }
  expect plan(shop).plan.layout.rows == [[run(0, 2), run(1, 3)]]
}

test "a staple is spread over shelves if one can't hold it" {
  shop = Shop { shelves: [shelf("Top", 200), shelf("Low", 300)], products: [staple("Rice", 5)] }
  expect plan(shop).plan.layout.rows == [[run(0, 2)], [run(0, 3)]]
}

test "staples that fill the shelves to the millimeter are all placed" {
  widths = [410, 330, 260, 450, 280, 270, 390, 310, 300, 520, 250, 230]
  shop = Shop {
    shelves: List.filled_by(4, at => shelf("Shelf {at}", 1000)),
    products: widths.map(width_mm => Product { ..staple("Sack {width_mm}", 1), width_mm }),
  }

  expect plan(shop).plan.layout.rows.map(row => row.size) == [3, 3, 3, 3]
}

test "there's no plan if the staples can't have their minimum" {
  expect plan(Shop {
    shelves: [shelf("Low", 399)],
    products: [staple("Rice", 5)],
  }) fails StaplesDoNotFit { missing: [("Rice", 2)] }

  expect plan(Shop {
    shelves: [shelf("Low", 99)],
    products: [staple("Rice", 1)],
  }) fails needs.StapleFitsNowhere { name: "Rice" }
}

test "a shop may have no shelves or no products" {
  expect plan(Shop { shelves: [], products: [product("Tea", 1, 1)] }).plan.sales == 0
  expect plan(Shop { shelves: [shelf("Low", 100)], products: [] }).plan.layout.rows == [[]]
}

// Each facing of tea earns 60, and the first of cola earns 30. Rice has to have one of the four.
fn shop_with(deals: [Deal]) -> Shop {
  Shop {
    shelves: [shelf("Low", 400)],
    products: [
      staple("Rice", 1),
      product("Tea", 2, 9),
      branded("Fizz", product("Cola", 1, 1)),
      branded("Chew", product("Gum", 0, 1)),
    ],
    deals: copy deals,
  }
}

test "a deal is accepted only if it pays more than it costs" {
  expect plan(shop_with([offer("Two", 90.01, [block("Fizz", 2)])])).verdicts[0]
    is :accepted(Tradeoff { lost_sales: 90, .. })

  declined = plan(shop_with([offer("Two", each(0, 89.99, 90), [block("Fizz", 2)])]))
  expect declined.verdicts[0] is :costs_too_much(Tradeoff { lost_sales: 90, .. })
  expect declined.plan.layout.rows == [[run(0, 1), run(1, 3)]] and declined.plan.payments == 0
}

test "no payment buys a staple's space" {
  outcome = plan(shop_with([offer("All", 1_000_000, [each(block("Fizz", 4), share("Fizz", 76))])]))
  expect outcome.verdicts == [:needs_staple_space] and outcome.plan.payments == 0
}

test "a deal that the shelves can't meet in full pays nothing" {
  impossible = each(block("Fizz", 5), eye_level("Fizz", 1), share("Chew", 100))
  outcome = plan(shop_with([offer("Too much", 1_000_000, [block("Fizz", 1), impossible])]))
  expect outcome.verdicts == [:does_not_fit] and outcome.plan.payments == 0
}

// Five shelves, and a deal that asks for one of each of these sacks.
fn sack_shop(widths: [Millimeters]) -> Shop {
  Shop {
    shelves: List.filled_by(5, at => shelf("Shelf {at}", 1000)),
    products: widths.map(width_mm => Product {
      ..branded("Mill {width_mm}", product("Sack {width_mm}", 0, 1)),
      width_mm,
    }),
    deals: [offer("Every sack", 100, widths.map(width_mm => block("Mill {width_mm}", 1)))],
  }
}

// The sacks fill the shelves to the millimeter, and only the last search for a way finds it.
test "a deal isn't said not to fit once a way has been found to meet it" {
  outcome =
    plan(sack_shop([284, 395, 321, 266, 315, 419, 280, 376, 344, 365, 370, 265, 347, 303, 350]))
  expect outcome.verdicts[0] is :accepted(_) and outcome.plan.payments == 100
}

test "a deal isn't declined for the sake of a staple that has a shelf to itself" {
  var store = sack_shop([423, 301, 425, 300, 320, 397, 332, 256, 271, 275, 260, 323, 424, 376, 317])
  store.shelves.push(shelf("Small", 200))
  store.products.push(Product { ..product("Salt", 1, 1), staple: true })
  expect plan(store).verdicts[0] is :accepted(_)
}

// The sacks fill their shelves to the millimeter, so a search may find no way for them. But they're
// too wide for the small shelves, which hold every staple's minimum.
test "staples are never blamed for a deal that can't use their space" {
  set_time_limit(120s)
  var rng = random.new(u64(each(0..30))), widths = List<Millimeters>()
  while widths.size < 15 {
    first = rng.between(251, 449)
    second = rng.between(251, 749 - first)
    row: List<Millimeters> = [first, second, 1000 - first - second]
    if Set.of(widths + row).size == widths.size + 3 { widths += row }
  }

  rng.shuffle(edit widths)
  var store = sack_shop(widths)
  for at in 0..rng.between(1, 2) {
    packs = rng.between(1, 5)
    store.shelves.push(shelf("Small {at}", rng.between(50 * packs, 250)))
    store.products.push(Product { ..staple("Spice {at}", packs), width_mm: 50 })
  }

  expect plan(store).verdicts[0] is not :needs_staple_space
}

test "of two deals that want the same space, the one that gains more is accepted" {
  outcome =
    plan(shop_with([offer("Cola", 150, [block("Fizz", 2)]), offer("Gum", 170, [block("Chew", 2)])]))
  expect outcome.plan.is_accepted == [true, false]
  expect outcome.verdicts[1] is :costs_too_much(found)
    and found.lost_sales == 30
    and found.lost_payments == 150
    and found.rules_out == [0]
}

test "two deals that only pay together are both accepted" {
  outcome = plan(shop_with([
    offer("Block", 50, [block("Fizz", 2)]),
    offer("Share", 50, [share("Fizz", 50)]),
  ]))
  expect outcome.plan.is_accepted == [true, true] and outcome.plan.total() == 190
}

test "a staple leaves eye level for a deal if it fits elsewhere" {
  shop = Shop {
    shelves: [eye_shelf("Top", 200), shelf("Low", 200)],
    products: [Product { ..staple("Rice", 2), margin: 1 }, branded("Fizz", product("Cola", 0, 1))],
    deals: [offer("Eye", 50, [eye_level("Fizz", 2)])],
    eye_level_lift_percent: 100,
  }

  expect plan(shop).plan.layout.rows == [[run(1, 2)], [run(0, 2)]]
  expect plan(shop).verdicts[0] is :accepted(Tradeoff { lost_sales: 30, .. })
}

test "a block of several products stands together" {
  shop = Shop {
    shelves: [shelf("Low", 300)],
    products: [
      branded("Fizz", product("Cola", 1, 1)),
      product("Tea", 1, 1),
      branded("Fizz", Product { ..product("Soap", 1, 1), category: "cleaning" }),
    ],
    deals: [offer("Pair", 5, [block("Fizz", 2)])],
  }

  expect plan(shop).plan.layout.rows == [[run(1, 1), run(2, 1), run(0, 1)]]
  expect plan(shop).verdicts[0] is :accepted(Tradeoff { lost_sales: 0, .. })
}

test "the same shop always gets the same plan, even among ties" {
  shop = Shop {
    shelves: [shelf("Top", 300), shelf("Low", 300)],
    products: List.filled_by(12, at => product("Sweet {at}", 1, 1)),
  }

  expect plan(shop).plan.layout == plan(shop).plan.layout
}
