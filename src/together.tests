// Deals that fit together are accepted together, even if that takes a very different layout.
import random
import ./deal { Condition, Deal, Goods, Percent, Share }
import ./planner
import ./samples { block, branded, eye_level, offer }
import ./shop { Margin, Millimeters, Name, Product, Rate, Shelf, Shop }

fn shelf(name: Name, width_mm: Millimeters) -> Shelf {
  Shelf { name, width_mm, height_mm: 400, depth_mm: 400 }
}

fn goods(
  name: Name,
  category: Name,
  width_mm: Millimeters,
  margin: Margin,
  sold_per_day: Rate,
) -> Product {
  Product {
    name,
    category,
    width_mm,
    height_mm: 200,
    depth_mm: 100,
    margin,
    sold_per_day,
    restock_days: 7,
  }
}

fn share(brand: Name, category: Name, percent: Percent) -> Condition {
  :share(Share { goods: Goods { brand }, category, percent })
}

test "three deals that fit on four shelves are all accepted" {
  planned = planner.plan(Shop {
    shelves: [shelf("A", 900), shelf("B", 900), shelf("C", 900), shelf("D", 900)],
    products: [
      branded("Crunch", goods("Crisps", "snacks", 160, 0.70, 4)),
      branded("Crunch", goods("Nuts", "snacks", 130, 0.10, 3)),
      branded("Pop", goods("Pop", "drinks", 90, 0.90, 4)),
      branded("Fizz", goods("Cola", "drinks", 100, 0.70, 3)),
    ],
    deals: [
      offer("Pop", 500, [block("Pop", 7)]),
      offer("Crunch", 300, [block("Crunch", 5)]),
      offer("Fizz", 600, [share("Fizz", "drinks", 77)]),
    ],
  }).plan

  expect planned.is_accepted == [true, true, true] and planned.total() == 1_589.85
}

// Both deals and the staples only fit if the low shelf has 894 mm.
fn tight_shop(low_mm: Millimeters) -> Shop {
  Shop {
    shelves: [Shelf { ..shelf("Top", 600), depth_mm: 300, eye_level: true }, shelf("Low", low_mm)],
    products: [
      Product { ..goods("Rice", "grocery", 160, 0.50, 1), staple: true, minimum_packs: 8 },
      branded("Fizz", goods("Cola", "drinks", 82, 0.40, 3)),
      branded("Fizz", goods("Big Cola", "drinks", 140, 0.80, 3)),
      branded("Leaf", goods("Tea", "grocery", 60, 0.20, 3)),
      Product { ..goods("Sugar", "grocery", 100, 0.40, 3), staple: true, minimum_packs: 10 },
      branded("Leaf", goods("Coffee", "grocery", 150, 0.70, 1)),
    ],
    deals: [offer("Leaf", 500, [eye_level("Leaf", 3)]), offer("Fizz", 600, [block("Fizz", 7)])],
  }
}

test "two deals that only just fit beside the staples are both accepted" {
  planned = planner.plan(tight_shop(each(900, 894))).plan
  expect planned.is_accepted == [true, true] and planned.total() == 1_179.28
  expect planned.layout.rows.map(row => row.map(each => (Int(each.product), Int(each.facings))))
    == [[(4, 4), (3, 3)], [(0, 2), (1, 7)]]
}

test "with a millimeter less they clash, and are weighed against each other" {
  outcome = planner.plan(tight_shop(893))
  expect outcome.plan.is_accepted == [false, true] and outcome.plan.total() == 695.55
  expect outcome.verdicts[0] is :costs_too_much(found)
    and found.cost() == 596.57
    and found.rules_out == [1]
}

// Fills each shelf with two runs, with little to spare. Each run is a product of its own, and is
// either a staple's minimum or just what a deal asks for, so one layout meets every deal. Each
// brand also has a wider pack that earns more, and each payment outweighs all the sales.
fn shop_where_all_fit(seed: u64) -> Shop {
  var rng = random.new(seed), store = Shop { shelves: [], products: [] }
  for level in 0..rng.between(2, 4) {
    var used_mm = 0
    for side in ["left", "right"] {
      name: Name = "{level} {side}"
      facings = rng.between(2, 6)
      pack = goods(name, "food", rng.between(60, 160), Margin.units(rng.between(1_000, 9_000)), 3)
      used_mm += facings * pack.width_mm
      if rng.chance(0.3) {
        store.products.push(Product { ..pack, staple: true, minimum_packs: facings * 4 })
        continue
      }

      store.products.push(branded(name, pack))
      store.products.push(branded(name, goods("Big {name}", "food", pack.width_mm + 50, 1, 3)))
      condition = if level == 0 { eye_level(name, facings) } else { block(name, facings) }
      store.deals.push(offer(name, 10_000, [condition]))
    }

    store.shelves.push(Shelf {
      ..shelf("Shelf {level}", used_mm + rng.below(30)),
      eye_level: level == 0,
    })
  }

  store
}

test "deals that one layout meets are all accepted" {
  set_time_limit(120s)
  outcome = planner.plan(shop_where_all_fit(u64(each(0..20))))
  expect outcome.verdicts.all(verdict => verdict is :accepted(_))
}

test "offers that fit beside the signed deals are all accepted" {
  set_time_limit(120s)
  var store = shop_where_all_fit(u64(each(0..4)))
  for at, edit deal in store.deals {
    if at % 2 == 0 { deal = Deal { ..deal, payment: 0, signed: true } }
  }

  expect planner.plan(store).verdicts.all(verdict => verdict is :accepted(_) | :signed(_))
}

test "signed deals that only just fit are honored though they pay nothing, but not if they clash" {
  var store = tight_shop(894)
  for edit deal in store.deals { deal = Deal { ..deal, payment: 0, signed: true } }
  expect planner.plan(store).plan.total() == 79.28

  store.shelves[1].width_mm = 893
  expect planner.plan(store) fails planner.SignedDealNotMet { obstacle: :other_signed_deals, .. }
}
