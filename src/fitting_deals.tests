// Deals that fit together are accepted together, even if that takes a very different layout.
import random
import ./deal { Deal }
import ./planner
import ./samples { block, branded, deep_shelf, eye_level, offer, pack, share, weekly }
import ./shop { Margin, Millimeters, Name, Product, Shelf, Shop }

test "three deals that fit on four shelves are all accepted" {
  planned = planner.plan(Shop {
    shelves: [
      deep_shelf("A", 900),
      deep_shelf("B", 900),
      deep_shelf("C", 900),
      deep_shelf("D", 900),
    ],
    products: [
      branded("Crunch", weekly(160, pack("Crisps", "snacks", 0.70, 4))),
      branded("Crunch", weekly(130, pack("Nuts", "snacks", 0.10, 3))),
      branded("Pop", weekly(90, pack("Pop", "drinks", 0.90, 4))),
      branded("Fizz", weekly(100, pack("Cola", "drinks", 0.70, 3))),
    ],
    deals: [
      offer("Pop", 500, [block("Pop", 7)]),
      offer("Crunch", 300, [block("Crunch", 5)]),
      offer("Fizz", 600, [share("Fizz", 77, "drinks")]),
    ],
  }).plan

  expect planned.is_accepted == [true, true, true] and planned.total() == 1_589.85
}

// Both deals and the staples only fit if the low shelf has 894 mm.
fn tight_shop(low_mm: Millimeters) -> Shop {
  Shop {
    shelves: [
      Shelf { ..deep_shelf("Top", 600), depth_mm: 300, eye_level: true },
      deep_shelf("Low", low_mm),
    ],
    products: [
      Product { ..weekly(160, pack("Rice", "grocery", 0.50, 1)), staple: true, minimum_packs: 8 },
      branded("Fizz", weekly(82, pack("Cola", "drinks", 0.40, 3))),
      branded("Fizz", weekly(140, pack("Big Cola", "drinks", 0.80, 3))),
      branded("Leaf", weekly(60, pack("Tea", "grocery", 0.20, 3))),
      Product { ..weekly(100, pack("Sugar", "grocery", 0.40, 3)), staple: true, minimum_packs: 10 },
      branded("Leaf", weekly(150, pack("Coffee", "grocery", 0.70, 1))),
    ],
    deals: [offer("Leaf", 500, [eye_level("Leaf", 3)]), offer("Fizz", 600, [block("Fizz", 7)])],
  }
}

test "two deals that only just fit beside the staples are both accepted" {
  planned = planner.plan(tight_shop(each(900, 894))).plan
  expect planned.is_accepted == [true, true] and planned.total() == 1_179.28
  expect planned.layout.rows.map(row => row.map(each => (Int(each.product), Int(each.facings))))
    == [[(4, 4), (3, 3)], [(0, 2), (1, 7)]]
}

test "two deals that lack a millimeter to fit together are weighed against each other" {
  outcome = planner.plan(tight_shop(893))
  expect outcome.plan.is_accepted == [false, true] and outcome.plan.total() == 695.55
  expect outcome.verdicts[0] is :costs_too_much(found)
    and found.cost() == 596.57
    and found.rules_out == [1]
}

// Fills each shelf with two runs, with little to spare. Each run is a product of its own, and is
// either a staple's minimum or just what a deal asks for, so one layout meets every deal. Each
// brand also has a wider pack that earns more, and each payment outweighs all the sales.
fn shop_where_all_fit(seed: u64) -> Shop {
  var rng = random.new(seed), store = Shop { shelves: [], products: [] }
  for level in 0..rng.between(2, 4) {
    var used_mm = 0
    for side in ["left", "right"] {
      name: Name = "{level} {side}"
      facings = rng.between(2, 6)
      width_mm = rng.between(60, 160)
      goods = weekly(width_mm, pack(name, "food", Margin.units(rng.between(1_000, 9_000)), 3))
      used_mm += facings * width_mm
      if rng.chance(0.3) {
        store.products.push(Product { ..goods, staple: true, minimum_packs: facings * 4 })
        continue
      }

      store.products.push(branded(name, goods))
      store.products.push(branded(name, weekly(width_mm + 50, pack("Big {name}", "food", 1, 3))))
      condition = if level == 0 { eye_level(name, facings) } else { block(name, facings) }
      store.deals.push(offer(name, 10_000, [condition]))
    }

    store.shelves.push(Shelf {
      ..deep_shelf("Shelf {level}", used_mm + rng.below(30)),
      eye_level: level == 0,
    })
  }

  store
}

test "deals that one layout meets are all accepted" {
  set_time_limit(120s)
  outcome = planner.plan(shop_where_all_fit(u64(each(0..20))))
  expect outcome.verdicts.all(verdict => verdict is :accepted(_))
}

test "offers that fit beside the signed deals are all accepted" {
  set_time_limit(120s)
  var store = shop_where_all_fit(u64(each(0..4)))
  for at, edit deal in store.deals {
    if at % 2 == 0 { deal = Deal { ..deal, payment: 0, signed: true } }
  }

  expect planner.plan(store).verdicts.all(verdict => verdict is :accepted(_) | :signed(_))
}

test "signed deals that only just fit are honored though they pay nothing, but not if they clash" {
  var store = tight_shop(894)
  for edit deal in store.deals { deal = Deal { ..deal, payment: 0, signed: true } }
  expect planner.plan(store).plan.total() == 79.28

  store.shelves[1].width_mm = 893
  expect planner.plan(store) fails planner.SignedDealNotMet { obstacle: :other_signed_deals, .. }
}
