// Staples and deals that fit are found room for, even if the placing rules leave few ways to do it.
import random
import ./deal { Deal }
import ./placing { Apart, Rule, RuleGoods, Together }
import ./planner
import ./sales { Money }
import ./samples { block, branded, offer, product, shelf }
import ./shop { Millimeters, Name, Product, Shelf, Shop }

// Fills eight shelves with little to spare. Each run is a product of its own, and is either a
// staple's minimum or just what a deal asks for. Each of four categories has two shelves to itself,
// and the rules hold it to that.
fn zoned_shop(seed: u64, deal_count: Int) -> Shop {
  var rng = random.new(seed), store = Shop { shelves: [], products: [], max_shelves: 1 }
  for level in 0..8 {
    var used_mm = 0
    for at in 0..rng.between(2, 4) {
      name: Name = "{level} {at}"
      facings = rng.between(1, 4)
      pack = Product {
        ..product(name, 1, 9),
        category: "Zone {level % 4}",
        width_mm: rng.between(50, 150),
      }

      used_mm += facings * pack.width_mm
      if at == 0 and level < deal_count {
        store.products.push(branded(name, pack))
        store.deals.push(offer(name, 100_000, [block(name, facings)]))
      } else {
        store.products.push(Product { ..pack, staple: true, minimum_packs: facings })
      }
    }

    store.shelves.push(shelf("Shelf {level}", used_mm + rng.below(30)))
  }

  rng.shuffle(edit store.shelves)
  store.placing = [0, 1, 2, 3].flat_map(zone => zone_rules(zone))
  store
}

fn zone_rules(zone: Int) -> List<Rule> {
  goods = RuleGoods { category: "Zone {zone}" }
  [
    :together(Together { goods, max_shelves: 2 }),
    :apart(Apart { goods, from: [RuleGoods { category: "Zone {(zone + 1) % 4}" }] }),
  ]
}

test "staples that fill their zones all get their minimum" {
  set_time_limit(120s)
  expect planner.plan(zoned_shop(u64(each(0..12)), 0)).plan.sales > 0
}

test "deals that fit in the zones beside the staples are all accepted" {
  set_time_limit(120s)
  outcome = planner.plan(zoned_shop(u64(each(0..6)), 3))
  expect outcome.verdicts.all(verdict => verdict is :accepted(_))
}

test "signed deals that fit in the zones are found room for, though they pay nothing" {
  set_time_limit(120s)
  var store = zoned_shop(u64(each(0..2)), 4)
  for edit deal in store.deals { deal = Deal { ..deal, payment: 0, signed: true } }
  expect planner.plan(store).verdicts.all(verdict => verdict is :signed(_))
}

// Each category needs 60% of a shelf, and has one pack that's nearly as tall as its own shelf.
fn aisle_shop(heights_mm: [Millimeters], is_kept_apart: Bool) -> Shop {
  var store = Shop { shelves: [], products: [] }
  categories = List.filled_by(heights_mm.size, at => RuleGoods { category: "Aisle {at}" })
  for at, goods in categories {
    height_mm = heights_mm[at]
    store.shelves.push(Shelf { ..shelf("Shelf {at}", 1_000), height_mm, depth_mm: 400 })
    store.products += List.filled_by(6, pack => Product {
      ..product("Pack {at} {pack}", 0.50, 0.4),
      category: "Aisle {at}",
      height_mm: if pack == 0 { height_mm - 20 } else { 150 },
      restock_days: 10,
      staple: true,
    })

    store.placing.push(
      if is_kept_apart {
        :apart(Apart { goods, from: categories.filter(other => other != goods) })
      } else {
        :together(Together { goods, max_shelves: 1 })
      }
    )
  }

  store
}

test "staples that need 60% of each shelf get a plan, with each category on a shelf of its own" {
  set_time_limit(120s)
  (shelf_count, total) = each((18, 648), (24, 864), (30, 1_080))
  heights_mm = List.filled_by(shelf_count, at => Millimeters(200 + at % 3 * 100))
  expect planner.plan(aisle_shop(heights_mm, each(false, true))).plan.total() == Money(total)
}

test "staples on shelves of their own get a plan, even if the heights leave just one layout" {
  set_time_limit(120s)
  heights_mm = List.filled_by(12, at => Millimeters(200 + at * 25))
  expect planner.plan(aisle_shop(heights_mm, each(false, true))).plan.total() == 432
}

test "a category that fits only the tallest shelf isn't shut out of it by another" {
  set_time_limit(120s)
  var store = aisle_shop(List.filled_by(20, at => Millimeters(200 + at * 25)), each(false, true))
  for edit pack in store.products {
    if pack.category == "Aisle 19" { pack.height_mm = 675 }
  }

  var rng = random.new(1)
  rng.shuffle(edit store.shelves)
  expect planner.plan(store).plan.total() == 720
}
