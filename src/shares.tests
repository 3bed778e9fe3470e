// Shares of one category are met together, even if they leave none of it to spare.
import random
import ./deal { Deal, Goods, Percent, Share }
import ./planner { SignedDealNotMet }
import ./sales { Money }
import ./samples { branded, offer, product, share, shelf }
import ./shop { Millimeters, Name, Product, Shelf, Shop }

data Drink { name: Name, width_mm: Millimeters, percent: Percent, signed: Bool = true }

fn drinks_shop(shelf_count: Int, drinks: [Drink]) -> Shop {
  tea = Product { ..product("Tea", 0.50, 2), category: "grocery", restock_days: 7 }
  Shop {
    shelves: List.filled_by(shelf_count, at => Shelf {
      name: "Shelf {at}",
      width_mm: 1_000,
      height_mm: 300,
      depth_mm: 400,
    }),
    products: drinks.map(drink => Product {
      ..tea,
      name: drink.name,
      category: "drinks",
      width_mm: drink.width_mm,
      margin: 0.30,
    }) + [tea],
    deals: drinks.map(drink => Deal {
      ..offer(drink.name, 200, [
        :share(Share {
          goods: Goods { product: drink.name },
          category: "drinks",
          percent: drink.percent,
        }),
      ]),
      signed: drink.signed,
    }),
  }
}

fn cola(percent: Percent) -> Drink { Drink { name: "Cola", width_mm: 65, percent } }

fn pop(percent: Percent) -> Drink { Drink { name: "Pop", width_mm: 70, percent } }

fn check_all_met_at_no_cost(store: Shop, total: Money) {
  outcome = planner.plan(store)
  expect outcome.plan.total() == total
  for verdict in outcome.verdicts {
    expect verdict is :accepted(found) | :signed(found) and found.cost() == 0
  }
}

test "two halves of a category are met together, in any order of the products" {
  set_time_limit(120s)
  var store = drinks_shop(4, [
    Drink { ..cola(50), signed: each(true, false) },
    Drink { ..pop(50), signed: false },
  ])
  store.products.swap(0, each(0..3))
  store.products.swap(1, each(1..3))
  check_all_met_at_no_cost(store, 466)
}

test "signed shares of 60% and 40% are both honored" {
  check_all_met_at_no_cost(drinks_shop(4, [cola(60), pop(40)]), 466)
}

test "three signed shares of 33% are all honored" {
  store = drinks_shop(8, [
    Drink { name: "Cola", width_mm: 90, percent: 33 },
    Drink { name: "Pop", width_mm: 105, percent: 33 },
    Drink { name: "Juice", width_mm: 130, percent: 33 },
  ])
  check_all_met_at_no_cost(store, 684)
}

test "signed shares that come to over 100% leave no plan" {
  expect planner.plan(drinks_shop(4, [cola(60), pop(50)])) fails SignedDealNotMet {
    name: "Pop",
    obstacle: :other_signed_deals,
  }
}

// The shares are those of a layout with the drawn facings, so that's one answer.
test "the missing facings meet every share, in no more width than another answer" (seed: u64) {
  var rng = random.new(seed)
  packs = List.filled_by(rng.between(3, 7), at => Product {
    ..branded("Brand {at % 3}", product("Pack {at}", 1, 1)),
    width_mm: rng.between(1, 130),
  })

  var taken_mm = [0, 0, 0]
  for at, pack in packs { taken_mm[at % 3] += rng.between(1, 6) * pack.width_mm }
  var store = Shop { shelves: [shelf("Low", 10_000)], products: packs }
  for brand, width_mm in taken_mm {
    percent = Percent.of(100 * width_mm / taken_mm.sum()) else return
    store.deals.push(offer("Deal {brand}", 1, [share("Brand {brand}", percent)]))
  }

  var draft = Draft.empty(store)
  needs = Needs.of(draft)
  [contest] = unsettled(draft, needs, [0, 1, 2]) else panic("there's one category")
  missing = contest.missing_facings(draft, edit rng) else panic("there's an answer")
  for pack in missing { draft.adjust(0, pack, 1) }
  expect needs.met_deals(draft) == [0, 1, 2] and 10_000 - draft.free_mm[0] <= taken_mm.sum()
}
