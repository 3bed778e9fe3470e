// A staple that's sold at a loss, with the owner's own minimum, has no more packs than it needs.
import ./deal { Block, Deal, Goods }
import ./planner
import ./report
import ./samples { offer, product }
import ./shop { Packs, Product, Shelf, Shop }

// A full facing of Sugar is 3 high and 8 deep.
fn sugar_shop(minimum_packs: Packs?, take deals: List<Deal>) -> Shop {
  Shop {
    shelves: [Shelf { name: "Low", width_mm: 1_000, height_mm: 300, depth_mm: 400 }],
    products: [
      Product {
        ..product("Sugar", -0.50, 4),
        depth_mm: 50,
        max_stack: 3,
        restock_days: 7,
        staple: minimum_packs is not none,
        minimum_packs,
      },
      Product { ..product("Tea", 0.50, 2), height_mm: 200, restock_days: 7 },
    ],
    deals,
  }
}

fn sweet() -> Deal {
  offer("Sweet", 40, [:block(Block { goods: Goods { product: "Sugar" }, facings: 2 })])
}

// The facings, height and depth of each run of Sugar.
fn sugar_runs(store: Shop) -> List<(Int, Int, Int)> {
  planner.plan(store).plan.layout.rows
    .flat_map(row => row.filter(run => run.product == 0))
    .map(run => (Int(run.facings), Int(run.high), Int(run.deep)))
}

test "a staple that's sold at a loss is put out lower and shallower, to hold just its minimum" {
  store = sugar_shop(4, [])
  planned = planner.plan(store).plan
  expect sugar_runs(store) == [(1, 1, 4)]
  expect planned.earnings[0] == -8.57 and planned.total() == 21.43
}

test "if no run holds just the minimum, it gets the lower of those that hold the fewest more" {
  store = sugar_shop(11, [])
  planned = planner.plan(store).plan
  expect sugar_runs(store) == [(1, 2, 6)]
  expect planned.earnings[0] == -25.71 and planned.total() == 4.29
}

test "its minimum is spread over the facings that a deal needs" {
  store = sugar_shop(4, [sweet()])
  outcome = planner.plan(store)
  expect sugar_runs(store) == [(2, 1, 2)]
  expect outcome.plan.earnings[0] == -8.57 and outcome.plan.total() == 61.43
  expect outcome.verdicts[0] is :accepted(found) and found.cost() == 0
}

test "other goods that are sold at a loss keep full facings" {
  var store = sugar_shop(none, [sweet()])
  outcome = planner.plan(store)
  expect report.text(store, outcome).contains("Pays 40.00 but costs 60.00")
  expect outcome.plan.total() == 30

  store.products[0].staple = true
  expect sugar_runs(store) == [(2, 3, 8)]
}
