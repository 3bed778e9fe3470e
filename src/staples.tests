// A staple sells faster at eye level, and has to last there too.
import ./layout { Layout }
import ./plan { Plan }
import ./planner { StaplesDoNotFit }
import ./printed { report_of }
import ./samples { block, branded, eye_shelf, offer, pack, product, run, shelf }
import ./shop { Millimeters, Product, Shelf, Shop }

// Customers want 6 packs between restockings, or 9 from eye level.
fn flour() -> Product { Product { ..pack("Flour", "food", 0.10, 0.6), staple: true } }

fn sweets() -> Product { pack("Sweets", "food", 1, 1) }

fn eye_level_only(width_mm: Millimeters, products: [Product]) -> Shop {
  Shop {
    shelves: [eye_shelf("Eye", width_mm)],
    products: copy products,
    eye_level_lift_percent: 50,
  }
}

fn two_levels(eye_mm: Millimeters, low_mm: Millimeters) -> Shop {
  var store = eye_level_only(eye_mm, [flour()])
  store.shelves.push(Shelf { ..shelf("Low", low_mm), height_mm: 300 })
  store
}

test "a staple at eye level gets all that customers want there" {
  store = eye_level_only(900, [flour(), sweets()])
  planned = planner.plan(store).plan
  expect planned.layout.rows == [[run(0, 9)]] and planned.total() == 2.70
  expect report_of(store).contains("staple, at least 9\n")
}

test "there's no plan if a staple would run out at eye level" {
  expect planner.plan(eye_level_only(899, [flour(), sweets()])) fails StaplesDoNotFit {
    missing: [("Flour", 1)],
  }
}

test "the owner's own minimum is a plain count at eye level too" {
  store = eye_level_only(900, [Product { ..flour(), minimum_packs: 6 }, sweets()])
  planned = planner.plan(store).plan
  expect planned.layout.rows == [[run(0, 6), run(1, 3)]] and planned.total() == 10.80
  expect report_of(store).contains("staple, at least 6\n")
}

test "a staple on two levels may last exactly until it's restocked" {
  store = two_levels(300, 400)
  planned = planner.plan(store).plan
  expect planned.layout.rows == [[run(0, 3)], [run(0, 4)]] and planned.total() == 2.10
  expect report_of(store).contains("staple, at least 7\n")
}

test "a staple that's one pack short of lasting is refused, in the owner's own layout too" {
  store = two_levels(300, 300)
  expect planner.plan(store) fails StaplesDoNotFit { missing: [("Flour", 1)] }
  expect Plan.of(store, Layout { rows: [[run(0, 3)], [run(0, 3)]] }) fails :staple_is_short(0)
}

test "a deal is declined if it would push a staple to eye level, where it runs out" {
  var store = two_levels(600, 600)
  store.products.push(branded("Glass", Product {
    ..product("Bottles", 0, 1),
    height_mm: 300,
    restock_days: 7,
  }))

  store.deals = [offer("Bottles", 100, [block("Glass", 6)])]
  outcome = planner.plan(store)
  expect outcome.verdicts == [:needs_staple_space] and outcome.plan.total() == 2.40
}
