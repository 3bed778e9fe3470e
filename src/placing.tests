// The owner's cases. A facing is 100 mm wide and holds one pack, and is restocked every 10 days.
import ./deal { EyeLevel, Goods, Payment }
import ./layout { Layout, Run }
import ./misplaced { Misplaced, RuleKind }
import ./needs { StapleAllowedNowhere, StapleFitsNowhere }
import ./plan { Plan }
import ./planner { Outcome, StaplesDoNotFit }
import ./printed { report_of }
import ./sales { Money }
import ./samples {
  block_of, branded, deep_shelf, eye_level, eye_shelf, offer, pack, run, share, shelf, weekly,
}

fn as_staple(take product: Product) -> Product { Product { ..product, staple: true } }

fn valued(store: Shop, take rows: List<List<Run>>) -> Money {
  Plan.of(store, Layout { rows }).total()
}

// Whether each deal is accepted, and its cost if it has one.
fn answers(outcome: Outcome) -> List<(Bool, Money?)> {
  outcome.verdicts.map(verdict => match verdict {
    :accepted(found) => (true, found.cost())
    :costs_too_much(found) => (false, found.cost())
    else => (false, none)
  })
}

fn fridge_shop(chilled: Bool) -> Shop {
  Shop {
    shelves: [Shelf { ..shelf("Fridge", 400), chilled }, shelf("Dry", 400)],
    products: [
      Product { ..as_staple(pack("Milk", "dairy", 0.20, 0.2)), storage: :chilled },
      Product { ..branded("Fizz", pack("Cola", "drinks", 0.50, 0.3)), storage: :either },
      pack("Water", "drinks", 0.80, 0.2),
      pack("Rice", "grocery", 1, 0.3),
    ],
    deals: [offer("Fizz", 2, [share("Fizz", 75, "drinks")])],
  }
}

test "a fridge holds only what may be chilled, and counts toward a share" {
  outcome = planner.plan(fridge_shop(true))
  expect answers(outcome) == [(true, 0.90)] and outcome.plan.total() == 16.70
  expect outcome.plan.layout.rows == [[run(0, 2), run(1, 2)], [run(3, 3), run(1, 1)]]
  expect report_of(fridge_shop(true)).contains("\nSHELF Fridge (chilled): 400 of 400 mm used\n")
}

test "a fridge may be at eye level" {
  var store = fridge_shop(true)
  store.shelves[0].eye_level = true
  expect report_of(store).contains("\nSHELF Fridge (eye level, chilled): 400 of 400 mm used\n")
}

test "without a fridge, a chilled staple leaves no plan, and any other product is left out" {
  var store = fridge_shop(false)
  expect planner.plan(store) fails StapleAllowedNowhere { name: "Milk" }

  store.products[0].staple = false
  outcome = planner.plan(store)
  expect answers(outcome) == [(false, 2.40)] and outcome.plan.total() == 18.30
  expect report_of(store).contains("  Milk         0   0.00  no shelf allowed\n")
}

test "a pack that's too large for the fridge isn't allowed elsewhere, unless it fits nowhere" {
  var store = fridge_shop(true)
  store.shelves[0].height_mm = 199
  expect planner.plan(store) fails StapleAllowedNowhere { name: "Milk" }

  store.products[0].height_mm = 201
  expect planner.plan(store) fails StapleFitsNowhere { name: "Milk" }

  store.products[0].staple = false
  expect report_of(store).contains("  Milk         0   0.00  fits on no shelf\n")
}

test "the owner's own layout has to keep each product's storage" {
  store = fridge_shop(true)
  expect valued(store, [[run(0, 2), run(3, 1)], []]) fails :misplaced(Misplaced {
    rule: :storage,
    product: 3,
  })

  expect valued(store, [[run(0, 2)], [run(0, 1)]]) fails :misplaced(Misplaced {
    rule: :storage,
    product: 0,
  })

  expect valued(store, [[run(0, 2)], [run(3, 1)]]) == 4.20
}

fn only_on(take goods: RuleGoods, take shelves: ShelfNames) -> Rule {
  :only_on(OnlyOn { goods, shelves })
}

fn floor_shop() -> Shop {
  Shop {
    shelves: [eye_shelf("Eye", 400), shelf("Floor", 400)],
    products: [
      as_staple(pack("Rice", "grocery", 0.10, 0.2)),
      pack("Water", "drinks", 0.50, 0.4),
      pack("Sweets", "sweets", 1, 0.6),
    ],
    deals: [
      offer("Eye", 500, [:eye_level(EyeLevel { goods: Goods { product: "Water" }, facings: 2 })]),
      offer("Three", 500, [block_of("Water", 3)]),
      offer("Five", 500, [block_of("Water", 5)]),
      offer("Two", 4, [block_of("Water", 2)]),
    ],
    placing: [
      only_on(RuleGoods { product: "Water" }, ["Floor"]),
      only_on(RuleGoods { category: "grocery" }, ["Floor"]),
    ],
  }
}

test "goods stay on the shelves that they're given, whatever a deal pays" {
  outcome = planner.plan(floor_shop())
  expect outcome.plan.layout.rows == [[run(2, 4)], [run(1, 2), run(0, 2)]]
  expect answers(outcome) == [(false, none), (false, none), (false, none), (true, 3)]
  expect outcome.plan.total() == 19.60
}

test "a deal that can't be met is blamed on the rules, the staples or the shelves" {
  expect planner.plan(floor_shop()).verdicts[..3]
    == [:against_placing_rules, :needs_staple_space, :does_not_fit]
  expect report_of(floor_shop())
    .contains("  Pays 500.00, but no way was found to meet it and keep your placing rules.\n")
}

test "a deal that the fridge or a limit on shelves rules out is blamed on the placing rules" {
  var cold = Shop { ..fridge_shop(false), deals: [offer("Milk", 500, [block_of("Milk", 1)])] }
  cold.products[0].staple = false
  expect planner.plan(cold).verdicts == [:against_placing_rules]

  wide = Shop {
    shelves: [eye_shelf("A", 200), eye_shelf("B", 200)],
    products: [branded("Fizz", pack("Cola", "drinks", 1, 1))],
    deals: [offer("Three", 500, [eye_level("Fizz", 3)])],
    max_shelves: 1,
  }

  expect planner.plan(wide).verdicts == [:against_placing_rules]
}

test "two rules leave a product only the shelves that are in both" {
  var store = Shop { ..floor_shop(), deals: [] }
  store.placing.push(only_on(RuleGoods { category: "drinks" }, ["Eye"]))
  expect report_of(store).contains("  Water        0   0.00  no shelf allowed\n")

  store.placing.push(only_on(RuleGoods { product: "Rice" }, ["Eye"]))
  expect planner.plan(store) fails StapleAllowedNowhere { name: "Rice" }
}

test "the owner's own layout has to keep goods on their shelves" {
  expect valued(floor_shop(), [[run(1, 1)], [run(0, 2)]]) fails :misplaced(Misplaced {
    rule: :only_on,
    product: 1,
  })

  expect valued(floor_shop(), [[], [run(0, 2), run(1, 1)]]) == 2.10
}

test "a rule's goods are a product, a brand, a category, or a brand within a category" {
  cola = branded("Fizz", pack("Cola", "drinks", 1, 1))
  expect each(
    RuleGoods { product: "Cola" },
    RuleGoods { brand: "Fizz" },
    RuleGoods { category: "drinks" },
    RuleGoods { brand: "Fizz", category: "drinks" },
  ).includes(cola)
  expect not each(
    RuleGoods { product: "Tea" },
    RuleGoods { brand: "Leaf" },
    RuleGoods { category: "soap" },
    RuleGoods { brand: "Fizz", category: "soap" },
    RuleGoods { brand: "Leaf", category: "drinks" },
  ).includes(cola)
}

fn flour_shop(flour_limit: Count?) -> Shop {
  Shop {
    shelves: [shelf("A", 300), shelf("B", 300), shelf("C", 300)],
    products: [
      Product { ..as_staple(pack("Flour", "grocery", 0.10, 0.4)), max_shelves: flour_limit },
      pack("Sweets", "sweets", 1, 0.6),
    ],
    max_shelves: 1,
  }
}

test "a staple can't stand on more shelves than the shop allows, unless it has its own limit" {
  expect planner.plan(flour_shop(none)) fails StaplesDoNotFit { missing: [("Flour", 1)] }

  planned = planner.plan(flour_shop(2)).plan
  expect planned.total() == 10.20
  expect planned.layout.rows.sorted_by(row => row[0].product)
    == [[run(0, 3)], [run(0, 3)], [run(1, 3)]]
}

test "a product's own limit may be lower than the shop's, or the only one" {
  store = Shop { ..flour_shop(1), max_shelves: each(3, none) }
  expect planner.plan(store) fails StaplesDoNotFit { missing: [("Flour", 1)] }
}

test "the owner's own layout has to keep a product's limit, which counts shelves and not runs" {
  store = flour_shop(2)
  expect valued(store, [[run(0, 2)], [run(0, 1)], [run(0, 1)]]) fails :misplaced(Misplaced {
    rule: :max_shelves,
    product: 0,
  })

  expect valued(store, [[run(0, 2)], [run(0, 2)], []]) == 1.20
  expect valued(store, [[run(0, 1), run(1, 1), run(0, 1)], [run(0, 2)], []]) == 4.20
}

fn together(take goods: RuleGoods, max_shelves: Count) -> Rule {
  :together(Together { goods, max_shelves })
}

fn drinks_shop(max_shelves: Count) -> Shop {
  Shop {
    shelves: [shelf("A", 400), shelf("B", 400)],
    products: [
      pack("Cola", "drinks", 0.50, 0.3),
      pack("Pop", "drinks", 0.40, 0.3),
      pack("Tea", "grocery", 0.20, 0.8),
    ],
    deals: [offer("Cola", 10, [block_of("Cola", 3)]), offer("Pop", 12, [block_of("Pop", 3)])],
    placing: [together(RuleGoods { category: "drinks" }, max_shelves)],
  }
}

test "deals for goods that have to stand together can rule each other out" {
  outcome = planner.plan(drinks_shop(1))
  expect answers(outcome) == [(false, 11.40), (true, 10.60)] and outcome.plan.total() == 19.50
  expect outcome.verdicts[0] is :costs_too_much(found) and found.rules_out == [1]

  roomier = planner.plan(drinks_shop(2))
  expect answers(roomier) == [(true, 0), (true, 0)] and roomier.plan.total() == 31.30
}

test "of two limits on the same goods, the lower one holds" {
  var store = drinks_shop(2)
  store.placing.insert(each(0, 1), together(RuleGoods { category: "drinks" }, 1))
  expect planner.plan(store).plan.total() == 19.50
}

test "the owner's own layout has to keep goods together" {
  expect valued(drinks_shop(1), [[run(0, 1)], [run(1, 1)]]) fails :misplaced(Misplaced {
    rule: :together,
    product: 1,
  })

  expect valued(drinks_shop(1), [[run(0, 1), run(1, 1)], []]) == 2.70
}

fn apart(category: Name, others: [Name]) -> Rule {
  :apart(Apart {
    goods: RuleGoods { category },
    from: others.map(other => RuleGoods { category: other }),
  })
}

fn bleach_shop(payment: Payment) -> Shop {
  Shop {
    shelves: [shelf("A", 400), shelf("B", 300)],
    products: [
      as_staple(pack("Bread", "bakery", 0.20, 0.2)),
      pack("Biscuits", "snacks", 0.50, 0.5),
      pack("Bleach", "household", 0, 0.1),
    ],
    deals: [offer("Bleach", payment, [block_of("Bleach", 1)])],
    placing: [apart("household", ["bakery", "snacks"])],
  }
}

test "a deal for goods that stand apart costs their whole shelf, whose spare width stays empty" {
  declined = planner.plan(bleach_shop(4))
  expect answers(declined) == [(false, 4.50)] and declined.plan.total() == 8.70

  accepted = planner.plan(bleach_shop(5))
  expect answers(accepted) == [(true, 4.50)] and accepted.plan.total() == 9.20
  expect accepted.plan.layout.rows == [[run(0, 2), run(1, 2)], [run(2, 1)]]
  expect report_of(bleach_shop(5)).contains("\nSHELF B: 100 of 300 mm used\n")
}

test "there's no plan if staples that have to stand apart have only one shelf" {
  var store = bleach_shop(5)
  store.shelves.truncate(1)
  store.products[2].staple = true
  expect planner.plan(store) fails StaplesDoNotFit { missing: [("Bleach", 1)] }
}

test "the owner's own layout has to keep goods apart" {
  store = bleach_shop(4)
  expect valued(
    store,
    each([[run(0, 2), run(2, 1)], []], [[run(0, 2)], [run(1, 1), run(2, 1)]]),
  ) fails :misplaced(Misplaced { rule: :apart, product: 2 })
  expect valued(store, [[run(0, 2)], [run(2, 1)]]) == 5.20
}

test "every kind of rule applies at once" {
  outcome = planner.plan(Shop {
    shelves: [
      Shelf { ..deep_shelf("Fridge", 450), chilled: true },
      Shelf { ..deep_shelf("Eye", 600), eye_level: true },
      deep_shelf("Waist", 550),
      deep_shelf("Floor", 700),
    ],
    products: [
      Product { ..weekly(95, as_staple(pack("Milk", "dairy", 0.14, 1.5))), storage: :chilled },
      Product {
        ..weekly(68, pack("Cola", "drinks", 0.42, 4)),
        brand: "Fizz",
        storage: :either,
        max_shelves: 2,
      },
      weekly(100, pack("Water", "drinks", 0.35, 3)),
      weekly(130, as_staple(pack("Rice", "grocery", 0.25, 1.5))),
      weekly(150, branded("Crunch", pack("Crisps", "snacks", 0.38, 3))),
      weekly(190, branded("Bright", pack("Powder", "household", 0.90, 0.8))),
    ],
    deals: [
      offer("Bright", 15, [eye_level("Bright", 2)]),
      offer("Fizz", 10, [share("Fizz", 60, "drinks")]),
    ],
    max_shelves: 1,
    placing: [
      only_on(RuleGoods { product: "Rice" }, ["Waist", "Floor"]),
      apart("household", ["grocery", "snacks"]),
      together(RuleGoods { category: "drinks" }, 2),
    ],
  })

  expect answers(outcome) == [(true, 0.85), (true, 5.49)] and outcome.plan.total() == 139.57
}

// Oil is too tall for Middle.
fn oil_shop() -> Shop {
  Shop {
    shelves: [
      Shelf { ..deep_shelf("Middle", 600), height_mm: 300 },
      Shelf { ..deep_shelf("Floor", 900), height_mm: 400 },
    ],
    products: [
      Product { ..weekly(70, pack("Oil", "grocery", 0.10, 2)), height_mm: 350 },
      weekly(60, pack("Tea", "grocery", 0.90, 2)),
      weekly(130, pack("Rice", "grocery", 0.30, 2)),
    ],
  }
}

test "a rule that keeps a product to the only shelf that it fits leaves the report as it is" {
  expect planner.plan(oil_shop()).plan.total() == 78

  var store = oil_shop()
  match each(RuleKind.only_on, :together, :max_shelves) {
    :only_on => store.placing.push(only_on(RuleGoods { product: "Oil" }, ["Floor"]))
    :together => store.placing.push(together(RuleGoods { product: "Oil" }, 1))
    else => store.products[0].max_shelves = 1
  }

  expect report_of(store) == report_of(oil_shop())
}
