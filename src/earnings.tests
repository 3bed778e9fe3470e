// Compares a plan's earnings, and the advice that rests on them, with the owner's own sums.
import ./deal { Payment }
import ./planner { Verdict }
import ./sales { Money, Stock }
import ./samples { block, branded, offer }
import ./shop { Lift, Margin, Product, Shelf, Shop }

// It holds 18 packs of crisps.
fn low_shelf() -> Shelf {
  Shelf { name: "Low", width_mm: 300, height_mm: 200, depth_mm: 300 }
}

fn crisps(margin: Margin) -> Product {
  Product {
    name: "Crisps",
    category: "snacks",
    width_mm: 100,
    height_mm: 200,
    depth_mm: 50,
    margin,
    sold_per_day: 3,
    restock_days: 7,
  }
}

fn earned_alone(goods: Product, shelf: Shelf = low_shelf(), lift: Lift = 0) -> Money {
  store = Shop { shelves: [shelf], products: [goods], eye_level_lift_percent: lift }
  planner.plan(store).plan.earnings[0]
}

// The verdict on a deal that asks for the whole shelf, for a sample that earns nothing.
fn verdict_on_giving_up(goods: Product, payment: Payment) -> Verdict {
  planner.plan(Shop {
    shelves: [low_shelf()],
    products: [goods, branded("Acme", Product { ..crisps(0), name: "Sample" })],
    deals: [offer("Samples", payment, [block("Acme", 3)])],
  }).verdicts[0]
}

test "fractions of a pack count toward the earnings of 30 days" {
  expect earned_alone(crisps(0.28)) == 21.60
  expect earned_alone(crisps(5_000)) == 385_714.28
}

test "fractions of a pack count toward a loss" {
  expect earned_alone(Product { ..crisps(-0.28), staple: true, minimum_packs: 18 }) == -21.60
}

test "a deal that pays just what the goods earn is declined, and a hundredth more is accepted" {
  expect verdict_on_giving_up(crisps(0.28), 21.60) is :costs_too_much(even) and even.cost() == 21.60
  expect verdict_on_giving_up(crisps(0.28), 21.61) is :accepted(found) and found.cost() == 21.60
}

test "a deal that would lose a little of a large amount is declined" {
  expect verdict_on_giving_up(crisps(5_000), 385_712) is :costs_too_much(found)
    and found.cost() == 385_714.28
}

test "the lift at eye level isn't rounded" {
  slow = Product { ..crisps(5_000), sold_per_day: 0.333, restock_days: 1 }
  expect earned_alone(slow, Shelf { ..low_shelf(), eye_level: true }, 15) == 57_442.50
}

test "the sales after eye level sells out aren't rounded" {
  store = Shop {
    shelves: [low_shelf(), Shelf { ..low_shelf(), name: "Top", width_mm: 100, eye_level: true }],
    products: [crisps(5_000)],
    eye_level_lift_percent: 15,
  }

  planned = planner.plan(store).plan
  expect planned.layout.stock(store, 0) == Stock { at_eye_level: 6, elsewhere: 18 }
  expect planned.earnings[0] == 466_770.18
}

test "earnings are exact near the largest figures" {
  vault = Shelf {
    name: "Vault",
    width_mm: 10_000,
    height_mm: 10_000,
    depth_mm: 10_000,
    eye_level: true,
  }

  gold = Product {
    name: "Gold",
    category: "metals",
    width_mm: 1,
    height_mm: 1,
    depth_mm: 1,
    max_stack: 10_000,
    margin: 999_999.9999,
    sold_per_day: 9_999.999,
    restock_days: 3_659,
  }

  expect earned_alone(gold, vault, 99) == 596_999_940_240.30
}
