// Deals that fit together are accepted together, even if that takes a very different layout.
import ./deal { Condition, Goods, Percent, Share }
import ./planner
import ./samples { block, branded, eye_level, offer }
import ./shop { Margin, Millimeters, Name, Product, Rate, Shelf, Shop }

fn shelf(name: Name, width_mm: Millimeters) -> Shelf {
  Shelf { name, width_mm, height_mm: 400, depth_mm: 400 }
}

fn goods(
  name: Name,
  category: Name,
  width_mm: Millimeters,
  margin: Margin,
  sold_per_day: Rate,
) -> Product {
  Product {
    name,
    category,
    width_mm,
    height_mm: 200,
    depth_mm: 100,
    margin,
    sold_per_day,
    restock_days: 7,
  }
}

fn share(brand: Name, category: Name, percent: Percent) -> Condition {
  :share(Share { goods: Goods { brand }, category, percent })
}

test "three deals that fit on four shelves are all accepted" {
  planned = planner.plan(Shop {
    shelves: [shelf("A", 900), shelf("B", 900), shelf("C", 900), shelf("D", 900)],
    products: [
      branded("Crunch", goods("Crisps", "snacks", 160, 0.70, 4)),
      branded("Crunch", goods("Nuts", "snacks", 130, 0.10, 3)),
      branded("Pop", goods("Pop", "drinks", 90, 0.90, 4)),
      branded("Fizz", goods("Cola", "drinks", 100, 0.70, 3)),
    ],
    deals: [
      offer("Pop", 500, [block("Pop", 7)]),
      offer("Crunch", 300, [block("Crunch", 5)]),
      offer("Fizz", 600, [share("Fizz", "drinks", 77)]),
    ],
  }).plan

  expect planned.is_accepted == [true, true, true] and planned.total() == 1_589.85
}

// Both deals and the staples only fit if the low shelf has 894 mm.
fn tight_shop(low_mm: Millimeters) -> Shop {
  Shop {
    shelves: [Shelf { ..shelf("Top", 600), depth_mm: 300, eye_level: true }, shelf("Low", low_mm)],
    products: [
      Product { ..goods("Rice", "grocery", 160, 0.50, 1), staple: true, minimum_packs: 8 },
      branded("Fizz", goods("Cola", "drinks", 82, 0.40, 3)),
      branded("Fizz", goods("Big Cola", "drinks", 140, 0.80, 3)),
      branded("Leaf", goods("Tea", "grocery", 60, 0.20, 3)),
      Product { ..goods("Sugar", "grocery", 100, 0.40, 3), staple: true, minimum_packs: 10 },
      branded("Leaf", goods("Coffee", "grocery", 150, 0.70, 1)),
    ],
    deals: [offer("Leaf", 500, [eye_level("Leaf", 3)]), offer("Fizz", 600, [block("Fizz", 7)])],
  }
}

test "two deals that only just fit beside the staples are both accepted" {
  planned = planner.plan(tight_shop(each(900, 894))).plan
  expect planned.is_accepted == [true, true] and planned.total() == 1_179.28
  expect planned.layout.rows.map(row => row.map(each => (Int(each.product), Int(each.facings))))
    == [[(4, 4), (3, 3)], [(0, 2), (1, 7)]]
}

test "with a millimeter less they clash, and are weighed against each other" {
  outcome = planner.plan(tight_shop(893))
  expect outcome.plan.is_accepted == [false, true] and outcome.plan.total() == 695.55
  expect outcome.verdicts[0] is :costs_too_much(found)
    and found.cost() == 596.57
    and found.rules_out == [1]
}
