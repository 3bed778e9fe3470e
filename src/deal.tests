import ./samples { block, branded, eye_level, offer, product, share }
import ./shop { Shop }

fn read_deal(conditions: Str) -> Deal {
  deal = `{"name": "Summer", "distributor": "Acme", "payment": 9.5, "conditions": [?]}`
  source =
    `{"shelves": [], "products": [], "deals": [?]}`.replace("?", deal.replace("?", conditions))
  Shop.from_json(source).deals[0]
}

test "each kind of condition is read from JSON" {
  expect read_deal("""
    \{"type": "eye_level", "goods": \{"brand": "Fizz"}, "facings": 2},
    \{"type": "block", "goods": \{"brand": "Fizz"}, "facings": 3, "eye_level": true},
    \{"type": "share", "goods": \{"brand": "Fizz"}, "category": "food", "percent": 40}
    """)
    == offer("Summer", 9.5, [eye_level("Fizz", 2), block("Fizz", 3, true), share("Fizz", 40)])
}

test "a deal is refused if its conditions are missing, unknown or unclear" {
  expect read_deal(
    each(
      "",
      `{"type": "end_cap", "goods": {"brand": "Fizz"}, "facings": 2}`,
      `{"type": "block", "goods": {"brand": "Fizz"}, "facings": 2, "eyelevel": true}`,
      `{"type": "block", "goods": {"category": "food"}, "facings": 2}`,
      `{"type": "block", "goods": {"brand": "Fizz", "product": "Tea"}, "facings": 2}`,
      `{"type": "share", "goods": {"brand": "Fizz"}, "category": "food", "percent": 101}`,
    )
  ) fails json.Error { .. }
}

test "goods are a product, a brand, or a brand within a category" {
  cola = branded("Fizz", product("Cola", 1, 1))
  expect Goods { product: "Cola" }.includes(cola) and not Goods { product: "Tea" }.includes(cola)
  expect Goods { brand: "Fizz" }.includes(cola) and not Goods { brand: "Leaf" }.includes(cola)
  expect not Goods { brand: "Fizz" }.includes(product("Tea", 1, 1))
  expect Goods { brand: "Fizz", category: "food" }.includes(cola)
  expect not Goods { brand: "Fizz", category: "soap" }.includes(cola)
}

test "a condition has to name goods that the shop has" {
  soap = branded("Fizz", Product { ..product("Soap", 1, 1), category: "soap" })
  deals: List<Deal> = [
    offer("Summer", 1, [block("Fizz", 1), each(block("Fiz", 1), share("Fizz", 9))]),
  ]
  expect Shop { shelves: [], products: [soap], deals }.check_names() fails :unknown_goods("Summer")
}

test "a payment is scaled to 30 days, and rounded down" {
  expect Deal { ..offer("Weekly", 10, [block("Fizz", 1)]), every_days: 7 }.period_payment() == 42.85
}
