import ./samples { product, shelf, staple }

const rice_shop = """
  \{"shelves": [\{"name": "Low", "width_mm": 900, "height_mm": 300, "depth_mm": 400}],
   "products": [\{"name": "Rice", "category": "grains", "width_mm": 120, "height_mm": 200,
     "depth_mm": 80, "margin": 0.25, "sold_per_day": 1.5, "restock_days": 7, "staple": true}]}
  """

test "a shop is read from JSON" {
  shop = Shop.from_json(rice_shop)
  expect shop.shelves == [Shelf { name: "Low", width_mm: 900, height_mm: 300, depth_mm: 400 }]
  expect shop.products[0].margin == 0.25 and shop.products[0].minimum(Stock {}, 0) == 11
}

test "a size has to be a whole, positive number of millimeters" {
  expect Shop.from_json(
    rice_shop.replace("900", each("900.5", "0", "-900", "10001"))
  ) fails json.Error { path: "shelves[0].width_mm", .. }
}

test "a staple isn't left unprotected by a slip" {
  expect Shop.from_json(rice_shop.replace(`"staple"`, `"stapel"`)) fails json.Error { .. }
  expect Shop.from_json(
    rice_shop.replace(`"staple": true`, `"minimum_packs": 4`)
  ) fails json.Error { path: "products[0]", .. }
}

test "only staples have a minimum, and it's at least one pack" {
  expect product("Gum", 1, 5).minimum(Stock {}, 0) == 0
  expect Product { ..product("Salt", 1, 0), staple: true }.minimum(Stock {}, 0) == 1
  expect staple("Rice", 4).minimum(Stock {}, 0) == 4
}

test "a staple's minimum rises with its packs at eye level, until they last the whole interval" {
  flour = Product { ..product("Flour", 1, 0.6), restock_days: 10, staple: true }
  expect [0, 1, 3, 4, 6, 7, 9, 99].map(
    packs => flour.minimum(Stock { at_eye_level: Size(packs) }, 50)
  ) == [6, 7, 7, 8, 8, 9, 9, 9]
  expect flour.minimum(Stock { at_eye_level: 99 }, 0) == 6
  expect flour.minimum(Stock { elsewhere: 99 }, 50) == 6
}

test "names are distinct, and each label has one spelling" {
  expect Shop {
    shelves: [shelf("Top", 1), shelf("top ", 2)],
    products: [],
  }.check_names() fails :repeated_name("top ")

  tea = Product { ..product("Tea", 1, 1), brand: "Leaf" }
  expect Shop { shelves: [], products: [tea, tea] }.check_names() fails :repeated_name("Tea")

  mint = Product { ..tea, name: "Mint" }
  Shop { shelves: [], products: [tea, mint] }.check_names()
  expect Shop {
    shelves: [],
    products: [tea, Product { ..mint, category: "Food" }],
  }.check_names() fails :two_spellings("food", "Food")

  expect Shop {
    shelves: [],
    products: [tea, Product { ..mint, brand: "LEAF" }],
  }.check_names() fails :two_spellings("Leaf", "LEAF")
}
