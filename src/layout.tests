import ./samples { eye_shelf, product, run, shelf, staple }
import ./shop { Product }

fn one_shelf(width_mm: Count, take goods: Product) -> Shop {
  Shop { shelves: [shelf("Low", width_mm)], products: [goods] }
}

test "a row may fill its shelf, but not by a millimeter more" {
  layout = Layout { rows: [[run(0, 2), run(0, 1)]] }
  layout.check_rules(one_shelf(300, product("Tea", 1, 1)))
  expect layout.check_rules(one_shelf(299, product("Tea", 1, 1))) fails :does_not_fit(0)
}

test "a stack has to fit under the shelf above, and be one that the packs can bear" {
  tin = Product { ..product("Tin", 1, 1), max_stack: 2 }
  layout = Layout { rows: [[Run { ..run(0, 1), high: 2 }]] }
  layout.check_rules(one_shelf(100, tin))
  misfit = each(
    Product { ..tin, height_mm: 101 },
    Product { ..tin, depth_mm: 101 },
    Product { ..tin, max_stack: 1 },
  )
  expect layout.check_rules(one_shelf(100, misfit)) fails :does_not_fit(0)
}

test "a layout can only use the shop's own shelves and products" {
  shop = one_shelf(100, product("Tea", 1, 1))
  expect Layout { rows: [] }.check_rules(shop) fails :wrong_shelf_count
  expect Layout { rows: [[run(1, 1)]] }.check_rules(shop) fails :does_not_fit(0)
}

test "a staple's packs are counted over all the shelves" {
  shop = Shop {
    shelves: [eye_shelf("Top", 300), shelf("Low", 300)],
    products: [product("Tea", 1, 1), staple("Rice", 3)],
  }

  enough = Layout { rows: [[run(1, 1)], [run(0, 1), run(1, 2)]] }
  enough.check_rules(shop)
  expect enough.stock(shop, 1) == Stock { at_eye_level: 1, elsewhere: 2 }
  expect Layout { rows: [[run(1, 1)], [run(0, 2), run(1, 1)]] }.check_rules(
    shop
  ) fails :staple_is_short(1)
}
