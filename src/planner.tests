import ./samples { product, run, shelf, staple }
import ./shop { Product }

test "width goes to what earns most, until customers want no more of it" {
  shop = Shop {
    shelves: [shelf("Low", 350)],
    products: [product("Gum", 1, 9), product("Tea", 3, 2)],
  }

  expect plan(shop).layout.rows == [[run(0, 1), run(1, 2)]]
  expect plan(shop).sales == (1 + 2 * 3) * 30
}

test "a staple gets its minimum and no more, though it's sold at a loss" {
  bread = Product { ..staple("Bread", 2), margin: -1, sold_per_day: 9 }
  shop = Shop { shelves: [shelf("Low", 500)], products: [bread, product("Tea", 3, 9)] }
  expect plan(shop).layout.rows == [[run(0, 2), run(1, 3)]]
}

test "a staple is spread over shelves if one can't hold it" {
  shop = Shop { shelves: [shelf("Top", 200), shelf("Low", 300)], products: [staple("Rice", 5)] }
  expect plan(shop).layout.rows == [[run(0, 2)], [run(0, 3)]]
}

test "staples that fill the shelves to the millimeter are all placed" {
  widths = [410, 330, 260, 450, 280, 270, 390, 310, 300, 520, 250, 230]
  shop = Shop {
    shelves: List.filled_by(4, at => shelf("Shelf {at}", 1000)),
    products: widths.map(width_mm => Product { ..staple("Sack {width_mm}", 1), width_mm }),
  }

  expect plan(shop).layout.rows.map(row => row.size) == [3, 3, 3, 3]
}

test "there's no plan if the staples can't have their minimum" {
  expect plan(Shop {
    shelves: [shelf("Low", 399)],
    products: [staple("Rice", 5)],
  }) fails StaplesDoNotFit { missing: [("Rice", 2)] }

  expect plan(Shop {
    shelves: [shelf("Low", 99)],
    products: [staple("Rice", 1)],
  }) fails needs.StapleFitsNowhere { name: "Rice" }
}

test "a shop may have no shelves or no products" {
  expect plan(Shop { shelves: [], products: [product("Tea", 1, 1)] }).sales == 0
  expect plan(Shop { shelves: [shelf("Low", 100)], products: [] }).layout.rows == [[]]
}
