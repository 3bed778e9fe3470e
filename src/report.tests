import ./samples { block, branded, eye_level, eye_shelf, offer, product, shelf }

// The lines about deals, which come between the summary and the first shelf.
fn deal_lines(shop: Shop) -> List<Text> {
  report = text(shop, planner.plan(shop))
  lines = report.cut_text("\nSHELF").0.cut_text("\n\n").1 else panic("a summary comes first")
  lines.lines().filter(each => not each.contains("Asks for")).map(each => Text(each.trim()))
}

test "a deal's reason names the deal that it would rule out" {
  expect deal_lines(Shop {
    shelves: [shelf("Low", 100)],
    products: [branded("Fizz", product("Cola", 1, 1)), branded("Chew", product("Gum", 0, 1))],
    deals: [offer("Cola", 10, [block("Fizz", 1)]), offer("Gum", 35, [block("Chew", 1)])],
  })
    == [
      "ACCEPT Cola (Acme)",
      "Pays 10.00 and costs 5.00, so you gain 5.00.",
      "-30.00  won back by the goods that move in",
      "35.00  the deal Gum is ruled out",
      "",
      "DECLINE Gum (Acme)",
      "Pays 35.00 but costs 40.00, so you would lose 5.00.",
      "30.00  Cola is cut from 1 pack to 0",
      "10.00  the deal Cola is ruled out",
    ]
}

test "a deal can cost a product its place at eye level, or sell more at a loss" {
  expect deal_lines(Shop {
    shelves: [
      Shelf { ..eye_shelf("Top", 100), depth_mm: 200 },
      Shelf { ..shelf("Low", 100), depth_mm: 200 },
    ],
    products: [
      product("Tea", 1, 1),
      Product { ..branded("Mill", product("Bread", -0.5, 1)), staple: true },
    ],
    deals: [offer("Bread", 45, [eye_level("Mill", 1)])],
    eye_level_lift_percent: 100,
  })
    == [
      "DECLINE Bread (Acme)",
      "Pays 45.00 but costs 45.00, so you would gain nothing.",
      "30.00  Tea loses space at eye level",
      "15.00  Bread sells more at a loss",
    ]
}

test "the smaller losses are added up in one line" {
  sweets = List.filled_by(7, at => product("Sweet {at}", shop.Margin(at + 1), 1))
  lines = deal_lines(Shop {
    shelves: [shelf("Low", 700)],
    products: sweets + [branded("Chew", product("Gum", 0, 1))],
    deals: [offer("All", 1, [block("Chew", 7)]), offer("More", 1, [block("Chew", 8)])],
  })

  expect lines[2] == "210.00  Sweet 6 is cut from 1 pack to 0"
  expect lines[7..] == [
    "90.00  lost on 2 more products",
    "",
    "DECLINE More (Acme)",
    "Pays 1.00, but no way was found to meet it on these shelves, even without staples.",
  ]
}

test "an empty shelf and a product that's too large are both shown" {
  store = Shop { shelves: [shelf("Low", 99)], products: [product("Tea", 1, 1)] }
  expect text(store, planner.plan(store)) == """
    Every 30 days this plan earns 0.00: 0.00 from sales and 0.00 from deals.

    SHELF Low: 0 of 99 mm used

    PRODUCTS
      Product  Packs  Earns  Note
      Tea          0   0.00  fits on no shelf

    """
}
