import ./samples { block, branded, eye_level, eye_shelf, offer, product, run, share, shelf }

const cola = 0
const lime = 1
const tea = 2
const soap = 3

fn meets(conditions: [Condition], top: [Run], low: [Run]) -> Bool {
  shop = Shop {
    shelves: [eye_shelf("Top", 900), shelf("Low", 900)],
    products: [
      branded("Fizz", product("Cola", 1, 1)),
      branded("Fizz", product("Lime", 1, 1)),
      Product { ..product("Tea", 1, 1), width_mm: 200 },
      branded("Fizz", Product { ..product("Soap", 1, 1), category: "soap" }),
    ],
  }

  are_met(shop, Layout { rows: [copy top, copy low] }, offer("Summer", 1, conditions))
}

test "only the goods' own facings at eye level count" {
  top = [run(cola, 1), run(tea, 1), run(lime, 1)]
  expect meets([eye_level("Fizz", 2)], top, [])
  expect not meets([eye_level("Fizz", 3)], top, [run(cola, 5)])
}

test "a block is broken by other goods, or by the end of a shelf" {
  expect meets([block("Fizz", 3)], [], [run(tea, 1), run(cola, 2), run(lime, 1)])
  expect not meets([block("Fizz", 3)], [], [run(cola, 2), run(tea, 1), run(lime, 1)])
  expect not meets([block("Fizz", 3)], [run(cola, 2)], [run(cola, 2)])
}

test "a block may have to be at eye level" {
  expect meets([block("Fizz", 2, at_eye_level: true)], [run(cola, 2)], [])
  expect not meets([block("Fizz", 2, at_eye_level: true)], [run(cola, 1)], [run(cola, 2)])
}

test "a share is of the category's width, and isn't rounded up" {
  expect meets([share("Fizz", 50)], [run(cola, 2)], [run(tea, 1)])
  expect meets([share("Fizz", 66)], [run(cola, 4)], [run(tea, 1)])
  expect not meets([share("Fizz", 67)], [run(cola, 4)], [run(tea, 1), run(soap, 5)])
}

test "an empty category gives nobody a share" {
  expect not meets([share("Fizz", 1)], [run(soap, 1)], [])
}

test "a deal needs every one of its conditions" {
  both = [eye_level("Fizz", 1), block("Fizz", 3)]
  expect meets(both, [run(cola, 1)], [run(lime, 3)])
  expect not meets(both, [], [run(lime, 3)]) and not meets(both, [run(cola, 1)], [])
}
