import ./samples { block, branded, offer, product, run, shelf, staple }
import ./shop { Count, Shop }

// As if every search that kept the placing rules had missed the way to meet this deal.
fn after_a_miss(facings: Count) -> Findings {
  var start = Draft.empty(Shop {
    shelves: [shelf("Low", 400)],
    products: [staple("Rice", 1), product("Tea", 1, 9), branded("Fizz", product("Cola", 0, 1))],
    deals: [offer("Cola", 500, [block("Fizz", facings)])],
    max_shelves: 1,
  })

  start.adjust(0, 0, 1)
  start.keep_changes()
  var found = Findings(start), rng = random.new(1)
  found.give_up_on(0)
  try_without_rules(edit found, Needs.of(start), 0, edit rng)
  found
}

test "a way that's found without the placing rules, but keeps them, becomes a plan" {
  found = after_a_miss(2)
  expect found.layouts.map(layout => layout.rows) == [[[run(0, 1), run(1, 1), run(2, 2)]]]
  expect found.against_rules.is_empty() and found.short_of_staples.is_empty()
}

test "the staples are blamed if a way that's found without the placing rules leaves them no room" {
  found = after_a_miss(4)
  expect found.short_of_staples.map(layout => layout.rows) == [[[run(2, 4)]]]
  expect found.against_rules.is_empty() and found.layouts.is_empty()
}
