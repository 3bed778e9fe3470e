import random
import ./draft { Draft }
import ./layout { Layout }
import ./placing { Apart, Together }
import ./rows
import ./samples { branded, product, run, shelf }
import ./shop { Product }

// Cola is in all four of the groups that a product can be in.
fn ruled_shop() -> Shop {
  Shop {
    shelves: [shelf("A", 10_000), shelf("B", 10_000), shelf("C", 10_000), shelf("D", 10_000)],
    products: [
      Product { ..branded("Fizz", product("Cola", 1, 1)), max_shelves: 1 },
      Product { ..branded("Fizz", product("Soap", 1, 1)), category: "soap" },
      branded("Fizz", product("Pop", 1, 1)),
      product("Tea", 1, 1),
      Product { ..product("Bleach", 1, 1), category: "soap" },
    ],
    max_shelves: 2,
    placing: [
      :together(Together { goods: RuleGoods { category: "food" }, max_shelves: 3 }),
      :together(Together { goods: RuleGoods { brand: "Fizz", category: "food" }, max_shelves: 2 }),
      :apart(Apart { goods: RuleGoods { category: "soap" }, from: [RuleGoods { product: "Tea" }] }),
      :apart(Apart {
        goods: RuleGoods { product: "Bleach" },
        from: [RuleGoods { brand: "Fizz" }, RuleGoods { product: "Tea" }],
      }),
    ],
  }
}

fn is_valid(store: Shop, layout: Layout) -> Bool {
  layout.check_rules(store) catch _ { return false }
  true
}

test "a draft admits just the facings that keep the placing rules" (seed: u64) {
  store = ruled_shop()
  var draft = Draft.empty(store), rng = random.new(seed)
  for _ in 0..60 {
    (at, goods) = (rng.below(4), rng.below(5))
    match rng.below(8) {
      0 => draft.keep_changes()
      1 => draft.undo_changes()
      2 => if draft.slots[at][goods].facings > 0 { draft.adjust(at, goods, -1) }
      3 => {
        draft.make_way(at, goods, edit rng)
        expect draft.admits(at, goods)
      }
      else => {}
    }

    var wider = rows.trimmed(draft)
    expect is_valid(store, wider)
    wider.rows[at].push(run(goods, 1))
    expect draft.admits(at, goods) == is_valid(store, wider)
    if draft.admits(at, goods) { draft.adjust(at, goods, 1) }
  }
}
