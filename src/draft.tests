import ./layout { Run }
import ./rows
import ./samples { eye_shelf, product, shelf }
import ./shop { Product, Shelf }

fn small_shop() -> Shop {
  Shop {
    shelves: [eye_shelf("Top", 350), Shelf { ..shelf("Low", 500), height_mm: 300, depth_mm: 250 }],
    products: [
      Product { ..product("Tin", 1, 9), max_stack: 5 },
      Product { ..product("Oil", 2, 3), height_mm: 201 },
      Product { ..product("Gum", 0.1, 4), width_mm: 30 },
    ],
    eye_level_lift_percent: 25,
  }
}

test "a facing holds as many packs as fit above and behind it" {
  shop = small_shop()
  var draft = Draft.empty(shop)
  expect not draft.has_room(0, 1) and draft.has_room(1, 1)
  expect draft.gain(1, 0) == 6 * 30

  draft.adjust(1, 0, 2)
  expect rows.trimmed(draft).rows == [[], [Run { product: 0, facings: 2, high: 3, deep: 2 }]]
  expect draft.full_earnings == 9 * 30 and draft.gain(1, 0) == 0
}

type ShelfAt = Int where 0 <= it < 2
type ProductAt = Int where 0 <= it < 3
type Step = add(ShelfAt, ProductAt) | remove(ShelfAt, ProductAt) | keep | undo

test "a draft's totals are those of its layout" (steps: List<Step>) {
  shop = small_shop()
  var draft = Draft.empty(shop), kept = rows.trimmed(draft)
  for step in steps {
    match step {
      :add(at, goods) => if draft.has_room(at, goods) { draft.adjust(at, goods, 1) }
      :remove(at, goods) => if draft.slots[at][goods].facings > 0 { draft.adjust(at, goods, -1) }
      :keep => {
        draft.keep_changes()
        kept = rows.trimmed(draft)
      }
      :undo => {
        draft.undo_changes()
        expect rows.trimmed(draft) == kept
      }
    }

    now = rows.trimmed(draft)
    now.check_rules(shop)
    expect draft.run_count == now.rows.sum(row => row.size)
    expect draft.full_earnings
      == [0, 1, 2].sum(at => sales.earnings(shop.products[at], now.stock(shop, at), 25))
  }
}
