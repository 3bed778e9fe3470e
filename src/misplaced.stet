// Whether a layout keeps the owner's placing rules. The spec functions say what each rule means.
import ./layout { Layout, Run, all_fit }
import ./placing
import ./shop { Shelf, Shop }

pub type RuleKind = storage

// A product that stands where a rule of this kind doesn't let it. `product` is its position in the
// shop's list.
pub data Misplaced { rule: RuleKind, product: Int }

spec fn is_stored_rightly(shop: Shop, shelf: Shelf, run: Run) -> Bool {
  shop.products.get(run.product) is some(product) and match product.storage {
    :ambient => not shelf.chilled
    :chilled => shelf.chilled
    :either => true
  }
}

spec fn keeps_storage(shop: Shop, rows: [List<Run>]) -> Bool {
  every at, shelf in shop.shelves {
    rows.get(at) is some(row) and every run in row { is_stored_rightly(shop, shelf, run) }
  }
}

pub spec fn keeps_placing(shop: Shop, layout: Layout) -> Bool { keeps_storage(shop, layout.rows) }

// The first breach of a placing rule, if there's one.
pub fn find(shop: Shop, layout: Layout) -> Misplaced? {
  proved require all_fit(shop, layout)
  claim (result is none) == keeps_placing(shop, layout)

  wrongly_stored(shop, layout.rows).map(product => Misplaced { rule: :storage, product })
}

fn wrongly_stored(shop: Shop, rows: [List<Run>]) -> Int? {
  for at, shelf in shop.shelves {
    for run in rows[at] {
      if not placing.suits(shop.products[run.product].storage, shelf.chilled) { return run.product }
    }
  }

  none
}
