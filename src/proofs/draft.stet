part of draft

proof fn one_shelf_changes(
  shop: Shop,
  before: [List<Slot>],
  after: [List<Slot>],
  shelf: Int,
  product: Int,
) {
  require 0 <= shelf < before.size == after.size
  require every at in 0..before.size { at == shelf or before[at] == after[at] }

  spec added = packs_in(after, shelf, product) - packs_in(before, shelf, product)
  claim every eye_level: Bool {
    packs_at(shop, after, product, eye_level)
      == packs_at(shop, before, product, eye_level)
        + if is_eye_level(shop, shelf) == eye_level { added } else { 0 }
  }
}

proof fn packs_in_row(row: List<Run>, slots: [Slot], product: Int) {
  require lays_out(row, slots), 0 <= product < slots.size, slots[product].facings >= 0
  claim packs_of(product, [row]) == slots[product].facings * slots[product].capacity

  packs = slots[product].facings * slots[product].capacity
  prove row.sum(run => if run.product == product { packs } else { 0 })
    == packs * row.count(run => run.product == product)
}

// The stock that the search counts on is that of the layout.
pub proof fn stock_is_true(draft: Draft, layout: Layout, product: Int) {
  require draft.is_laid_out_as(layout), 0 <= product < draft.holdings.size
  claim if layout.stock(draft.shop, product) returns stock {
    stock == draft.holdings[product].stock
  }

  prove every shelf, row in layout.rows {
    packs_of(product, [row]) == packs_in(draft.slots, shelf, product)
  } by {
    packs_in_row(row, draft.slots[shelf], product)
  }

  shelves = range_list(0, layout.rows.size)
  prove packs_of(product, layout.rows) == shelves.sum(at => packs_of(product, [layout.rows[at]]))
  prove shelves.sum(at => packs_in(draft.slots, at, product))
    == packs_at(draft.shop, draft.slots, product, true)
      + packs_at(draft.shop, draft.slots, product, false)
  prove shelves.sum(at => if draft.shop.shelves[at].eye_level {
    packs_of(product, [layout.rows[at]])
  } else {
    0
  }) == packs_at(draft.shop, draft.slots, product, true)
}

proof fn sorting_groups(left: Product, between: Product, right: Product) {
  about may_stand_between
  claim if sort_key(left) <= sort_key(between) and sort_key(between) <= sort_key(right) {
    may_stand_between(left, between, right)
  }
}
