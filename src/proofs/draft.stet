part of draft

proof fn one_shelf_changes(
  shop: Shop,
  before: [List<Slot>],
  after: [List<Slot>],
  shelf: Int,
  product: Int,
) {
  require 0 <= shelf < before.size == after.size
  require every at in 0..before.size { at == shelf or before[at] == after[at] }

  spec added = packs_in(after, shelf, product) - packs_in(before, shelf, product)
  claim every eye_level: Bool {
    packs_at(shop, after, product, eye_level)
      == packs_at(shop, before, product, eye_level)
        + if is_eye_level(shop, shelf) == eye_level { added } else { 0 }
  }
}

proof fn packs_in_row(row: List<Run>, slots: [Slot], product: Int, each_facing: Int) {
  require lays_out(row, slots), 0 <= product < slots.size, slots[product].facings >= 0
  require every run in row { run.product != product or run.high * run.deep == each_facing }
  claim packs_of(product, [row]) == slots[product].facings * each_facing

  packs = slots[product].facings * each_facing
  prove row.sum(run => if run.product == product { packs } else { 0 })
    == packs * row.count(run => run.product == product)
}

// The layout has these packs of the product on each shelf, and so their sums.
proof fn stock_adds_up(shop: Shop, layout: Layout, product: Int, on_shelf: fn(Int) -> Int) {
  require layout.rows.size == shop.shelves.size
  require every shelf, row in layout.rows { packs_of(product, [row]) == on_shelf(shelf) }

  spec shelves = range_list(0, layout.rows.size)
  claim if layout.stock(shop, product) returns stock {
    stock.at_eye_level == shelves.sum(at => if is_eye_level(shop, at) { on_shelf(at) } else { 0 })
      and stock.elsewhere
        == shelves.sum(at => if not is_eye_level(shop, at) { on_shelf(at) } else { 0 })
  }

  prove packs_of(product, layout.rows) == shelves.sum(at => packs_of(product, [layout.rows[at]]))
  prove shelves.sum(at => on_shelf(at))
    == shelves.sum(at => if is_eye_level(shop, at) { on_shelf(at) } else { 0 })
      + shelves.sum(at => if not is_eye_level(shop, at) { on_shelf(at) } else { 0 })
  prove shelves.sum(at => if shop.shelves[at].eye_level {
    packs_of(product, [layout.rows[at]])
  } else {
    0
  }) == shelves.sum(at => if is_eye_level(shop, at) { on_shelf(at) } else { 0 })
}

// The stock and the earnings that the search counts on are those of the layout.
pub proof fn stock_is_true(draft: Draft, layout: Layout, product: Int) {
  require draft.is_laid_out_as(layout), 0 <= product < draft.holdings.size
  claim if layout.stock(draft.shop, product) returns stock {
    draft.puts_out(product, stock)
      and draft.holdings[product].earnings
        == sales.earnings(draft.shop.products[product], stock, draft.shop.eye_level_lift_percent)
  }

  prove every shelf, row in layout.rows {
    packs_of(product, [row])
      == draft.slots[shelf][product].facings * draft.packs_per_facing(shelf, product)
  } by {
    packs_in_row(row, draft.slots[shelf], product, draft.packs_per_facing(shelf, product))
  }

  match draft.trimmed[product] {
    some(runs) => stock_adds_up(draft.shop, layout, product, at => stacked_on(runs.stacks, at))
    none => stock_adds_up(draft.shop, layout, product, at => packs_in(draft.slots, at, product))
  }
}

proof fn sorting_groups(left: Product, between: Product, right: Product) {
  about may_stand_between
  claim if sort_key(left) <= sort_key(between) and sort_key(between) <= sort_key(right) {
    may_stand_between(left, between, right)
  }
}
