part of rows

proof fn packs_in_row(row: List<Run>, slots: [Slot], product: Int, each_facing: Int) {
  require lays_out(row, slots), 0 <= product < slots.size, slots[product].facings >= 0
  require every run in row { run.product != product or run.high * run.deep == each_facing }
  claim packs_of(product, [row]) == slots[product].facings * each_facing

  packs = slots[product].facings * each_facing
  prove row.sum(run => if run.product == product { packs } else { 0 })
    == packs * row.count(run => run.product == product)
}

// The layout has these packs of the product on each shelf, and so their sums.
proof fn stock_adds_up(shop: Shop, layout: Layout, product: Int, on_shelf: fn(Int) -> Int) {
  require layout.rows.size == shop.shelves.size
  require every shelf, row in layout.rows { packs_of(product, [row]) == on_shelf(shelf) }

  spec shelves = range_list(0, layout.rows.size)
  claim if layout.stock(shop, product) returns stock {
    stock.at_eye_level == shelves.sum(at => if is_eye_level(shop, at) { on_shelf(at) } else { 0 })
      and stock.elsewhere
        == shelves.sum(at => if not is_eye_level(shop, at) { on_shelf(at) } else { 0 })
  }

  prove packs_of(product, layout.rows) == shelves.sum(at => packs_of(product, [layout.rows[at]]))
  prove shelves.sum(at => on_shelf(at))
    == shelves.sum(at => if is_eye_level(shop, at) { on_shelf(at) } else { 0 })
      + shelves.sum(at => if not is_eye_level(shop, at) { on_shelf(at) } else { 0 })
  prove shelves.sum(at => if shop.shelves[at].eye_level {
    packs_of(product, [layout.rows[at]])
  } else {
    0
  }) == shelves.sum(at => if is_eye_level(shop, at) { on_shelf(at) } else { 0 })
}

spec fn has_facings_of(stacks: [Stack], draft: Draft, product: Int) -> Bool {
  stacks.size == draft.slots.size
    and every shelf, stack in stacks { draft.slots[shelf].get(product)?.facings == stack.facings }
}

// A layout whose runs are as high and as deep as these stacks has their packs.
proof fn stock_is_stacked(draft: Draft, layout: Layout, product: Int, stacks: [Stack]) {
  require is_laid_out_as(draft, layout), 0 <= product < draft.holdings.size
  require has_facings_of(stacks, draft, product)
  require every shelf, row in layout.rows {
    every run in row {
      run.product != product or run.high * run.deep == stacks[shelf].high * stacks[shelf].deep
    }
  }

  claim if layout.stock(draft.shop, product) returns stock {
    is_stock_of(stock, draft.shop, stacks)
  }

  prove every shelf, row in layout.rows {
    packs_of(product, [row]) == stacked_on(stacks, shelf)
  } by {
    packs_in_row(row, draft.slots[shelf], product, stacks[shelf].high * stacks[shelf].deep)
  }

  stock_adds_up(draft.shop, layout, product, at => stacked_on(stacks, at))
}

proof fn full_stacks_agree(draft: Draft, product: Int) {
  require 0 <= product < draft.holdings.size
  claim if trim.full_stacks(draft.shop, product, draft.facings_by_shelf(product)) returns stacks {
    is_stock_of(draft.holdings[product].full_stock, draft.shop, stacks)
  }

  if trim.full_stacks(draft.shop, product, draft.facings_by_shelf(product)) returns stacks {
    prove every shelf in 0..stacks.size {
      stacked_on(stacks, shelf) == packs_in(draft.slots, shelf, product)
    }
  }
}

proof fn sorting_groups(left: Product, between: Product, right: Product) {
  about may_stand_between
  claim if sort_key(left) <= sort_key(between) and sort_key(between) <= sort_key(right) {
    may_stand_between(left, between, right)
  }
}
