part of demand

spec fn facings_in(shop: Shop, goods: Goods, runs: [Run]) -> Int {
  runs.sum(run => if shows(shop, goods, run) { run.facings } else { 0 })
}

spec fn products_of(shop: Shop, goods: Goods) -> [Int] {
  range_list(0, shop.products.size)
    .filter(at => shop.products.get(at) is some(product) and goods.includes(product))
}

// Adding up a row by its runs is the same as adding it up by product.
proof fn sum_by_product(row: [Run], slots: [Slot], weight: fn(Int) -> Int) {
  require lays_out(row, slots), every slot in slots { slot.facings >= 0 }

  spec products = range_list(0, slots.size)
  claim row.sum(run => run.facings * weight(run.product))
    == products.sum(at => (slots.get(at)?.facings else 0) * weight(at))

  prove every run in row {
    run.facings * weight(run.product)
      == products.sum(at => if run.product == at { run.facings * weight(at) } else { 0 })
  } by {
    sum_differs_at(
      products,
      run.product,
      at => if run.product == at { run.facings * weight(at) } else { 0 },
      _ => 0,
    )
  }

  prove every at in products {
    (slots.get(at)?.facings else 0) * weight(at)
      == row.sum(run => if run.product == at { run.facings * weight(at) } else { 0 })
  } by {
    one_run_each(row, at, slots[at].facings, weight(at))
  }

  sum_by_rows_or_columns(
    row,
    products,
    (run, at) => if run.product == at { run.facings * weight(at) } else { 0 },
    run => run.facings * weight(run.product),
    at => (slots.get(at)?.facings else 0) * weight(at),
  )
}

proof fn one_run_each(row: [Run], product: Int, facings: Int, weight: Int) {
  require every run in row { run.product != product or run.facings == facings }
  claim row.sum(run => if run.product == product { run.facings * weight } else { 0 })
    == facings * weight * row.count(run => run.product == product)
}

proof fn facings_agree(draft: Draft, layout: Layout, goods: Goods, shelf: Int) {
  require is_laid_out_as(draft, layout), 0 <= shelf < layout.rows.size
  claim facings_in(draft.shop, goods, layout.rows[shelf])
    == facings_of(draft, shelf, products_of(draft.shop, goods))

  (shop, row, slots) = (draft.shop, layout.rows[shelf], draft.slots[shelf])
  sum_by_product(row, slots, at => facing_counts(shop, goods, at))
  sum_same(
    row,
    run => if shows(shop, goods, run) { run.facings } else { 0 },
    run => run.facings * facing_counts(shop, goods, run.product),
  )
  prove facings_of(draft, shelf, products_of(shop, goods)) == range_list(0, slots.size)
    .sum(at => (slots.get(at)?.facings else 0) * facing_counts(shop, goods, at))
}

spec fn facing_counts(shop: Shop, goods: Goods, at: Int) -> Int {
  if shop.products.get(at) is some(product) and goods.includes(product) { 1 } else { 0 }
}

proof fn eye_level_agrees(draft: Draft, layout: Layout, goods: Goods, helpers: [Int], count: Int) {
  require is_laid_out_as(draft, layout),
    0 <= count <= layout.rows.size,
    helpers == products_of(draft.shop, goods)
  decreases count
  claim facings_at_eye_level(draft.shop, goods, layout.rows[..count])
    == range_list(0, count)
      .filter(at => is_eye_level(draft.shop, at))
      .sum(shelf => facings_of(draft, shelf, helpers))

  if count > 0 {
    eye_level_agrees(draft, layout, goods, helpers, count - 1)
    facings_agree(draft, layout, goods, count - 1)
  }
}

spec fn stand_together(shop: Shop, goods: Goods, row: [Run]) -> Bool {
  every last in 0..row.size {
    every middle in 0..last {
      every first in 0..middle {
        if shows(shop, goods, row[first]) and shows(shop, goods, row[last]) {
          shows(shop, goods, row[middle])
        }
      }
    }
  }
}

proof fn goods_stand_together(shop: Shop, goods: Goods, row: [Run], slots: [Slot]) {
  require lays_out(row, slots), is_grouped(shop, row), shop.has_distinct_products()
  claim stand_together(shop, goods, row)
}

// Goods that stand together make one block, which has all of their facings.
proof fn one_block(shop: Shop, goods: Goods, row: [Run], end: Int) {
  require stand_together(shop, goods, row), 0 <= end <= row.size
  decreases end
  claim trailing_block(shop, goods, row[..end])
    == if end > 0 and shows(shop, goods, row[end - 1]) {
      facings_in(shop, goods, row[..end])
    } else {
      0
    }

  if end > 0 { one_block(shop, goods, row, end - 1) }
}

proof fn block_is_total(shop: Shop, wanted: Block, row: [Run], count: Int) {
  require stand_together(shop, wanted.goods, row), 0 <= count <= row.size
  decreases count
  claim (any end in 0..count {
    trailing_block(shop, wanted.goods, row[..end + 1]) >= wanted.facings
  }) == (facings_in(shop, wanted.goods, row[..count]) >= wanted.facings)

  if count > 0 {
    block_is_total(shop, wanted, row, count - 1)
    one_block(shop, wanted.goods, row, count)
  }
}

proof fn block_agrees(draft: Draft, layout: Layout, wanted: Block, helpers: [Int], shelf: Int) {
  require is_laid_out_as(draft, layout),
    draft.shop.has_distinct_products(),
    0 <= shelf < layout.rows.size
  require helpers == products_of(draft.shop, wanted.goods)
  claim has_block(draft.shop, wanted, layout.rows[shelf])
    == (facings_of(draft, shelf, helpers) >= wanted.facings)

  row = layout.rows[shelf]
  goods_stand_together(draft.shop, wanted.goods, row, draft.slots[shelf])
  block_is_total(draft.shop, wanted, row, row.size)
  facings_agree(draft, layout, wanted.goods, shelf)
}

// The same over all the shelves.
proof fn layout_sum_by_product(draft: Draft, layout: Layout, weight: fn(Int) -> Int) {
  require is_laid_out_as(draft, layout)

  spec products = range_list(0, draft.holdings.size)
  claim layout.rows.sum(row => row.sum(run => run.facings * weight(run.product)))
    == products.sum(at => (draft.holdings.get(at)?.facings else 0) * weight(at))

  prove every shelf, row in layout.rows {
    row.sum(run => run.facings * weight(run.product))
      == products.sum(at => (draft.slots[shelf].get(at)?.facings else 0) * weight(at))
  } by {
    sum_by_product(row, draft.slots[shelf], weight)
  }

  sum_by_rows_or_columns(
    draft.slots,
    products,
    (slots, at) => (slots.get(at)?.facings else 0) * weight(at),
    slots => products.sum(at => (slots.get(at)?.facings else 0) * weight(at)),
    at => (draft.holdings.get(at)?.facings else 0) * weight(at),
  )
}

proof fn share_agrees(draft: Draft, layout: Layout, wanted: Share, demand: Demand) {
  require is_laid_out_as(draft, layout), demand.is_for(draft.shop, :share(wanted))

  spec shop = draft.shop
  claim layout.rows.sum(row => row.sum(run => width_in_category(shop, wanted.category, run)))
    == width_of(draft, demand.helpers) + width_of(draft, demand.rivals)
  claim layout.rows.sum(row => row.sum(run => if shows(shop, wanted.goods, run) {
    width_in_category(shop, wanted.category, run)
  } else {
    0
  })) == width_of(draft, demand.helpers)

  layout_sum_by_product(draft, layout, at => category_width(shop, wanted, at))
  layout_sum_by_product(draft, layout, at => their_width(shop, wanted, at))
  prove every row in layout.rows {
    row.sum(run => width_in_category(shop, wanted.category, run))
      == row.sum(run => run.facings * category_width(shop, wanted, run.product))
  }

  prove every row in layout.rows {
    row.sum(run => if shows(shop, wanted.goods, run) {
      width_in_category(shop, wanted.category, run)
    } else {
      0
    }) == row.sum(run => run.facings * their_width(shop, wanted, run.product))
  }

  products = range_list(0, draft.holdings.size)
  prove width_of(draft, demand.helpers)
    == products.sum(at => (draft.holdings.get(at)?.facings else 0) * their_width(shop, wanted, at))
  prove width_of(draft, demand.helpers) + width_of(draft, demand.rivals) == products.sum(
    at => (draft.holdings.get(at)?.facings else 0) * category_width(shop, wanted, at)
  )
}

spec fn category_width(shop: Shop, wanted: Share, at: Int) -> Int {
  if shop.products.get(at) is some(product) and product.category == wanted.category {
    product.width_mm
  } else {
    0
  }
}

spec fn their_width(shop: Shop, wanted: Share, at: Int) -> Int {
  if shop.products.get(at) is some(product) and wanted.goods.includes(product) {
    category_width(shop, wanted, at)
  } else {
    0
  }
}
