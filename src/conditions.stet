// Whether a layout meets a deal's conditions. The spec functions say what each condition means.
import ./deal { Block, Condition, Deal, EyeLevel, Goods, Share }
import ./layout { Layout, Run }
import ./shop { Product, Shop }

spec fn is_one_of(goods: Goods, product: Product) -> Bool {
  (goods.product is none or goods.product == product.name)
    and (goods.brand is none or goods.brand == product.brand)
    and (goods.category is none or goods.category == product.category)
}

pub spec fn shows(shop: Shop, goods: Goods, run: Run) -> Bool {
  shop.products.get(run.product) is some(product) and is_one_of(goods, product)
}

pub spec fn is_eye_level(shop: Shop, shelf: Int) -> Bool {
  shop.shelves.get(shelf) is some(found) and found.eye_level
}

pub spec fn facings_at_eye_level(shop: Shop, goods: Goods, rows: [List<Run>]) -> Int {
  last = rows.last() else return 0
  facings = last.sum(run => if shows(shop, goods, run) { run.facings } else { 0 })
  facings_at_eye_level(shop, goods, rows[..rows.size - 1])
    + if is_eye_level(shop, rows.size - 1) { facings } else { 0 }
}

// The facings of the goods that stand side by side at the right end of these runs.
pub spec fn trailing_block(shop: Shop, goods: Goods, runs: [Run]) -> Int {
  last = runs.last() else return 0
  if not shows(shop, goods, last) { return 0 }
  trailing_block(shop, goods, runs[..runs.size - 1]) + last.facings
}

pub spec fn has_block(shop: Shop, wanted: Block, row: [Run]) -> Bool {
  any end in 0..row.size {
    trailing_block(shop, wanted.goods, row[..end + 1]) >= wanted.facings
  }
}

pub spec fn width_in_category(shop: Shop, category: Str, run: Run) -> Int {
  product = shop.products.get(run.product) else return 0
  if product.category == category { run.facings * product.width_mm } else { 0 }
}

spec fn has_share(shop: Shop, wanted: Share, rows: [List<Run>]) -> Bool {
  whole = rows.sum(row => row.sum(run => width_in_category(shop, wanted.category, run)))
  theirs = rows.sum(row => row.sum(run => if shows(shop, wanted.goods, run) {
    width_in_category(shop, wanted.category, run)
  } else {
    0
  }))

  theirs > 0 and theirs * 100 >= whole * wanted.percent
}

pub spec fn holds(shop: Shop, layout: Layout, condition: Condition) -> Bool {
  match condition {
    :eye_level(wanted) => facings_at_eye_level(shop, wanted.goods, layout.rows) >= wanted.facings
    :block(wanted) => any at, row in layout.rows {
      (is_eye_level(shop, at) or not wanted.eye_level) and has_block(shop, wanted, row)
    }
    :share(wanted) => has_share(shop, wanted, layout.rows)
  }
}

pub spec fn all_hold(shop: Shop, layout: Layout, offer: Deal) -> Bool {
  every condition in offer.conditions { holds(shop, layout, condition) }
}

// The layout has to be one for this shop.
pub fn are_met(shop: Shop, layout: Layout, offer: Deal) -> Bool {
  claim result == all_hold(shop, layout, offer)

  offer.conditions.all(condition => match condition {
    :eye_level(wanted) => meets_eye_level(shop, layout, wanted)
    :block(wanted) => meets_block(shop, layout, wanted)
    :share(wanted) => meets_share(shop, layout, wanted)
  })
}

fn counts(shop: Shop, goods: Goods, run: Run) -> Bool {
  claim result == shows(shop, goods, run)

  goods.includes(shop.products[run.product])
}

fn meets_eye_level(shop: Shop, layout: Layout, wanted: EyeLevel) -> Bool {
  claim result == (facings_at_eye_level(shop, wanted.goods, layout.rows) >= wanted.facings)

  var facings = 0
  for at, row in layout.rows {
    invariant facings == facings_at_eye_level(shop, wanted.goods, layout.rows[..at])

    if not shop.shelves[at].eye_level { continue }
    facings += row.sum(run => if counts(shop, wanted.goods, run) { run.facings } else { 0 })
  }

  facings >= wanted.facings
}

fn meets_block(shop: Shop, layout: Layout, wanted: Block) -> Bool {
  claim result == holds(shop, layout, :block(wanted))

  for at, row in layout.rows {
    if wanted.eye_level and not shop.shelves[at].eye_level { continue }
    if row_has_block(shop, wanted, row) { return true }
  }

  false
}

fn row_has_block(shop: Shop, wanted: Block, row: [Run]) -> Bool {
  claim result == has_block(shop, wanted, row)

  var adjacent = 0
  for at, run in row {
    invariant adjacent == trailing_block(shop, wanted.goods, row[..at])

    adjacent = if counts(shop, wanted.goods, run) { adjacent + run.facings } else { 0 }
    if adjacent >= wanted.facings { return true }
  }

  false
}

fn meets_share(shop: Shop, layout: Layout, wanted: Share) -> Bool {
  claim result == has_share(shop, wanted, layout.rows)

  whole = layout.rows.sum(row => row.sum(run => category_width(shop, wanted.category, run)))
  theirs = layout.rows.sum(row => row.sum(run => if counts(shop, wanted.goods, run) {
    category_width(shop, wanted.category, run)
  } else {
    0
  }))

  // Nobody pays for a share of a category that isn't on display.
  theirs > 0 and theirs * 100 >= whole * wanted.percent
}

fn category_width(shop: Shop, category: Str, run: Run) -> Int {
  claim result == width_in_category(shop, category, run)

  if shop.products[run.product].category == category { run.width_mm(shop) } else { 0 }
}
