// Turns a draft into a layout, with each shelf's runs in the order that they're displayed.
part proofs/rows

import ./conditions { is_eye_level }
import ./draft { Draft, Slot, packs_in }
import ./layout { Layout, Run, packs_of }
import ./sales
import ./shop { Name, Product, Shop }
import ./trim { Stack, is_stock_of, stacked_on }

// The row has one run for each product that has facings in these slots, and no other.
pub spec fn lays_out(row: [Run], slots: [Slot]) -> Bool {
  (every run in row {
    slots.get(run.product) is some(slot) and run.facings == slot.facings
  })
    and every product, slot in slots {
      row.count(run => run.product == product) == if slot.facings > 0 { 1 } else { 0 }
    }
}

// Nothing else comes between two runs of one brand, or of one brand and category.
pub spec fn is_grouped(shop: Shop, row: [Run]) -> Bool {
  every last in 0..row.size {
    every middle in 0..last {
      every first in 0..middle {
        shop.products.get(row[first].product) is some(left)
          and shop.products.get(row[middle].product) is some(between)
          and shop.products.get(row[last].product) is some(right)
          and may_stand_between(left, between, right)
      }
    }
  }
}

pub spec fn may_stand_between(left: Product, between: Product, right: Product) -> Bool {
  left.brand != right.brand
    or (between.brand == left.brand
      and (left.category != right.category or between.category == left.category))
}

// The layout has the draft's facings, however many packs they hold.
pub spec fn is_laid_out_as(draft: Draft, layout: Layout) -> Bool {
  layout.rows.size == draft.slots.size and every shelf, row in layout.rows {
    lays_out(row, draft.slots[shelf]) and is_grouped(draft.shop, row)
  }
}

// The layout as it's put out, in which a trimmed staple is cut down to its minimum.
pub fn trimmed(draft: Draft) -> Layout {
  claim is_laid_out_as(draft, result)

  // It has the trimmed runs, which for any other product are the full ones.
  spec shop = draft.shop
  claim every at in 0..shop.products.size {
    if result.stock(shop, at) returns stock {
      is_stock_of(stock, shop, trim.stacks(shop, at, draft.facings_by_shelf(at)))
    }
  }

  claim every at, product in shop.products {
    if result.stock(shop, at) returns stock {
      product.is_trimmed() or stock == draft.holdings[at].full_stock
    }
  } by {
    full_stacks_agree(draft, at)
  }

  lay_out(
    draft,
    List.filled_by(
      draft.holdings.size,
      product => trim.stacks(draft.shop, product, draft.facings_by_shelf(product)),
    ),
  )
}

// The earnings that the search counts on are those of the layout.
pub proof fn earnings_are_true(draft: Draft, product: Int) {
  require 0 <= product < draft.holdings.size

  spec shop = draft.shop
  claim if trimmed(draft) returns layout
      and layout.stock(shop, product) returns stock
      and trim.counted_earnings(draft, product) returns counted {
    counted == sales.earnings(shop.products[product], stock, shop.eye_level_lift_percent)
  }
}

// The layout with every facing full.
pub fn full(draft: Draft) -> Layout {
  claim is_laid_out_as(draft, result)
  claim every at, holding in draft.holdings {
    if result.stock(draft.shop, at) returns stock { stock == holding.full_stock }
  } by {
    full_stacks_agree(draft, at)
  }

  lay_out(
    draft,
    List.filled_by(
      draft.holdings.size,
      product => trim.full_stacks(draft.shop, product, draft.facings_by_shelf(product)),
    ),
  )
}

// `stacks` is by product, and then by shelf.
fn lay_out(draft: Draft, stacks: [List<Stack>]) -> Layout {
  proved require stacks.size == draft.holdings.size
  proved require every product, own in stacks { has_facings_of(own, draft, product) }
  claim is_laid_out_as(draft, result)
  claim every product, own in stacks {
    if result.stock(draft.shop, product) returns stock { is_stock_of(stock, draft.shop, own) }
  } by {
    stock_is_stacked(draft, result, product, own)
  }

  Layout { rows: List.filled_by(draft.slots.size, shelf => row_on(draft, stacks, shelf)) }
}

fn row_on(draft: Draft, stacks: [List<Stack>], shelf: Int) -> List<Run> {
  claim lays_out(result, draft.slots[shelf]) and is_grouped(draft.shop, result)
  claim every run in result {
    stacks.get(run.product)?.get(shelf) is some(stack)
      and run.high == stack.high
      and run.deep == stack.deep
  }

  products = in_display_order(draft.shop, draft.products_on(shelf))
  products.map(product => Run {
    product,
    facings: draft.slots[shelf][product].facings,
    high: stacks[product][shelf].high,
    deep: stacks[product][shelf].deep,
  })
}

// Sorting by brand and then by category puts side by side whatever goods a block can ask for.
fn in_display_order(shop: Shop, products: [Int]) -> List<Int> {
  proved require every at in products { 0 <= at < shop.products.size }
  claim every at in result { products.has(at) }
  claim every at: Int {
    result.count(each => each == at) == products.count(each => each == at)
  }

  claim every last in 0..result.size {
    every middle in 0..last {
      every first in 0..middle {
        may_stand_between(
          shop.products[result[first]],
          shop.products[result[middle]],
          shop.products[result[last]],
        )
      }
    }
  }

  products.sorted_by(at => sort_key(shop.products[at]))
}

fn sort_key(product: Product) -> (Text, Text) { (label(product.brand), Text(product.category)) }

fn label(name: Name?) -> Text {
  if name is some(text) { text } else { "" }
}
