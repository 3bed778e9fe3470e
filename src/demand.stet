// A deal's condition in the form that the search works with. This only steers the search. Whether a
// payment is counted is decided by the conditions module.
part proofs/demand

import ./conditions {
  facings_at_eye_level, has_block, holds, is_eye_level, shows, trailing_block, width_in_category,
}
import ./deal { Block, Condition, Goods, Share }
import ./draft { Draft, Slot }
import ./layout { Layout, Run }
import ./positions
import ./rows { is_grouped, is_laid_out_as, lays_out }
import ./shop { Product, Shop }

pub data Demand {
  condition: Condition,
  helpers: List<Int>,  // The products that count toward it.
  rivals: List<Int>,   // For a share, the rest of the category.
  shelves: List<Int>,  // The shelves where its facings count.
}

pub spec fn Demand.is_for(self, shop: Shop, condition: Condition) -> Bool {
  @condition == condition
    and @helpers == range_list(0, shop.products.size)
      .filter(at => shop.products.get(at) is some(product) and condition.is_helped_by(product))
    and @rivals == range_list(0, shop.products.size)
      .filter(at => shop.products.get(at) is some(product) and is_rival(condition, product))
    and @shelves == range_list(0, shop.shelves.size)
      .filter(at => is_eye_level(shop, at) or not needs_eye_level(condition))
}

pub spec fn Demand.is_met(self, draft: Draft) -> Bool {
  match @condition {
    :eye_level(wanted) =>
      @shelves.sum(shelf => facings_of(draft, shelf, @helpers)) >= wanted.facings
    :block(wanted) => any shelf in @shelves { facings_of(draft, shelf, @helpers) >= wanted.facings }
    :share(wanted) => {
      theirs = width_of(draft, @helpers)
      theirs > 0 and theirs * 100 >= (theirs + width_of(draft, @rivals)) * wanted.percent
    }
  }
}

spec fn facings_of(draft: Draft, shelf: Int, products: [Int]) -> Int {
  products.sum(product => draft.slots.get(shelf)?.get(product)?.facings else 0)
}

spec fn width_of(draft: Draft, products: [Int]) -> Int {
  products.sum(
    product => (draft.holdings.get(product)?.facings else 0)
      * (draft.shop.products.get(product)?.width_mm else 0)
  )
}

// The search takes a condition to be met exactly when the draft's layout meets it.
pub proof fn agrees_with_layout(
  demand: Demand,
  condition: Condition,
  draft: Draft,
  layout: Layout,
) {
  require demand.is_for(draft.shop, condition), is_laid_out_as(draft, layout)
  require draft.shop.has_distinct_products()
  claim demand.is_met(draft) == holds(draft.shop, layout, condition)

  match condition {
    :eye_level(wanted) =>
      eye_level_agrees(draft, layout, wanted.goods, demand.helpers, layout.rows.size)
    :block(wanted) => prove every shelf, row in layout.rows {
      has_block(draft.shop, wanted, row)
        == (facings_of(draft, shelf, demand.helpers) >= wanted.facings)
    } by {
      block_agrees(draft, layout, wanted, demand.helpers, shelf)
    }
    :share(wanted) => share_agrees(draft, layout, wanted, demand)
  }
}

// Only a rival's facing can spoil a condition that's met.
pub proof fn stays_met(
  demand: Demand,
  before: Draft,
  after: Draft,
  shelf: Int,
  product: Int,
  facings: Int,
) {
  require after.differs_from(before, shelf, product, facings)
  require facings == 0 or (facings > 0 and not demand.rivals.has(product))
  claim if demand.is_met(before) { demand.is_met(after) }

  prove every at: Int {
    facings_of(after, at, demand.helpers) >= facings_of(before, at, demand.helpers)
  }

  prove width_of(after, demand.helpers) >= width_of(before, demand.helpers)
  prove width_of(after, demand.rivals) == width_of(before, demand.rivals)
}

pub fn Demand.of(shop: Shop, condition: Condition) -> Demand {
  claim result.is_for(shop, condition)

  Demand {
    condition,
    helpers: positions.matching(shop.products, product => condition.is_helped_by(product)),
    rivals: positions.matching(shop.products, product => is_rival(condition, product)),
    shelves: positions.matching(
      shop.shelves,
      shelf => shelf.eye_level or not needs_eye_level(condition),
    ),
  }
}

fn needs_eye_level(condition: Condition) -> Bool {
  match condition {
    :eye_level(_) => true
    :block(wanted) => wanted.eye_level
    :share(_) => false
  }
}

fn is_rival(condition: Condition, product: Product) -> Bool {
  condition is :share(wanted)
    and product.category == wanted.category
    and not wanted.goods.includes(product)
}

pub fn Demand.facings_on(self, draft: Draft, shelf: Int) -> Int {
  claim result == facings_of(draft, shelf, @helpers)

  @helpers.sum(product => draft.slots[shelf][product].facings)
}

// About how much more width the goods need. It's 0 only if the condition is met.
pub fn Demand.shortfall_mm(self, draft: Draft) -> Int {
  claim result >= 0 and (result == 0) == @is_met(draft)

  missing_facings = match @condition {
    :eye_level(wanted) => wanted.facings - @shelves.sum(shelf => @facings_on(draft, shelf))
    :block(wanted) => wanted.facings - @largest_block(draft)
    :share(wanted) => return @share_shortfall_mm(draft, wanted.percent)
  }

  max(0, missing_facings) * draft.shop.products[@helpers[0]].width_mm
}

// Whether these are shares of one category, for different goods, that add up to more than all of
// it.
pub fn Demand.overlaps(self, other: Demand) -> Bool {
  @condition is :share(ours)
    and other.condition is :share(theirs)
    and ours.percent + theirs.percent > 100
    and @helpers.all(product => other.rivals.has(product))
}

// A draft's rows keep the same goods together, so all their facings on a shelf make one block.
fn Demand.largest_block(self, draft: Draft) -> Int {
  var largest = 0
  for shelf in @shelves { largest = max(largest, @facings_on(draft, shelf)) }
  largest
}

fn Demand.share_shortfall_mm(self, draft: Draft, percent: Int) -> Int {
  theirs = @helpers.sum(product => draft.width_mm(product))
  whole = theirs + @rivals.sum(product => draft.width_mm(product))
  max(0, max(1, (whole * percent).ceil_div(100)) - theirs)
}
