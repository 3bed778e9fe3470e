// A deal's condition in the form that the search works with. This only steers the search. Whether a
// payment is counted is decided by the conditions module.
import ./deal { Condition }
import ./draft { Draft }
import ./shop { Product, Shop }

pub data Demand {
  condition: Condition,
  helpers: List<Int>,  // The products that count toward it.
  rivals: List<Int>,   // For a share, the rest of the category.
  shelves: List<Int>,  // The shelves where its facings count.
}

pub fn Demand.of(shop: Shop, condition: Condition) -> Demand {
  needs_eye_level = match condition {
    :eye_level(_) => true
    :block(wanted) => wanted.eye_level
    :share(_) => false
  }

  Demand {
    condition,
    helpers: positions(shop.products, product => condition.is_helped_by(product)),
    rivals: positions(shop.products, product => is_rival(condition, product)),
    shelves: positions(shop.shelves, shelf => shelf.eye_level or not needs_eye_level),
  }
}

fn is_rival(condition: Condition, product: Product) -> Bool {
  condition is :share(wanted)
    and product.category == wanted.category
    and not wanted.goods.includes(product)
}

fn positions<T>(items: [T], is_wanted: fn(T) -> Bool) -> List<Int> {
  List.filled_by(items.size, at => at).filter(at => is_wanted(items[at]))
}

pub fn Demand.facings_on(self, draft: Draft, shelf: Int) -> Int {
  @helpers.sum(product => draft.slots[shelf][product].facings)
}

// About how much more width the goods need. It's 0 only if the condition is met.
pub fn Demand.shortfall_mm(self, draft: Draft) -> Int {
  missing_facings = match @condition {
    :eye_level(wanted) => wanted.facings - @shelves.sum(shelf => @facings_on(draft, shelf))
    :block(wanted) => wanted.facings - @largest_block(draft)
    :share(wanted) => return @share_shortfall_mm(draft, wanted.percent)
  }

  max(0, missing_facings) * draft.shop.products[@helpers[0]].width_mm
}

// A draft's rows keep the same goods together, so all their facings on a shelf make one block.
fn Demand.largest_block(self, draft: Draft) -> Int {
  var largest = 0
  for shelf in @shelves { largest = max(largest, @facings_on(draft, shelf)) }
  largest
}

fn Demand.share_shortfall_mm(self, draft: Draft, percent: Int) -> Int {
  theirs = @helpers.sum(product => draft.width_mm(product))
  whole = theirs + @rivals.sum(product => draft.width_mm(product))
  max(0, max(1, (whole * percent).ceil_div(100)) - theirs)
}
